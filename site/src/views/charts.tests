import test_tabs { BrowserTab, css, open_tab, role, wait }
import ../rules/request { Request }
import ../testing/gestures { choose, drag_between, pin }
import ../testing/plain_answers { percent_of }
import ../testing/sample_files { accounts, export, shop }
import ../testing/scenes {
  box_the_shop, box_the_smear, boxed_accounts, opened_file, pinned_accounts,
}
import ../testing/smear { first_traffic, inside_smear, outside_smear, smear_address }
import ../traffic/values { Region }

with test_tabs

// The points by which an attribute's values are more common in the smear, leaving out tiny groups.
fn difference(value_of: fn(Request) -> Int) -> F64 {
  inside = inside_smear()
  outside = outside_smear()
  var points = 0.0
  for value in 0..8 {
    if inside.count(it => value_of(it) == value) < 20 { continue }
    gap = percent_of(inside, it => value_of(it) == value)
      - percent_of(outside, it => value_of(it) == value)
    points += max(gap, 0.0)
  }

  points
}

test "with no box, the charts show all the traffic" {
  tab = open_tab("/")
  requests = first_traffic()
  expect tab.texts(css(".chart h3")) == ["Version", "Region", "Customer", "Endpoint"]
  expect tab.texts(css(".chart-region b")) == Region.all.map(
    region => "{percent_of(requests, it => it.region == Int(region)).to_fixed(0)}%"
  )
}

test "a box puts the attributes in order, and each bar shows its own side" {
  tab = open_tab("/")
  box_the_smear(tab)
  inside = percent_of(inside_smear(), it => it.region == Int(Region.eu_west))
  outside = percent_of(outside_smear(), it => it.region == Int(Region.eu_west))
  var differences: List<(Text, F64)> = [
    ("Version", difference(it => it.version)),
    ("Region", difference(it => it.region)),
    ("Customer", difference(it => it.customer)),
    ("Endpoint", difference(it => it.endpoint)),
  ]
  differences.sort_by(it => -it.1)
  expect tab.texts(css(".chart h3")) == differences.map(it => it.0)
  expect tab.texts(css(".chart-region .name"))[0] == "eu-west"
  expect tab.texts(css(".chart-region .inside b"))[0] == "{inside.to_fixed(0)}%"
  expect tab.texts(css(".chart-region .outside b"))[0] == "{outside.to_fixed(0)}%"
  expect tab.texts(css(".chart-region .verdict"))
    == ["Differs by {(inside - outside).to_fixed(0)} points"]
  expect tab.has_text(css(".chart-customer .verdict"), "could be chance")
  bars = tab.bounding_boxes(css(".chart-region li:first-child i"))
  expect (bars[1].width / bars[0].width).is_near(outside / inside, 0.01)
  expect tab.texts(css(".chart-customer .tiny .name")) == ["Hobby Hut"]
}

test "a box of under twenty requests, all from one customer, ranks nothing" {
  tab = open_tab("/")
  drag_between(tab, (0, 34), (119, 31))
  expect tab.texts(css(".verdict")) == List<Text>.filled(4, "Too few to rank")
  expect tab.texts(css(".chart-customer .name")).last() == "Hobby Hut"
}

test "charts that have too few to rank come last, even when no other differs" {
  tab = open_tab("/?box=60-60-0-34&filters=only-cart")
  expect tab.texts(css(".chart header")) == [
    "Endpoint No difference",
    "Version Too few to rank",
    "Region Too few to rank",
    "Customer Too few to rank",
  ]
}

test "a value's tooltip has its exact count, and doesn't block the value below" {
  tab = open_tab("/")
  tab.point_at(css(".value", showing: "us-east"), 130.0, 12.0)
  wait(1s)
  requests = first_traffic()
  count = requests.count(it => it.region == Int(Region.us_east))
  expect tab.texts(role(:tooltip)) == ["{count.with_commas()} of {requests.size.with_commas()}"]
  tab.point_at(css(".value", showing: "eu-west"), 130.0, 12.0)
  expect tab.is_visible("Preview: Only eu-west")
}

test "with a box, a value's tooltip has its exact counts on both sides" {
  tab = open_tab(smear_address)
  tab.hover(css(".value", showing: "eu-west"))
  wait(1s)
  counts = [inside_smear(), outside_smear()].map(side => {
    "{side.count(it => it.region == Int(Region.eu_west)).with_commas()} of {side.size.with_commas()}"
  })

  expect tab.texts(role(:tooltip)) == ["{counts[0]} in the box, {counts[1]} outside"]
}

// None of the box's 130 requests has v4.13, where about 29 would by chance.
test "a version that's missing from the box isn't put down to chance" {
  tab = open_tab("/?box=10-11-11-33")
  expect tab.attribute(css(".value", showing: "v4.13"), "data-tip")
    == "0 of 130 in the box, 4,834 of 21,323 outside"
  expect tab.texts(css(".chart-version .verdict")) == ["20 points, no clear suspect"]
  expect tab.texts(css(".chart-region .verdict")) == ["5 points, could be chance"]
}

test "only a verdict of Differs by is in amber" {
  tab = open_tab("/?incident=blip&box=63-78-22-29")
  expect tab.texts(css(".chart-version .verdict")) == ["Differs by 20 points"]
  expect tab.texts(css(".verdict.clear")) == ["Differs by 20 points"]
}

// Hobby Hut's 19 requests are most of the 26 outside.
test "a handful outside can put a chart first, but doesn't head it or turn it amber" {
  tab = open_tab("/?box=0-119-0-28")
  expect tab.texts(css(".chart header"))[0] == "Customer 73 points, no clear suspect"
  expect tab.texts(css(".chart-customer .name")).last() == "Hobby Hut"
  expect tab.count(css(".verdict.clear, .lead")) == 0
}

test "a chart has eight values and a row for the others, which isn't ranked and can't be clicked" {
  tab = opened_file("shop.csv", shop())
  expect tab.attribute(css(".others"), "data-tip") == "816 of 1,200"
  box_the_shop(tab)
  expect tab.texts(css(".chart h3")) == ["Region", "Version", "Endpoint", "Customer"]
  expect tab.texts(css(".chart-customer :is(.verdict, .name)"))
    == ["Too few to rank", "0", "1", "10", "11", "12", "13", "14", "15", "17 other values"]
  expect tab.texts(css(".others")) == ["17 other values 68% 68%"]
  expect tab.attribute(css(".others"), "data-tip") == "68 of 100 in the box, 748 of 1,100 outside"
  tab.click(css(".others"))
  expect tab.count(css(".filter, .preview")) == 0
}

test "a ninth value is one other, and ties go by the most requests and then by character code" {
  tab = open_tab("/")
  names: List<Text> = ["😀", "～", "é", "b", "B", "9", "10", "z", "z"] + each(List<Text>(), ["😁"])
  choose(
    tab,
    "names.csv",
    "time,ms,region\n" + names.map(it => "2027-01-08 14:00:00,5,{it}\n").join(""),
  )
  shown = tab.texts(css(".chart-region .name"))
  expect shown[..8] == ["z", "10", "9", "B", "b", "é", "～", "😀"]
  expect shown[8..] == if names.size == 9 { [] } else { ["1 other value"] }
}

// For each of a chart's names, whether all of its text is within the lines that show.
fn are_whole(tab: BrowserTab, chart: Str) -> List<Bool> {
  places = tab.bounding_boxes(css("{chart} .name[title]"))
  texts = tab.bounding_boxes(css("{chart} .name > span"))
  List.filled_by(places.size, i => {
    texts[i].width <= places[i].width and texts[i].height < places[i].height + 4.0
  })
}

test "a file's endpoints can be read to their last digit, on a laptop and a phone" {
  set_time_limit(2m)
  tab = pinned_accounts()
  pin(tab, "Pin an endpoint", export(8))
  for width in [1366, 390] {
    tab.resize(width, 800)
    expect are_whole(tab, ".chart-endpoint") == List.filled(9, true)
    expect not tab.overflows_horizontally(css("html, .chart, .chart .name"))
  }
}

test "a name that needs over two lines is cut short, and stays in its row" {
  tab = opened_file("shop.csv", shop(versions: ["4.1", "W".repeat(60)]))
  expect are_whole(tab, ".chart-version") == [true, false]
  [one_line, cut] = tab.bounding_boxes(css(".chart-version .name")) else panic("two versions")
  expect cut.height.is_near(one_line.height * 2.0, 1.0)
  expect cut.height <= tab.bounding_box(css(".chart-version li:last-child")).height
}

// Every customer has 500 requests, so c9 is the last by character code.
test "a link's pin is shown if the chart takes one and has its value, and Unpin removes it" {
  set_time_limit(2m)
  first = boxed_accounts()
  tab = open_tab(first.address().replace("pins=", "pins=customer.11~endpoint.9~region.0"))
  choose(tab, "accounts.csv", accounts())
  expect tab.texts(css(".pinned"))
    == ["Pinned Unpin c9 6% 9% 50 of 800 in the box, 450 of 5,200 outside"]
  tab.press_in("Unpin", "enter")
  expect tab.texts(css(".chart")) == first.texts(css(".chart"))
  expect tab.is_focused(css(".chart-customer"))
}
