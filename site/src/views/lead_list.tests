import test_tabs { BrowserTab, css, open_tab }
import ../rules/request { Request }
import ../testing/gestures { drag_between, point_at_cell }
import ../testing/plain_answers { percent_of }
import ../testing/read_back { copied_lines }
import ../testing/scenes { box_the_smear }
import ../testing/smear { first_traffic, inside_smear, is_culprit, outside_smear, smear_address }
import ../traffic/values { Region, Version }

with test_tabs

fn above_or_below_smear() -> List<Request> {
  outside_smear().filter(it => 2700 <= it.second < 6060)
}

fn counts(is_match: fn(Request) -> Bool) -> List<Text> {
  inside = inside_smear()
  outside = outside_smear()
  then = above_or_below_smear()
  [
    "{inside.count(is_match)} of {inside.size} in the box",
    "{outside.count(is_match).with_commas()} of {outside.size.with_commas()} outside",
    "{then.count(is_match).with_commas()} of {then.size.with_commas()} outside in the same minutes",
  ]
}

test "each lead shows exactly how many it matches on both sides, and in the same minutes" {
  tab = open_tab("/")
  box_the_smear(tab)
  expect tab.texts(css(".lead .description")) == ["v4.13 + eu-west", "v4.13", "eu-west"]
  expect tab.texts(css(".lead .count"))
    == counts(is_culprit)
      + counts(it => it.version == Int(Version.v413))
      + counts(it => it.region == Int(Region.eu_west))
  gap = percent_of(inside_smear(), is_culprit) - percent_of(outside_smear(), is_culprit)
  expect tab.texts(css(".lead .gap"))[0] == "+{gap.to_fixed(0)} points"
  expect tab.texts(css(".looser .description")) == ["v4.13", "eu-west"]
}

test "someone who asks for a box gets one round the smear" {
  tab = open_tab("/")
  tab.click("Draw one for me")
  expect tab.texts(css(".lead .description"))[0] == "v4.13 + eu-west"
}

test "a box with no leads says why" {
  tab = open_tab("/")
  drag_between(tab, (10, 28), (20, 26))
  expect tab.is_visible("The box is empty")
  drag_between(tab, (0, 34), (119, 31))
  expect tab.is_visible("Only {first_traffic().count(it => it.ms >= 12_500)} requests in the box")
  drag_between(tab, (0, 0), (119, 30))
  expect tab.is_visible("Too few to compare with")
  tab.press("escape")
  drag_between(tab, (44, 0), (44, 34))
  expect tab.is_visible("No leads here") and tab.count(css(".lead")) == 0
}

test "Copy writes up the box, its filters and its main lead" {
  tab = open_tab("{smear_address}&filters=without-hobby")
  tab.click("Copy")
  shown = tab.texts(css(".lead .count"))
  expect copied_lines(tab) == [
    "Box: 02:45 to 03:41, 630 ms to 10 s",
    "Filter: Without Hobby Hut",
    "v4.13 + eu-west: {shown[0]}, {shown[1]}, {shown[2]}",
  ]
  expect tab.is_visible("Copied, with a link to this view.")
}

test "a lead's bars are as long as its shares" {
  tab = open_tab(smear_address)
  track = tab.bounding_boxes(css(".lead:last-child .track"))[0]
  bars = tab.bounding_boxes(css(".lead:last-child .track i"))
  sides = [inside_smear(), outside_smear(), above_or_below_smear()]
  for i, side in sides {
    expect (bars[i].width * 100.0 / track.width).is_near(
      percent_of(side, it => it.region == Int(Region.eu_west)),
      0.5,
    )
  }
}

test "Copy has every filter, and both causes with their exact counts" {
  tab = open_tab("/?incident=tangle&box=29-106-22-31&filters=without-hobby~without-login")
  tab.click("Copy")
  shown = tab.texts(css(".lead .count"))
  expect copied_lines(tab) == [
    "Box: 02:29 to 03:47, 1.6 s to 16 s",
    "Filter: Without Hobby Hut",
    "Filter: Without /login",
    "ap-south + /checkout: {shown[0]}, {shown[1]}, {shown[2]}",
    "v4.11 + /search: {shown[3]}, {shown[4]}, {shown[5]}",
  ]
}

// The filter leaves exactly twenty requests in minutes 0 to 18.
test "twenty requests on a side are enough, and the page says which side has fewer" {
  before_18 = first_traffic().count(
    it => it.version == Int(Version.v410)
      and it.region == Int(Region.sa_east)
      and it.second < 18 * 60
  )
  (box, reason, note) = each(
    ("0-17", "Only {before_18} requests in the box", "Hollow bars"),
    ("0-18", "No other leads", "Hollow bars"),
    ("18-119", "Too few to compare with", "Nothing is ranked"),
    ("19-119", "No other leads", "Hollow bars"),
  )

  tab = open_tab("/?box={box}-0-34&filters=only-v410-sa_east")
  expect tab.texts(css(".no-leads h3")) == [reason]
  expect tab.has_text(css(".key small"), note)
}

// Cobalt Bank + /reports is 18 of the box's 20 requests, and 3% of the rest.
test "a box whose cause is just too small for a lead says how many one needs" {
  tab = open_tab("/?incident=pulse&box=2-8-22-31")
  expect tab.texts(css(".key .inside")) == ["20 in the box"]
  expect tab.has_text(css(".no-leads"), "at least 20")
}

const timing_note = "A value can be common in the box only because it was common at that time."

// Each lead's third row and its percentage, and then any warning.
fn timing(tab: BrowserTab) -> List<Text> {
  tab.texts(css(".matches + .matches + .matches, .timing-warning"))
}

// What Copy writes between the box and the link.
fn copied_leads(tab: BrowserTab) -> List<Text> {
  tab.click("Copy")
  copied_lines(tab)[1..]
}

test "the blip's innocent lead says that it may be just timing, with a filter too" {
  tab = open_tab("/?incident=blip&box=63-78-22-29")
  expect tab.texts(css(".lead .description, .lead .gap")) == ["v4.13", "+20 points"]
  expect timing(tab) == ["804 of 2,410 outside in the same minutes 33%", "May be just timing"]
  expect tab.is_visible("May be just timing") and tab.is_visible(timing_note)
  expect copied_leads(tab) == [
    "v4.13: 173 of 471 in the box, 3,546 of 21,052 outside, 804 of 2,410 outside in the same minutes (may be just timing)",
  ]

  tab.click(css(".chart-region .value", showing: "eu-west"))
  expect tab.texts(css(".lead .count, .timing-warning")) == [
    "40 of 110 in the box",
    "923 of 5,282 outside",
    "224 of 626 outside in the same minutes",
    "May be just timing",
  ]
}

// README.md gives this among its limits.
test "a box that's much wider than the blip loses its warning" {
  tab = open_tab("/?incident=blip&box=55-78-22-29")
  expect tab.texts(css(".lead :is(.description, .gap, .count, .timing-warning)")) == [
    "v4.13",
    "+20 points",
    "174 of 473 in the box",
    "3,545 of 21,050 outside",
    "1,025 of 3,872 outside in the same minutes",
  ]
}

test "the smear's leads stand out in the same minutes, so nothing is said about timing" {
  tab = open_tab("/?incident=smear&box=45-100-20-29")
  expect tab.texts(css(".lead .description")) == ["v4.13 + eu-west", "v4.13", "eu-west"]
  expect timing(tab) == [
    "66 of 9,172 outside in the same minutes 1%",
    "2,709 of 9,172 outside in the same minutes 30%",
    "1,688 of 9,172 outside in the same minutes 18%",
  ]
  expect not tab.is_visible(timing_note) and tab.count(css(".unsure")) == 0
  expect copied_leads(tab) == [
    "v4.13 + eu-west: 857 of 863 in the box, 381 of 20,590 outside, 66 of 9,172 outside in the same minutes",
  ]
}

test "a lead with a warning keeps its place, and only that lead looks less sure" {
  tab = open_tab("/?incident=blip&box=58-80-16-32")
  expect tab.texts(css(".lead .description, .lead .gap"))
    == ["v4.13", "+19 points", "/reports", "+16 points"]
  expect timing(tab) == [
    "1,067 of 3,514 outside in the same minutes 30%",
    "May be just timing",
    "257 of 3,514 outside in the same minutes 7%",
  ]
  expect tab.texts(css(".unsure .description")) == ["v4.13"] and tab.is_visible(timing_note)
  expect copied_leads(tab).map(line => line.cut_text("same minutes").1 else "?")
    == [" (may be just timing)", ""]
}

test "a box as tall as the map has too few to rule out timing" {
  tab = open_tab("/?incident=blip&box=90-100-0-34")
  expect tab.texts(css(".unsure .description")) == ["v4.13"] and tab.is_visible(timing_note)
  expect timing(tab) == ["0 of 0 outside in the same minutes –", "Too few to rule out timing"]
  expect copied_leads(tab)[0]
    .ends_with(", 0 of 0 outside in the same minutes (too few to rule out timing)")
}

test "nineteen in the same minutes are too few, and against twenty a wide gap can be chance" {
  tab = open_tab("/?incident=blip&box=90-102-4-18")
  expect timing(tab) == ["5 of 19 outside in the same minutes 26%", "Too few to rule out timing"]
  tab.visit("/?incident=blip&box=90-99-4-17")
  expect tab.texts(css(".lead .inside .count")) == ["607 of 1,732 in the box"]
  expect timing(tab) == ["4 of 20 outside in the same minutes 20%", "May be just timing"]
}

test "the third row and the warning follow the keys, a drag and Back" {
  tab = open_tab("/?incident=blip&box=90-102-4-18")
  first = timing(tab)
  for key in ["shift+left", "shift+left", "shift+left", "shift+down"] {
    tab.press_in(css("#brush"), key)
  }

  expect timing(tab) == ["4 of 20 outside in the same minutes 20%", "May be just timing"]
  point_at_cell(tab, 63, 22)
  tab.pointer_down()
  point_at_cell(tab, 78, 29)
  expect timing(tab) == ["804 of 2,410 outside in the same minutes 33%", "May be just timing"]
  tab.pointer_up()
  for _ in 0..2 { tab.back() }
  expect timing(tab) == first
}
