// Opening a file or refusing it, and using one that's open.
import test_tabs { css, open_tab }
import ../testing/gestures { choose, point_at_cell }
import ../testing/read_back { copied_lines }
import ../testing/sample_files { shop, untidy, whole_day }
import ../testing/scenes { boxed_shop, hidden_odd_lead }

with test_tabs

test "the first screen offers to open a file, and says which columns it needs" {
  tab = open_tab("/")
  expect tab.is_visible("Open a file") and tab.is_visible("Reveal the cause")
  expect tab.texts(css(".opener small")) == [
    "Or drop a CSV with the columns time and ms, and any of version, region, customer and endpoint.",
  ]
}

test "a file that's chosen or dropped gets a tab, and nothing that's made up" {
  tab = open_tab("/?box=45-100-20-29&filters=only-cart")
  if each(false, true) {
    tab.add_file("shop.csv", "text/csv", shop().bytes)
    tab.drop_files(css("h1"), ["shop.csv"])
  } else {
    choose(tab, "shop.csv", shop())
  }

  expect tab.texts(css("[role=tab][aria-selected=true], .brief, .showing"))
    == ["shop.csv", "shop.csv, from 2027-01-08 14:00 to 16:00 UTC", "All 1,200 requests"]
  expect tab.count(css(".skipped, .outline, .markers span")) == 0
  expect not tab.is_visible("Reveal the cause") and not tab.is_visible("Draw one for me")
  expect not tab.screen().contains("made-up")
}

test "a file's box has leads, requests and percentiles, and Copy names the file" {
  tab = boxed_shop()
  expect tab.texts(css(".lead .description, .lead .gap")) == [
    "version 4.2 + region eu", "+91 points",
    "region eu", "looser, +73 points",
    "version 4.2", "looser, +55 points",
  ]
  expect tab.texts(css("tbody tr:first-child > *"))
    == ["#01199", "14:59:51", "3.197 s", "4.2", "eu", "22", "/pay"]
  expect tab.texts(css(".reading.inside b"))[0] == "2.897 s"
  tab.click("Copy")
  expect copied_lines(tab) == [
    "File: shop.csv, 2027-01-08 UTC",
    "Box: 14:30 to 15:00, 1 s and over",
    "version 4.2 + region eu: 100 of 100 in the box, 100 of 1,100 outside, 0 of 500 outside in the same minutes",
  ]
}

test "Copy names a file's filter with its attribute, and the link has just its number" {
  tab = boxed_shop()
  tab.click(css(".chart-region .value:has([title='eu'])"))
  tab.click("Copy")
  expect copied_lines(tab) == [
    "File: shop.csv, 2027-01-08 UTC",
    "Box: 14:30 to 15:00, 1 s and over",
    "Filter: Only region eu",
    "version 4.2: 100 of 100 in the box, 100 of 300 outside, 0 of 100 outside in the same minutes",
  ]
  expect tab.address().ends_with("box=30-59-20-34&pins=&filters=only-region.1")
}

test "the welcome and the lines' tooltip suit an incident or a file" {
  tab = open_tab("/")
  expect tab.is_visible(
    "You're on call. The map has two hours of made-up requests, and the higher one is, the longer it took."
  )
  expect tab.attribute(css(".lines"), "data-tip") == "Draw these percentiles for every five minutes"
  choose(tab, "shop.csv", shop())
  expect tab.is_visible(
    "The map has your file's requests, and the higher one is, the longer it took."
  )
  expect tab.attribute(css(".lines"), "data-tip") == "Draw these percentiles for every five minutes"
  choose(tab, "day.csv", whole_day())
  expect tab.attribute(css(".lines"), "data-tip") == "Draw these percentiles for every 75 minutes"
}

test "hiding a file's lead empties its box, until Back" {
  tab = boxed_shop()
  tab.click("Hide version 4.2 + region eu")
  expect tab.texts(css(".showing, .filter, .no-leads h3"))
    == ["1,000 of 1,200 requests", "Without version 4.2 + region eu", "The box is empty"]
  tab.back()
  expect tab.texts(css(".showing, .outline")) == ["All 1,200 requests", "100 requests"]
}

test "a file that's refused is told why, and changes nothing else" {
  set_time_limit(2m)
  row = "2027-01-08T14:07:30Z,50"
  cases: List<(List<u8>, Text)> = [
    ("", "It's empty."),
    ("time,ms\n", "It has no rows below its header."),
    ("time,duration\n{row}".bytes, "Its header has no “ms” column."),
    ("time,ms,MS\n{row},50".bytes, "Its header names “ms” twice."),
    ("time,ms\n{row}\n\"{row}".bytes, "It isn't valid CSV: on line 3, a quote isn't closed."),
    (concat(["time,ms,region\n{row},", [0xFF]]), "It can't be read as UTF-8 text."),
    (
      "time,ms\nyesterday,50",
      "It has no usable row. On line 2, its time isn't a real date and time, like 2027-01-08T14:03:27Z.",
    ),
    (("time,ms\n" + "{row}\n".repeat(100_001)).bytes, "It has over 100,000 rows."),
    ("time,ms\n{row}\n2027-01-09T14:07:31Z,50".bytes, "Its requests are over 24 hours apart."),
  ]

  tab = boxed_shop()
  rest = css(".masthead, .board")
  (address, before) = (tab.address(), tab.texts(rest))
  for (contents, reason) in cases {
    choose(tab, "bad.csv", contents)
    expect tab.texts(css(".refusal [role=alert]")) == ["bad.csv wasn't opened. {reason}"]
    expect tab.address() == address and tab.texts(rest) == before
  }

  if each(false, true) { tab.click("Dismiss") } else { choose(tab, "next.csv", untidy) }
  expect tab.count(css(".refusal")) == 0
}

test "of files that are dropped together, just the first is opened" {
  tab = open_tab("/")
  tab.add_file("untidy.csv", "text/csv", untidy.bytes)
  tab.add_file("shop.csv", "text/csv", shop().bytes)
  tab.drop_files(css("#map"), ["untidy.csv", "shop.csv"])
  expect tab.texts(css("[aria-selected=true], .showing")) == ["untidy.csv", "All 4 requests"]
}

test "a file that arrives in the middle of a drag doesn't get its box" {
  tab = open_tab("/")
  point_at_cell(tab, 0, 0)
  tab.pointer_down()
  point_at_cell(tab, 9, 9)
  choose(tab, "untidy.csv", untidy)
  tab.pointer_up()
  expect tab.texts(css(".showing, .bounds")) == ["All 4 requests"]
}

test "a file's page survives being used at random" {
  set_time_limit(3m)
  hidden_odd_lead().run_random_steps(60)
}
