import test_tabs { css, open_tab, role }
import ../testing/gestures { choose, drag_between, point_at_cell }
import ../testing/read_back { asks_for, copied_lines, drawn, first_cells }
import ../testing/sample_files { odd_lead, odd_shop, shop, untidy, whole_day }
import ../testing/scenes {
  box_the_shop, box_the_slow, boxed_accounts, boxed_shop, hidden_odd_lead, opened_file,
}

with test_tabs

test "the first screen offers to open a file, and says which columns it needs" {
  tab = open_tab("/")
  expect tab.is_visible("Open a file") and tab.is_visible("Reveal the cause")
  expect tab.texts(css(".opener small")) == [
    "Or drop a CSV with the columns time and ms, and any of version, region, customer and endpoint.",
  ]
}

test "a file that's chosen or dropped gets a tab, and nothing that's made up" {
  tab = open_tab("/?box=45-100-20-29&filters=only-cart")
  if each(false, true) {
    tab.add_file("shop.csv", "text/csv", shop().bytes)
    tab.drop_files(css("h1"), ["shop.csv"])
  } else {
    choose(tab, "shop.csv", shop())
  }

  expect tab.texts(css("[role=tab][aria-selected=true], .brief, .showing"))
    == ["shop.csv", "shop.csv, from 2027-01-08 14:00 to 16:00 UTC", "All 1,200 requests"]
  expect tab.count(css(".skipped, .outline, .markers span")) == 0
  expect not tab.is_visible("Reveal the cause") and not tab.is_visible("Draw one for me")
  expect not tab.screen().contains("made-up")
}

test "a file's box has leads, requests and percentiles, and Copy names the file" {
  tab = boxed_shop()
  expect tab.texts(css(".lead .description, .lead .gap")) == [
    "version 4.2 + region eu", "+91 points",
    "region eu", "looser, +73 points",
    "version 4.2", "looser, +55 points",
  ]
  expect tab.texts(css("tbody tr:first-child > *"))
    == ["#01199", "14:59:51", "3.197 s", "4.2", "eu", "22", "/pay"]
  expect tab.texts(css(".reading.inside b"))[0] == "2.897 s"
  tab.click("Copy")
  expect copied_lines(tab) == [
    "File: shop.csv, 2027-01-08 UTC",
    "Box: 14:30 to 15:00, 1 s and over",
    "version 4.2 + region eu: 100 of 100 in the box, 100 of 1,100 outside, 0 of 500 outside in the same minutes",
  ]
}

test "Copy names a file's filter with its attribute, and the link has just its number" {
  tab = boxed_shop()
  tab.click(css(".chart-region .value:has([title='eu'])"))
  tab.click("Copy")
  expect copied_lines(tab) == [
    "File: shop.csv, 2027-01-08 UTC",
    "Box: 14:30 to 15:00, 1 s and over",
    "Filter: Only region eu",
    "version 4.2: 100 of 100 in the box, 100 of 300 outside, 0 of 100 outside in the same minutes",
  ]
  expect tab.address().ends_with("box=30-59-20-34&pins=&filters=only-region.1")
}

test "the welcome and the lines' tooltip suit an incident or a file" {
  tab = open_tab("/")
  expect tab.is_visible(
    "You're on call. The map has two hours of made-up requests, and the higher one is, the longer it took."
  )
  expect tab.attribute(css(".lines"), "data-tip") == "Draw these percentiles for every five minutes"
  choose(tab, "shop.csv", shop())
  expect tab.is_visible(
    "The map has your file's requests, and the higher one is, the longer it took."
  )
  expect tab.attribute(css(".lines"), "data-tip") == "Draw these percentiles for every five minutes"
  choose(tab, "day.csv", whole_day())
  expect tab.attribute(css(".lines"), "data-tip") == "Draw these percentiles for every 75 minutes"
}

test "Copy has the date on which the box starts, and the heading has the map's" {
  set_time_limit(2m)
  (left, date, from) = each((50, "2027-01-09", "00:20"), (0, "2027-01-08", "23:30"))
  tab = boxed_accounts(left: left)
  tab.click("Copy")
  expect copied_lines(tab)[..2]
    == ["File: accounts.csv, {date} UTC", "Box: {from} to 01:10, 1 s and over"]
  expect tab.texts(css(".brief")) == ["accounts.csv, from 2027-01-08 23:30 to 01:30 UTC"]
}

test "a map or a box of 24 hours or more has the date at both ends" {
  set_time_limit(2m)
  tab = opened_file("day.csv", whole_day())
  expect tab.texts(css(".brief")) == ["day.csv, from 2027-01-08 00:00 to 2027-01-09 06:00 UTC"]
  for (left, right, times) in [
    (0, 94, "00:00 to 23:45"),
    (1, 119, "2027-01-08 00:15 to 2027-01-09 06:00"),
    (0, 95, "2027-01-08 00:00 to 2027-01-09 00:00"),
  ] {
    tab.press("escape")
    box_the_slow(tab, left, right)
    expect tab.texts(css(".bounds")) == ["{times}, 1 s and over"]
  }

  tab.click("Copy")
  expect copied_lines(tab) == [
    "File: day.csv, 2027-01-08 UTC",
    "Box: 2027-01-08 00:00 to 2027-01-09 00:00, 1 s and over",
    "version v1: 360 of 360 in the box, 0 of 1,080 outside, 0 of 1,080 outside in the same minutes",
  ]
}

test "the heading goes by the map's span, and not by midnight" {
  (second, end) = each(("20:00:00", "2028-01-02 02:00"), ("15:59:59", "16:00"))
  tab = opened_file("late.csv", "time,ms\n2027-12-31T20:00:00Z,50\n2028-01-01T{second}Z,50")
  expect tab.texts(css(".brief")) == ["late.csv, from 2027-12-31 20:00 to {end} UTC"]
}

test "the dates fit, and the map stays still under a drag that adds or removes them" {
  set_time_limit(2m)
  (width, scrolled) = each((390, 0.0), (390, 200.0), (1366, 0.0), (1366, 100.0))
  tab = open_tab("/")
  tab.resize(width, 800)
  choose(tab, "day.csv", whole_day())
  tab.scroll_by(css("h1"), 0.0, scrolled)
  point_at_cell(tab, 0, 21)
  before = tab.bounding_box(css("#map"))
  tab.pointer_down()
  for (right, has_dates) in [(94, false), (119, true), (94, false), (95, true)] {
    point_at_cell(tab, right, 30)
    expect tab.has_text(css(".bounds"), "2027-01-09") == has_dates
    expect tab.bounding_box(css("#map")) == before
    expect not tab.overflows_horizontally(css("html, .map-panel, .brief, .bounds"))
  }
}

test "hiding a file's lead empties its box, until Back" {
  tab = boxed_shop()
  tab.click("Hide version 4.2 + region eu")
  expect tab.texts(css(".showing, .filter, .no-leads h3"))
    == ["1,000 of 1,200 requests", "Without version 4.2 + region eu", "The box is empty"]
  tab.back()
  expect tab.texts(css(".showing, .outline")) == ["All 1,200 requests", "100 requests"]
}

test "an untidy file's rows are each a request or skipped" {
  tab = opened_file("untidy.csv", untidy)
  expect tab.texts(css(".skipped p, .skipped li, .showing")) == [
    "3 of 7 rows were skipped.",
    "Line 7: its ms isn't a number from 0 to 86,400,000.",
    "Line 8: its time isn't a real date and time, like 2027-01-08T14:03:27Z.",
    "Line 9: it has the wrong number of cells.",
    "All 4 requests",
  ]
  expect tab.texts(css(".chart .value"))
    == ["(none) 100%", "(none) 50%", "eu 50%", "(none) 100%", "(none) 100%"]

  shown = css(".bounds, tbody tr > :nth-child(-n + 3), .comparison:first-child .inside b")
  drag_between(tab, (0, 0), (9, 0))
  expect tab.texts(shown) == [
    "14:00 to 14:10, 0 ms to 13 ms",
    "#00003",
    "14:01:00",
    "10 ms",
    "#00002",
    "14:00:10",
    "0 ms",
    "0 ms",
  ]
  drag_between(tab, (0, 34), (9, 34))
  expect tab.texts(shown) == [
    "14:00 to 14:10, 25 s and over",
    "#00004",
    "14:02:00",
    "60 s",
    "#00005",
    "14:02:00",
    "60 s",
    "60 s",
  ]
}

test "a line break in a quoted cell counts as a line, whichever kind it and the others are" {
  set_time_limit(2m)
  (inside, ending) = (each("\r", "\n", "\r\n"), each("\r", "\n", "\r\n"))
  text = [
    "time,ms,note",
    "2027-01-08T14:00:00Z,100,\"one{inside}two\"",
    "2027-01-08T14:00:01Z,200,",
    "2027-01-08T14:00:02Z,oops,{ending}",
  ].join(ending)

  tab = opened_file("notes.csv", text)
  expect tab.texts(css(".skipped li, tbody tr > :is(:first-child, :nth-child(3))")) == [
    "Line 5: its ms isn't a number from 0 to 86,400,000.",
    "#00004",
    "200 ms",
    "#00002",
    "100 ms",
  ]
  choose(tab, "notes.csv", text.replace("oops,", `50,15" laptop`))
  expect tab.texts(css(".refusal p")) == [
    "notes.csv wasn't opened. It isn't valid CSV: on line 5, an unquoted cell contains a quote.",
  ]
}

fn three_lines(endings: [Str]) -> Text {
  "time,ms{endings[0]}2027-01-08T14:00:00Z,100{endings[1]}2027-01-08T14:00:01Z,oops{endings[2]}"
}

test "CR CR LF ends two lines" {
  tab = opened_file("lines.csv", three_lines(["\r\r\n", "\r\r\n", "\r\r\n"]))
  expect tab.texts(css(".skipped p, .skipped li, .showing, {first_cells}")) == [
    "1 of 2 rows was skipped.",
    "Line 5: its ms isn't a number from 0 to 86,400,000.",
    "All 1 request",
    "#00003",
  ]
}

test "a file that mixes lone CRs with LFs is refused, and the notice outlasts a change of tab" {
  (outer, middle) = each(("\r", "\n"), ("\n", "\r"))
  notice = "lines.csv wasn't opened. It isn't valid CSV: on line 2, a CR isn't followed by an LF."
  tab = opened_file("lines.csv", three_lines([outer, middle, outer]))
  expect tab.texts(css(".refusal p")) == [notice]
  tab.click("The pulse")
  expect tab.texts(css(".refusal p, .showing")) == [notice, "All 21,901 requests"]
}

test "just the first five skipped rows are listed, and only while their file shows" {
  tab = opened_file("gaps.csv", "time,ms\n2027-01-08 14:00:00,5\n" + "x\n".repeat(1200))
  expect tab.texts(css(".skipped p"))
    == ["1,200 of 1,201 rows were skipped. These are the first 5."]
  expect tab.texts(css(".skipped li"))
    == [3, 4, 5, 6, 7].map(it => "Line {it}: it has the wrong number of cells.")
  tab.click("The pulse")
  expect tab.count(css(".skipped")) == 0
}

test "the columns are the shortest that fit, whatever the rows' order" {
  set_time_limit(2m)
  (other, ends, column, first_column) = each(
    ("08T16:06:59", "14:07 16:07", 119, "14:07 to 14:08"),
    ("08T16:07:00", "14:06 18:06", 60, "14:06 to 14:08"),
    ("09T14:07:30", "14:00 20:00", 96, "14:00 to 14:15"),
  )

  var rows: List<Text> = ["2027-01-08T14:07:30Z,50", "2027-01-{other}Z,50"]
  if each(false, true) { rows.reverse() }
  tab = opened_file("two.csv", "time,ms\n" + rows.join("\n"))
  expect tab.texts(css(".time-axis :is(:first-child, :last-child)")).join(" ") == ends
  expect drawn(tab, "outside").keys() == ["0 27", "{column} 27"]
  drag_between(tab, (0, 0), (0, 34))
  expect tab.texts(css(".outline, .bounds")) == ["1 request", "{first_column}, 0 ms and over"]
}

test "past midnight, the table sorts by the real time, and the lines step every five columns" {
  tab = opened_file(
    "night.csv",
    "time,ms\n2027-01-09 02:59:00,0\n2027-01-08 23:09:00,60000\n2027-01-08 23:00:00,60000",
  )
  expect tab.texts(css(".brief")) == ["night.csv, from 2027-01-08 23:00 to 03:00 UTC"]
  tab.click("Time")
  expect tab.texts(css(first_cells)) == ["#00004", "#00003", "#00002"]
  tab.click(css("#lines"))
  expect tab.attribute(css("#map .p50"), "d") == "M0 0.00h5M115 35.00h5"
  expect tab.attribute(css(".lines"), "data-tip") == "Draw these percentiles for every 10 minutes"
}

test "a file that's refused is told why, and changes nothing else" {
  set_time_limit(2m)
  row = "2027-01-08T14:07:30Z,50"
  cases: List<(List<u8>, Text)> = [
    ("", "It's empty."),
    ("time,ms\n", "It has no rows below its header."),
    ("time,duration\n{row}".bytes, "Its header has no “ms” column."),
    ("time,ms,MS\n{row},50".bytes, "Its header names “ms” twice."),
    ("time,ms\n{row}\n\"{row}".bytes, "It isn't valid CSV: on line 3, a quote isn't closed."),
    (concat(["time,ms,region\n{row},", [0xFF]]), "It can't be read as UTF-8 text."),
    (
      "time,ms\nyesterday,50",
      "It has no usable row. On line 2, its time isn't a real date and time, like 2027-01-08T14:03:27Z.",
    ),
    (("time,ms\n" + "{row}\n".repeat(100_001)).bytes, "It has over 100,000 rows."),
    ("time,ms\n{row}\n2027-01-09T14:07:31Z,50".bytes, "Its requests are over 24 hours apart."),
  ]

  tab = boxed_shop()
  rest = css(".masthead, .board")
  (address, before) = (tab.address(), tab.texts(rest))
  for (contents, reason) in cases {
    choose(tab, "bad.csv", contents)
    expect tab.texts(css(".refusal [role=alert]")) == ["bad.csv wasn't opened. {reason}"]
    expect tab.address() == address and tab.texts(rest) == before
  }

  if each(false, true) { tab.click("Dismiss") } else { choose(tab, "next.csv", untidy) }
  expect tab.count(css(".refusal")) == 0
}

test "an incident can be visited, and Back or the file's tab returns to it" {
  tab = boxed_shop()
  before = tab.screen()
  tab.click("The smear")
  drag_between(tab, (45, 20), (100, 29))
  expect tab.texts(css(".bounds, .lead:first-child :is(.description, .inside .count)"))
    == ["02:45 to 03:41, 1 s to 10 s", "v4.13 + eu-west", "857 of 863 in the box"]
  tab.click(role(:tab, "shop.csv"))
  expect tab.texts(css(".showing, .outline")) == ["All 1,200 requests"]
  for _ in 0..3 { tab.back() }
  expect tab.screen() == before
}

test "any text is a value, and two attributes can have the same one" {
  tab = hidden_odd_lead()
  tab.back()
  expect tab.texts(css(".lead:first-child :is(.description, .count)")) == [
    odd_lead,
    "100 of 100 in the box",
    "100 of 1,100 outside",
    "0 of 500 outside in the same minutes",
  ]
  expect tab.texts(css(".chart-region .name")) == ["7", "US", "us"]
  tab.click(css(".chart-version li:last-child .value"))
  expect tab.texts(css(".showing, .filter")) == ["600 of 1,200 requests", "Only version 7"]
}

test "a reload or a link asks for the file, and the same contents restore the box and filters" {
  set_time_limit(2m)
  first = hidden_odd_lead()
  tab = if each(false, true) { open_tab(first.address(), browser: "colleague") } else { first }
  tab.reload()
  expect asks_for(tab, "shop.csv")
  tab.press_in("Choose the file", "escape")
  choose(tab, "bad.csv", "")
  expect asks_for(tab, "shop.csv")

  name = each("shop.csv", "50% & more #2?.csv")
  tab.add_file(name, "text/csv", odd_shop().bytes)
  tab.type(css(".missing-file input"), name)
  expect tab.texts(css("[aria-selected=true], .showing, .filter, .bounds"))
    == [name, "1,000 of 1,200 requests", "Without {odd_lead}", "14:30 to 15:00, 1 s and over"]
  tab.reload()
  expect asks_for(tab, name)
}

test "other contents start with no box or filter, even under the same name" {
  tab = hidden_odd_lead()
  if each(false, true) { tab.reload() }
  always(
    () => tab.count(css(".filter")) == 0 or tab.is_visible("Without {odd_lead}"),
    () => { choose(tab, "shop.csv", shop()) },
  )

  expect tab.texts(css(".showing, .filter, .bounds")) == ["All 1,200 requests"]
}

test "the next file replaces the tab, and Back asks for the one before" {
  tab = boxed_shop()
  always(() => tab.count(css(".missing-file")) == 0, () => choose(tab, "untidy.csv", untidy))
  expect tab.texts(role(:tab))[5..] == ["Mystery", "untidy.csv"]
  tab.back()
  expect asks_for(tab, "shop.csv")
  expect tab.count(css("[role=tab][tabindex='0']")) == 1
  tab.click(role(:tab, "untidy.csv"))
  expect tab.texts(css(".showing")) == ["All 4 requests"]
}

test "Back from a file gives up a preview of a value that no incident has" {
  tab = open_tab("/")
  rows = List.filled_by(8, i => "2027-01-08 14:00:00,5,v{i}").join("\n")
  choose(tab, "versions.csv", "time,ms,version\n{rows}")
  tab.hover(css(".value", showing: "v7"))
  expect tab.is_visible("Preview: Only version v7")
  tab.back()
  expect tab.texts(css(".showing")) == ["All 21,453 requests"]
  expect not tab.is_visible("Preview: Only version v7")
}

test "an edited link's filter is dropped if the file doesn't have its value" {
  first = boxed_shop()
  tab = open_tab("{first.address()}only-region.3~only-region.2")
  choose(tab, "shop.csv", shop())
  expect tab.texts(css(".filter")) == ["Only region us"]
}

test "long values, a long name and a day's duration fit a phone and a laptop" {
  set_time_limit(2m)
  (word, words, name) = ("W".repeat(400), "many words ".repeat(40).trim(), "n".repeat(200))
  tab = opened_file(
    name,
    shop(versions: ["4.1", word], regions: [words, "us", "ap"])
      + "2027-01-08 14:40:00,86399999,,,,",
  )
  box_the_shop(tab)
  tab.click(css(".chart-version li:first-child .value"))
  tab.hover(css(".lead .summary"))
  choose(tab, name, "")
  tab.resize(each(360, 1366), 800)
  expect tab.texts(css(".filter, .lead .description")) == ["Only version {word}", "region {words}"]
  expect tab.attribute(css(".lead .tag"), "title") == "region {words}"
  expect not tab.overflows_horizontally(
    css("html, .panel, .lead, .summary, .filter, .value, [role=tablist]")
  )
  for part in tab.bounding_boxes(css(".filter, .description, .value, tbody tr")) {
    expect part.height < 90.0
  }

  tab.back()
  expect tab.texts(css(".reading.inside b")).last() == "86399.999 s"
  expect not tab.overflows_horizontally(css("html, .panel, .lead, .summary, .comparison"))
  tab.reload()
  expect asks_for(tab, name) and not tab.overflows_horizontally(css("html, .panel"))
}

test "of files that are dropped together, just the first is opened" {
  tab = open_tab("/")
  tab.add_file("untidy.csv", "text/csv", untidy.bytes)
  tab.add_file("shop.csv", "text/csv", shop().bytes)
  tab.drop_files(css("#map"), ["untidy.csv", "shop.csv"])
  expect tab.texts(css("[aria-selected=true], .showing")) == ["untidy.csv", "All 4 requests"]
}

test "a file that arrives in the middle of a drag doesn't get its box" {
  tab = open_tab("/")
  point_at_cell(tab, 0, 0)
  tab.pointer_down()
  point_at_cell(tab, 9, 9)
  choose(tab, "untidy.csv", untidy)
  tab.pointer_up()
  expect tab.texts(css(".showing, .bounds")) == ["All 4 requests"]
}

test "a file's page survives being used at random" {
  set_time_limit(3m)
  hidden_odd_lead().run_random_steps(60)
}
