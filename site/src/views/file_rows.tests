// What the page makes of a file's rows and lines.
import test_tabs { css }
import ../testing/gestures { choose, drag_between }
import ../testing/read_back { first_cells }
import ../testing/sample_files { odd_lead, untidy }
import ../testing/scenes { hidden_odd_lead, opened_file }

with test_tabs

test "an untidy file's rows are each a request or skipped" {
  tab = opened_file("untidy.csv", untidy)
  expect tab.texts(css(".skipped p, .skipped li, .showing")) == [
    "3 of 7 rows were skipped.",
    "Line 7: its ms isn't a number from 0 to 86,400,000.",
    "Line 8: its time isn't a real date and time, like 2027-01-08T14:03:27Z.",
    "Line 9: it has the wrong number of cells.",
    "All 4 requests",
  ]
  expect tab.texts(css(".chart .value"))
    == ["(none) 100%", "(none) 50%", "eu 50%", "(none) 100%", "(none) 100%"]

  shown = css(".bounds, tbody tr > :nth-child(-n + 3), .comparison:first-child .inside b")
  drag_between(tab, (0, 0), (9, 0))
  expect tab.texts(shown) == [
    "14:00 to 14:10, 0 ms to 13 ms",
    "#00003",
    "14:01:00",
    "10 ms",
    "#00002",
    "14:00:10",
    "0 ms",
    "0 ms",
  ]
  drag_between(tab, (0, 34), (9, 34))
  expect tab.texts(shown) == [
    "14:00 to 14:10, 25 s and over",
    "#00004",
    "14:02:00",
    "60 s",
    "#00005",
    "14:02:00",
    "60 s",
    "60 s",
  ]
}

test "a line break in a quoted cell counts as a line, whichever kind it and the others are" {
  set_time_limit(2m)
  (inside, ending) = (each("\r", "\n", "\r\n"), each("\r", "\n", "\r\n"))
  text = [
    "time,ms,note",
    "2027-01-08T14:00:00Z,100,\"one{inside}two\"",
    "2027-01-08T14:00:01Z,200,",
    "2027-01-08T14:00:02Z,oops,{ending}",
  ].join(ending)

  tab = opened_file("notes.csv", text)
  expect tab.texts(css(".skipped li, tbody tr > :is(:first-child, :nth-child(3))")) == [
    "Line 5: its ms isn't a number from 0 to 86,400,000.",
    "#00004",
    "200 ms",
    "#00002",
    "100 ms",
  ]
  choose(tab, "notes.csv", text.replace("oops,", `50,15" laptop`))
  expect tab.texts(css(".refusal p")) == [
    "notes.csv wasn't opened. It isn't valid CSV: on line 5, an unquoted cell contains a quote.",
  ]
}

fn three_lines(endings: [Str]) -> Text {
  "time,ms{endings[0]}2027-01-08T14:00:00Z,100{endings[1]}2027-01-08T14:00:01Z,oops{endings[2]}"
}

test "CR CR LF ends two lines" {
  tab = opened_file("lines.csv", three_lines(["\r\r\n", "\r\r\n", "\r\r\n"]))
  expect tab.texts(css(".skipped p, .skipped li, .showing, {first_cells}")) == [
    "1 of 2 rows was skipped.",
    "Line 5: its ms isn't a number from 0 to 86,400,000.",
    "All 1 request",
    "#00003",
  ]
}

test "a file that mixes lone CRs with LFs is refused, and the notice outlasts a change of tab" {
  (outer, middle) = each(("\r", "\n"), ("\n", "\r"))
  notice = "lines.csv wasn't opened. It isn't valid CSV: on line 2, a CR isn't followed by an LF."
  tab = opened_file("lines.csv", three_lines([outer, middle, outer]))
  expect tab.texts(css(".refusal p")) == [notice]
  tab.click("The pulse")
  expect tab.texts(css(".refusal p, .showing")) == [notice, "All 21,901 requests"]
}

test "just the first five skipped rows are listed, and only while their file shows" {
  tab = opened_file("gaps.csv", "time,ms\n2027-01-08 14:00:00,5\n" + "x\n".repeat(1200))
  expect tab.texts(css(".skipped p"))
    == ["1,200 of 1,201 rows were skipped. These are the first 5."]
  expect tab.texts(css(".skipped li"))
    == [3, 4, 5, 6, 7].map(it => "Line {it}: it has the wrong number of cells.")
  tab.click("The pulse")
  expect tab.count(css(".skipped")) == 0
}

test "any text is a value, and two attributes can have the same one" {
  tab = hidden_odd_lead()
  tab.back()
  expect tab.texts(css(".lead:first-child :is(.description, .count)")) == [
    odd_lead,
    "100 of 100 in the box",
    "100 of 1,100 outside",
    "0 of 500 outside in the same minutes",
  ]
  expect tab.texts(css(".chart-region .name")) == ["7", "US", "us"]
  tab.click(css(".chart-version li:last-child .value"))
  expect tab.texts(css(".showing, .filter")) == ["600 of 1,200 requests", "Only version 7"]
}
