// A file's columns, clock times and dates.
import test_tabs { css }
import ../testing/gestures { drag_between }
import ../testing/read_back { copied_lines, drawn, first_cells }
import ../testing/sample_files { whole_day }
import ../testing/scenes { box_the_slow, boxed_accounts, opened_file }

with test_tabs

test "the columns are the shortest that fit, whatever the rows' order" {
  set_time_limit(2m)
  (other, ends, column, first_column) = each(
    ("08T16:06:59", "14:07 16:07", 119, "14:07 to 14:08"),
    ("08T16:07:00", "14:06 18:06", 60, "14:06 to 14:08"),
    ("09T14:07:30", "14:00 20:00", 96, "14:00 to 14:15"),
  )

  var rows: List<Text> = ["2027-01-08T14:07:30Z,50", "2027-01-{other}Z,50"]
  if each(false, true) { rows.reverse() }
  tab = opened_file("two.csv", "time,ms\n" + rows.join("\n"))
  expect tab.texts(css(".time-axis :is(:first-child, :last-child)")).join(" ") == ends
  expect drawn(tab, "outside").keys() == ["0 27", "{column} 27"]
  drag_between(tab, (0, 0), (0, 34))
  expect tab.texts(css(".outline, .bounds")) == ["1 request", "{first_column}, 0 ms and over"]
}

test "past midnight, the table sorts by the real time, and the lines step every five columns" {
  tab = opened_file(
    "night.csv",
    "time,ms\n2027-01-09 02:59:00,0\n2027-01-08 23:09:00,60000\n2027-01-08 23:00:00,60000",
  )
  expect tab.texts(css(".brief")) == ["night.csv, from 2027-01-08 23:00 to 03:00 UTC"]
  tab.click("Time")
  expect tab.texts(css(first_cells)) == ["#00004", "#00003", "#00002"]
  tab.click(css("#lines"))
  expect tab.attribute(css("#map .p50"), "d") == "M0 0.00h5M115 35.00h5"
  expect tab.attribute(css(".lines"), "data-tip") == "Draw these percentiles for every 10 minutes"
}

test "Copy has the date on which the box starts, and the heading has the map's" {
  set_time_limit(2m)
  (left, date, from) = each((50, "2027-01-09", "00:20"), (0, "2027-01-08", "23:30"))
  tab = boxed_accounts(left: left)
  tab.click("Copy")
  expect copied_lines(tab)[..2]
    == ["File: accounts.csv, {date} UTC", "Box: {from} to 01:10, 1 s and over"]
  expect tab.texts(css(".brief")) == ["accounts.csv, from 2027-01-08 23:30 to 01:30 UTC"]
}

test "a map or a box of 24 hours or more has the date at both ends" {
  set_time_limit(2m)
  tab = opened_file("day.csv", whole_day())
  expect tab.texts(css(".brief")) == ["day.csv, from 2027-01-08 00:00 to 2027-01-09 06:00 UTC"]
  for (left, right, times) in [
    (0, 94, "00:00 to 23:45"),
    (1, 119, "2027-01-08 00:15 to 2027-01-09 06:00"),
    (0, 95, "2027-01-08 00:00 to 2027-01-09 00:00"),
  ] {
    tab.press("escape")
    box_the_slow(tab, left, right)
    expect tab.texts(css(".bounds")) == ["{times}, 1 s and over"]
  }

  tab.click("Copy")
  expect copied_lines(tab) == [
    "File: day.csv, 2027-01-08 UTC",
    "Box: 2027-01-08 00:00 to 2027-01-09 00:00, 1 s and over",
    "version v1: 360 of 360 in the box, 0 of 1,080 outside, 0 of 1,080 outside in the same minutes",
  ]
}

test "the heading goes by the map's span, and not by midnight" {
  (second, end) = each(("20:00:00", "2028-01-02 02:00"), ("15:59:59", "16:00"))
  tab = opened_file("late.csv", "time,ms\n2027-12-31T20:00:00Z,50\n2028-01-01T{second}Z,50")
  expect tab.texts(css(".brief")) == ["late.csv, from 2027-12-31 20:00 to {end} UTC"]
}
