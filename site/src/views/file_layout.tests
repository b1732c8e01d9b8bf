// A file's long texts, on a phone and a laptop.
import test_tabs { css, open_tab }
import ../testing/gestures { choose, point_at_cell }
import ../testing/read_back { asks_for }
import ../testing/sample_files { shop, whole_day }
import ../testing/scenes { box_the_shop, opened_file }

with test_tabs

test "the dates fit, and the map stays still under a drag that adds or removes them" {
  set_time_limit(2m)
  (width, scrolled) = each((390, 0.0), (390, 200.0), (1366, 0.0), (1366, 100.0))
  tab = open_tab("/")
  tab.resize(width, 800)
  choose(tab, "day.csv", whole_day())
  tab.scroll_by(css("h1"), 0.0, scrolled)
  point_at_cell(tab, 0, 21)
  before = tab.bounding_box(css("#map"))
  tab.pointer_down()
  for (right, has_dates) in [(94, false), (119, true), (94, false), (95, true)] {
    point_at_cell(tab, right, 30)
    expect tab.has_text(css(".bounds"), "2027-01-09") == has_dates
    expect tab.bounding_box(css("#map")) == before
    expect not tab.overflows_horizontally(css("html, .map-panel, .brief, .bounds"))
  }
}

test "long values, a long name and a day's duration fit a phone and a laptop" {
  set_time_limit(2m)
  (word, words, name) = ("W".repeat(400), "many words ".repeat(40).trim(), "n".repeat(200))
  tab = opened_file(
    name,
    shop(versions: ["4.1", word], regions: [words, "us", "ap"])
      + "2027-01-08 14:40:00,86399999,,,,",
  )
  box_the_shop(tab)
  tab.click(css(".chart-version li:first-child .value"))
  tab.hover(css(".lead .summary"))
  choose(tab, name, "")
  tab.resize(each(360, 1366), 800)
  expect tab.texts(css(".filter, .lead .description")) == ["Only version {word}", "region {words}"]
  expect tab.attribute(css(".lead .tag"), "title") == "region {words}"
  expect not tab.overflows_horizontally(
    css("html, .panel, .lead, .summary, .filter, .value, [role=tablist]")
  )
  for part in tab.bounding_boxes(css(".filter, .description, .value, tbody tr")) {
    expect part.height < 90.0
  }

  tab.back()
  expect tab.texts(css(".reading.inside b")).last() == "86399.999 s"
  expect not tab.overflows_horizontally(css("html, .panel, .lead, .summary, .comparison"))
  tab.reload()
  expect asks_for(tab, name) and not tab.overflows_horizontally(css("html, .panel"))
}
