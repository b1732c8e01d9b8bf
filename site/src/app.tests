import test_tabs { css, open_tab, wait }
import ./testing/gestures { hold_and_release, point_at_cell }
import ./testing/read_back { copied_lines }
import ./testing/sample_files { after_two }
import ./testing/scenes { box_the_smear, boxed_file }

with test_tabs

test "README.md's example of an incident goes as it says" {
  tab = open_tab("/")
  tab.click("Draw one for me")
  expect tab.texts(css(".lead:first-child :is(.description, .count)"))[..3]
    == ["v4.13 + eu-west", "857 of 863 in the box", "381 of 20,590 outside"]
  tab.click("Hide v4.13 + eu-west")
  expect tab.texts(css(".key .inside")) == ["6 in the box"]
  tab.click("Reveal the cause")
  expect tab.has_text(
    css("dialog p"),
    "v4.13 leaks connections to a replica that only eu-west uses",
  )
}

test "README.md's example of a file goes as it says" {
  rows = List.filled_by(360, i => {
    (version, region) = (["4.1", "4.2"][i % 2], ["eu", "us", "us"][i % 3])
    ms = if i >= 180 and version == "4.2" and region == "eu" { 3000 } else { 100 }
    "{after_two(i / 3 * 60)},{ms},{version},{region}\n"
  })

  tab = boxed_file("requests.csv", "time,ms,version,region\n" + rows.join(""), 60, 119)
  tab.click("Copy")
  expect copied_lines(tab) == [
    "File: requests.csv, 2027-01-08 UTC",
    "Box: 15:00 to 16:00, 1 s and over",
    "version 4.2 + region eu: 30 of 30 in the box, 30 of 330 outside, 0 of 150 outside in the same minutes",
  ]
}

// Only an arrow should repeat.
test "holding Escape or Enter changes the box and the filters no more than one press does" {
  set_time_limit(2m)
  key = each("escape", "enter")
  start = each("dialog", "drag", "tooltip", "lead")
  outcomes = [0, 3].map(repeats => {
    tab = open_tab("/?box=45-100-20-29", browser: "with {repeats} repeats")
    match start {
      "dialog" => tab.click("Reveal the cause")
      "drag" => {
        point_at_cell(tab, 0, 0)
        tab.pointer_down()
        point_at_cell(tab, 9, 9)
      }
      "tooltip" => tab.press_in(css(".value", showing: "eu-west"), "tab")
      else => tab.focus("Hide v4.13")
    }

    wait(1s)
    hold_and_release(tab, key, 1 + repeats)
    tab.address()
  })

  expect outcomes[1] == outcomes[0]
}

test "each kind of control keeps the focus, if it's still there after it's used" {
  set_time_limit(2m)
  tab = open_tab("/?incident=mystery&seed=1&box=51-94-22-31")
  (control, keys): (Text, List<Text>) = each(
    ("Mystery", ["enter"]),
    ("New mystery", ["enter"]),
    ("Reveal the cause", ["enter", "escape"]),
    (css("#brush"), ["left", "escape"]),
    (css("#lines"), ["space"]),
    ("Copy", ["enter"]),
    (css(".value", showing: "Ember"), ["enter"]),
    ("Time", ["enter"]),
    ("Next page", ["enter"]),
  )

  tab.focus(control)
  for key in keys { tab.press(key) }
  expect tab.is_focused(control)
}

test "filters that leave no requests still give a page that works" {
  tab = open_tab("/?box=0-9-0-34&filters=only-cart~without-cart")
  expect tab.is_visible("The box is empty")
  tab.click("Remove all")
  expect not tab.is_visible("The box is empty")
}

test "the page fits a phone, a tablet and a laptop" {
  tab = open_tab("/?incident=too_fast&box=59-108-0-2&filters=without-hobby")
  tab.resize(each(360, 800, 1024), 800)
  expect not tab.overflows_horizontally(css("html"))
  expect not tab.overflows_horizontally(css(".lead, .chart, [role=tablist]"))
}

const four_leads_address = "/?incident=too_fast&box=59-108-10-34"

test "four leads and a warning fit a phone, with each count clear of its bar" {
  tab = open_tab(four_leads_address)
  tab.resize(each(360, 1366), 800)
  expect tab.count(css(".lead")) == 4 and tab.is_visible("May be just timing")
  expect not tab.overflows_horizontally(css("html, .lead, .summary, .count, .timing-warning"))
  for track in tab.bounding_boxes(css(".lead .track")) { expect track.width >= 40.0 }
}

test "the map stays still while the page fills in under a drag" {
  tab = open_tab("/")
  before = tab.bounding_box(css("#map"))
  box_the_smear(tab)
  expect tab.bounding_box(css("#map")) == before
}

// Four leads and a warning are taller than the map, and the page can't scroll past its end.
test "the map stays still under a drag that takes the leads away, however far down the page is" {
  set_time_limit(2m)
  (width, height, scrolled) = each((360, 800, 150.0), (1366, 768, 100.0), (1100, 1400, 3000.0))
  tab = open_tab(four_leads_address)
  tab.resize(width, height)
  tab.scroll_by(css("h1"), 0.0, scrolled)
  point_at_cell(tab, 2, 1)
  before = tab.bounding_box(css("#map"))
  tab.pointer_down()
  point_at_cell(tab, 6, 3)
  expect tab.count(css(".lead")) < 4 and tab.bounding_box(css("#map")) == before
}

// A page that's shorter after a reload is held at the bottom while its scroll is being restored.
test "more rows in the table don't make the page longer, so it can be used right after a reload" {
  tab = open_tab("/")
  before = tab.bounding_box(css(".requests")).height
  tab.type("Rows per page", "100")
  tab.click("Page 4")
  expect tab.bounding_box(css(".requests")).height.is_near(before, 20.0)
  tab.reload()
  tab.click("Draw one for me")
  expect tab.count(css(".outline")) == 1
}

test "the page survives being used at random" {
  set_time_limit(3m)
  open_tab("/?incident=tangle&box=29-106-22-31").run_random_steps(60)
}
