import test_tabs { BrowserTab, css, open_tab }
import ../testing/gestures { drag_between, point_at_cell }
import ../testing/scenes { box_the_smear }
import ../testing/smear { inside_smear, smear_address }

with test_tabs

const smear_bounds = "02:45 to 03:41, 630 ms to 10 s"

fn bounds(tab: BrowserTab) -> Text? { tab.texts(css(".bounds")).first() }

fn open_boxed() -> BrowserTab {
  tab = open_tab("/")
  box_the_smear(tab)
  tab
}

test "a drag draws a box, which says how many requests it holds" {
  tab = open_boxed()
  expect bounds(tab) == smear_bounds
  expect tab.texts(css(".outline")) == ["{inside_smear().size} requests"]
  tab.click("Clear the box")
  expect bounds(tab) is none and tab.count(css(".outline")) == 0
}

test "the outline lies over the cells that were dragged across" {
  tab = open_tab("/")
  drag_between(tab, (30, 7), (89, 20))
  (map, outline) = (tab.bounding_box(css("#map")), tab.bounding_box(css(".outline")))
  expect outline.x.is_near(map.x + map.width / 4.0, 1.0)
  expect outline.width.is_near(map.width / 2.0, 1.0)
  expect outline.y.is_near(map.y + map.height * 0.4, 1.0)
  expect outline.height.is_near(map.height * 0.4, 1.0)
}

test "the middle moves the box, an edge resizes it, and anywhere else starts another" {
  tab = open_boxed()
  drag_between(tab, (70, 24), (60, 26))
  expect bounds(tab) == "02:35 to 03:31, 1 s to 16 s"
  drag_between(tab, (35, 25), (20, 10))
  expect bounds(tab) == "02:20 to 03:31, 1 s to 16 s"
  drag_between(tab, (110, 4), (121, -2))
  expect bounds(tab) == "03:50 to 04:00, 10 ms to 32 ms"
}

test "an edge that's taken from just outside the box can be pulled to the last minute" {
  tab = open_boxed()
  tab.point_at(css("#map"), 101.2, 10.0)
  tab.pointer_down()
  point_at_cell(tab, 125, 24)
  tab.pointer_up()
  expect bounds(tab) == "02:45 to 04:00, 630 ms to 10 s"
}

// On a phone, a finger can take a corner from about six columns or nearly two rows away.
test "a corner that's pulled off the map lands in the map's corner, wherever it's taken from" {
  set_time_limit(2m)
  tab = open_tab(smear_address)
  tab.resize(390, 800)
  (x, y, outward_x, outward_y, expected) = each(
    (101.0, 5.0, 1.0, -1.0, "02:45 to 04:00, 630 ms to 32 s"),
    (101.0, 17.0, 1.0, 1.0, "02:45 to 04:00, 10 ms to 10 s"),
    (45.0, 5.0, -1.0, -1.0, "02:00 to 03:41, 630 ms to 32 s"),
    (45.0, 17.0, -1.0, 1.0, "02:00 to 03:41, 10 ms to 10 s"),
  )

  for away in [-1.5, -0.3, 0.3, 1.1, 1.5] {
    tab.finger_down(css("#map"), x + outward_x * away * 3.0, y + outward_y * away)
    tab.finger_move(css("#map"), 60.0 + outward_x * 67.0, 17.5 + outward_y * 21.0)
    tab.finger_up()
    expect bounds(tab) == expected
    tab.back()
  }
}

test "a stray click leaves the box alone" {
  tab = open_boxed()
  drag_between(tab, (5, 5), (5, 5))
  expect bounds(tab) == smear_bounds
}

test "Escape gives up a drag, and then the box" {
  tab = open_boxed()
  point_at_cell(tab, 0, 0)
  tab.pointer_down()
  point_at_cell(tab, 9, 9)
  expect bounds(tab) == "02:00 to 02:10, 10 ms to 100 ms"
  tab.press("escape")
  point_at_cell(tab, 12, 12)
  tab.pointer_up()
  expect bounds(tab) == smear_bounds
  tab.press("escape")
  expect bounds(tab) is none
}

test "a second finger is ignored, and an interrupted touch changes nothing" {
  tab = open_boxed()
  tab.finger_down(css("#map"), 0.5, 34.5)
  tab.finger_move(css("#map"), 9.5, 25.5)
  tab.finger_down(css("#map"), 20.5, 5.5, finger: 2)
  tab.finger_move(css("#map"), 30.5, 9.5, finger: 2)
  tab.finger_up(finger: 2)
  expect bounds(tab) == "02:00 to 02:10, 10 ms to 100 ms"
  tab.cancel_touch()
  expect bounds(tab) == smear_bounds
}

test "the keys make, move and resize a box" {
  tab = open_tab("/")
  tab.press_in(css("#brush"), "left")
  expect bounds(tab) == "02:50 to 03:10, 1 s to 6.3 s"
  for key in ["left", "up", "shift+right", "shift+down", "ctrl+down"] { tab.press(key) }
  expect bounds(tab) == "02:49 to 03:10, 1.25 s to 6.3 s"
}

test "holding Shift and Left narrows the box to a minute, and leaves it there" {
  tab = open_tab("/?box=45-47-20-22")
  for _ in 0..12 { tab.press_in(css("#brush"), "shift+left") }
  expect bounds(tab) == "02:45 to 02:46, 1 s to 2 s"
}
