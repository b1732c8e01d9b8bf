import test_tabs { css, open_tab, wait }
import ../testing/gestures { hold, hold_and_release, point_at_cell }
import ../testing/read_back { copied_lines }
import ../testing/scenes { box_the_smear }

with test_tabs

test "a link shows someone else the same box and filters" {
  tab = open_tab("/")
  tab.click("Draw one for me")
  tab.click("Hide v4.13")
  colleague = open_tab(tab.address(), browser: "colleague")
  expect colleague.texts(css(".filter")) == ["Without v4.13"]
  expect colleague.screen() == tab.screen()
}

test "an incident's link has a seed, and no pins" {
  (rest, count) = each(("", "21,901"), ("&seed=2", "22,062"), ("&seed=x&pins=customer.3", "21,901"))
  tab = open_tab("/?incident=pulse{rest}")
  expect tab.texts(css(".showing, .pinned")) == ["All {count} requests"]
}

test "the next step keeps an incident's seed, and drops the pins from its address" {
  tab = open_tab("/?incident=pulse&seed=2&pins=customer.3")
  tab.click("Draw one for me")
  expect tab.address() == "/?incident=pulse&seed=2&box=6-113-24-30&filters="
}

test "a link that names both an incident and a file asks for the file" {
  tab = open_tab("/?incident=pulse&file=a.csv")
  expect tab.is_visible("Open a.csv to see this")
  expect tab.count(css("[role=tab][aria-selected=true]")) == 0
}

test "Back undoes a filter, and then a whole run of key presses" {
  tab = open_tab("/")
  tab.click("Draw one for me")
  for _ in 0..3 { tab.press_in(css("#brush"), "left") }
  tab.click("Hide v4.13")
  tab.back()
  expect tab.texts(css(".filter, .bounds")) == ["02:42 to 03:38, 1 s to 10 s"]
  tab.back()
  expect tab.texts(css(".bounds")) == ["02:45 to 03:41, 1 s to 10 s"]
}

test "whatever follows a held key's last press acts on that box, and is a step of its own" {
  set_time_limit(2m)
  tab = open_tab("/?box=45-100-20-29")
  tab.focus(css("#brush"))
  hold(tab, "left", 3)
  (step, address) = each(
    ("Hide v4.13", "box=42-97-20-29&filters=without-v413"),
    ("Clear the box", "box=&filters="),
    ("The pulse", "pulse&seed=1&box=&filters="),
  )

  tab.click(step)
  wait(1s)
  expect tab.address().ends_with(address)
  tab.back()
  expect tab.texts(css(".filter, .bounds")) == ["02:42 to 03:38, 1 s to 10 s"]
  tab.back()
  expect tab.texts(css(".bounds")) == ["02:45 to 03:41, 1 s to 10 s"]
}

test "one Back undoes several keys that were held in turn, and Forward has their last press" {
  pause = each(0s, 1s)
  tab = open_tab("/?box=45-100-20-29")
  tab.focus(css("#brush"))
  for key in ["left", "up", "left"] {
    hold_and_release(tab, key, 3)
    if key == "left" { wait(pause) }
  }

  tab.back()
  expect tab.texts(css(".bounds")) == ["02:45 to 03:41, 1 s to 10 s"]
  tab.forward()
  expect tab.texts(css(".bounds")) == ["02:39 to 03:35, 2 s to 20 s"]
}

test "a press of the pointer ends a run as one step, and the next key starts another" {
  pause = each(0s, 1s)
  tab = open_tab("/?box=45-100-20-29")
  tab.focus(css("#brush"))
  hold(tab, "left", 3)
  point_at_cell(tab, 70, 24)
  tab.pointer_down()
  wait(pause)
  hold(tab, "up", 2)
  tab.pointer_up()
  expect tab.texts(css(".bounds")) == ["02:42 to 03:38, 1.6 s to 16 s"]
  tab.back()
  expect tab.texts(css(".bounds")) == ["02:42 to 03:38, 1 s to 10 s"]
  tab.back()
  expect tab.texts(css(".bounds")) == ["02:45 to 03:41, 1 s to 10 s"]
}

test "the address gets a held key's box, even if the page never hears that it was let go" {
  tab = open_tab("/?box=45-100-20-29")
  tab.focus(css("#brush"))
  hold(tab, "left", 3)
  wait(500ms)
  expect tab.address().contains("box=42-97-20-29")
}

test "Copy's link is to the box that it describes, while a key or the pointer is still moving it" {
  tab = open_tab("/?box=45-100-20-29")
  if each(false, true) {
    tab.focus(css("#brush"))
    hold(tab, "left", 3)
  } else {
    point_at_cell(tab, 70, 24)
    tab.pointer_down()
    point_at_cell(tab, 67, 24)
  }

  tab.press_in("Copy", "enter")
  expect copied_lines(tab)[0] == "Box: 02:42 to 03:38, 1 s to 10 s"
  expect tab.address().ends_with("box=42-97-20-29&filters=")
}

test "Back in the middle of a drag gives it up" {
  tab = open_tab("/")
  box_the_smear(tab)
  point_at_cell(tab, 70, 24)
  tab.pointer_down()
  point_at_cell(tab, 60, 24)
  tab.back()
  tab.pointer_up()
  expect tab.is_visible("Draw one for me")
}
