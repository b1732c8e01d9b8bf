import test_tabs { BrowserTab, css, open_tab }
import ../rules/request { Request }
import ../testing/plain_answers { shades_for }
import ../testing/read_back { drawn }
import ../testing/scenes { box_the_smear }
import ../testing/smear { first_traffic, inside_smear, is_culprit, outside_smear, smear_address }
import ../traffic/values { Endpoint }

with test_tabs

// The map has just these requests, each on its own side of the smear's box.
fn check_layers(tab: BrowserTab, is_kept: fn(Request) -> Bool) {
  expect drawn(tab, "inside") == shades_for(inside_smear().filter(is_kept))
  expect drawn(tab, "outside") == shades_for(outside_smear().filter(is_kept))
}

test "every request is drawn in its own cell, and the axes say where that is" {
  tab = open_tab("/")
  expect drawn(tab, "outside") == shades_for(first_traffic())
  expect tab.texts(css(".duration-axis span"))
    == ["10 ms", "32 ms", "100 ms", "320 ms", "1 s", "3.2 s", "10 s", "32 s"]
  expect tab.texts(css(".time-axis span"))[4] == "03:00"
  expect tab.texts(css(".markers span")) == ["v4.13 deployed", "Pods restarted"]
}

test "the boxed requests change color, and leave the other layer" {
  tab = open_tab("/")
  box_the_smear(tab)
  check_layers(tab, _ => true)
}

test "pointing at a lead previews just the requests that clicking it keeps" {
  tab = open_tab("/")
  box_the_smear(tab)
  tab.hover(css(".lead:first-child .summary"))
  if each(false, true) { tab.click(css(".lead:first-child .summary")) }
  check_layers(tab, is_culprit)
  expect tab.texts(css(".outline")) == ["{inside_smear().count(is_culprit)} requests"]
  expect drawn(tab, "unfiltered") == shades_for(first_traffic())
}

test "a preview adds to the filters that are already on" {
  tab = open_tab("{smear_address}&filters=only-cart")
  tab.hover("Hide v4.13 + eu-west")
  check_layers(tab, it => it.endpoint == Int(Endpoint.cart) and not is_culprit(it))
}

test "the labels line up with their rows and columns" {
  tab = open_tab("/")
  map = tab.bounding_box(css("#map"))
  second = tab.bounding_box(css(".duration-axis span", text: "1 s"))
  time = tab.bounding_box(css(".time-axis span", text: "02:30"))
  deploy = tab.bounding_box(css(".markers span", text: "v4.13 deployed"))
  expect (second.y + second.height / 2.0).is_near(map.y + map.height * 15.0 / 35.0, 1.0)
  expect (time.x + time.width / 2.0).is_near(map.x + map.width / 4.0, 1.0)
  expect (deploy.x + deploy.width / 2.0).is_near(map.x + map.width * 38.0 / 120.0, 1.0)
}

const key_hint =
  "Arrows start or move the box, Shift with an arrow resizes it, and Escape clears it."

test "the map's keys show from tabbing to it until tabbing on, and move or cover nothing" {
  tab = open_tab("/")
  tab.resize(each(1366, 360), 768)
  parts = css("#map, .time-axis, .map-panel > footer")
  before = tab.bounding_boxes(parts)
  expect not tab.is_visible(key_hint)

  tab.press_in("Reveal the cause", "tab")
  expect tab.is_focused(css("#brush")) and tab.is_visible(key_hint)
  expect tab.bounding_boxes(parts) == before
  expect not before.any(part => part.overlaps(tab.bounding_box(css(".key-hint"))))
  expect not tab.overflows_horizontally(css("html, .key-hint"))

  for key in ["left", "shift+up", "escape"] {
    tab.press(key)
    expect tab.is_visible(key_hint)
  }

  tab.press("tab")
  expect not tab.is_visible(key_hint)
}

test "a drag doesn't bring up the map's keys, and doesn't put them away" {
  tab = open_tab("/")
  box_the_smear(tab)
  expect not tab.is_visible(key_hint)
  tab.press_in("Reveal the cause", "tab")
  box_the_smear(tab)
  expect tab.is_visible(key_hint)
}
