import test_tabs { css, open_tab }
import ./reading { box_the_smear, point_at_cell }

with test_tabs

test "a link shows someone else the same box and filters" {
  tab = open_tab("/")
  tab.click("Draw one for me")
  tab.click("Hide v4.13")
  colleague = open_tab(tab.address(), browser: "colleague")
  expect colleague.texts(css(".filter")) == ["Without v4.13"]
  expect colleague.screen() == tab.screen()
}

test "Back undoes a filter, and then a whole run of key presses" {
  tab = open_tab("/")
  tab.click("Draw one for me")
  for _ in 0..3 { tab.press_in(css("#brush"), "left") }
  tab.click("Hide v4.13")
  tab.back()
  expect tab.texts(css(".filter, .bounds")) == ["02:42 to 03:38, 1 s to 10 s"]
  tab.back()
  expect tab.texts(css(".bounds")) == ["02:45 to 03:41, 1 s to 10 s"]
}

test "Back in the middle of a drag gives it up" {
  tab = open_tab("/")
  box_the_smear(tab)
  point_at_cell(tab, 70, 24)
  tab.pointer_down()
  point_at_cell(tab, 60, 24)
  tab.back()
  tab.pointer_up()
  expect tab.is_visible("Draw one for me")
}

test "filters that leave no requests still give a page that works" {
  tab = open_tab("/?box=0-9-0-34&filters=only-cart~without-cart")
  expect tab.is_visible("The box is empty")
  tab.click("Remove all")
  expect not tab.is_visible("The box is empty")
}
