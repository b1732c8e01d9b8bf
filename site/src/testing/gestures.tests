// What a person does on the page.
import test_tabs { BrowserTab, css }

// Points at the middle of a cell, where row 0 is the bottom one.
pub fn point_at_cell(tab: BrowserTab, column: Int, row: Int) {
  tab.point_at(css("#map"), F64(column) + 0.5, 34.5 - F64(row))
}

pub fn drag_between(tab: BrowserTab, from: (Int, Int), to: (Int, Int)) {
  point_at_cell(tab, from.0, from.1)
  tab.pointer_down()
  point_at_cell(tab, to.0, to.1)
  tab.pointer_up()
}

// The key isn't let go, and no time passes.
pub fn hold(tab: BrowserTab, key: Str, presses: Int) {
  tab.key_down(key)
  for _ in 1..presses { tab.key_repeat(key) }
}

pub fn hold_and_release(tab: BrowserTab, key: Str, presses: Int) {
  hold(tab, key, presses)
  tab.key_up(key)
}

pub fn choose(tab: BrowserTab, name: Str, contents: [u8]) {
  tab.add_file(name, "text/csv", contents)
  tab.type(css(".opener input[type=file]"), name)
}

pub fn pin(tab: BrowserTab, field: Str, name: Str) {
  tab.type(field, name)
  tab.press_in(field, "enter")
}
