import test_tabs { css, open_tab, role }
import ../testing/gestures { hold_and_release }

with test_tabs

test "another incident starts afresh, but choosing the same one loses nothing" {
  tab = open_tab("/?box=45-100-20-29&filters=only-v413")
  tab.click("The smear")
  expect tab.count(css(".filter, .outline")) == 2
  tab.click("Too fast")
  expect tab.count(css(".filter, .outline")) == 0
  tab.click("Draw one for me")
  expect tab.texts(css(".lead .description"))[0] == "v4.11 + us-east + /checkout"
}

test "a mystery's answer is its best lead, and closing the answer keeps the box" {
  tab = open_tab("/")
  tab.click("Mystery")
  first = tab.address()
  tab.click("New mystery")
  expect tab.address() != first
  tab.click("Draw one for me")
  lead = tab.texts(css(".lead .description"))[0].replace("+", "and")
  tab.click("Reveal the cause")
  expect tab.texts(css("dialog p")) == ["The slow requests were those with both {lead}."]
  tab.press("escape")
  expect tab.count(role(:dialog)) == 0 and tab.count(css(".outline")) == 1
}

test "New mystery keeps the focus, so Enter gives another" {
  tab = open_tab("/?incident=mystery&seed=4")
  tab.press_in("New mystery", "enter")
  expect tab.is_focused("New mystery")
}

test "Back doesn't give away the answer to the incident before" {
  tab = open_tab("/")
  tab.click("The pulse")
  tab.click("Reveal the cause")
  always(() => not tab.has_text(css("body"), "leaks connections"), () => tab.back())
  tab.click("Reveal the cause")
  expect tab.has_text(css("body"), "leaks connections")
}

test "closing the answer with a long press of Escape keeps the box" {
  tab = open_tab("/?box=45-100-20-29")
  tab.click("Reveal the cause")
  hold_and_release(tab, "escape", 2)
  expect tab.count(role(:dialog)) == 0 and tab.count(css(".outline")) == 1
}

test "in the tangle, hiding one cause leaves the other on top" {
  tab = open_tab("/?incident=tangle")
  tab.click("Draw one for me")
  tab.click("Hide ap-south + /checkout")
  expect tab.texts(css(".lead .description"))[0] == "v4.11 + /search"
}
