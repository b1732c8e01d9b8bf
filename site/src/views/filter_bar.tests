import test_tabs { css, open_tab }
import ../testing/scenes { box_the_smear }
import ../testing/smear { first_traffic, inside_smear, is_culprit, outside_smear, smear_address }

with test_tabs

test "clicking a lead filters everything, until its chip is removed" {
  tab = open_tab("/")
  box_the_smear(tab)
  before = tab.screen()
  tab.click(css(".lead:first-child .summary"))
  (all, kept) = (first_traffic(), first_traffic().filter(is_culprit))
  expect tab.texts(css(".showing"))
    == ["{kept.size.with_commas()} of {all.size.with_commas()} requests"]
  expect tab.texts(css(".key span")) == [
    "{inside_smear().count(is_culprit)} in the box",
    "{outside_smear().count(is_culprit)} outside",
  ]
  expect tab.texts(css(".chart-region li:first-child b")) == ["100%", "100%"]
  expect tab.texts(css(".chart-region .verdict")) == ["No difference"]
  expect tab.is_visible("No other leads")
  tab.click("Remove filter: Only v4.13 + eu-west")
  expect tab.screen() == before
}

test "hiding the right lead all but empties the box" {
  tab = open_tab("/")
  box_the_smear(tab)
  tab.click("Hide v4.13 + eu-west")
  boxed = inside_smear()
  expect tab.texts(css(".key .inside")) == ["{boxed.count(it => not is_culprit(it))} in the box"]
  expect tab.is_visible(
    "The filters hide {boxed.count(is_culprit)} of the {boxed.size} requests that were in the box."
  )
}

test "Hide hides just what all three of a lead's values describe" {
  tab = open_tab("/?incident=too_fast&box=59-108-0-2")
  tab.click("Hide v4.11 + us-east + /checkout")
  expect tab.texts(css(".filter")) == ["Without v4.11 + us-east + /checkout"]
  expect tab.texts(css(".showing")) == ["21,352 of 21,834 requests"]
  expect tab.texts(css(".key .inside")) == ["14 in the box"]
}

test "a chart's values filter too, and one with no requests can't" {
  tab = open_tab("/")
  tab.click(css(".value", showing: "eu-west"))
  tab.click(css(".value", showing: "/cart"))
  tab.click(css(".value", showing: "Ember"))
  expect tab.is_disabled(css(".value", showing: "us-east"))
  tab.click(css(".value", showing: "/cart"))
  expect tab.texts(css(".filter")) == ["Only eu-west", "Only Ember"]
  tab.click("Remove all")
  expect tab.texts(css(".showing")) == ["All {first_traffic().size.with_commas()} requests"]
}

test "a double click adds one filter" {
  tab = open_tab("/")
  tab.double_click(css(".value", showing: "eu-west"))
  expect tab.texts(css(".filter")) == ["Only eu-west"]
}

test "a preview ends when the pointer leaves, or its lead goes" {
  tab = open_tab("/")
  box_the_smear(tab)
  tab.hover("Hide eu-west")
  expect tab.texts(css(".preview")) == ["Preview: Without eu-west"]
  tab.hover(css("h1"))
  expect tab.count(css(".preview")) == 0
  tab.hover("Hide eu-west")
  tab.press("escape")
  expect tab.count(css(".preview")) == 0
}

test "a preview changes only the map" {
  tab = open_tab("{smear_address}&filters=without-cart")
  panels = css(".showing, .leads, .charts, .requests, .percentiles")
  before = tab.texts(panels)
  tab.hover("Hide v4.13 + eu-west")
  expect tab.texts(css(".preview")) == ["Preview: Without v4.13 + eu-west"]
  expect tab.texts(panels) == before
}

test "tabbing to a lead's button previews it, and Enter applies it" {
  tab = open_tab(smear_address)
  tab.press_in(css(".lead:first-child .summary"), "tab")
  expect tab.texts(css(".preview, .filter")) == ["Preview: Without v4.13 + eu-west"]
  tab.press("enter")
  expect tab.texts(css(".preview, .filter")) == ["Without v4.13 + eu-west"]
}

test "drawing or nudging the box keeps the filters, and removing them keeps the box" {
  tab = open_tab("/?filters=only-cart~without-hobby")
  box_the_smear(tab)
  tab.press_in(css("#brush"), "left")
  bounds = "02:44 to 03:40, 630 ms to 10 s"
  expect tab.texts(css(".filter, .bounds")) == ["Only /cart", "Without Hobby Hut", bounds]
  tab.click("Remove all")
  expect tab.texts(css(".filter, .bounds")) == [bounds]
}

test "an edited link's filter shows once, in the usual order, unless it names an attribute twice" {
  set_time_limit(2m)
  (filters, shown): (Text, List<Text>) = each(
    ("only-v413-eu_west~only-eu_west-v413", ["1,238 of 21,453 requests", "Only v4.13 + eu-west"]),
    ("only-eu_west-v413", ["1,238 of 21,453 requests", "Only v4.13 + eu-west"]),
    ("only-v413-v413", ["All 21,453 requests"]),
    ("only-v413-v412~without-hobby", ["21,434 of 21,453 requests", "Without Hobby Hut"]),
  )

  tab = open_tab("/?incident=smear&filters={filters}")
  expect tab.texts(css(".showing, .filter")) == shown
  if shown.get(1) is some(chip) { tab.click("Remove filter: {chip}") }
  expect tab.texts(css(".showing, .filter")) == ["All 21,453 requests"]
}
