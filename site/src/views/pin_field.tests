import test_tabs { BrowserTab, css, open_tab, role, wait }
import ../testing/gestures { choose, hold, hold_and_release, pin }
import ../testing/read_back { copied_lines }
import ../testing/sample_files { accounts, export }
import ../testing/scenes { boxed_accounts, pinned_accounts }

with test_tabs

const customer_field = "Pin a customer"
const no_such_customer = "There's no such customer in this file."

// A chart's names from top to bottom, whether or not the first is pinned.
fn names(tab: BrowserTab, chart: Str = "customer") -> Text {
  tab.texts(css(".chart-{chart} .name")).join(", ")
}

fn pins(tab: BrowserTab) -> List<Text> { tab.texts(css(".pinned :is(.name, .counts)")) }

const c9_in_the_box: List<Text> = ["c9", "50 of 800 in the box, 450 of 5,200 outside"]

test "only a chart of over eight values has the field, so no incident's does" {
  set_time_limit(2m)
  tab = boxed_accounts()
  expect tab.count(css(".chart input")) == 2
  expect tab.is_visible(customer_field) and tab.is_visible("Pin an endpoint")
  for title in tab.texts(role(:tab))[..6] {
    tab.click(role(:tab, title))
    expect tab.count(css(".chart")) == 4 and tab.count(css(".chart input")) == 0
  }
}

test "a pinned value goes to the top of its chart, and changes nothing else" {
  set_time_limit(2m)
  tab = boxed_accounts()
  rest = css(".map-panel, .leads, .chart header, .chart:not(.chart-customer), .requests")
  before = tab.texts(rest)
  expect names(tab) == "c3, c0, c1, c10, c11, c2, c4, c5, 4 other values"
  pin(tab, customer_field, " c9 ")
  expect names(tab) == "c9, c3, c0, c1, c10, c11, c2, c4, c5, 3 other values"
  expect pins(tab) == c9_in_the_box and tab.is_visible("Pinned")
  expect tab.attribute(css(".chart-customer .others"), "data-tip")
    == "150 of 800 in the box, 1,350 of 5,200 outside"
  expect tab.texts(css(".chart:first-child header, .lead :is(.description, .gap)"))
    == ["customer c3", "+26 points", "Customer Differs by 26 points"]
  expect tab.texts(rest) == before
  expect tab.is_focused(customer_field) and tab.value(customer_field) == ""
}

test "a pin follows the box and the filters, and can be pointed at and clicked" {
  set_time_limit(2m)
  tab = pinned_accounts()

  // This pulls the box's left edge.
  tab.point_at(css("#map"), 50.2, 7.5)
  tab.pointer_down()
  tab.point_at(css("#map"), 75.2, 7.5)
  tab.pointer_up()
  expect pins(tab) == ["c9", "25 of 400 in the box, 475 of 5,600 outside"]
  tab.back()
  tab.click("Hide customer c3")
  expect pins(tab) == ["c9", "50 of 550 in the box, 450 of 4,950 outside"]
  tab.back()
  tab.hover(css(".pinned .value"))
  expect tab.is_visible("Preview: Only customer c9")
  tab.click(css(".pinned .value"))
  expect tab.texts(css(".showing, .filter, .pinned .name"))
    == ["500 of 6,000 requests", "Only customer c9", "c9"]
  tab.click("Remove filter: Only customer c9")
  tab.click("Clear the box")
  expect pins(tab) == ["c9", "500 of 6,000"]
}

test "a name that the file doesn't have changes nothing, and one that it has replaces the pin" {
  set_time_limit(2m)
  tab = boxed_accounts()
  unpinned = tab.texts(css(".chart"))
  pin(tab, customer_field, "c9")
  address = tab.address()
  for name in ["C9", "c12", "c", "eu"] {
    tab.type(customer_field, name)
    expect not tab.is_visible(no_such_customer)
    tab.press("enter")
    expect tab.texts(css(".chart-customer [role=alert]")) == [no_such_customer]
    expect pins(tab) == c9_in_the_box and tab.address() == address
  }

  pin(tab, customer_field, "c1")
  expect names(tab) == "c1, c3, c0, c10, c11, c2, c4, c5, c6, 3 other values"
  expect not tab.is_visible(no_such_customer)

  // Pinning it again isn't a step.
  pin(tab, customer_field, "c1")
  tab.back()
  expect pins(tab) == c9_in_the_box
  pin(tab, customer_field, "c12")
  tab.click("Unpin")
  expect tab.texts(css(".chart")) == unpinned and tab.value(customer_field) == ""
  tab.back()
  expect pins(tab) == c9_in_the_box
}

test "two charts' pins come back after a reload, and a tab starts with none" {
  set_time_limit(2m)
  tab = pinned_accounts()
  pin(tab, "Pin an endpoint", export(8))
  both = c9_in_the_box + [export(8), "89 of 800 in the box, 571 of 5,200 outside"]
  expect pins(tab) == both
  expect names(tab, chart: "endpoint") == [8, 7, 0, 2, 3, 1, 4, 6, 5].map(export).join(", ")
  expect tab.address().ends_with("&box=50-99-20-34&pins=customer.11~endpoint.8&filters=")
  tab.reload()
  choose(tab, "accounts.csv", accounts())
  expect pins(tab) == both and tab.texts(css(".bounds")) == ["00:20 to 01:10, 1 s and over"]
  tab.click("The smear")
  tab.click(role(:tab, "accounts.csv"))
  expect pins(tab) == [] and tab.is_visible(customer_field)
}

test "Unpin leaves the other chart's pin, and Back and Forward follow it" {
  set_time_limit(2m)
  tab = pinned_accounts()
  pin(tab, "Pin an endpoint", export(8))
  endpoint: List<Text> = [export(8), "89 of 800 in the box, 571 of 5,200 outside"]
  tab.click(css(".chart-customer .pin-heading button"))
  expect pins(tab) == endpoint and tab.address().contains("&pins=endpoint.8&")
  tab.back()
  expect pins(tab) == c9_in_the_box + endpoint
  tab.forward()
  expect pins(tab) == endpoint
  tab.back()
  expect pins(tab) == c9_in_the_box + endpoint
  tab.click(css(".chart-endpoint .pin-heading button"))
  expect pins(tab) == c9_in_the_box and tab.address().contains("&pins=customer.11&")
}

test "a held key keeps the pin and the filter, and so does the one Back that undoes it" {
  set_time_limit(2m)
  tab = pinned_accounts()
  tab.click("Hide customer c3")
  tab.focus(css("#brush"))
  hold(tab, "left", 10)
  wait(1s)
  expect tab.texts(css(".filter, .bounds"))
    == ["Without customer c3", "00:10 to 01:00, 1 s and over"]
  expect pins(tab) == ["c9", "40 of 440 in the box, 460 of 5,060 outside"]
  expect tab.address().ends_with("box=40-89-20-34&pins=customer.11&filters=without-customer.5")
  tab.back()
  expect tab.texts(css(".filter, .bounds"))
    == ["Without customer c3", "00:20 to 01:10, 1 s and over"]
  expect pins(tab) == ["c9", "50 of 550 in the box, 450 of 4,950 outside"]
}

test "other contents start with no pin and an empty field, even under the same name" {
  set_time_limit(2m)
  tab = pinned_accounts()
  pin(tab, "Pin an endpoint", "/nowhere")
  if each(false, true) { tab.reload() }
  choose(tab, "accounts.csv", accounts(rows: 5999))
  expect tab.texts(css(".showing, .bounds, .pinned, .chart [role=alert]")) == ["All 5,999 requests"]
  expect tab.value("Pin an endpoint") == ""
}

test "Escape empties the field before it clears the box" {
  set_time_limit(2m)
  tab = boxed_accounts()
  pin(tab, customer_field, "c12")
  hold_and_release(tab, "escape", 2)
  expect tab.value(customer_field) == "" and not tab.is_visible(no_such_customer)
  expect tab.count(css(".outline")) == 1
  tab.press("escape")
  expect tab.count(css(".outline")) == 0
}

test "any text can be pinned, and a blank field isn't the empty value" {
  tab = open_tab("/")
  cells: List<Text> = ["", "a~b&c=%  é", "7", "C", "c", "1", "2", "3", "4"]
  rows = cells.map(it => "2027-01-08 14:00:00,5,{it}\n").join("")
  choose(tab, "odd.csv", "time,ms,region\n{rows}")
  pin(tab, "Pin a region", "  ")
  expect tab.count(css(".pinned, .chart [role=alert]")) == 0
  for name in ["(none)", "a~b&c=%  é", "7", "C", "c"] {
    pin(tab, "Pin a region", name)
    expect tab.attribute(css(".pinned .name"), "title") == name
  }
}

test "Copy is the same with a pin, apart from its link" {
  set_time_limit(2m)
  tab = if each(false, true) { pinned_accounts() } else { boxed_accounts() }
  tab.click("Copy")
  expect copied_lines(tab) == [
    "File: accounts.csv, 2027-01-09 UTC",
    "Box: 00:20 to 01:10, 1 s and over",
    "customer c3: 250 of 800 in the box, 250 of 5,200 outside, 0 of 2,200 outside in the same minutes",
  ]
}

test "a double click on Unpin doesn't filter by the value that takes its place" {
  set_time_limit(2m)
  tab = pinned_accounts()
  tab.double_click("Unpin")
  expect tab.count(css(".pinned, .filter")) == 0
}

test "a page with pins survives being used at random" {
  set_time_limit(3m)
  pinned_accounts().run_random_steps(40)
}
