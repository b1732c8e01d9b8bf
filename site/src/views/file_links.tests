// A file in the address: its tab, Back, a reload and a link.
import test_tabs { css, open_tab, role }
import ../testing/gestures { choose, drag_between }
import ../testing/read_back { asks_for }
import ../testing/sample_files { odd_lead, odd_shop, shop, untidy }
import ../testing/scenes { boxed_shop, hidden_odd_lead }

with test_tabs

test "an incident can be visited, and Back or the file's tab returns to it" {
  tab = boxed_shop()
  before = tab.screen()
  tab.click("The smear")
  drag_between(tab, (45, 20), (100, 29))
  expect tab.texts(css(".bounds, .lead:first-child :is(.description, .inside .count)"))
    == ["02:45 to 03:41, 1 s to 10 s", "v4.13 + eu-west", "857 of 863 in the box"]
  tab.click(role(:tab, "shop.csv"))
  expect tab.texts(css(".showing, .outline")) == ["All 1,200 requests"]
  for _ in 0..3 { tab.back() }
  expect tab.screen() == before
}

test "a reload or a link asks for the file, and the same contents restore the box and filters" {
  set_time_limit(2m)
  first = hidden_odd_lead()
  tab = if each(false, true) { open_tab(first.address(), browser: "colleague") } else { first }
  tab.reload()
  expect asks_for(tab, "shop.csv")
  tab.press_in("Choose the file", "escape")
  choose(tab, "bad.csv", "")
  expect asks_for(tab, "shop.csv")

  name = each("shop.csv", "50% & more #2?.csv")
  tab.add_file(name, "text/csv", odd_shop().bytes)
  tab.type(css(".missing-file input"), name)
  expect tab.texts(css("[aria-selected=true], .showing, .filter, .bounds"))
    == [name, "1,000 of 1,200 requests", "Without {odd_lead}", "14:30 to 15:00, 1 s and over"]
  tab.reload()
  expect asks_for(tab, name)
}

test "other contents start with no box or filter, even under the same name" {
  tab = hidden_odd_lead()
  if each(false, true) { tab.reload() }
  always(
    () => tab.count(css(".filter")) == 0 or tab.is_visible("Without {odd_lead}"),
    () => { choose(tab, "shop.csv", shop()) },
  )

  expect tab.texts(css(".showing, .filter, .bounds")) == ["All 1,200 requests"]
}

test "the next file replaces the tab, and Back asks for the one before" {
  tab = boxed_shop()
  always(() => tab.count(css(".missing-file")) == 0, () => choose(tab, "untidy.csv", untidy))
  expect tab.texts(role(:tab))[5..] == ["Mystery", "untidy.csv"]
  tab.back()
  expect asks_for(tab, "shop.csv")
  expect tab.count(css("[role=tab][tabindex='0']")) == 1
  tab.click(role(:tab, "untidy.csv"))
  expect tab.texts(css(".showing")) == ["All 4 requests"]
}

test "Back from a file gives up a preview of a value that no incident has" {
  tab = open_tab("/")
  rows = List.filled_by(8, i => "2027-01-08 14:00:00,5,v{i}").join("\n")
  choose(tab, "versions.csv", "time,ms,version\n{rows}")
  tab.hover(css(".value", showing: "v7"))
  expect tab.is_visible("Preview: Only version v7")
  tab.back()
  expect tab.texts(css(".showing")) == ["All 21,453 requests"]
  expect not tab.is_visible("Preview: Only version v7")
}

test "an edited link's filter is dropped if the file doesn't have its value" {
  first = boxed_shop()
  tab = open_tab("{first.address()}only-region.3~only-region.2")
  choose(tab, "shop.csv", shop())
  expect tab.texts(css(".filter")) == ["Only region us"]
}
