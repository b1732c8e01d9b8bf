// Pages that tests start from.
import test_tabs { BrowserTab, open_tab }
import ./gestures { choose, drag_between, pin }
import ./sample_files { accounts, odd_lead, odd_shop, shop }

pub fn box_the_smear(tab: BrowserTab) { drag_between(tab, (45, 29), (100, 18)) }

pub fn box_the_shop(tab: BrowserTab) { box_the_slow(tab, 30, 59) }

// Boxes all that took a second or more in these columns.
pub fn box_the_slow(tab: BrowserTab, left: Int, right: Int) {
  drag_between(tab, (left, 20), (right, 34))
}

pub fn opened_file(name: Str, contents: [u8]) -> BrowserTab {
  tab = open_tab("/")
  choose(tab, name, contents)
  tab
}

pub fn boxed_file(name: Str, contents: [u8], left: Int, right: Int) -> BrowserTab {
  tab = opened_file(name, contents)
  box_the_slow(tab, left, right)
  tab
}

pub fn boxed_shop(contents: Str = shop()) -> BrowserTab { boxed_file("shop.csv", contents, 30, 59) }

pub fn boxed_accounts(left: Int = 50) -> BrowserTab {
  boxed_file("accounts.csv", accounts(), left, 99)
}

pub fn hidden_odd_lead() -> BrowserTab {
  tab = boxed_shop(contents: odd_shop())
  tab.click("Hide {odd_lead}")
  tab
}

pub fn pinned_accounts() -> BrowserTab {
  tab = boxed_accounts()
  pin(tab, "Pin a customer", "c9")
  tab
}
