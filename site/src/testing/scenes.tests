// Pages that tests start from.
import test_tabs { BrowserTab, open_tab }
import ./gestures { choose, drag_between, pin }
import ./sample_files { accounts, odd_lead, odd_shop, shop }

pub fn box_the_smear(tab: BrowserTab) { drag_between(tab, (45, 29), (100, 18)) }

pub fn box_the_shop(tab: BrowserTab) { drag_between(tab, (30, 20), (59, 34)) }

pub fn boxed_accounts(left: Int = 50) -> BrowserTab {
  tab = open_tab("/")
  choose(tab, "accounts.csv", accounts())
  drag_between(tab, (left, 20), (99, 34))
  tab
}

pub fn pinned_accounts() -> BrowserTab {
  tab = boxed_accounts()
  pin(tab, "Pin a customer", "c9")
  tab
}

pub fn boxed_shop() -> BrowserTab {
  tab = open_tab("/")
  choose(tab, "shop.csv", shop())
  box_the_shop(tab)
  tab
}

pub fn hidden_odd_lead() -> BrowserTab {
  tab = open_tab("/")
  choose(tab, "shop.csv", odd_shop())
  box_the_shop(tab)
  tab.click("Hide {odd_lead}")
  tab
}
