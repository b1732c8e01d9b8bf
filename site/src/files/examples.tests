// Files for the page's tests, and how to open one.
import test_tabs { BrowserTab, css, open_tab }
import ../reading { drag_between }

pub const full_header = "time,ms,version,region,customer,endpoint\n"

// So many seconds after 2027-01-08T14:00:00Z.
pub fn after_two(seconds: Int) -> Text { "{Moment.from_ms((1_799_416_800 + seconds) * 1000)}" }

// The second version is slow in the first region, from 14:30.
pub fn shop(versions: [Str] = ["4.1", "4.2"], regions: [Str] = ["eu", "us", "ap"]) -> Text {
  full_header
    + List
      .filled_by(1200, i => {
        ms = if i >= 600 and i % 6 == 3 { 2000 + i } else { 100 }
        "{after_two(3 * i)},{ms},{versions[i % 2]},{regions[i % 3]},{i % 25},/pay\n"
      })
      .join("")
}

// From 23:30, with twelve customers and nine endpoints. From 00:20, c3 is slow.
pub fn accounts(rows: Int = 6000) -> Text {
  full_header
    + List
      .filled_by(rows, i => {
        ms = if i >= 3000 and (i % 12 == 3 or i % 5 == 0) { 2000 } else { 100 }
        "{after_two(34_200 + i)},{ms},4.2,eu,c{i % 12},{export(i / 12 % 9)}\n"
      })
      .join("")
}

// A request in each minute of 2027-01-08. The second of four versions is slow.
pub fn whole_day() -> Text {
  full_header
    + List
      .filled_by(1440, i => {
        "{after_two(i * 60 - 50_400)},{if i % 4 == 1 { 2000 } else { 100 }},v{i % 4},eu,a,/pay\n"
      })
      .join("")
}

pub fn export(number: Int) -> Text { "GET /api/v2/reports/export/{number}" }

pub fn choose(tab: BrowserTab, name: Str, contents: [u8]) {
  tab.add_file(name, "text/csv", contents)
  tab.type(css(".opener input[type=file]"), name)
}

pub fn box_the_shop(tab: BrowserTab) { drag_between(tab, (30, 20), (59, 34)) }

pub fn boxed_accounts(left: Int = 50) -> BrowserTab {
  tab = open_tab("/")
  choose(tab, "accounts.csv", accounts())
  drag_between(tab, (left, 20), (99, 34))
  tab
}

pub fn pin(tab: BrowserTab, field: Str, name: Str) {
  tab.type(field, name)
  tab.press_in(field, "enter")
}

pub fn pinned_accounts() -> BrowserTab {
  tab = boxed_accounts()
  pin(tab, "Pin a customer", "c9")
  tab
}
