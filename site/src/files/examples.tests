// Files for the page's tests, and how to open one.
import test_tabs { BrowserTab, css }
import ../reading { drag_between }

pub const full_header = "time,ms,version,region,customer,endpoint\n"

// So many seconds after 2027-01-08T14:00:00Z.
pub fn after_two(seconds: Int) -> Text { "{Moment.from_ms((1_799_416_800 + seconds) * 1000)}" }

// The second version is slow in the first region, from 14:30.
pub fn shop(versions: [Str] = ["4.1", "4.2"], regions: [Str] = ["eu", "us", "ap"]) -> Text {
  full_header
    + List
      .filled_by(1200, i => {
        ms = if i >= 600 and i % 6 == 3 { 2000 + i } else { 100 }
        "{after_two(3 * i)},{ms},{versions[i % 2]},{regions[i % 3]},{i % 25},/pay\n"
      })
      .join("")
}

pub fn choose(tab: BrowserTab, name: Str, contents: [u8]) {
  tab.add_file(name, "text/csv", contents)
  tab.type(css(".opener input[type=file]"), name)
}

pub fn box_the_shop(tab: BrowserTab) { drag_between(tab, (30, 20), (59, 34)) }
