// The contents of files for the page's tests to open.

pub const full_header = "time,ms,version,region,customer,endpoint\n"

// So many seconds after 2027-01-08T14:00:00Z.
pub fn after_two(seconds: Int) -> Text { "{Moment.from_ms((1_799_416_800 + seconds) * 1000)}" }

// The second version is slow in the first region, from 14:30.
pub fn shop(versions: [Str] = ["4.1", "4.2"], regions: [Str] = ["eu", "us", "ap"]) -> Text {
  full_header
    + List
      .filled_by(1200, i => {
        ms = if i >= 600 and i % 6 == 3 { 2000 + i } else { 100 }
        "{after_two(3 * i)},{ms},{versions[i % 2]},{regions[i % 3]},{i % 25},/pay\n"
      })
      .join("")
}

// From 23:30, with twelve customers and nine endpoints. From 00:20, c3 is slow.
pub fn accounts(rows: Int = 6000) -> Text {
  full_header
    + List
      .filled_by(rows, i => {
        ms = if i >= 3000 and (i % 12 == 3 or i % 5 == 0) { 2000 } else { 100 }
        "{after_two(34_200 + i)},{ms},4.2,eu,c{i % 12},{export(i / 12 % 9)}\n"
      })
      .join("")
}

pub fn export(number: Int) -> Text { "GET /api/v2/reports/export/{number}" }

// A request in each minute of 2027-01-08. The second of four versions is slow.
pub fn whole_day() -> Text {
  full_header
    + List
      .filled_by(1440, i => {
        "{after_two(i * 60 - 50_400)},{if i % 4 == 1 { 2000 } else { 100 }},v{i % 4},eu,a,/pay\n"
      })
      .join("")
}

pub const untidy = "\u{FEFF}"
  + """
    MS,host,Time,Region
    0,a,2027-01-08T14:00:10Z,eu
    9.5,a,2027-01-08 14:01:00.999, eu
    60000,a,2027-01-08T15:02:00+01:00,
    60000,a,2027-01-08T15:02:00+01:00,

    -5,a,2027-01-08T14:03:00Z,eu
    80,a,2027-02-30T14:03:00Z,eu
    80,a,2027-01-08T14:03:00Z

    """.replace("\n", "\r\n")

pub const odd_lead = `version a-b~c&d=%, "é" + region 7`

pub fn odd_shop() -> Text {
  shop(versions: ["7", `"a-b~c&d=%, ""é"""`], regions: ["7", "us", "US"])
}
