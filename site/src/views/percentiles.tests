import test_tabs { css, open_tab }
import ../testing/plain_answers { counted_up, percentile_figures }
import ../testing/smear { first_traffic, inside_smear, outside_smear, smear_address }
import ../traffic/values { Customer, Endpoint, Version }

with test_tabs

test "each side's percentiles come from its own filtered requests" {
  tab = open_tab("{smear_address}&filters=only-cart")
  expect tab.texts(css(".percentiles dt")) == ["p50", "p75", "p90", "p99", "Slowest"]
  for (name, side) in [("inside", inside_smear()), ("outside", outside_smear())] {
    expect tab.texts(css(".reading.{name} b"))
      == percentile_figures(side.filter(it => it.endpoint == Int(Endpoint.cart)))
  }
}

test "a side with no requests has no percentiles" {
  tab = open_tab("/?box=0-119-0-34")
  expect tab.count(css(".reading.inside")) == 5 and tab.count(css(".reading.outside")) == 0
}

test "the lines follow each five minutes of filtered requests, boxed or not" {
  tab = open_tab("{smear_address}&filters=only-v413")
  tab.click(css("#lines"))
  percent = each(50, 99)
  path = tab.attribute(css("#map .p{percent}"), "d") else ""
  corners = path
    .replace("M", "")
    .replace("h5", "")
    .split('L')
    .list()
    .map(it => it.split(' ').list().filter_map(number => number.to_float()))

  // The version is deployed in minute 38, so the line begins at 35.
  expect corners.map(corner => corner[0]) == List.filled_by(17, i => F64(35 + i * 5))
  newest = first_traffic().filter(it => it.version == Int(Version.v413))
  for i, corner in corners {
    ms = counted_up(newest.filter(it => it.second / 300 == i + 7), percent)

    // The rows' round edges are within a tenth of a row of a true logarithmic scale.
    expect corner[1].is_near(45.0 - 10.0 * F64(ms).log10(), 0.1)
  }
}

test "a percentile's dot is at its place on the scale" {
  tab = open_tab(smear_address)
  tick = tab.bounding_box(css(".scale span", text: "1 s"))
  next_tick = tab.bounding_box(css(".scale span", text: "10 s"))
  (one_second, ten_seconds) = (tick.x + tick.width / 2.0, next_tick.x + next_tick.width / 2.0)
  median = F64(counted_up(inside_smear(), 50)) / 1000.0
  reading = tab.bounding_boxes(css(".reading.inside"))[0]
  expect (reading.x + reading.width).is_near(
    one_second + median.log10() * (ten_seconds - one_second),
    1.5,
  )
}

test "the lines break wherever five minutes have no requests" {
  tab = open_tab("/?filters=only-hobby")
  tab.click(css("#lines"))
  busy = Set.of(
    first_traffic().filter(it => it.customer == Int(Customer.hobby)).map(it => it.second / 300)
  )
  starts = List.filled_by(24, i => i).filter(i => busy.has(i) and not busy.has(i - 1))
  path = tab.attribute(css("#map .p50"), "d") else ""
  expect starts.size > 1
  expect path.split('M').list().filter_map(it => it.cut(' ').0.to_int()) == starts.map(i => i * 5)
}

test "the lines of a preview are those that its filter gives" {
  (tab, filtered) = (open_tab("/"), open_tab("/?filters=only-reports"))
  for each_tab in [tab, filtered] { each_tab.click(css("#lines")) }
  tab.hover(css(".value", showing: "/reports"))
  expect tab.attribute(css("#map .p99"), "d") == filtered.attribute(css("#map .p99"), "d")
}
