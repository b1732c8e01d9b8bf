import test_tabs { css, open_tab }
import ../rules/dataset { Dataset }
import ../rules/samples { sample }
import ../testing/plain_answers { slowest_ids }
import ../testing/read_back { first_cells }
import ../testing/smear { first_traffic, inside_smear, smear_address }
import ../traffic/traffic { two_hours }
import ../traffic/values { made_up_catalog, Customer, Endpoint }

with test_tabs

test "a line has each of a request's values in its own column" {
  expect lines_for([sample(second: 3725, ms: 88)], Dataset([], made_up_catalog, two_hours)) == [
    Line {
      id: "#00000",
      time: Moment.from_ms(10_925_000),
      ms: 88,
      version: "v4.12",
      region: "us-east",
      customer: "Alder Air",
      endpoint: "/cart",
    },
  ]
}

test "the table lists the box, slowest first, and starts over when it's filtered" {
  tab = open_tab(smear_address)
  boxed = inside_smear()
  expect tab.texts(css(first_cells)) == slowest_ids(boxed)[..10]
  expect tab.texts(css("tbody tr > :nth-child(3)")).first()
    == tab.texts(css(".reading.inside b")).last()
  tab.click("Next page")
  expect tab.texts(css(first_cells)) == slowest_ids(boxed)[10..20]
  tab.click(css(".value", showing: "/cart"))
  expect tab.texts(css(first_cells))
    == slowest_ids(boxed.filter(it => it.endpoint == Int(Endpoint.cart)))[..10]
}

test "with no box, the table lists just what the filters keep" {
  tab = open_tab("/?filters=only-cart~without-hobby")
  kept = first_traffic()
    .filter(it => it.endpoint == Int(Endpoint.cart) and it.customer != Int(Customer.hobby))
  expect tab.texts(css(first_cells)) == slowest_ids(kept)[..10]
  expect tab.is_visible("1–10 of {kept.size.with_commas()}")
}
