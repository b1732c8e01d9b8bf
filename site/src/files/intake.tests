import random
import ./refusal { Flaw }
import ./sheet { read_sheet }

fn reason(text: Str) -> Text {
  _ = take_in(read_sheet(text)) catch refused { return refused.reason() }
  "It's opened."
}

test reason {
  "time,ms\n\n"     => "It has no rows below its header."
  "time,ms\n1\n2,3" => "It has no usable row. On line 2, it has the wrong number of cells."
  "time,ms\n2027-01-09 14:07:30.9,5\n2027-01-08 14:07:30,5" => "It's opened."
  "time,ms\n2027-01-09 14:07:31,5\n2027-01-08 14:07:30,5" => "Its requests are over 24 hours apart."
  "time,ms\n2027-01-09 14:07:31,x\n2027-01-08 14:07:30,5" => "It's opened."
  "time,ms\n9999-12-31 23:59:59,5\n0000-01-01 00:00:00,5" => "Its requests are over 24 hours apart."
}

test "an empty value, a missing one and a written (none) are all the same" {
  text = "region,time,ms\n,2027-01-08 14:00:00,5\n(none),2027-01-08 14:00:00,5"
  expect take_in(read_sheet(text)).dataset.catalog.names == List<List<Text>>.filled(4, ["(none)"])
}

// A cell as it's written, and the value that it stands for.
const odd_values: List<(Text, Text)> = [
  ("eu", "eu"), (" eu\t", "eu"), ("EU", "EU"), ("", "(none)"), ("7", "7"), ("07", "07"),
  (` "a,""b""" `, `a,"b"`), ("\"two\nlines\"", "two\nlines"), ("é", "é"),
]

data Written { line: Int, time: Int, ms: Int, region: Text, customer: Text }

test "each row that's written comes back as its own request, or as skipped" (seed: Int) {
  var rng = random.new(seed)
  (start, span) = (rng.between(-1_000_000, 2_000_000_000), [60, 7200, 30_000, 86_400][rng.below(4)])
  var text = "Customer,ms,host,time,region\n", usable = List<Written>(), skipped = List<Skip>()
  for i in 0..rng.between(1, 40) {
    if rng.chance(0.1) { text.add("\n") }
    line = text.count("\n") + 1
    (second, ms) = (start + rng.between(0, span), rng.below(50_000))
    (region, customer) = (odd_values[rng.below(9)], odd_values[rng.below(9)])
    var cells: List<Text> = [customer.0, "{ms}", "a", "{Moment.from_ms(second * 1000)}", region.0]
    if i > 0 and rng.chance(0.3) {
      flaw = Flaw.all[rng.below(3)]
      match flaw {
        :cell_count => cells.push("")
        :time => cells[3] = "soon"
        :ms => cells[1] = "-1"
      }

      skipped.push(Skip { line, flaw })
    } else {
      usable.push(Written { line, time: second, ms, region: region.1, customer: customer.1 })
    }

    text.add("{cells.join(",")}\r\n")
  }

  intake = take_in(read_sheet(text))
  (names, map) = (intake.dataset.catalog.names, intake.dataset.timeline)
  expect intake.skipped == skipped
  expect usable == intake.dataset.requests.map(it => Written {
    line: it.id,
    time: map.start + it.second,
    ms: it.ms,
    region: names[1][it.region],
    customer: names[2][it.customer],
  })

  expect names[1] == Set.of(usable.map(it => it.region))
    .keys()
    .sorted()
    .sorted_by(name => -usable.count(it => it.region == name))
  expect intake.dataset.requests.all(it => it.column == it.second / map.column_seconds)
  expect intake.dataset.requests.any(it => it.column == 0)
}
