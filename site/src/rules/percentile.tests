import ./samples { sample }

fn taking(durations: [Milliseconds]) -> List<Request> { durations.map(ms => sample(ms: ms)) }

test "the median of an even number of requests is one of them, and not an average" {
  expect percentiles(taking([9000, 20, 1000, 30]), [50]) == [30]
}

test "one slow request in a hundred is past the 99th percentile, but two aren't" {
  expect percentiles(taking([5000]) + taking([40]).repeat(99), [99]) == [40]
  expect percentiles(taking([5000, 6000]) + taking([40]).repeat(98), [99]) == [5000]
}

test "a single request is every percentile" (percent: Percent) {
  expect percentiles(taking([77]), [percent]) == [77]
  expect percentiles([], [percent]) == []
}
