// 2027-01-08T14:03:27Z
const example = 1_799_417_007

test read_time {
  "2027-01-08T14:03:27Z"               => example
  " 2027-01-08 14:03:27 "              => example
  "2027-01-08T14:03:27.9999999999999Z" => example
  "2027-01-08 14:03:27.5"              => example
  "2027-01-08T15:03:27.25+01:00"       => example
  "2027-01-07T23:33:27-14:30"          => example
  "1969-12-31T23:59:59.5Z"             => -1
}

test "a time needs a real date, and a time of day to the second" {
  expect read_time(
    each(
      "",
      "yesterday",
      "1799417007",
      "2027-01-08",
      "2027-01-08T14:03Z",
      "2027-02-30T14:03:00Z",
      "2027-01-08T24:00:00Z",
      "2027-01-08T14:03:27.Z",
      "2027-01-08T14:03:27 Z",
      "2027-01-08T14:03:27ZZ",
      "2027-01-08T14:03:27+24:00",
      "0000-01-01T00:00:00+01:00",
    )
  ) is none
}

test read_ms {
  "0"                      => 0
  " 080 "                  => 80
  "9.5"                    => 10
  "10.5"                   => 11
  "9.49"                   => 9
  "0.49999999999999999999" => 0
  ".5"                     => 1
  "7."                     => 7
  "86399999.5"             => 86_400_000
  "86400000.000"           => 86_400_000
}

test "a duration has just digits and a point, and is in range before it's rounded" {
  expect read_ms(
    each(
      "",
      ".",
      "-5",
      "-0.4",
      "1e3",
      "NaN",
      "0x10",
      "1,000",
      "1_000",
      "5 ms",
      "1.2.3",
      "1. 5",
      "86400000.1",
      "86400001",
      "99999999999999999999",
      "9223372036854775807.5",
    )
  ) is none
}

test "a duration is its thousandths, rounded" (whole: Milliseconds, thousandths: u16) {
  exact = whole * 1000 + thousandths % 1000
  expect read_ms("{whole}.{(thousandths % 1000).zero_pad(3)}")
    == if exact > 86_400_000_000 { none } else { Milliseconds.of((exact + 500) / 1000) }
}

expect ["", "  ", " a  B "].map(it => "{read_value(it)}") == ["(none)", "(none)", "a  B"]
