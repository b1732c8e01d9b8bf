import ./rules/request { fastest_ms, timeout_ms }

test "every duration reads back to the millisecond" {
  for ms in fastest_ms..=timeout_ms {
    text = duration(ms)
    (number, unit) = text.cut(' ')
    scale = if unit == "s" { 1000.0 } else { 1.0 }
    expect number.to_float().map(it => (it * scale).round()) == F64(ms)
  }
}
