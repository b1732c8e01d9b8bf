// Reads the text of one cell.
import time
import ../rules/request { Milliseconds, longest_ms }

// In whole seconds since 1970 began.
pub fn read_time(cell: Str) -> Int? {
  text = cell.trim().replace_first(" ", "T")
  moment = time.parse(text) else try time.parse("{text}Z")
  moment.ms().floor_div(1000)
}

// It goes by the digits, since a float would take 0.49999999999999999 for a half.
pub fn read_ms(cell: Str) -> Milliseconds? {
  (before, after) = cell.trim().cut('.')
  fraction = after else ""
  if before.is_empty() and fraction.is_empty() { return none }
  if not fraction.bytes.all(byte => byte.is_digit()) { return none }
  whole = if before.is_empty() { 0 } else { try before.bytes.parse_digits(10) }
  if whole > longest_ms { return none }
  if whole == longest_ms and fraction.bytes.any(digit => digit != '0') { return none }
  if fraction >= "5" { whole + 1 } else { whole }
}

pub fn read_value(cell: Str) -> Text {
  if cell.trim().is_empty() { "(none)" } else { cell.trim() }
}
