// Why a row is skipped or a file is refused, and how the page says so.
import csv
import ./limits { most_bytes, most_rows }

pub table Flaw | label: Str {
  cell_count   | "it has the wrong number of cells"
  time         | "its time isn't a real date and time, like 2027-01-08T14:03:27Z"
  ms           | "its ms isn't a number from 0 to 86,400,000"
}

pub data Skip { key line: Int, flaw: Flaw }

pub type Refusal =
  | too_large
  | not_utf8
  | not_csv(csv.ParseError)
  | empty
  | lacks(column: Text)
  | repeats(column: Text)
  | no_rows
  | no_usable_row(first: Skip)
  | too_many_rows
  | over_a_day

pub fn Refusal.reason(self) -> Text {
  match self {
    :too_large =>
      "It's over {most_bytes / 1_000_000} MB. The page takes up to {most_rows.with_commas()} rows."
    :not_utf8 => "It can't be read as UTF-8 text."
    :not_csv(error) => "It isn't valid CSV: on line {error.line}, {error.kind.message()}."
    :empty => "It's empty."
    :lacks(column) => "Its header has no “{column}” column."
    :repeats(column) => "Its header names “{column}” twice."
    :no_rows => "It has no rows below its header."
    :no_usable_row(first) => "It has no usable row. On line {first.line}, {first.flaw.label}."
    :too_many_rows => "It has over {most_rows.with_commas()} rows."
    :over_a_day => "Its requests are over 24 hours apart."
  }
}
