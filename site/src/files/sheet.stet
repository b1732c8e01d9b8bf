// Splits a file into its header and its rows.
import csv
import ../rules/request { Attribute }
import ./refusal { Refusal }

const most_rows = 100_000

// `line` is where the row starts.
pub data Row { line: Int, cells: List<Text> }

// How many cells a row has, and which of them has what.
pub data Header { width: Size, time: Size, ms: Size, attributes: List<Size?> }

pub data Sheet { header: Header, rows: List<Row> }

pub fn read_sheet(text: Str) -> Sheet {
  claim if succeeds { result.rows.size <= 100_000 }

  strict = csv.repair(text, ',', csv.Leniency { trim_around_quotes: true })
  lines = strict.lines()
  var reader = csv.reader(strict, ',')
  header = read_header((next_row(edit reader, lines) else fail Refusal.empty).cells)
  var rows = List<Row>()
  while next_row(edit reader, lines) is some(row) {
    if rows.size >= most_rows { fail Refusal.too_many_rows }
    rows.push(row)
  }

  Sheet { header, rows }
}

// A line of spaces is empty, but `" "` is a row. The reader gives the same cell for both.
fn next_row(edit reader: csv.Reader, lines: [Str]) -> Row? {
  while reader.next() catch error { fail Refusal.not_csv(error) } {
    is_empty = reader.row is [only] and only.is_blank() and not lines[reader.line - 1].has('"')
    if not is_empty { return Row { line: reader.line, cells: reader.row } }
  }

  none
}

fn read_header(cells: [Text]) -> Header {
  names = cells.map(cell => cell.trim().lower_ascii())
  Header {
    width: names.size,
    time: find_column(names, "time") else fail Refusal.lacks("time"),
    ms: find_column(names, "ms") else fail Refusal.lacks("ms"),
    attributes: Attribute.all.map(attribute => find_column(names, attribute.name)),
  }
}

fn find_column(names: [Text], wanted: Str) -> Size? {
  if names.count(name => name == wanted) > 1 { fail Refusal.repeats(wanted) }
  names.find_where(name => name == wanted)
}
