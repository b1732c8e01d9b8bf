// Splits a file into its header and its rows.
import ../rules/request { Attribute }
import ./limits { most_rows }
import ./refusal { Refusal }
import ./rows { CsvRow, RowReader }

// How many cells a row has, and which of them has what.
pub data Header { width: Size, time: Size, ms: Size, attributes: List<Size?> }

pub data Sheet { header: Header, rows: List<CsvRow> }

pub fn read_sheet(text: [u8]) -> Sheet {
  claim if succeeds { result.rows.size <= 100_000 }

  var reader = RowReader(text)
  header = read_header((reader.next() else fail Refusal.empty).cells)
  var rows = List<CsvRow>()
  while reader.next() is some(row) {
    if rows.size >= most_rows { fail Refusal.too_many_rows }
    rows.push(row)
  }

  Sheet { header, rows }
}

fn read_header(cells: [Text]) -> Header {
  names = cells.map(cell => cell.trim().lower_ascii())
  Header {
    width: names.size,
    time: find_column(names, "time") else fail Refusal.lacks("time"),
    ms: find_column(names, "ms") else fail Refusal.lacks("ms"),
    attributes: Attribute.all.map(attribute => find_column(names, attribute.name)),
  }
}

fn find_column(names: [Text], wanted: Str) -> Size? {
  if names.count(name => name == wanted) > 1 { fail Refusal.repeats(wanted) }
  names.find_where(name => name == wanted)
}
