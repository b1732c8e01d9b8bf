// Makes each of a file's rows into a request, or skips it.
import ../rules/catalog { Catalog }
import ../rules/dataset { Dataset }
import ../rules/request { Attribute, Milliseconds, Request, Tag }
import ../rules/timeline { Timeline, day_seconds }
import ./cells { read_ms, read_time, read_value }
import ./naming { name_values }
import ./refusal { Refusal, Skip }
import ./rows { CsvRow }
import ./sheet { Header, Sheet }

pub data Intake { dataset: Dataset, skipped: List<Skip> }

// A usable row. It can't be a request until all the others are known.
data Entry { line: Int, time: Int, ms: Milliseconds, names: List<Text> }

type Outcome = usable(Entry) | skipped(Skip)

spec fn is_usable(row: CsvRow, header: Header) -> Bool {
  row.cells.size == header.width
    and read_time(row.cells[header.time]) is not none
    and read_ms(row.cells[header.ms]) is not none
}

pub fn take_in(sheet: Sheet) -> Intake {
  // Each usable row is one request, and each other row is skipped.
  claim if succeeds {
    result.dataset.requests.map(it => it.id)
        == sheet.rows.filter(row => is_usable(row, sheet.header)).map(row => row.line)
      and result.skipped.map(it => it.line)
        == sheet.rows.filter(row => not is_usable(row, sheet.header)).map(row => row.line)
  }

  // No row is lost or counted twice.
  claim if succeeds {
    is_permutation(
      result.dataset.requests.map(it => it.id) + result.skipped.map(it => it.line),
      sheet.rows.map(row => row.line),
    )
  }

  var entries = List<Entry>(), skipped = List<Skip>()
  for done, row in sheet.rows {
    invariant entries.map(it => it.line)
      == sheet.rows[..done].filter(it => is_usable(it, sheet.header)).map(it => it.line)
    invariant skipped.map(it => it.line)
      == sheet.rows[..done].filter(it => not is_usable(it, sheet.header)).map(it => it.line)
    invariant is_permutation(
      entries.map(it => it.line) + skipped.map(it => it.line),
      sheet.rows[..done].map(it => it.line),
    )

    match read_row(row, sheet.header) {
      :usable(entry) => entries.push(entry)
      :skipped(skip) => skipped.push(skip)
    }
  }

  if entries.is_empty() {
    fail Refusal.no_usable_row(skipped.first() else fail Refusal.no_rows)
  }

  dataset = dataset_of(entries)
  prove dataset.requests.map(it => it.id) == entries.map(it => it.line)
  Intake { dataset, skipped }
}

fn read_row(row: CsvRow, header: Header) -> Outcome {
  claim match result {
    :usable(entry) => is_usable(row, header) and entry.line == row.line
    :skipped(skip) => not is_usable(row, header) and skip.line == row.line
  }

  CsvRow { line, cells } = row
  if cells.size != header.width { return :skipped(Skip { line, flaw: :cell_count }) }
  time = read_time(cells[header.time]) else return :skipped(Skip { line, flaw: :time })
  ms = read_ms(cells[header.ms]) else return :skipped(Skip { line, flaw: :ms })
  names =
    header.attributes.map(column => read_value(if column is some(at) { cells[at] } else { "" }))
  :usable(Entry { line, time, ms, names })
}

// The request has the entry's own number, time, duration and values.
spec fn stands_for(request: Request, entry: Entry, dataset: Dataset) -> Bool {
  request.id == entry.line
    and dataset.timeline.start + request.second == entry.time
    and request.ms == entry.ms
    and every attribute: Attribute {
      dataset.catalog.name(Tag { attribute, value: request.value(attribute) })
        == entry.names[Int(attribute)]
    }
}

fn dataset_of(entries: [Entry]) -> Dataset {
  require entries.size > 0
  claim fails == any one in entries {
    any other in entries { other.time - one.time > 86_400 }
  }

  claim if succeeds {
    result.requests.size == entries.size
      and every i, request in result.requests { stands_for(request, entries[i], result) }
  }

  times = entries.map(entry => entry.time)
  (some(earliest), some(latest)) = (times.min(), times.max()) else panic("there are entries")
  if latest - earliest > day_seconds { fail Refusal.over_a_day }
  timeline = Timeline.fitting(earliest, latest)
  named = Attribute.all.map(attribute => name_values(entries.map(it => it.names[Int(attribute)])))
  requests = List.filled_by(entries.size, i => Request {
    id: entries[i].line,
    second: times[i] - timeline.start,
    column: timeline.column_of(times[i] - timeline.start),
    ms: entries[i].ms,
    version: named[Int(Attribute.version)].values[i],
    region: named[Int(Attribute.region)].values[i],
    customer: named[Int(Attribute.customer)].values[i],
    endpoint: named[Int(Attribute.endpoint)].values[i],
  })

  Dataset(requests, Catalog { names: named.map(it => it.names) }, timeline)
}
