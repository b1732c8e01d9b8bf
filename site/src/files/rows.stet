// Splits a file's text into rows. It reads only as far as it's asked to, so that a long file can be
// refused without going through all of it.
import csv
import system
import ./refusal { Refusal }

const chunk_bytes = 65_536

// `line` is where the row starts.
pub data Row { line: Int, cells: List<Text> }

pub unique type RowReader {
  unread: [u8],
  repairer: csv.Repairer,
  strict: List<u8> = [],  // The text before `unread`, repaired.
  parser: csv.LineReader,
  parsed: Size = 0,  // How much of `strict` the parser has had.
  line: Int = 1,     // The line that starts there.
}

// The text has to be UTF-8.
pub fn RowReader.new(text: [u8]) -> RowReader {
  repairer = csv.Repairer(',', csv.Leniency { trim_around_quotes: true }, text.size)
  var parser = csv.line_reader(',')
  parser.max_row_bytes = system.no_limit
  parser.reread_after_error = true  // This reports a misplaced quote without waiting for another.
  RowReader { unread: text, repairer, parser }
}

pub fn RowReader.next(edit self) -> Row? {
  while @has_more() {
    (start, line) = (@parsed, @line)
    var outcome = @parse_line()
    while outcome is :need_input and @parser.is_mid_row() {
      outcome = if @has_more() { @parse_line() } else { @parser.end() }
    }

    written = @strict[start..@parsed]
    if outcome is :invalid(_) { fail Refusal.not_csv(first_flaw(written, line)) }

    // A line of spaces is empty, but `" "` is a row. The parser gives the same cell for both.
    is_empty = @parser.row is [only] and only.is_blank() and not written.has('"')
    if outcome is :row and not is_empty { return Row { line, cells: @parser.row } }
  }

  none
}

fn RowReader.has_more(edit self) -> Bool {
  while @parsed == @strict.size and not @unread.is_empty() { @repair_chunk() }

  @parsed < @strict.size
}

// Gives the parser all up to the next LF.
fn RowReader.parse_line(edit self) -> csv.LineResult {
  start = @parsed
  while @has_more() {
    end = @strict[@parsed..].find('\n')
    @parsed = if end is some(at) { @parsed + at + 1 } else { @strict.size }
    if end is not none { break }
  }

  written = @strict[start..@parsed]
  @line += line_ends(written)
  @parser.add_line(written)
}

fn RowReader.repair_chunk(edit self) {
  size = min(@unread.size, chunk_bytes)
  @repairer.add(@unread[..size], edit @strict)
  @unread = @unread[size..]
  if @unread.is_empty() { @repairer.end(edit @strict) }
}

// A line ends at LF, CR LF or a lone CR, inside quotes too. The parser counts just the LFs.
fn line_ends(text: [u8]) -> Int {
  var count = 0
  for i, byte in text {
    if byte == '\n' or (byte == '\r' and text.get(i + 1) != some('\n')) { count += 1 }
  }

  count
}

// The parser can blame a later flaw than a row's first, or the wrong line. So the row is read
// again, from its own line, with each line that ends inside quotes ending in LF.
fn first_flaw(row: [u8], line: Int) -> csv.ParseError {
  var parts = row.utf8_lossy().split('"').list().map(part => "{part}")
  for i in 1..parts.size by 2 { parts[i] = "\n".repeat(line_ends(parts[i])) }

  _ = csv.rows("\n".repeat(line - 1) + parts.join("\""), ',') catch flaw { return flaw }
  panic("the parser refused this row")
}
