// Splits a file's text into rows. It reads only as far as it's asked to, so that a long file can be
// refused without going through all of it.
import csv
import system
import ./refusal { Refusal }
import ./strict_text { StrictText }

// `line` is where the row starts.
pub data CsvRow { line: Int, cells: List<Text> }

// It counts the lines itself, since the parser misses those that end in a lone CR inside quotes.
pub unique type RowReader { text: StrictText, parser: csv.LineReader, next_line: Int = 1 }

// The text has to be UTF-8. The parser drops a byte order mark from its start, as it always does.
pub fn RowReader.new(text: [u8]) -> RowReader {
  var parser = csv.line_reader(',')
  parser.max_row_bytes = system.no_limit
  parser.reread_after_error = true  // This reports a misplaced quote without waiting for another.
  RowReader { text: StrictText(text), parser }
}

pub fn RowReader.next(edit self) -> CsvRow? {
  while @text.has_more() {
    (start, line) = (@text.position, @next_line)
    outcome = @parse_row()
    written = @text.since(start)
    if outcome is :invalid(_) { fail Refusal.not_csv(first_flaw(written, line)) }
    @next_line += line_ends(written)

    // A line of spaces is empty, but `" "` is a row. The parser gives the same cell for both.
    is_empty = @parser.row is [only] and only.is_blank() and not written.has('"')
    if outcome is :row and not is_empty { return CsvRow { line, cells: @parser.row } }
  }

  none
}

// A row goes on over as many lines as its quotes are open for.
fn RowReader.parse_row(edit self) -> csv.LineResult {
  var outcome = @parse_line()
  while outcome is :need_input and @parser.is_mid_row() {
    outcome = if @text.has_more() { @parse_line() } else { @parser.end() }
  }

  outcome
}

fn RowReader.parse_line(edit self) -> csv.LineResult {
  start = @text.position
  @text.pass_line()
  @parser.add_line(@text.since(start))
}

// A line ends at LF, CR LF or a lone CR, inside quotes too.
fn ends_line(text: [u8], at: Size) -> Bool {
  text[at] == '\n' or (text[at] == '\r' and text.get(at + 1) != some('\n'))
}

fn line_ends(text: [u8]) -> Int {
  var count = 0
  for at in 0..text.size {
    if ends_line(text, at) { count += 1 }
  }

  count
}

// Reading by lines can blame a later flaw than a row's first, so the row is parsed again in one
// go. The empty lines before it put it on its own line of the file.
fn first_flaw(row: [u8], line: Int) -> csv.ParseError {
  _ = csv.rows("\n".repeat(line - 1) + skeleton(row), ',') catch flaw { return flaw }
  panic("the parser refused this row")
}

// The row with nothing inside its quotes but an LF for each line that ends there. That has the same
// first flaw, and the parser, which counts just LFs, gives it the right line.
fn skeleton(row: [u8]) -> Text {
  var kept = List<u8>(), is_quoted = false
  for at, byte in row {
    if byte == '"' { is_quoted = not is_quoted }
    if byte == '"' or not is_quoted {
      kept.push(byte)
    } else if ends_line(row, at) {
      kept.push('\n')
    }
  }

  kept.utf8_lossy()
}

expect skeleton("a,\"b\rc\r\n\"\"d\",e\rf") == "a,\"\n\n\"\"\",e\rf"
