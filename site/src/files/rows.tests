import random { Rng }
import ./strict_text { chunk_bytes }

// The line that a byte is on, counted from README.md's words.
fn line_at(text: Str, position: Int) -> Int {
  var line = 1
  for i in 0..position {
    if text[i] == '\n' or (text[i] == '\r' and text.get(i + 1) != some('\n')) { line += 1 }
  }

  line
}

fn pick(edit rng: Rng, choices: [Str]) -> Text { choices[rng.below(choices.size)] }

fn cell_with_breaks(edit rng: Rng) -> Text {
  List.filled_by(rng.below(5), _ => pick(edit rng, ["\r", "\n", "\r\n", "é", ",", "\""])).join("")
}

fn quoted(cell: Str) -> Text { "\"{cell.replace("\"", "\"\"")}\"" }

// Some rows and empty lines, and where each row starts. A file's lines all end in CR, or else in
// LF.
fn write_rows(edit rng: Rng, is_cr: Bool) -> (Text, List<(Int, List<Text>)>) {
  var text = "", rows = List<(Int, List<Text>)>()
  for i in 0..rng.between(1, 8) {
    if i > 0 and rng.chance(0.3) {
      text.add(pick(edit rng, ["", " "]))
    } else {
      // The long cell puts the end of a chunk somewhere in the rows that follow.
      first = "x".repeat(if i == 0 and rng.chance(0.1) { chunk_bytes - rng.below(40) } else { 1 })
      (second, third) = (cell_with_breaks(edit rng), cell_with_breaks(edit rng))
      rows.push((text.size, [first, second, third]))
      text.add("{first}, {quoted(second)} ,{quoted(third)}")
    }

    text.add(if is_cr { "\r" } else { pick(edit rng, ["\n", "\r\n", "\r\r\n"]) })
  }

  (text, rows)
}

fn read_all(text: Str) -> List<CsvRow> {
  var reader = RowReader(text), rows = List<CsvRow>()
  while reader.next() is some(row) { rows.push(row) }

  rows
}

fn refusal_of(text: Str) -> Refusal? {
  _ = read_all(text) catch refused { return refused }
  none
}

test "every row has the line where it starts, and its cells' own text" (seed: Int, is_cr: Bool) {
  var rng = random.new(seed)
  (text, rows) = write_rows(edit rng, is_cr)
  expect read_all(text) == rows.map(((at, cells)) => CsvRow { line: line_at(text, at), cells })
}

test "a refusal has the line of the first flaw, wherever that is in its row" (
  seed: Int,
  is_cr: Bool,
) {
  var rng = random.new(seed)
  start = "{write_rows(edit rng, is_cr).0}{quoted(cell_with_breaks(edit rng))},"
  later = ",{quoted(cell_with_breaks(edit rng))}"
  flaws: List<(Text, Text, csv.ErrorKind)> = [
    ("15", "\" laptop{later}", :bare_quote),
    (quoted(cell_with_breaks(edit rng)), "x{later}", :text_after_quote),
    ("", quoted(cell_with_breaks(edit rng)).trim_suffix("\""), :unclosed_quote),
    ("a", "{if is_cr { "\n" } else { "\r" }}b{later}", :bare_cr),
  ]

  for (before, flaw, kind) in flaws {
    text = "{start}{before}{flaw}"
    wanted = csv.ParseError { line: line_at(text, start.size + before.size), kind }
    expect refusal_of(text) == some(:not_csv(wanted))
  }
}
