// Repairs a file's text into the strict CSV that the parser takes. The repairs are to drop the
// spaces around a quoted cell, and to end lines in LF if they all end in a lone CR. Anything else
// is left for the parser to refuse.
import csv

pub const chunk_bytes = 65_536

// It's repaired a chunk at a time, as `position` moves on.
pub unique type StrictText {
  unrepaired: [u8],
  repairer: csv.Repairer,
  repaired: List<u8> = [],
  pub readonly position: Size = 0,  // A place in `repaired`.
}

pub fn StrictText.new(text: [u8]) -> StrictText {
  repairer = csv.Repairer(',', csv.Leniency { trim_around_quotes: true }, text.size)
  StrictText { unrepaired: text, repairer }
}

pub fn StrictText.has_more(edit self) -> Bool {
  while @position == @repaired.size and not @unrepaired.is_empty() { @repair_chunk() }

  @position < @repaired.size
}

// Moves to just after the next LF, or to the end.
pub fn StrictText.pass_line(edit self) {
  while @has_more() {
    end = @repaired[@position..].find('\n')
    @position = if end is some(at) { @position + at + 1 } else { @repaired.size }
    if end is not none { break }
  }
}

pub fn StrictText.since(self, start: Size) -> [u8] { @repaired[start..@position] }

fn StrictText.repair_chunk(edit self) {
  size = min(@unrepaired.size, chunk_bytes)
  @repairer.add(@unrepaired[..size], edit @repaired)
  @unrepaired = @unrepaired[size..]
  if @unrepaired.is_empty() { @repairer.end(edit @repaired) }
}
