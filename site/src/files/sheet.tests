fn rows_in(text: Str) -> List<Text> {
  read_sheet(text).rows.map(row => "{row.line}: {row.cells.join("|")}")
}

fn reason(text: Str) -> Text {
  _ = read_sheet(text) catch refused { return refused.reason() }
  "It's read."
}

test "the header's names can have any order and case, and others can repeat" {
  expect read_sheet("\u{FEFF}\"MS\",host, Time ,host,,REGION").header
    == Header { width: 6, time: 2, ms: 0, attributes: [none, some(5), none, none] }
}

test "a row is numbered by the line where it starts, and only empty lines aren't rows" {
  ending = each("\n", "\r\n", "\r")
  lines = ["", " ", "time,ms", "a,b", "", " \t", ",", `""`, `" "`, "c", "  "]
  expect rows_in(lines.map(it => "{it}").join(ending)) == ["4: a|b", "7: |", "8: ", "9:  ", "10: c"]
}

test "a quoted cell can have commas, quotes and lines, and spaces around it" {
  expect rows_in("time,ms\n \"a,\"\"b\"\"\" , \"c\n\nd\"\n \ne,f")
    == ["2: a,\"b\"|c\n\nd", "6: e|f"]
}

test reason {
  ""                           => "It's empty."
  "\u{FEFF} \n\r\n"            => "It's empty."
  "time,duration"              => "Its header has no “ms” column."
  "time;ms"                    => "Its header has no “time” column."
  "time,ms,MS"                 => "Its header names “ms” twice."
  "time,ms,endpoint, Endpoint" => "Its header names “endpoint” twice."
  "time,ms\na,b\nc,\"d\n"      => "It isn't valid CSV: on line 3, a quote isn't closed."
}

test "a file can have 100,000 rows, besides its header and its empty lines" {
  full = "time,ms\n" + ",\n\n".repeat(100_000)
  expect read_sheet(full).rows.size == 100_000
  expect reason(full + "x") == "It has over 100,000 rows."
}

test "any text is read or refused, and no two rows share a line" (pieces: List<u8>) {
  choices = ["\n", "\r", "\r\n", " ", ",", "\"", "\"\"", "é", "\u{FEFF}"]
  text = "time,ms" + pieces.map(it => "{choices[it % 9]}").join("")
  rows = read_sheet(text).rows catch _ { return }
  expect Set.of(rows.map(row => row.line)).size == rows.size
}
