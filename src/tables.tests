data Entry { number: Int }

Entry is csv.Csv

// Cells for columns that nothing reads. A lone quote opens a cell, or closes one from a line above.
table Note | cell: Str    | breaks_line: Bool {
  empty    | ""           | false
  word     | "airport"    | false
  comma    | `"a, b"`     | false
  quotes   | `"a ""b"""`  | false
  ditto    | `"`          | true
  lf       | "\"a\nb\""   | true
  cr_lf    | "\"a\r\nb\"" | true
  cr       | "\"a\rb\""   | true
}

data DrawnRow { note: Note, follows_blank_line: Bool }

test "every row is read, or the first with a line break in a cell is named" (
  heading: Note,
  rows: List<DrawnRow>,
  is_note_first: Bool,
  is_from_windows: Bool,
) {
  ending = if is_from_windows { "\r\n" } else { "\n" }
  var text = if is_from_windows { "\u{feff}" } else { "" }, line = 0, first_broken: Int? = none
  for at, row in [DrawnRow { note: heading, follows_blank_line: false }] + rows {
    if row.follows_blank_line { text += ending }
    line += if row.follows_blank_line { 2 } else { 1 }
    number = if at == 0 { "number" } else { "{at}" }
    text += if is_note_first { "{row.note.cell},{number}" } else { "{number},{row.note.cell}" }
    text += ending
    if row.note.breaks_line and first_broken is none { first_broken = line }
  }

  if first_broken is some(broken) {
    expect read_rows<Entry>(text) fails Invalid { message }
      and message == "a quote isn't closed, on line {broken} (a cell can't hold a line break)"
  } else {
    expect read_rows<Entry>(text) == List.filled_by(rows.size, at => Entry { number: at + 1 })
  }
}

test "a line of any length is read, and is still checked for line breaks" {
  long = "number,note\n1,\"" + "a".repeat(2_000_000)
  expect read_rows<Entry>(long + "\"\n") == [Entry { number: 1 }]
  expect read_rows<Entry>(long + "\n2,\"\n") fails Invalid { .. }
}
