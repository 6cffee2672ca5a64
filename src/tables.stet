// Reads the CSV files, all in the same way.
import csv
import system
import ./quantities { Invalid }

// Finds columns by name, and ignores other columns and the spaces around a cell.
pub fn read_rows<T: csv.Csv + Owned>(text: Str) -> List<T> {
  if find_broken_row(text) is some(line) {
    fail Invalid {
      message: "a quote isn't closed, on line {line} (a cell can't hold a line break)",
    }
  }

  csv.decode<T>(text, ',', csv.RecordOptions { trim_cells: true }) catch e {
    fail Invalid { message: "{e}" }
  }
}

// Returns the line on which the first row with a line break in a cell starts. CSV allows one
// between quotes, but then two stray quotes, such as ditto marks, would hide the rows between them.
fn find_broken_row(text: Str) -> Int? {
  var reader = csv.line_reader(',')
  reader.max_row_bytes = system.no_limit
  for at, line in text.lines() {
    is_broken = match reader.add_line(line) {
      :row => reader.row.any(cell => cell.has('\r'))
      :need_input => reader.is_mid_row()
      :invalid(_) => false  // Decoding the text will say what's wrong with this line.
    }

    if is_broken { return at + 1 }
  }

  none
}
