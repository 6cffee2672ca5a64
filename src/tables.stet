// Reads the CSV files, all in the same way.
import csv
import ./quantities { Invalid }

// Finds columns by name, and ignores other columns and the spaces around a cell.
pub fn read_rows<T: csv.Csv + Owned>(text: Str) -> List<T> {
  csv.decode<T>(text, ',', csv.RecordOptions { trim_cells: true }) catch e {
    fail Invalid { message: "{e}" }
  }
}
