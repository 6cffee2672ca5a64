// Reads back what the command prints.
import json
import server/scenarios { CommandResult }
import ./example { run, run_with_json }

// Returns the lines with one space between words, so that the widths of columns don't matter.
pub fn single_spaced(text: Str) -> List<Text> {
  text.lines().map(line => line.words().list().join(" "))
}

pub fn printed_lines() -> List<Text> { single_spaced(run().stdout) }

// The text report's table of ranges, without its heading.
pub fn printed_ranges() -> List<Text> {
  sections = run().stdout.split_text("\n\n").list()
  single_spaced(sections[1])[1..]
}

// Returns the cells of each line in the table of temperatures, and the report's other sections.
pub fn split_off_table(report: Str) -> (List<List<Text>>, List<Text>) {
  var sections: List<Text> = report.split_text("\n\n").map(section => "{section}")
  table_text = sections.remove(2)
  rows = table_text.lines()[2..].map(line => {
    line.split_text("  ").filter(cell => not cell.is_blank()).map(cell => "{cell.trim()}")
  })

  (rows, sections)
}

pub fn printed_json() -> json.Doc { json.parse(run_with_json().stdout) }

// One field of the JSON report, with no spaces.
pub fn json_field(name: Str) -> Text { printed_json().at(name).json().words().list().join("") }

// The parts of the JSON report that the rules are about, as another program would read them.
pub data Printed is json.Json {
  balance_point: PrintedPoint,
  ranges: List<PrintedRange>,
  temperatures: List<PrintedRow>,
  hours: Map<Text, F64>,
  energy: Map<Text, F64>,
  electricity_kwh: F64,
  seasonal_cop: F64?,
  peak_backup_w: F64,
  unmet_hours: F64,
  cost: Map<Text, F64>?,
  economic_changeover: PrintedPoint?,
}

pub data PrintedPoint { status: Text, outdoor_c: F64? }

pub data PrintedRange { from_c: F64?, to_c: F64?, group: Text, reason: Text? }

pub data PrintedRow {
  outdoor_c: F64,
  hours: F64,
  group: Text,
  demand_w: F64,
  compressor: Text,
  output_w: F64?,
  electricity_w: F64?,
  cycle: Map<Text, F64>?,
  supply: Map<Text, F64>?,
}

pub fn Printed.of(result: CommandResult) -> Printed { json.decode<Printed>(result.stdout) }

// The groups of the ranges that hold this row's temperature.
pub fn groups_around(report: Printed, row: PrintedRow) -> List<Text> {
  around = report.ranges.filter(
    range => (range.from_c else -300.0) <= row.outdoor_c <= (range.to_c else 1000.0)
  )
  around.map(range => range.group)
}
