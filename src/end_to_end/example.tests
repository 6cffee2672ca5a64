// Runs the real main on a simulated machine, which starts with the files in example/.
import server/scenarios { CommandResult, read_file, run_command, write_file }
import ../main

const example_system: [u8] = embed "../../example/system.json"
const example_refrigerant: [u8] = embed "../../example/refrigerant.csv"
const example_compressor: [u8] = embed "../../example/compressor.csv"
const example_hours: [u8] = embed "../../example/hours.csv"
const golden_reports = embed "../../golden/"

pub const example_report: [u8] = embed "../../example/report.txt"
pub const arguments = "s.json --refrigerant r.csv --compressor c.csv --hours h.csv"

pub fn with_example(scene: fn()) {
  scenarios.run(main.main, autostart: false, () => {
    write_file("s.json", example_system)
    write_file("r.csv", example_refrigerant)
    write_file("c.csv", example_compressor)
    write_file("h.csv", example_hours)
    scene()
  })
}

pub fn text_of(name: Str) -> Text { read_file(name) else panic("the example has that file") }

// Runs the command on the four files as they now are.
pub fn run(options: Str = "") -> CommandResult { run_command("{arguments} {options}".trim()) }

pub fn run_with_json() -> CommandResult { run("--json") }

// The result of a run that prints this file of golden/.
pub fn golden(name: Str, exit_code: u8 = 0) -> CommandResult {
  (_, report) =
    golden_reports.first_where(file => file.0 == name) else panic("golden/ has that file")
  CommandResult { exit_code, stdout: report.utf8_lossy() }
}

pub fn refused(message: Str) -> CommandResult {
  CommandResult { exit_code: 2, stderr: "heat-pump: {message}\n" }
}
