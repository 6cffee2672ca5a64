// heat-pump SYSTEM --refrigerant FILE --compressor FILE --hours FILE [--band N] [--json]
//
// Reads the four input files and prints the report. This is the only module that uses ports.
import cli
import io
import system
import ./band { Width }
import ./compressor { CompressorMap }
import ./findings { Findings }
import ./installation { Installation }
import ./json_report
import ./quantities { Invalid }
import ./refrigerant { Refrigerant }
import ./text_report
import ./weather { Bin }

// Finds a heat pump's output at each outdoor temperature, and the temperature below which the house
// needs backup heat. SYSTEM is a JSON file with the house, the coils and the compressor's envelope.
data Options {
  system: cli.File,
  refrigerant: cli.File,  // the refrigerant's saturation table, as CSV
  compressor: cli.File,   // the compressor's performance map, as CSV
  hours: cli.File,        // the hours at each outdoor temperature, as CSV
  band: Width?,           // fold the table of temperatures into bands of N degrees, from 1 to 50
  json: Bool,             // print the report as JSON
}

Options is cli.Cli { system as "SYSTEM", band as "--band N" }

const exit_unsolved: u8 = 1
const exit_bad_input: u8 = 2
const exit_output_lost: u8 = 3

fn read_options() -> Options {
  options = cli.read<Options>("heat-pump", reject_repeats: true)

  // The library lets a repeated flag through. Anything after "--" is a file's name.
  args = Env.args()
  options_end = args.find_where(arg => arg == "--") else args.size
  if args[..options_end].count(arg => arg == "--json") > 1 {
    fail cli.invalid("heat-pump", "--json was given twice")
  }

  options
}

fn load<T: Owned>(file: cli.File, parse: fn(Str) -> T fails Invalid) -> T {
  text = io.read_text(file.path()) catch e { fail Invalid { message: e.unquoted() } }
  parse(text) catch e { fail Invalid { message: "{file.text()}: {e.message}" } }
}

fn load_inputs(options: Options) -> (Installation, List<Bin>) {
  refrigerant = load(options.refrigerant, text => Refrigerant.parse(text))
  map = load(options.compressor, text => CompressorMap.parse(text))
  installation = load(options.system, text => Installation.parse(text, refrigerant, map))
  (installation, load(options.hours, text => weather.parse_bins(text)))
}

fn main() -> u8 {
  options = read_options() catch e { return cli.report(e) }
  (installation, bins) = load_inputs(options) catch e {
    return io.report(exit_bad_input, "heat-pump: {system.unquoted_line(e.message)}")
  }

  findings = Findings.of(installation, bins)
  report = if options.json {
    json_report.render(findings)
  } else {
    text_report.render(findings, options.band)
  }

  io.with_stdout(add => add(report)) catch e {
    return io.report(exit_output_lost, "heat-pump: the output is incomplete: {e}")
  }

  if findings.season.hours.unsolved > 0 { exit_unsolved } else { 0 }
}
