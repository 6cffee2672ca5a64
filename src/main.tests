// These tests run the real main on a simulated machine, with the files in example/.
import server/scenarios { CommandResult, run_command, start_command, write_file }
import ./end_to_end/edits { set_field, set_hours, shorten_compressor_map }
import ./end_to_end/example {
  arguments, example_report, golden, refused, run, run_with_json, with_example,
}
import ./end_to_end/printed { Printed, PrintedRow, single_spaced, split_off_table }
import ./end_to_end/variations { Offer, Variation }

test "the example's report" with scenarios {
  with_example(() => {
    expect run() == CommandResult { stdout: example_report.utf8_lossy() }
  })
}

test "an option that's given twice is refused, even with the same value" with scenarios {
  (extra, name) = each(
    ("--hours h2.csv", "--hours"),
    ("--hours=h.csv", "--hours"),
    ("--refrigerant r.csv", "--refrigerant"),
    ("--compressor c.csv", "--compressor"),
    ("--band 5 --band 5", "--band"),
    ("--json --json", "--json"),
  )

  with_example(() => {
    write_file("h2.csv", "outdoor_c,hours\n0,5\n")
    expect run(extra) == refused("{name} was given twice (see --help)")
  })
}

test "a reader that goes away ends the tool with 141" with scenarios {
  with_example(() => {
    process = start_command(arguments)
    process.close_output()
    expect process.wait_for_exit(1m) == 141
  })
}

fn run_in_bands(width: Int, rows: Str) -> CommandResult {
  set_hours(rows)
  run("--band {width}")
}

test "bands fold the table of temperatures" with scenarios {
  with_example(() => {
    rows = "-23.4,4\n-21.2,9\n-19.2,22\n-16.4,48\n-14.2,83\n-11.6,149\n-4.4,412\n-1.2,633\n"
      + "0.8,701\n3.6,764\n6.2,731\n8.8,689\n11.2,672\n13.6,655\n20.4,512\n22.4,431\n"
    expect run_in_bands(5, rows) == golden("bands.txt")
  })
}

test "a band holds its start and not its end, and needs some hours" with scenarios {
  with_example(() => {
    rows = "4.96,1.25\n0,10\n-0.04,30\n-5,2.5\n-5,4.5\n5,7\n12,0\n-17,0\n2,0\n"
    expect run_in_bands(5, rows) == golden("bands_at_their_edges.txt")
  })
}

test "bands average the backup's heat and the unmet heat" with scenarios {
  with_example(() => {
    set_field(
      "backup",
      `{"kind": "furnace", "efficiency": 0.92, "capacity_w": 8000, "lockout_c": -5}`,
    )
    set_field("prices", `{"electricity_per_kwh": 0.3, "fuel_per_kwh": 0.09}`)
    rows = "-24.2,3\n-22.6,5\n-19.4,14\n-16.2,33\n-13.4,91\n"
      + "-11.8,127\n-4.6,402\n-0.6,655\n1.4,713\n4.2,771\n"
    expect run_in_bands(5, rows) == golden("bands_with_a_furnace.txt")
  })
}

test "a band can be one degree wide" with scenarios {
  with_example(() => {
    rows = "-11.8,5\n-11.2,10\n-0.8,11\n-0.4,6\n0.2,13\n0.6,4\n7.2,19\n"
    expect run_in_bands(1, rows) == golden("bands_of_one_degree.txt")
  })
}

test "an unsolved band has no figures, and the exit code says so" with scenarios {
  with_example(() => {
    shorten_compressor_map()
    expect run_in_bands(5, "-9.2,120\n-6.4,342\n10.8,506\n13.2,466\n")
      == golden("bands_with_unsolved_hours.txt", exit_code: 1)
  })
}

test "a band that spans groups has a line for each, so unsolved hours stay apart" with scenarios {
  with_example(() => {
    shorten_compressor_map()
    result = run_in_bands(25, "0,1350\n10,1380\n20,1900\n")
    lines = single_spaced(result.stdout)
    expect result.exit_code == 1
    expect lines.filter(line => line.starts_with("0 to 25 ")) == [
      "0 to 25 1350 4.25 ? ? ? ? ? ? unsolved: beyond the compressor map",
      "0 to 25 1380 1.75 1.7 42.0 9.29 2.37 3.91 0.00 pump alone",
      "0 to 25 1900 0.00 9.7 46.5 11.20 2.59 4.33 0.00 no demand",
    ]
  })
}

test "the band with the balance point has a line for each side of it" with scenarios {
  with_example(() => { expect run("--band 10") == golden("bands_across_groups.txt") })
}

test "with no hours, the table of bands has just its heading" with scenarios {
  with_example(() => {
    result = run_in_bands(5, each("", "5,0\n"))
    expect result.exit_code == 0 and split_off_table(result.stdout).0.is_empty()
  })
}

test "a band's width is a whole number from 1 to 50, even with --json" with scenarios {
  with_example(() => {
    for width in ["0", "2.5", "51", "-5", "five", "1e1", "99999999999999999999", ""] {
      for format in ["", "--json "] {
        result = run("{format}--band {width}")
        expect result.exit_code == 2 and result.stdout == ""
        expect result.stderr.lines()[0].contains("--band")
      }
    }
  })
}

test "bands change nothing in the JSON, and are in the help" with scenarios {
  with_example(() => {
    expect run("--json --band 50") == run_with_json()
    expect run_command("--help").stdout.contains("--band N")
  })
}

fn model_average(rows: [PrintedRow], figure_of: fn(PrintedRow) -> F64?) -> F64? {
  var total = 0.0
  for row in rows { total += (try figure_of(row)) * row.hours }
  total / rows.sum(row => row.hours)
}

// A figure that's a hair from a tie may be rounded either way.
fn expect_cell(cell: Str, figure: F64?, places: Int, unit: F64 = 1.0) {
  if figure is some(value) {
    expect [-1e-9, 1e-9].any(
      hair => cell == (value / unit + hair).round_to(places).to_fixed(places)
    )
  } else {
    expect cell == "?"
  }
}

fn expect_figures_of_band(cells: [Text], rows: [PrintedRow], shows_unmet: Bool) {
  expect cells.size == if shows_unmet { 11 } else { 10 }
  expect cells[1] == "{rows.sum(row => row.hours)}"
  expect_cell(cells[2], model_average(rows, row => row.demand_w), 2, 1000.0)

  output_w = model_average(rows, row => row.output_w)
  electricity_w = model_average(rows, row => row.electricity_w)
  expect_cell(cells[5], output_w, 2, 1000.0)
  expect_cell(cells[6], electricity_w, 2, 1000.0)

  running = rows.filter(row => row.compressor == "running")
  if (output_w, electricity_w) is (some(output), some(electricity)) and not running.is_empty() {
    expect_cell(cells[3], model_average(running, row => row.cycle?.get("evaporating_c")), 1)
    expect_cell(cells[4], model_average(running, row => row.cycle?.get("condensing_c")), 1)
    expect_cell(cells[7], output / electricity, 2)
  } else {
    mark = if rows.all(row => row.compressor == "off") { "-" } else { "?" }
    expect cells[3] == mark and cells[4] == mark and cells[7] == mark
  }

  expect_cell(cells[8], model_average(rows, row => row.supply?.get("backup_w")), 2, 1000.0)
  if shows_unmet {
    expect_cell(cells[9], model_average(rows, row => row.supply?.get("unmet_w")), 2, 1000.0)
  }
}

test "bands change just that table, as a plain model says" (
  variation: Variation,
  offer: Offer?,
  width: Width,
) with scenarios {
  set_time_limit(120s)
  with_example(() => {
    variation.write_files()
    if offer is some(chosen) { chosen.write_files() }
    var hours = ""
    for halves in -60..=70 {
      hours += "{F64(halves) / 2.0},{F64(halves.floor_mod(7)) / 4.0}\n"
    }

    set_hours(hours)

    (plain, banded) = (run(), run("--band {width}"))
    (plain_table, plain_rest) = split_off_table(plain.stdout)
    (band_table, band_rest) = split_off_table(banded.stdout)
    expect band_rest == plain_rest and banded.exit_code == plain.exit_code and banded.stderr == ""

    // The figures come from the JSON, and each temperature's wording from the table with no bands.
    report = Printed.of(run_with_json())
    var model = Map<(Text, Text), List<PrintedRow>>()
    for at, row in report.temperatures {
      if row.hours == 0.0 { continue }
      var start = -100 * width
      while F64(start + width) <= row.outdoor_c { start += width }
      wording = plain_table[at].last() else panic("a line has cells")
      model.get_or_insert(("{start} to {start + width}", wording), []).push(row)
    }

    expect band_table.map(cells => (cells[0], cells[cells.size - 1])) == model.keys()
    for at, rows in model.values() {
      expect_figures_of_band(band_table[at], rows, offer is not none)
    }
  })
}
