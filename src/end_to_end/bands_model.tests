// Compares the table of bands with a plain model.
import server/scenarios
import ../band { Width }
import ./edits { set_hours }
import ./example { run, run_with_json, with_example }
import ./printed { Printed, PrintedRow, split_off_table }
import ./variations { Offer, Variation }

fn model_average(rows: [PrintedRow], figure_of: fn(PrintedRow) -> F64?) -> F64? {
  var total = 0.0
  for row in rows { total += (try figure_of(row)) * row.hours }
  total / rows.sum(row => row.hours)
}

// A figure that's a hair from a tie may be rounded either way.
fn expect_cell(cell: Str, figure: F64?, places: Int, unit: F64 = 1.0) {
  if figure is some(value) {
    expect [-1e-9, 1e-9].any(
      hair => cell == (value / unit + hair).round_to(places).to_fixed(places)
    )
  } else {
    expect cell == "?"
  }
}

fn expect_figures_of_band(cells: [Text], rows: [PrintedRow], shows_unmet: Bool) {
  expect cells.size == if shows_unmet { 11 } else { 10 }
  expect cells[1] == "{rows.sum(row => row.hours)}"
  expect_cell(cells[2], model_average(rows, row => row.demand_w), 2, 1000.0)

  output_w = model_average(rows, row => row.output_w)
  electricity_w = model_average(rows, row => row.electricity_w)
  expect_cell(cells[5], output_w, 2, 1000.0)
  expect_cell(cells[6], electricity_w, 2, 1000.0)

  running = rows.filter(row => row.compressor == "running")
  if (output_w, electricity_w) is (some(output), some(electricity)) and not running.is_empty() {
    expect_cell(cells[3], model_average(running, row => row.cycle?.get("evaporating_c")), 1)
    expect_cell(cells[4], model_average(running, row => row.cycle?.get("condensing_c")), 1)
    expect_cell(cells[7], output / electricity, 2)
  } else {
    mark = if rows.all(row => row.compressor == "off") { "-" } else { "?" }
    expect cells[3] == mark and cells[4] == mark and cells[7] == mark
  }

  expect_cell(cells[8], model_average(rows, row => row.supply?.get("backup_w")), 2, 1000.0)
  if shows_unmet {
    expect_cell(cells[9], model_average(rows, row => row.supply?.get("unmet_w")), 2, 1000.0)
  }
}

test "bands change just that table, as a plain model says" (
  variation: Variation,
  offer: Offer?,
  width: Width,
) with scenarios {
  set_time_limit(120s)
  with_example(() => {
    variation.write_files()
    if offer is some(chosen) { chosen.write_files() }
    var hours = ""
    for halves in -60..=70 {
      hours += "{F64(halves) / 2.0},{F64(halves.floor_mod(7)) / 4.0}\n"
    }

    set_hours(hours)

    (plain, banded) = (run(), run("--band {width}"))
    (plain_table, plain_rest) = split_off_table(plain.stdout)
    (band_table, band_rest) = split_off_table(banded.stdout)
    expect band_rest == plain_rest and banded.exit_code == plain.exit_code and banded.stderr == ""

    // The figures come from the JSON, and each temperature's wording from the table with no bands.
    report = Printed.of(run_with_json())
    var model = Map<(Text, Text), List<PrintedRow>>()
    for at, row in report.temperatures {
      if row.hours == 0.0 { continue }
      var start = -100 * width
      while F64(start + width) <= row.outdoor_c { start += width }
      wording = plain_table[at].last() else panic("a line has cells")
      model.get_or_insert(("{start} to {start + width}", wording), []).push(row)
    }

    expect band_table.map(cells => (cells[0], cells[cells.size - 1])) == model.keys()
    for at, rows in model.values() {
      expect_figures_of_band(band_table[at], rows, offer is not none)
    }
  })
}
