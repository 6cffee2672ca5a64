// The option --band.
import server/scenarios { CommandResult, run_command }
import ./edits { set_field, set_hours, shorten_compressor_map }
import ./example { golden, run, run_with_json, with_example }
import ./printed { single_spaced, split_off_table }

fn run_in_bands(width: Int, rows: Str) -> CommandResult {
  set_hours(rows)
  run("--band {width}")
}

test "bands fold the table of temperatures" with scenarios {
  with_example(() => {
    rows = "-23.4,4\n-21.2,9\n-19.2,22\n-16.4,48\n-14.2,83\n-11.6,149\n-4.4,412\n-1.2,633\n"
      + "0.8,701\n3.6,764\n6.2,731\n8.8,689\n11.2,672\n13.6,655\n20.4,512\n22.4,431\n"
    expect run_in_bands(5, rows) == golden("bands.txt")
  })
}

test "a band holds its start and not its end, and needs some hours" with scenarios {
  with_example(() => {
    rows = "4.96,1.25\n0,10\n-0.04,30\n-5,2.5\n-5,4.5\n5,7\n12,0\n-17,0\n2,0\n"
    expect run_in_bands(5, rows) == golden("bands_at_their_edges.txt")
  })
}

test "bands average the backup's heat and the unmet heat" with scenarios {
  with_example(() => {
    set_field(
      "backup",
      `{"kind": "furnace", "efficiency": 0.92, "capacity_w": 8000, "lockout_c": -5}`,
    )
    set_field("prices", `{"electricity_per_kwh": 0.3, "fuel_per_kwh": 0.09}`)
    rows = "-24.2,3\n-22.6,5\n-19.4,14\n-16.2,33\n-13.4,91\n"
      + "-11.8,127\n-4.6,402\n-0.6,655\n1.4,713\n4.2,771\n"
    expect run_in_bands(5, rows) == golden("bands_with_a_furnace.txt")
  })
}

test "a band can be one degree wide" with scenarios {
  with_example(() => {
    rows = "-11.8,5\n-11.2,10\n-0.8,11\n-0.4,6\n0.2,13\n0.6,4\n7.2,19\n"
    expect run_in_bands(1, rows) == golden("bands_of_one_degree.txt")
  })
}

test "an unsolved band has no figures, and the exit code says so" with scenarios {
  with_example(() => {
    shorten_compressor_map()
    expect run_in_bands(5, "-9.2,120\n-6.4,342\n10.8,506\n13.2,466\n")
      == golden("bands_with_unsolved_hours.txt", exit_code: 1)
  })
}

test "a band that spans groups has a line for each, so unsolved hours stay apart" with scenarios {
  with_example(() => {
    shorten_compressor_map()
    result = run_in_bands(25, "0,1350\n10,1380\n20,1900\n")
    lines = single_spaced(result.stdout)
    expect result.exit_code == 1
    expect lines.filter(line => line.starts_with("0 to 25 ")) == [
      "0 to 25 1350 4.25 ? ? ? ? ? ? unsolved: beyond the compressor map",
      "0 to 25 1380 1.75 1.7 42.0 9.29 2.37 3.91 0.00 pump alone",
      "0 to 25 1900 0.00 9.7 46.5 11.20 2.59 4.33 0.00 no demand",
    ]
  })
}

test "the band with the balance point has a line for each side of it" with scenarios {
  with_example(() => { expect run("--band 10") == golden("bands_across_groups.txt") })
}

test "with no hours, the table of bands has just its heading" with scenarios {
  with_example(() => {
    result = run_in_bands(5, each("", "5,0\n"))
    expect result.exit_code == 0 and split_off_table(result.stdout).0.is_empty()
  })
}

test "a band's width is a whole number from 1 to 50, even with --json" with scenarios {
  with_example(() => {
    for width in ["0", "2.5", "51", "-5", "five", "1e1", "99999999999999999999", ""] {
      for format in ["", "--json "] {
        result = run("{format}--band {width}")
        expect result.exit_code == 2 and result.stdout == ""
        expect result.stderr.lines()[0].contains("--band")
      }
    }
  })
}

test "bands change nothing in the JSON, and are in the help" with scenarios {
  with_example(() => {
    expect run("--json --band 50") == run_with_json()
    expect run_command("--help").stdout.contains("--band N")
  })
}
