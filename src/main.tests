// The command line and its output. The other tests of the whole command are in end_to_end/.
import server/scenarios { CommandResult, start_command, write_file }
import ./end_to_end/example { arguments, example_report, refused, run, with_example }

test "the example's report" with scenarios {
  with_example(() => {
    expect run() == CommandResult { stdout: example_report.utf8_lossy() }
  })
}

test "an option that's given twice is refused, even with the same value" with scenarios {
  (extra, name) = each(
    ("--hours h2.csv", "--hours"),
    ("--hours=h.csv", "--hours"),
    ("--refrigerant r.csv", "--refrigerant"),
    ("--compressor c.csv", "--compressor"),
    ("--band 5 --band 5", "--band"),
    ("--json --json", "--json"),
  )

  with_example(() => {
    write_file("h2.csv", "outdoor_c,hours\n0,5\n")
    expect run(extra) == refused("{name} was given twice (see --help)")
  })
}

test "a reader that goes away ends the tool with 141" with scenarios {
  with_example(() => {
    process = start_command(arguments)
    process.close_output()
    expect process.wait_for_exit(1m) == 141
  })
}
