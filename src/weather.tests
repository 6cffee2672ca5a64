fn refusal(rows: Str) -> Text {
  _ = parse_bins("outdoor_c,hours\n" + rows) catch e { return e.message }
  "accepted"
}

test "rows at one temperature are added up exactly, and sorted" {
  bins = parse_bins("hours,outdoor_c,note\n0.1,5,a\n7,-2.5,b\n0.2,5.0,c\n1,-0,d\n1,0,e\n0,9,f\n")
  expect merge_bins(bins).map(bin => "{bin.outdoor_c + 0.0}: {bin.hours}")
    == ["-2.5: 7.000000", "0: 2.000000", "5: 0.300000", "9: 0.000000"]
}

test "hours that can't be counted are refused" {
  expect refusal("5,-1\n") == "hours: can't be negative, on line 2"
  expect refusal(each("5,\n", "5,0.0000001\n")).starts_with("hours: ")
  expect refusal("-9999,1\n") == "outdoor_c: must be from -273.15 to 1000, on line 2"
  expect refusal("5,9000000000000\n6,9000000000000\n") == "the total of the hours is too large"
}
