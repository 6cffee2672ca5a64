import ./refusals { refusal }

const header = "outdoor_c,hours\n"

test "rows at one temperature are added up exactly, and sorted" {
  bins = parse_bins("hours,outdoor_c,note\n0.1,5,a\n7,-2.5,b\n0.2,5.0,c\n1,-0,d\n1,0,e\n0,9,f\n")
  expect merge_bins(bins).map(bin => "{bin.outdoor_c + 0.0}: {bin.hours}")
    == ["-2.5: 7.000000", "0: 2.000000", "5: 0.300000", "9: 0.000000"]
}

test "hours that can't be counted are refused" {
  expect refusal(parse_bins, header + "5,-1\n") == "hours: can't be negative, on line 2"
  expect refusal(parse_bins, header + each("5,\n", "5,0.0000001\n")).starts_with("hours: ")
  expect refusal(parse_bins, header + "-9999,1\n")
    == "outdoor_c: must be from -273.15 to 1000, on line 2"
  expect refusal(parse_bins, header + "5,9000000000000\n6,9000000000000\n")
    == "the total of the hours is too large"
}

type Millionths = Int where it >= 0
type Exponent = Int where -20 <= it <= 20

// Writes `digits` divided by ten to the power of `places`, with no exponent.
fn with_places(digits: Str, places: Int) -> Text {
  if places <= 0 { return digits + "0".repeat(-places) }
  padded = digits.pad_start(places + 1, '0')
  "{padded[..padded.size - places]}.{padded[padded.size - places..]}"
}

test "hours are read exactly or refused by their value, however they're written" (
  millionths: Millionths,
  exponent: Exponent,
) {
  sign = if exponent < 0 { "-" } else { "+" }
  for ending in ["e{exponent}", "E{sign}{exponent.abs().zero_pad(2)}"] {
    written = with_places("{millionths}", 6 + exponent) + ending
    expect parse_bins(header + "5,{written}\n").map(bin => bin.hours.units) == [millionths]
    if millionths > 0 {
      expect refusal(parse_bins, header + "5,-{written}\n") == "hours: can't be negative, on line 2"
    }

    too_fine = with_places("{millionths}1", 7 + exponent) + ending
    too_large = with_places("1" + millionths.zero_pad(19), 6 + exponent) + ending
    for unfit in [too_fine, too_large] {
      expect refusal(parse_bins, header + "5,{unfit}\n")
        == "hours: must be a number with at most 6 decimal places, on line 2"
    }
  }
}
