// The hours spent at each outdoor temperature.
import csv
import ./quantities { Celsius, Invalid }
import ./tables

// Hours are decimals and not floats, so that their totals are exact.
pub type Hours = Decimal(6)

pub data Bin { outdoor_c: Celsius, hours: Hours } where hours >= 0

data Row { outdoor_c: Celsius, hours: HoursCell where it.value >= 0, "can't be negative" }

Row is csv.Csv

// This is only for reading the file, since the CSV library refuses a decimal such as 1e3.
data HoursCell { value: Hours }

HoursCell is Shown {
  fn text(self) -> Text { @value.text() }
}

HoursCell is FromText {
  misfit = "must be a number with at most 6 decimal places"

  fn read(text: Str) -> HoursCell? { HoursCell { value: try Hours.read(text) } }
}

// Returns the rows as they're written. Their total fits in `Hours`.
pub fn parse_bins(text: Str) -> List<Bin> {
  bins =
    tables.read_rows<Row>(text).map(row => Bin { outdoor_c: row.outdoor_c, hours: row.hours.value })
  var total: Hours = 0
  for bin in bins {
    total = total.checked_add(bin.hours)
      else fail Invalid { message: "the total of the hours is too large" }
  }

  bins
}

// Returns one bin for each temperature, coldest first.
pub fn merge_bins(bins: [Bin]) -> List<Bin> {
  // No hour is lost, counted twice or moved to another temperature.
  claim result.sum(bin => bin.hours) == bins.sum(bin => bin.hours)
  claim every outdoor_c: F64 { hours_at(result, outdoor_c) == hours_at(bins, outdoor_c) }

  sorted = bins.sorted_by(bin => bin.outdoor_c)
  var merged = List<Bin>()
  for at, bin in sorted {
    invariant every outdoor_c: F64 {
      hours_at(merged, outdoor_c) == hours_at(sorted[..at], outdoor_c)
    }

    if merged.last() is some(last) and last.outdoor_c == bin.outdoor_c {
      merged[merged.size - 1].hours += bin.hours
    } else {
      merged.push(bin)
    }
  }

  merged
}

spec fn hours_at(bins: [Bin], outdoor_c: F64) -> Int {
  bins.sum(bin => if bin.outdoor_c == outdoor_c { bin.hours.units } else { 0 })
}
