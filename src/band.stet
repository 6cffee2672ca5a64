// Folds a season's temperatures into bands that are a whole number of degrees wide.
import ./balance { Regime, regime_of }
import ./quantities { Celsius }
import ./season { Line }
import ./weather { Hours }

pub type Width = Int where 1 <= it <= 50, "must be a whole number from 1 to 50"

// The hours in one regime, from `from_c` to just short of `to_c`. Degrees that span several regimes
// have a Band for each, so that no hour is shown in a group that isn't its own.
pub data Band { from_c: Int, to_c: Int, regime: Regime, lines: List<Line> }

// The bands are in the order of their first lines, so a season's are coldest first.
pub fn fold_into_bands(lines: [Line], width: Width) -> List<Band> {
  var bands = List<Band>()
  for line in lines {
    if line.hours == 0 { continue }
    from_c = start_of_band(line.duty.outdoor_c, width)
    regime = regime_of(line.duty)
    if bands.find_last_where(band => band.from_c == from_c and band.regime == regime) is some(at) {
      bands[at].lines.push(line)
    } else {
      bands.push(Band { from_c, to_c: from_c + width, regime, lines: [line] })
    }
  }

  bands
}

fn start_of_band(outdoor_c: Celsius, width: Width) -> Int {
  degrees = outdoor_c.floor().to_int() else panic("a temperature is finite")
  degrees.floor_div(width) * width
}

pub fn Band.hours(self) -> Hours { @lines.sum(line => line.hours) }
