// Folds a season's temperatures into bands that are a whole number of degrees wide.
import ./balance { Regime, regime_of }
import ./duty { Duty }
import ./heat_pump { Cycle }
import ./quantities { Celsius }
import ./season { Line }
import ./weather { Hours }

pub type Width = Int where 1 <= it <= 50, "must be a whole number from 1 to 50"

// The hours in one regime, from `from_c` to just short of `to_c`. Degrees that span several regimes
// have a Band for each, so that no hour is shown in a group that isn't its own.
pub data Band { from_c: Int, to_c: Int, regime: Regime, lines: List<Line> }

// The bands are in the order of their first lines, so a season's are coldest first.
pub fn fold_into_bands(lines: [Line], width: Width) -> List<Band> {
  var bands = List<Band>()
  for line in lines {
    if line.hours == 0 { continue }
    from_c = start_of_band(line.duty.outdoor_c, width)
    regime = regime_of(line.duty)
    if bands.find_last_where(band => band.from_c == from_c and band.regime == regime) is some(at) {
      bands[at].lines.push(line)
    } else {
      bands.push(Band { from_c, to_c: from_c + width, regime, lines: [line] })
    }
  }

  bands
}

fn start_of_band(outdoor_c: Celsius, width: Width) -> Int {
  degrees = outdoor_c.floor().to_int() else panic("a temperature is finite")
  degrees.floor_div(width) * width
}

pub fn Band.hours(self) -> Hours { @lines.sum(line => line.hours) }

// Weights a figure by hours, over the lines that have it. It's none if no line does.
pub fn Band.average(self, figure_of: fn(Duty) -> F64?) -> F64? {
  figures = @lines.filter_map(line => figure_of(line.duty).map(value => (value, F64(line.hours))))
  (usual, _) = try figures.max_by(((_, hours)) => hours)

  // Measuring from the figure with the most hours keeps a steady one exact, so that it's rounded as
  // it is without bands. Nor can a brief one cancel itself out.
  excess = figures.sum(((value, hours)) => (value - usual) * hours)
  usual + excess / figures.sum(((_, hours)) => hours)
}

// This is over just the hours when the compressor runs.
pub fn Band.running_average(self, figure_of: fn(Cycle) -> F64) -> F64? {
  @average(duty => if duty.operation is :running(cycle) { figure_of(cycle) } else { none })
}

// A compressor that's off counts as 0. It's none if the compressor is unsolved for any of the
// hours.
pub fn Band.pump_average(self, figure_of: fn(Cycle) -> F64) -> F64? {
  if @lines.any(line => line.duty.operation is :unsolved(_)) { return none }
  @average(duty => if duty.operation is :running(cycle) { figure_of(cycle) } else { 0.0 })
}
