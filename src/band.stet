// Folds a season's temperatures into bands that are a whole number of degrees wide.
import ./backup { Backup }
import ./balance { Regime, regime_of }
import ./duty { Duty, House }
import ./heat_pump { Cycle, HeatPump }
import ./quantities { Celsius }
import ./season { Line, Season }
import ./weather { Bin, Hours }

pub type Width = Int where 1 <= it <= 50, "must be a whole number from 1 to 50"

// The hours in one regime, from `from_c` to just short of `to_c`. Degrees that span several regimes
// have a Band for each, so that no hour is shown in a group that isn't its own.
pub data Band { from_c: Int, to_c: Int, regime: Regime, lines: List<Line> }

// The bands are in the order of their first lines, so a season's are coldest first.
pub fn fold_into_bands(lines: [Line], width: Width) -> List<Band> {
  // No hour is lost or counted twice.
  claim result.sum(band => hours_in(band.lines)) == hours_in(lines)

  // Each hour is in a band that holds its temperature, under its own regime. No band is empty.
  claim every band in result { is_band_of_width(band, width) }

  // Degrees have more than one band only if they span more than one regime.
  claim are_distinct(result)

  var bands = List<Band>()
  for done, line in lines {
    invariant bands.sum(band => hours_in(band.lines)) == hours_in(lines[..done])

    if line.hours == 0 { continue }
    from_c = start_of_band(line.duty.outdoor_c, width)
    regime = regime_of(line.duty)
    if bands.find_last_where(band => band.from_c == from_c and band.regime == regime) is some(at) {
      bands[at].lines.push(line)
    } else {
      bands.push(Band { from_c, to_c: from_c + width, regime, lines: [line] })
    }
  }

  bands
}

spec fn hours_in(lines: [Line]) -> Int { lines.sum(line => line.hours.units) }

spec fn is_band_of_width(band: Band, width: Width) -> Bool {
  band.from_c % width == 0
    and band.to_c == band.from_c + width
    and band.lines.size > 0
    and every line in band.lines {
      line.hours != 0
        and F64(band.from_c) <= line.duty.outdoor_c < F64(band.to_c)
        and regime_of(line.duty) == band.regime
    }
}

spec fn are_distinct(bands: [Band]) -> Bool {
  every later in 0..bands.size {
    every earlier in 0..later {
      bands[earlier].from_c != bands[later].from_c or bands[earlier].regime != bands[later].regime
    }
  }
}

fn start_of_band(outdoor_c: Celsius, width: Width) -> Int {
  claim result % width == 0
  claim F64(result) <= outdoor_c < F64(result + width)

  // This is `floor` written out, since the prover can't show that floor(x) + 1 is above x.
  truncated = outdoor_c.to_int() else panic("a temperature is finite")
  degrees = if F64(truncated) > outdoor_c { truncated - 1 } else { truncated }
  prove -274 <= degrees <= 1000
  degrees.floor_div(width) * width
}

// A season's bands have exactly the hours that were read.
pub proof fn bands_keep_every_hour(
  pump: HeatPump,
  house: House,
  backup: Backup,
  bins: [Bin],
  width: Width,
) {
  claim if Season.of(pump, house, backup, bins) returns season {
    if fold_into_bands(season.lines, width) returns bands {
      bands.sum(band => hours_in(band.lines)) == bins.sum(bin => bin.hours.units)
    }
  }
}

pub fn Band.hours(self) -> Hours {
  claim result.units == hours_in(@lines)

  @lines.sum(line => line.hours)
}

// Weights a figure by hours, over the lines that have it. It's none if no line does.
pub fn Band.average(self, figure_of: fn(Duty) -> F64?) -> F64? {
  figures = @lines.filter_map(line => figure_of(line.duty).map(value => (value, F64(line.hours))))
  (usual, _) = try figures.max_by(((_, hours)) => hours)

  // Measuring from the figure with the most hours keeps a steady one exact, so that it's rounded as
  // it is without bands. Nor can a brief one cancel itself out.
  excess = figures.sum(((value, hours)) => (value - usual) * hours)
  usual + excess / figures.sum(((_, hours)) => hours)
}

// This is over just the hours when the compressor runs.
pub fn Band.running_average(self, figure_of: fn(Cycle) -> F64) -> F64? {
  @average(duty => if duty.operation is :running(cycle) { figure_of(cycle) } else { none })
}

// A compressor that's off counts as 0. It's none if the compressor is unsolved for any of the
// hours.
pub fn Band.pump_average(self, figure_of: fn(Cycle) -> F64) -> F64? {
  if @lines.any(line => line.duty.operation is :unsolved(_)) { return none }
  @average(duty => if duty.operation is :running(cycle) { figure_of(cycle) } else { 0.0 })
}
