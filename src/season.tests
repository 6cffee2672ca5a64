import ./samples { Limits, house }

// This pump is unsolved in mild weather, so that a season has all four groups.
fn short_mapped_pump() -> HeatPump {
  HeatPump { ..samples.pump(), map: samples.map(Limits { right: 4.0 }) }
}

test "hours and energy are added up by group" {
  pump = short_mapped_pump()
  bins = weather.parse_bins("outdoor_c,hours\n20,1000\n15,200\n6,30\n-24,4\n6,0.5\n")
  season = Season.of(pump, house, Backup {}, bins)
  expect season.hours
    == GroupHours { no_demand: 1000, pump_alone: 30.5, backup_needed: 4, unsolved: 200 }

  :running(cycle) = season.lines[1].duty.operation else panic("it should run at 6 °C")
  pump_kwh = 91.5 * pump.electricity_w(cycle) / pump.output_w(cycle)
  expect season.energy.demand_kwh.is_near(60.0 + 91.5 + 48.0, 1e-9)
  expect season.energy.unsolved_demand_kwh.is_near(60.0, 1e-9)
  expect season.energy.pump_heat_kwh.is_near(91.5, 1e-9)
  expect season.energy.backup_heat_kwh.is_near(48.0, 1e-9)
  expect season.energy.pump_electricity_kwh.is_near(pump_kwh, 1e-9)
  expect season.energy.seasonal_cop(:electric) is some(cop)
    and cop.is_near(139.5 / (pump_kwh + 48.0), 1e-9)
}

test "a season with no hours has no COP" {
  season = Season.of(samples.pump(), house, Backup {}, [])
  expect season.hours.total() == 0 and season.energy.seasonal_cop(:electric) is none
}

test "each row's hours go to the group of its own temperature" (rows: List<(i8, u16)>) {
  pump = short_mapped_pump()
  bins = rows.map(((degrees, hours)) => Bin { outdoor_c: F64(degrees % 30), hours: Hours(hours) })
  season = Season.of(pump, house, Backup {}, bins)
  groups = bins.map(bin => duty_at(pump, house, Backup {}, bin.outdoor_c).group)
  for group in Group.all {
    var expected: Hours = 0
    for at, bin in bins {
      if groups[at] == group { expected += bin.hours }
    }

    expect season.hours.of(group) == expected
  }

  energy = season.energy
  accounted_kwh = energy.pump_heat_kwh + energy.backup_heat_kwh + energy.unsolved_demand_kwh
  expect accounted_kwh.is_near(energy.demand_kwh, 1e-9 * energy.demand_kwh)
}

test "the peak load is before the capacity, and leaves out rows with no hours or no answer" {
  bins = weather.parse_bins("outdoor_c,hours\n-40,0\n-30,1.5\n-26,2\n-24,4\n15,200\n")
  season = Season.of(short_mapped_pump(), house, Backup { capacity_w: 12_000.0 }, bins)
  expect season.peak_backup_w == 13_800.0 and season.unmet_hours == 3.5
  expect season.energy.unmet_kwh.is_near(1.8 * 1.5 + 0.6 * 2.0, 1e-9)
  expect season.energy.backup_heat_kwh.is_near(12.0 * 7.5, 1e-9)
}

test "a season that needs no backup has a peak load of 0" {
  bins = weather.parse_bins("outdoor_c,hours\n" + each("", "-30,0\n6,10\n15,10\n20,10\n"))
  season = Season.of(short_mapped_pump(), house, Backup { capacity_w: 0.0 }, bins)
  expect season.peak_backup_w == 0.0 and season.unmet_hours == 0
}

test "a furnace's fuel counts in the COP, and heat that's unmet doesn't" {
  furnace = Backup { kind: :furnace(0.8), capacity_w: 8000.0 }
  bins = weather.parse_bins("outdoor_c,hours\n-24,4\n")
  energy = Season.of(samples.pump(), house, furnace, bins).energy
  expect energy.fuel_kwh.is_near(40.0, 1e-9) and energy.electricity_kwh(furnace.kind) == 0.0
  expect energy.seasonal_cop(furnace.kind) is some(cop) and cop.is_near(0.8, 1e-9)
}
