import ./samples { Limits, house }

test start_of_band {
  -5.0, 5     => -5
  -5.01, 5    => -10
  -0.04, 5    => -5
  -5e-324, 5  => -5
  -0.0, 5     => 0
  4.96, 5     => 0
  5.0, 5      => 5
  -0.5, 1     => -1
  -273.15, 50 => -300
  1000.0, 50  => 1000
}

// This pump is off below -25 °C and unsolved above 15 °C.
fn bands_of(rows: Str, width: Width, backup: Backup = Backup {}) -> List<Band> {
  pump = samples.ideal_pump(allowed: Limits { right: 30.0 })
  bins = weather.parse_bins("outdoor_c,hours\n" + rows)
  fold_into_bands(Season.of(pump, house, backup, bins).lines, width)
}

fn outline(bands: [Band]) -> List<(Int, Int, Regime, Hours)> {
  bands.map(band => (band.from_c, band.to_c, band.regime, band.hours()))
}

test "bands are coldest first, and their hours are exact" {
  expect outline(bands_of("12,7\n4.9,0.1\n0,0.2\n", 5))
    == [(0, 5, :pump_alone, 0.3), (10, 15, :pump_alone, 7)]
}

test "a row with no hours makes no band, and splits none" {
  expect bands_of(each("", "5,0\n"), 5).is_empty()
  expect outline(bands_of("-30,0\n15,2\n15.5,0\n17,0\n", 5)) == [(15, 20, :pump_alone, 2)]
}

test "degrees that span several regimes have a band for each" {
  expect outline(bands_of("-30,1\n-20,2\n-15,4\n-0.5,8\n5,16\n15.5,32\n20,64\n", 50)) == [
    (-50, 0, :off(:evaporating_low), 1),
    (-50, 0, :falls_short, 6),
    (-50, 0, :pump_alone, 8),
    (0, 50, :pump_alone, 16),
    (0, 50, :unsolved(:beyond_compressor_map), 32),
    (0, 50, :no_demand, 64),
  ]
}

test "a regime that comes back within a band joins its earlier hours" {
  [mild, unsolved] = bands_of("5,1\n15.5,2\n", 50).map(band => band.lines[0]) else panic("two")
  expect outline(fold_into_bands([unsolved, mild, unsolved], 50))
    == [(0, 50, :unsolved(:beyond_compressor_map), 4), (0, 50, :pump_alone, 1)]
}

test "an average is weighted by hours" {
  [band] = bands_of("0,3\n4,1\n", 5) else panic("there's one band")
  expect band.average(duty => duty.demand_w) == 4500.0
  expect band.average(_ => none) is none
}

test "a figure that's the same all through a band is its average exactly" (hours: (u16, u16, u8)) {
  rows = "0,{hours.0}.1\n1,{hours.1}.7\n2,{hours.2}\n"
  figure = each(0.1, 8005.0, -17.45)
  expect bands_of(rows, 5)[0].average(_ => figure) == figure
}

const locked_out = Backup { lockout_c: 30.0 }

test "a compressor that's off adds nothing to the output, and has no cycle to average" {
  [band] = bands_of("-30,3\n-20,1\n", 50, locked_out) else panic("there's one band")
  expect band.pump_average(_ => 1000.0) == 250.0
  expect band.running_average(cycle => cycle.evaporating_c) is some(evaporating_c)
    and evaporating_c.is_near(-20.0, 0.001)
}

test "one unsolved moment leaves the pump's average unknown" {
  [band] = bands_of("5,1000\n15.5,0.000001\n", 50, locked_out) else panic("there's one band")
  expect band.pump_average(_ => 1000.0) is none
}

test "a brief run among many hours off still has an average above 0" {
  [band] = bands_of("-30,9000000000000\n-20,0.000001\n", 50, locked_out) else panic("one band")
  for lines in [band.lines, band.lines.reversed()] {
    expect Band { ..band, lines }.pump_average(_ => 9.0) is some(mean)
      and mean.is_near(1e-18, 1e-27)
  }
}
