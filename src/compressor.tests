import ./refusals { refusal }

const header = "evaporating_c,condensing_c,mass_flow_kg_h,power_w\n"

test "a rectangular map is bilinear" {
  map = CompressorMap.parse(
    header + "0,50,160,2600\n-10,30,120,1500\n0,30,180,1600\n-10,50,80,2400\n"
  )

  expect map.at(-10.0, 50.0) == Performance { mass_flow_kg_h: 80.0, power_w: 2400.0 }
  expect map.at(-5.0, 35.0) == Performance { mass_flow_kg_h: 142.5, power_w: 1787.5 }
  expect map.at(each(-10.1, 0.1), 40.0) is none
  expect map.at(-5.0, each(29.9, 50.1)) is none
}

test "a taller neighbor doesn't change a cell that has all four corners" {
  map = CompressorMap.parse(
    header
      + "0,50,160,2600\n-10,30,120,1500\n0,30,180,1600\n-10,50,80,2400\n0,60,41,9000\n0,20,799,401\n"
  )

  expect map.at(-5.0, 35.0) == Performance { mass_flow_kg_h: 142.5, power_w: 1787.5 }

  // The sloping edges run straight between the columns' ends.
  expect map.at(-5.0, 55.0) == Performance { mass_flow_kg_h: 60.5, power_w: 5700.0 }
  expect map.at(-5.0, 25.0) == Performance { mass_flow_kg_h: 459.5, power_w: 950.5 }
}

type Step = Int where 0 <= it <= 60

test "a map with a cut corner reproduces a plane inside its outline, and has nothing outside" (
  across: Step,
  up: Step,
) {
  var text: Text = header
  for (evaporating, top) in [(-20, 40), (-10, 50), (0, 60)] {
    for condensing in 20..=top by 10 {
      text += "{evaporating},{condensing},{200 + 5 * evaporating - condensing},{50 * condensing}\n"
    }
  }

  (evaporating_c, condensing_c) = (F64(across) / 2.0 - 25.0, F64(up) + 10.25)
  found = CompressorMap.parse(text).at(evaporating_c, condensing_c)
  expect (found is not none)
    == (-20.0 <= evaporating_c <= 0.0 and 20.0 <= condensing_c <= 60.0 + evaporating_c)
  if found is some(performance) {
    expect performance.mass_flow_kg_h.is_near(200.0 + 5.0 * evaporating_c - condensing_c, 1e-9)
    expect performance.power_w.is_near(50.0 * condensing_c, 1e-9)
  }
}

type Steps = List<(Step, Step)> where 2 <= it.size <= 5

// The solver's search runs along the outline, so a gap there would leave every hour unsolved.
test "a ragged map has a value all along its outline" (heights: Steps, across: Step) {
  var text: Text = header
  for column, (below, above) in heights {
    for condensing_c in [40.0 - F64(below) / 3.0, 40.1 + F64(above) / 7.0] {
      text += "{F64(column) * 7.3 - 20.0},{condensing_c},100,2000\n"
    }
  }

  map = CompressorMap.parse(text)
  evaporating = map.outline.evaporating()
  evaporating_c = blend(evaporating.low, evaporating.high, F64(across) / 60.0)
  span = map.outline.condensing_at(evaporating_c) else panic("that's inside the outline")
  expect map.at(evaporating_c, each(span.low, span.high))
    == Performance { mass_flow_kg_h: 100.0, power_w: 2000.0 }
}

test "the cells fill a ragged map, and its power is linear in each" (heights: Steps, across: Step) {
  var text: Text = header
  for column, (below, above) in heights {
    for condensing_c in [39.0 - F64(below) / 3.0, 40.0, 41.0 + F64(above) / 7.0] {
      power_w = 2000.0 + 900.0 * (condensing_c + F64(column)).sin()
      text += "{F64(column) * 7.3 - 20.0},{condensing_c},100,{power_w}\n"
    }
  }

  map = CompressorMap.parse(text)
  evaporating = map.outline.evaporating()
  evaporating_c = blend(evaporating.low, evaporating.high, (F64(across) + 0.3) / 61.0)
  span = map.outline.condensing_at(evaporating_c) else panic("that's inside the outline")
  var reached_c = span.low
  for cell in map.cells {
    if not cell.bottom.span_where(_ => 1.0).has(evaporating_c) { continue }
    (bottom, top) = (cell.bottom.at(evaporating_c), cell.top.at(evaporating_c))
    expect bottom.condensing_c == reached_c and top.condensing_c > reached_c
    expect map.at(evaporating_c, blend(bottom.condensing_c, top.condensing_c, 0.3)) is some(found)
      and found.power_w.is_near(blend(bottom.power_w, top.power_w, 0.3), 1e-6)
    reached_c = top.condensing_c
  }

  expect reached_c == span.high
}

test "a map that covers no area, or contradicts itself, is refused" {
  column = "0,30,180,1600\n0,50,160,2600\n"
  expect refusal(CompressorMap.parse, header + each("", column))
    == "the map needs at least two evaporating temperatures"
  expect refusal(CompressorMap.parse, header + column + "5,30,200,1600\n")
    == "evaporating at 5 °C needs at least two condensing temperatures"
  expect refusal(CompressorMap.parse, header + column + "0,30,200,1600\n")
    == "evaporating at 0 °C and condensing at 30 °C is listed twice"
  expect refusal(CompressorMap.parse, header + column + "5,55,200,2800\n5,60,190,3000\n")
    == "evaporating at 0 °C and at 5 °C have no condensing temperature in common"
  expect refusal(CompressorMap.parse, header + "30,0,180,1600\n")
    .contains("condensing_c must be above evaporating_c")
}

const example: [u8] = embed "../example/compressor.csv"

test "a decimal point that slips either way in any flow or power of the example is refused" {
  lines = example.utf8_lossy().lines()
  (column, name) = each((2, "mass_flow_kg_h"), (3, "power_w"))
  exponent = each("e1", "e-1")
  for at in 1..lines.size {
    var cells = lines[at].split(',').map(cell => "{cell}")
    cells[column] += exponent

    // The row goes last, away from its neighbors.
    others = lines[1..].filter(line => line != lines[at]).join("\n")
    message = refusal(CompressorMap.parse, header + "{others}\n{cells.join(",")}\n")
    expect message.starts_with("evaporating at {cells[0]} °C, {name} differs")
    expect message.contains("at {cells[1]} °C")
  }
}

test "a factor of exactly 5 is accepted however it rounds, and any more isn't" {
  (before, after) = each(("", ",100"), ("100,", ""))
  is_rising = each(true, false)
  for hundredths in 1000..1200 {
    for excess in ["0000000", "0000001"] {
      (small, large) = ("{hundredths}e-2", "{5 * hundredths}{excess}e-9")
      (first, second) = if is_rising { (small, large) } else { (large, small) }
      message = refusal(
        CompressorMap.parse,
        header + "0,30,{before}{first}{after}\n0,40,{before}{second}{after}\n5,30,1,1\n5,40,1,1\n",
      )
      expect (message == "accepted") == (excess == "0000000")
    }
  }
}

test "only neighbors at one evaporating temperature are compared" {
  expect refusal(
    CompressorMap.parse,
    header + "0,30,10,10\n0,50,160,160\n0,40,40,40\n5,30,900,900\n5,50,900,900\n",
  ) == "accepted"
}
