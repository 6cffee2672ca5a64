import ./refusals { refusal }

const header = "temperature_c,pressure_kpa,liquid_kj_kg,vapor_kj_kg,vapor_cp_kj_kg_k\n"

test "properties are interpolated between rows that come in any order" {
  refrigerant = Refrigerant.parse(header + "20, 1600, 230, 426, 1.5\n0, 400, 200, 420, 1\n")
  expect refrigerant.span() == Span { low: 0.0, high: 20.0 }
  expect refrigerant.at(10.0) == Saturation {
    pressure_kpa: 800.0,
    liquid_kj_kg: 215.0,
    vapor_kj_kg: 423.0,
    vapor_cp_kj_kg_k: 1.25,
  }

  expect refrigerant.at(each(-0.1, 20.1)) is none
}

test "a table that no refrigerant could have is refused" {
  expect refusal(Refrigerant.parse, header + "0,400,200,420,1\n")
    == "the table needs at least two temperatures"
  expect refusal(Refrigerant.parse, header + "0,400,200,420,1\n0,500,210,421,1\n")
    == "0 °C is listed twice"
  expect refusal(Refrigerant.parse, header + "0,400,420,200,1\n5,500,430,210,1\n")
    == "at 0 °C, vapor_kj_kg is below liquid_kj_kg"
  expect refusal(
    Refrigerant.parse,
    header + "0,400,200,420,1\n" + each("5,50,210,421,1", "5,500,21,421,1"),
  ) == "at 5 °C, pressure_kpa and liquid_kj_kg must be above the values at 0 °C"
}

test "a bad cell is reported with its line and column" {
  expect refusal(Refrigerant.parse, header + "0,400,200,420,1\n5,-1,210,421,1\n")
    == "pressure_kpa: must be from 0.000001 to 1000000000, on line 3"
  expect refusal(Refrigerant.parse, header + "0,400,200,420,1\nNaN,500,210,421,1\n")
    .starts_with("temperature_c: ")
}

test "vapor that's exactly 3000 above its liquid is accepted however it rounds, and any more isn't" {
  other = each("-10,300,-4000,-3900,1", "10,500,4000,4100,1")
  for tenths in -29_999..30_000 by 97 {
    row = "0,400,{tenths}e-1,{tenths + 30_000}"
    expect refusal(Refrigerant.parse, header + "{other}\n{row}e-1,1\n") == "accepted"
    expect refusal(Refrigerant.parse, header + "{other}\n{row}000001e-7,1\n")
      == "at 0 °C, vapor_kj_kg is more than 3000 above liquid_kj_kg"
  }
}
