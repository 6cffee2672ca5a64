fn section(
  evaporating_c: Celsius,
  min_condensing_c: Celsius,
  max_condensing_c: Celsius,
) -> Section {
  Section { evaporating_c, min_condensing_c, max_condensing_c }
}

// The usual shape of an envelope, with its top left and bottom right corners cut off.
fn typical() -> Region {
  Region("it", [section(10.0, 30.0, 60.0), section(-20.0, 20.0, 40.0), section(0.0, 20.0, 60.0)])
}

test "corners and edges are inside" {
  (evaporating_c, condensing_c) =
    each((-20.0, 20.0), (-20.0, 40.0), (-10.0, 50.0), (0.0, 40.0), (5.0, 25.0), (10.0, 60.0))

  expect typical().has(evaporating_c, condensing_c)
}

test "a point just past any edge is outside" {
  (evaporating_c, condensing_c) = each(
    (-20.01, 30.0),
    (10.01, 40.0),
    (-10.0, 50.01),
    (5.0, 60.01),
    (-10.0, 19.99),
    (5.0, 24.99),
    (0.0, F64.nan()),
  )

  expect not typical().has(evaporating_c, condensing_c)
}

test "a region needs two different sections" {
  expect Region("it", [section(0.0, 20.0, 60.0)]) fails Invalid {
    message: "it needs at least two evaporating temperatures",
  }

  expect Region("it", [section(0.0, 20.0, 60.0), section(0.0, 25.0, 50.0)]) fails Invalid {
    message: "it lists evaporating at 0 °C twice",
  }
}
