// A refrigerant's saturation table.
import csv
import ./interpolation { Span, blend, locate, repeated_key }
import ./quantities { Celsius, Invalid, Positive, Signed, rounding_share }
import ./tables

// A row that takes more than this to boil is taken to be mistyped, or in J/kg.
const max_latent_kj_kg = 3000.0

data Row {
  temperature_c: Celsius,
  pressure_kpa: Positive,
  liquid_kj_kg: Signed,
  vapor_kj_kg: Signed,
  vapor_cp_kj_kg_k: Positive,
}

Row is csv.Csv

// The rows are in order of rising temperature.
pub type Refrigerant { rows: List<Row> } where rows.size >= 2
  // No row takes more than 3000 kJ/kg to boil, apart from rounding.
  claim every row in @rows { row.vapor_kj_kg - row.liquid_kj_kg <= 3000.001 }

// The properties of the boiling liquid and its vapor at one temperature.
pub data Saturation {
  pressure_kpa: F64,
  liquid_kj_kg: F64,
  vapor_kj_kg: F64,
  vapor_cp_kj_kg_k: F64,
}

pub fn Refrigerant.parse(text: Str) -> Refrigerant {
  rows = tables.read_rows<Row>(text).sorted_by(row => row.temperature_c)
  if rows.size < 2 {
    fail Invalid { message: "the table needs at least two temperatures" }
  }

  if repeated_key(rows, row => row.temperature_c) is some(repeated) {
    fail Invalid { message: "{repeated} °C is listed twice" }
  }

  for index, row in rows {
    if row.vapor_kj_kg < row.liquid_kj_kg {
      fail Invalid { message: "at {row.temperature_c} °C, vapor_kj_kg is below liquid_kj_kg" }
    }

    if row.has_too_much_latent_heat() {
      fail Invalid {
        message: "at {row.temperature_c} °C, vapor_kj_kg is more than {max_latent_kj_kg} above "
          + "liquid_kj_kg",
      }
    }

    if index > 0 and not row.rises_from(rows[index - 1]) {
      fail Invalid {
        message: "at {row.temperature_c} °C, pressure_kpa and liquid_kj_kg must be above the "
          + "values at {rows[index - 1].temperature_c} °C",
      }
    }
  }

  Refrigerant { rows }
}

fn Row.has_too_much_latent_heat(self) -> Bool {
  rounding_kj_kg = rounding_share * (@vapor_kj_kg.abs() + @liquid_kj_kg.abs())
  @vapor_kj_kg - @liquid_kj_kg > max_latent_kj_kg + rounding_kj_kg
}

fn Row.rises_from(self, colder: Row) -> Bool {
  @pressure_kpa > colder.pressure_kpa and @liquid_kj_kg > colder.liquid_kj_kg
}

pub fn Refrigerant.span(self) -> Span {
  Span { low: @rows[0].temperature_c, high: @rows[@rows.size - 1].temperature_c }
}

// Returns none if the table doesn't reach this temperature.
pub fn Refrigerant.at(self, temperature_c: F64) -> Saturation? {
  claim (result is not none) == @span().has(temperature_c)

  at = try locate(@rows, temperature_c, row => row.temperature_c)
  (colder, warmer) = (@rows[at.index], @rows[at.index + 1])
  Saturation {
    // Vapor pressure grows almost exponentially, so a straight line would overstate it.
    pressure_kpa: colder.pressure_kpa
      * (warmer.pressure_kpa / colder.pressure_kpa).pow(at.fraction),
    liquid_kj_kg: blend(colder.liquid_kj_kg, warmer.liquid_kj_kg, at.fraction),
    vapor_kj_kg: blend(colder.vapor_kj_kg, warmer.vapor_kj_kg, at.fraction),
    vapor_cp_kj_kg_k: blend(colder.vapor_cp_kj_kg_k, warmer.vapor_cp_kj_kg_k, at.fraction),
  }
}
