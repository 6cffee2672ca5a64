// The parts of a heat pump, and the refrigerant cycle that they make at a given pair of evaporating
// and condensing temperatures.
import ./coil { Coil }
import ./compressor { CompressorMap }
import ./quantities { NonNegative, absolute_zero_c }
import ./refrigerant { Refrigerant }
import ./region { Region }

pub data HeatPump {
  refrigerant: Refrigerant,
  map: CompressorMap,
  envelope: Region,
  outdoor_coil: Coil,
  indoor_coil: Coil,
  superheat_k: NonNegative,
  subcooling_k: NonNegative,
}

pub data Cycle {
  evaporating_c: F64,
  condensing_c: F64,
  suction_kpa: F64,
  discharge_kpa: F64,
  mass_flow_kg_h: F64,
  absorbed_w: F64,  // This is the heat that the refrigerant takes up in the outdoor coil.
  compressor_w: F64,
}

// The table that doesn't reach a temperature.
pub type Uncovered = compressor_map | refrigerant_table

const kj_h_per_watt = 3.6

pub fn HeatPump.cycle_at(self, evaporating_c: F64, condensing_c: F64) -> Cycle {
  claim if succeeds {
    identical(result.evaporating_c, evaporating_c) and identical(result.condensing_c, condensing_c)
  }

  // Nothing is guessed from beyond the end of a table.
  spec table_has_cycle = @refrigerant.span().has(evaporating_c)
    and @refrigerant.span().has(condensing_c)
    and @refrigerant.span().has(condensing_c - @subcooling_k)
  claim if succeeds {
    @map.outline.has(evaporating_c, condensing_c) and table_has_cycle
  }

  claim if fails :refrigerant_table { not table_has_cycle }
  claim if fails :compressor_map { @map.at(evaporating_c, condensing_c) is none }

  performance = @map.at(evaporating_c, condensing_c) else fail Uncovered.compressor_map
  suction = @refrigerant.at(evaporating_c) else fail Uncovered.refrigerant_table
  discharge = @refrigerant.at(condensing_c) else fail Uncovered.refrigerant_table

  // Pressure hardly affects a liquid's enthalpy, and the expansion valve doesn't change it.
  liquid = @refrigerant.at(condensing_c - @subcooling_k) else fail Uncovered.refrigerant_table
  vapor_kj_kg = suction.vapor_kj_kg + suction.vapor_cp_kj_kg_k * @superheat_k
  Cycle {
    evaporating_c,
    condensing_c,
    suction_kpa: suction.pressure_kpa,
    discharge_kpa: discharge.pressure_kpa,
    mass_flow_kg_h: performance.mass_flow_kg_h,
    absorbed_w: performance.mass_flow_kg_h * (vapor_kj_kg - liquid.liquid_kj_kg) / kj_h_per_watt,
    compressor_w: performance.power_w,
  }
}

// The heat that the refrigerant gives up in the indoor coil.
pub fn Cycle.rejected_w(self) -> F64 { @absorbed_w + @compressor_w }

// A real cycle draws heat from outdoors, and can't beat Carnot's efficiency. Tables that disagree
// about their units can describe one that does.
pub fn Cycle.is_possible(self) -> Bool {
  spec heat_w = @absorbed_w + @compressor_w
  claim result
    == (@absorbed_w > 0.0
      and heat_w * (@condensing_c - @evaporating_c) <= @compressor_w * (@condensing_c - -273.15))

  lift_k = @condensing_c - @evaporating_c
  @absorbed_w > 0.0 and @rejected_w() * lift_k <= @compressor_w * (@condensing_c - absolute_zero_c)
}

// The indoor fan's power ends up in the house as heat, and the outdoor fan's doesn't.
pub fn HeatPump.output_w(self, cycle: Cycle) -> F64 {
  claim identical(result, cycle.absorbed_w + cycle.compressor_w + @indoor_coil.fan_w)

  cycle.rejected_w() + @indoor_coil.fan_w
}

pub fn HeatPump.electricity_w(self, cycle: Cycle) -> F64 {
  claim identical(result, cycle.compressor_w + @indoor_coil.fan_w + @outdoor_coil.fan_w)

  cycle.compressor_w + @indoor_coil.fan_w + @outdoor_coil.fan_w
}

pub fn HeatPump.cop(self, cycle: Cycle) -> F64 { @output_w(cycle) / @electricity_w(cycle) }
