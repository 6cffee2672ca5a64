// The table of temperatures, which has a row for each temperature or for each band of them.
part of text_report

table Column  | heading: Str | unit: Str | align: Align {
  outdoor     | "Outdoor"    | "°C"      | :right
  hours       | "Hours"      | ""        | :right
  demand      | "Demand"     | "kW"      | :right
  evaporating | "Evap"       | "°C"      | :right
  condensing  | "Cond"       | "°C"      | :right
  output      | "Output"     | "kW"      | :right
  power       | "Power"      | "kW"      | :right
  cop         | "COP"        | ""        | :right
  backup      | "Backup"     | "kW"      | :right
  unmet       | "Unmet"      | "kW"      | :right
  group       | "Group"      | ""        | :left
}

// A figure is none if it's unsolved.
data Row {
  outdoor: Text,
  hours: Hours,
  demand_w: F64?,
  compressor: Compressor,
  backup_w: F64?,
  unmet_w: F64?,
  regime: Regime,
}

type Compressor = running(Figures) | off | unsolved

data Figures { evaporating_c: F64, condensing_c: F64, output_w: F64, electricity_w: F64 }

fn temperature_table(pump: HeatPump, lines: [Line], band_width: Width?, shows_unmet: Bool) -> Text {
  columns = columns_shown(shows_unmet)
  var rows: List<List<Text>> = [
    columns.map(column => "{column.heading}"),
    columns.map(column => "{column.unit}"),
  ]

  if band_width is some(width) {
    for band in fold_into_bands(lines, width) { rows.push(Row.of_band(pump, band).cells(columns)) }
  } else {
    for line in lines { rows.push(Row.of_line(pump, line).cells(columns)) }
  }

  unicode.format_table(rows, columns.map(column => column.align))
}

fn columns_shown(shows_unmet: Bool) -> List<Column> {
  // Only Unmet is ever left out, and the others keep their places.
  spec first = [
    Column.outdoor,
    :hours,
    :demand,
    :evaporating,
    :condensing,
    :output,
    :power,
    :cop,
    :backup,
  ]
  claim if shows_unmet { result == first + [:unmet, :group] } else { result == first + [:group] }

  Column.all.filter(column => shows_unmet or column != :unmet)
}

fn Row.of_line(pump: HeatPump, line: Line) -> Row {
  claim if line.duty.operation is :off(_) {
    result.cell(:output) == kilowatts(0.0) and result.cell(:power) == kilowatts(0.0)
  }

  claim if line.duty.operation is :unsolved(_) {
    result.cell(:output) == "?" and result.cell(:power) == "?"
  }

  claim if line.duty.supply is none { result.cell(:backup) == "?" and result.cell(:unmet) == "?" }

  duty = line.duty
  Row {
    outdoor: "{duty.outdoor_c}",
    hours: line.hours,
    demand_w: duty.demand_w,
    compressor: match duty.operation {
      :running(cycle) => :running(Figures {
        evaporating_c: cycle.evaporating_c,
        condensing_c: cycle.condensing_c,
        output_w: pump.output_w(cycle),
        electricity_w: pump.electricity_w(cycle),
      })
      :off(_) => :off
      :unsolved(_) => :unsolved
    },
    backup_w: duty.supply?.backup_w,
    unmet_w: duty.supply?.unmet_w,
    regime: balance.regime_of(duty),
  }
}

fn Row.of_band(pump: HeatPump, band: Band) -> Row {
  claim result.cell(:hours) == hours_text(band.hours())
  claim result.cell(:group) == describe_regime(band.regime)

  // What couldn't be solved is never averaged in.
  claim if band.lines.any(line => line.duty.operation is :unsolved(_)) {
    result.cell(:output) == "?" and result.cell(:power) == "?"
  }

  claim if band.lines.all(line => line.duty.supply is none) {
    result.cell(:backup) == "?" and result.cell(:unmet) == "?"
  }

  Row {
    outdoor: "{band.from_c} to {band.to_c}",
    hours: band.hours(),
    demand_w: band.average(duty => duty.demand_w),
    compressor: average_compressor(pump, band),
    backup_w: band.average(duty => duty.supply?.backup_w),
    unmet_w: band.average(duty => duty.supply?.unmet_w),
    regime: band.regime,
  }
}

fn average_compressor(pump: HeatPump, band: Band) -> Compressor {
  output_w = band.pump_average(cycle => pump.output_w(cycle)) else return :unsolved
  electricity_w = band.pump_average(cycle => pump.electricity_w(cycle)) else return :unsolved
  evaporating_c = band.running_average(cycle => cycle.evaporating_c) else return :off
  condensing_c = band.running_average(cycle => cycle.condensing_c) else return :off
  :running(Figures { evaporating_c, condensing_c, output_w, electricity_w })
}

fn Row.cells(self, columns: [Column]) -> List<Text> {
  claim result.size == columns.size and every at, column in columns { result[at] == @cell(column) }

  columns.map(column => @cell(column))
}

fn Row.cell(self, column: Column) -> Text {
  match column {
    :outdoor => @outdoor
    :hours => hours_text(@hours)
    :demand => kilowatts_if_known(@demand_w)
    :evaporating => @compressor.running_cell(1, figures => figures.evaporating_c)
    :condensing => @compressor.running_cell(1, figures => figures.condensing_c)
    :output => kilowatts_if_known(@compressor.watts(figures => figures.output_w))
    :power => kilowatts_if_known(@compressor.watts(figures => figures.electricity_w))
    :cop => @compressor.running_cell(2, figures => figures.output_w / figures.electricity_w)
    :backup => kilowatts_if_known(@backup_w)
    :unmet => kilowatts_if_known(@unmet_w)
    :group => describe_regime(@regime)
  }
}

// A compressor that's off gives and uses nothing.
fn Compressor.watts(self, watts_of: fn(Figures) -> F64) -> F64? {
  match self {
    :running(figures) => watts_of(figures)
    :off => 0.0
    :unsolved => none
  }
}

// This is for a figure that only a running compressor has.
fn Compressor.running_cell(self, places: Int, figure_of: fn(Figures) -> F64) -> Text {
  match self {
    :running(figures) => fixed(figure_of(figures), places)
    :off => "-"
    :unsolved => "?"
  }
}

fn kilowatts_if_known(watts: F64?) -> Text {
  if watts is some(known) { kilowatts(known) } else { "?" }
}
