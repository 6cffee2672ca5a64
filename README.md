# heat-pump

Finds when a heat pump stops keeping up with a house. At each outdoor temperature, it solves for the
evaporating and condensing temperatures at which the compressor, the refrigerant and both coils
agree. It reports the output, the electricity used and the *balance point*, below which backup heat
is needed.

    stet build -o tmp/heat-pump
    tmp/heat-pump example/system.json --refrigerant example/refrigerant.csv \
      --compressor example/compressor.csv --hours example/hours.csv

That prints [example/report.txt](example/report.txt), which begins:

    Balance point: -7.9 °C. Below it the pump falls short, and backup is needed.

    Outdoor °C       Group
    -21.8 and below  backup needed: off, evaporating too low
    -21.7 to -8.0    backup needed
    -7.9 to 16.9     pump alone
    17.0 and above   no demand

Then come a line for each outdoor temperature, the hours in each group and the season's energy.
Output, Power and COP are for the pump running nonstop with its fans, and the energy counts only the
time that it has to run. Add `--json` for unrounded numbers, with the pressures and the mass flow.

The exit code is 0 for a full answer, 1 for a report with unsolved hours, 2 for a bad option or
input, and 3 if the output couldn't be written.

## Inputs
Units are metric, and each name ends with its unit. Rows may come in any order. The example's numbers
are made up to resemble an R-410A scroll compressor, so use the makers' data for a real job.

| File | Holds |
|-|-|
| `--refrigerant` | Saturation properties: `temperature_c`, `pressure_kpa`, `liquid_kj_kg`, `vapor_kj_kg` and `vapor_cp_kj_kg_k`. |
| `--compressor` | `evaporating_c`, `condensing_c`, `mass_flow_kg_h` and `power_w`, at the system's superheat. Corners may be left out. Each evaporating temperature needs two or more condensing ones, in a range that overlaps its neighbors'. |
| `--hours` | `outdoor_c` and `hours`. Rows at the same temperature are added up. |
| SYSTEM | The fields below, as in [example/system.json](example/system.json). |

- `house` has `heat_loss_w_k`, `indoor_c` and an optional `base_c`, the outdoor temperature at which
  it stops needing heat. The demand is `heat_loss_w_k × (base_c − outdoor_c)`, and `base_c` is
  `indoor_c` if it's left out.
- `outdoor_coil` and `indoor_coil` each have `ua_w_k`, `airflow_m3_h` and an optional `fan_w`.
- `superheat_k` and `subcooling_k` are the same in all weather.
- `envelope` gives the lowest and highest allowed condensing temperature at two or more evaporating
  temperatures. Straight lines join them, and a point on the edge is allowed.

## The model
The refrigerant takes up `mass flow × (suction enthalpy − liquid enthalpy)` outdoors, and gives that
up indoors along with the compressor's power. A coil passes `C × (1 − exp(−UA / C))` watts for each
kelvin between the refrigerant and the incoming air, where C is the airflow's heat capacity. The
compressor has one speed. Frost and cycling losses are left out, and the backup is resistance heat.
The search assumes that there's one balance at each outdoor temperature, as on a smooth map.

| Group | When |
|-|-|
| no demand | It's at least `base_c` outdoors. |
| pump alone | The pump's output meets the demand. |
| backup needed | The output falls short, or the balance is outside the envelope and the compressor is off. |
| unsolved | The balance is beyond a table that ends inside the envelope, the parts can't be made to agree, or the cycle fails a check below. These hours count toward the demand, but not the heat or the electricity. |

A balance inside the envelope gets three physical checks, and no others. The cycle has to draw heat
from outdoors, with a COP no better than Carnot's. The superheated vapor can't leave the outdoor coil
warmer than the outdoor air. The subcooled liquid can't leave the indoor coil colder than the indoor
air. A large outdoor coil runs close to the air's temperature in cold weather, so it may leave those
hours unsolved unless `superheat_k` is small.

## What's proved, and what's only tested
Proved, for every input that gets a report:
- The four groups' hours add up to exactly the hours that were read. Each temperature's hours go to
  the group found for that temperature, as the table above defines it.
- When there's demand and the compressor is off, the pump gives nothing and uses nothing, and the
  backup carries the house. An unsolved hour has no heat credited to either.
- When the pump runs, its heat and the backup's add up to the demand, apart from rounding. It never
  gives more than its output, and the backup runs only when it's flat out.
- The pump keeps up at the balance point, and isn't found to at any tenth of a degree below it. It's
  said never to keep up only if every tenth of a degree with demand needs backup.

Checked on every solve, with a proof that the checks can't be skipped: a running compressor is inside
its envelope, and each coil agrees with the refrigerant to within 0.01 W.

Only tested: reading the files, interpolation in the tables and the envelope, the physical formulas,
that the search finds a balance when there is one, telling off from unsolved, electricity and energy
totals, the list of ranges, and printing. The solver is compared with a separate model that has no
tables. Nothing has been compared with measurements of a real heat pump.
