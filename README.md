# heat-pump

This command tells an installer when a heat pump will stop keeping up with a house. You give it the
makers' data for the refrigerant and the compressor, the sizes of the coils, the house's heat loss
and the hours spent at each outdoor temperature. For each temperature, it finds the *balance*: the
evaporating and condensing temperatures at which all of the pump's parts agree.

It reports the pump's output, the electricity used and the *balance point*, which is the outdoor
temperature below which backup heat is needed. Given a backup and prices, it also sizes the backup
and quotes the running cost. Read [its limits](#limits) before you rely on an answer.

## Running it
From this folder, build the command and run it on the example:

    stet build -o tmp/heat-pump
    tmp/heat-pump example/system.json --refrigerant example/refrigerant.csv \
      --compressor example/compressor.csv --hours example/hours.csv

That prints [example/report.txt](example/report.txt), which begins:

    Balance point: -8.0 °C. Below it the pump falls short, and backup is needed.

    Outdoor °C       Group
    -20.1 and below  backup needed: off, evaporating too low
    -20.0 to -8.1    backup needed
    -8.0 to 16.9     pump alone
    17.0 and above   no demand

The rest has a line for each outdoor temperature, the hours in each group and the season's energy.
Output, Power and COP (output over power) are for the pump running nonstop with its fans, and the
energy counts only the time that it has to run.

Add `--json` for unrounded numbers, with the pressures and the mass flow. For hourly weather, add
[`--band 5`](#bands) to fold the temperatures into bands of 5 degrees. An option that's given twice
is refused, so put several winters in one hours file.

The exit code is 0 if every input hour was solved, 1 for a report with unsolved hours, 2 for a bad
option or input, and 3 if the output couldn't be written. With 0, the balance point may still be
unknown, or [only a bound](#the-balance-point).

## Limits
- Nothing has been compared with measurements of a real heat pump. The compressor has one speed, and
  frost and cycling losses are left out, so a real unit's balance point is somewhat warmer.
- Neither the balance point nor the [changeover](#prices) is a promise about other temperatures. The
  pump can stop again in mild weather, and may keep up in a colder range that's unsolved. So read
  the ranges too.
- Only [some slips](#inputs) in a table are caught. Others, even a whole column in the wrong unit,
  can give a wrong answer with no warning.
- An odd row in a table can give the pump [several balances](#several-balances). A pump that's
  rightly off can then be shown running, at a balance that only the odd row gives it. And two
  balances within 0.25 K of each other can be missed.
- Where the tables don't cover the compressor's envelope, a pump that's off may be called unsolved.
- Beyond a corner of the map, the reason for "off" can name the wrong side. The group and the energy
  are still right.
- The peak backup load comes from the hours file, so a design temperature needs a row there, with
  more than 0 hours.
- Round long weather records to tenths of a degree. With a small indoor coil, thirty years took 86 s
  at five decimal places, and 0.3 s at one.
- A band's figures are averages. It can show unmet heat beside a Backup that's under its capacity,
  and hours when the compressor is off lower its Output.

## Inputs
Units are metric, and each name ends with its unit. Rows may come in any order. The example's numbers
are made up to resemble an R-410A scroll compressor, so use the makers' data for a real job.

| File | Holds |
|-|-|
| `--refrigerant` | Saturation properties: `temperature_c`, `pressure_kpa`, `liquid_kj_kg`, `vapor_kj_kg` and `vapor_cp_kj_kg_k`. |
| `--compressor` | `evaporating_c`, `condensing_c`, `mass_flow_kg_h` and `power_w`, at the system's superheat. Corners may be left out. Each evaporating temperature needs two or more condensing ones, in a range that overlaps its neighbors'. |
| `--hours` | `outdoor_c` and `hours`. Rows at the same temperature are added up. |
| SYSTEM | The fields below, as in [example/system.json](example/system.json). |

- `house` has `heat_loss_w_k`, `indoor_c` and an optional `base_c`, the outdoor temperature at which
  it stops needing heat. The demand is `heat_loss_w_k × (base_c − outdoor_c)`, and `base_c` is
  `indoor_c` if it's left out.
- `outdoor_coil` and `indoor_coil` each have `ua_w_k`, `airflow_m3_h` and an optional `fan_w`.
- `superheat_k` and `subcooling_k` are the same in all weather.
- `envelope` is where the compressor may run. It gives the lowest and highest allowed condensing
  temperature at two or more evaporating temperatures. Straight lines join them, and a point on the
  edge is allowed.
- [`backup`](#the-backup) and [`prices`](#prices) are optional, and either can be given alone.

Other columns are ignored. A cell may be in quotes, but one with a line break is refused in any
column, since two ditto marks (`"`) would otherwise hide the row between them.

A table that looks mistyped is refused:
- a map in which two neighboring rows at one evaporating temperature, in order of condensing
  temperature, differ by a factor of more than 5 in `mass_flow_kg_h` or `power_w`
- a refrigerant row whose `vapor_kj_kg` is more than 3000 above its `liquid_kj_kg`, as in J/kg

## The model
The refrigerant takes up `mass flow × (suction enthalpy − liquid enthalpy)` outdoors, and gives that
up indoors along with the compressor's power. A coil passes `C × (1 − exp(−UA / C))` watts for each
kelvin between the refrigerant and the incoming air, where C is the airflow's heat capacity. The
output includes the indoor fan's power, and the electricity includes both fans'.

Neither coil can take the refrigerant past its air. Where one would, the valve throttles or liquid
backs up indoors, and that temperature is *held* at its air's limit.
- The evaporating temperature is the colder of two: where the outdoor coil agrees, and outdoor minus
  `superheat_k`.
- The condensing temperature is the warmer of two: where the indoor coil agrees, and `indoor_c` plus
  `subcooling_k`.

Both are true at once, and all figures come from the tables at those temperatures. If outdoor minus
`superheat_k` is below the envelope's coldest evaporating temperature, the compressor is off,
whatever the tables cover.

| Group | When |
|-|-|
| no demand | It's at least `base_c` outdoors. Nothing gives heat, or uses electricity or fuel. |
| pump alone | The pump's output meets the demand, and it isn't locked out. |
| backup needed | The output falls short, the pump is locked out, or the balance is outside the envelope and the compressor is off. |
| unsolved | The balance is beyond a table and may be inside the envelope, the parts can't be made to agree, or the cycle fails the check below. These hours count toward the demand, but not the heat or the electricity. |

No table is extended, so a balance that's beyond the tables goes by a cautious rule:
- *Above them,* take the evaporating temperature that goes with their top. The compressor is off only
  if the envelope rises above the tables nowhere from there up to outdoor minus `superheat_k`.
- *Below them,* take the one that goes with their bottom. It's off only if the envelope dips below
  the tables nowhere from there to its cold end.
- *Past their cold or warm end,* it's off only if the envelope has ended there too.

Otherwise the hours are unsolved, beyond the table that ended. At an evaporating temperature that the
tables don't reach, the envelope counts as both above and below them.

A balance inside the envelope gets one physical check. The cycle has to draw heat from outdoors, with
a COP no better than Carnot's.

### Several balances
Smooth tables have one balance at each outdoor temperature, but an odd row can add more. A quick
search comes first, and if it finds the pump running, those are the figures, even if another balance
is warmer. Otherwise every *cell* of the map, the area between neighboring rows, is searched by
itself.
- The balance that evaporates warmest is taken.
- If the pump can't run at that one, it runs at the warmest stable one where it can. A balance is
  unstable if a small change in temperature would grow, which only an odd row brings about.

So an odd row elsewhere can't stop a pump that the tables show running. The risk is that it can
start one that's rightly off.

Each cell is searched in steps of up to 0.25 K of evaporating temperature, or of condensing
temperature where the first is held. If a coil comes to agree twice within one step of one cell, or
only just touches agreement, those balances can be missed. That takes an odd row in that cell, or in
the part of the refrigerant table that it reads.

### The balance point
The report's ranges give the group of every tenth of a degree from -273.1 to 1000 °C. The balance
point is the coldest tenth at which the pump is found to keep up, ignoring any lockout. If there's
no such tenth, it's "unknown" when some tenth with demand is unsolved, and otherwise "none".

To tell whether the balance point is known, go colder from it, ignoring any lockout, past any tenths
of a degree at which the compressor is off. If the next tenth is unsolved, the answer is only a
bound. The report then says "or colder", and the JSON has the `status` `at_or_below` and a null
`limit`. If the pump runs at that tenth, or there's none, the answer is known, even if a range that's
colder still is unsolved.

## The backup
Without `backup`, the backup is resistance heat of any size that's needed. To describe another, add
a field like this to the system file:

    "backup": {"kind": "furnace", "efficiency": 0.92, "capacity_w": 12000, "lockout_c": -2}

- `kind` is `electric` or `furnace`. Electric tops up the pump, and uses as much as it gives. A
  furnace can't run with the pump, so a pump that falls short gives and uses nothing, and the whole
  demand falls to the furnace, even one that's too small.
- `efficiency` is for a furnace only, which needs one from 0.1 to 1. It burns its heat divided by
  that, and uses no electricity.
- `capacity_w` is optional, and is the most heat that the backup gives. The rest is *unmet*. Those
  hours stay in "backup needed", and don't change the exit code.
- `lockout_c` is optional. Strictly below it, the pump gives and uses nothing, and hours with demand
  are "backup needed: locked out", even where the pump would be off or unsolved. The ranges show
  this, and the JSON's `reason` is `locked_out`. The balance point and the columns Evap to COP still
  describe the pump without a lockout.

With `backup`, the report adds the unmet heat, its hours and the *peak backup load*. That's the most
that's asked of the backup, before `capacity_w`, at any temperature with more than 0 hours. If any
hours are unsolved, the last two say "or more". The JSON always has these, as `unmet_w`,
`unmet_kwh`, `unmet_hours` and `peak_backup_w`, along with `fuel_w` and `fuel_kwh`. The seasonal COP
is the heat that's delivered, over the electricity plus the fuel.

## Prices
To get the running cost, add a field like this to the system file:

    "prices": {"electricity_per_kwh": 0.30, "fuel_per_kwh": 0.08}

`fuel_per_kwh` is for a furnace only, which needs it. A price may be 0, but not negative.

The report then ends with the cost of the electricity, of any fuel, their total, and *backup alone*:
the same delivered heat, all from an unlimited backup of that kind. Unmet heat and unsolved hours
aren't priced. In the JSON these are in `cost`, which is null without `prices`.

With a furnace, the second line gives the *economic changeover*. It's the coldest tenth of a degree
with demand at which the pump keeps up and its heat costs no more than the furnace's, ignoring
`lockout_c` and `capacity_w`. The costs are for the `lockout_c` that was given, so set it to the
changeover to see what that saves. The JSON's `economic_changeover` has `outdoor_c` and a `status`,
and is null without a furnace and prices.

| The line says | `status` | When |
|-|-|-|
| 2.1 °C | `found` | It's known, by [the balance point's rule](#the-balance-point). |
| 2.1 °C or colder | `at_or_below` | It's only a bound, by that rule. |
| unknown | `unknown` | There's no such tenth, and some tenth with demand is unsolved. |
| none | `none` | There's no such tenth, and all of those are solved. |

## Bands
`--band N` folds the table of temperatures into bands that are N degrees wide, where N is a whole
number from 1 to 50. It changes nothing else, and nothing at all with `--json`. For the example,
`--band 10` gives these lines, among others:

       Outdoor  Hours  Demand   Evap  Cond  Output  Power   COP  Backup  Group
            °C             kW     °C    °C      kW     kW            kW
    -20 to -10    208    8.29  -21.2  31.9    4.94   1.79  2.76    3.34  backup needed
      -10 to 0    390    6.75  -15.0  34.3    5.98   1.94  3.08    0.77  backup needed
      -10 to 0    760    5.50  -10.6  36.1    6.73   2.06  3.26    0.00  pump alone
       0 to 10   2770    3.61   -4.4  39.0    7.99   2.22  3.60    0.00  pump alone

- Bands start at multiples of N, and hold their start but not their end. One with no hours is left
  out.
- Hours is the total. The other figures are averages, weighted by hours, except that COP is the
  average Output over the average Power.
- A band whose hours differ in Group has a line for each wording, as "-10 to 0" does here at the
  balance point. So no hour is shown in a group that isn't its own.

## What's proved, and what's only tested
`stet prove` checks the proofs, and `stet test --scripts` runs the tests. The proofs start from the
inputs once they've been read, take the model's formulas as given, and allow for rounding. They're
about runs that get as far as a report, so they don't rule out a crash.

**These are proved.**
- Each hour that was read is counted once, in the group found for its temperature. Bands lose none.
- At each solved temperature, the pump's heat, the backup's and the unmet heat add up to the demand.
  The backup never exceeds its capacity. A pump that's off, locked out or falling short beside a
  furnace gives and uses nothing.
- The season's energy, peak load and costs follow from those figures. Unsolved hours are never
  counted as heat, or priced.
- The ranges, the balance point and the changeover follow their rules above, from what's found at
  each tenth of a degree. That includes when an answer is only a bound, unknown or none.
- No running pump's figures come from beyond the refrigerant table or the map's outline.
- Given what the search finds, [the model's rules](#the-model) decide whether the pump is running,
  off or unsolved, and which balance it runs at. The cautious rule is proved at the ends and corners
  of the stretch that it looks at.
- The JSON report shows those same groups, ranges, answers, totals and costs.

**These are checked on every solve,** with a proof that the checks can't be skipped. A running
compressor is inside its envelope, and its cycle passes the physical check. Neither coil takes the
refrigerant past its air, and each agrees with it to within 0.01 W or is held at its air's limit.

**The rest is only tested,** apart from some small pieces. Above all, that means:
- that the search finds the balances that exist and tells which are stable, and that a pump that
  would run with whole tables is never called off. The tests plant balances in ragged and mistyped
  tables, and compare the solver with a separate model.
- reading the files and options, refusing bad ones, drawing the map's outline and interpolating in
  the tables.
- the formulas for a coil and for the heat that's taken up, and the COPs, including the one that
  sets the changeover.
- the text report, the bands' averages, the reasons in the JSON, the exit code, and how the command
  joins its parts. The tests run the whole command, and compare what it prints with plain models.
