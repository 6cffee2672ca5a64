# heat-pump

Finds when a heat pump stops keeping up with a house. At each outdoor temperature, it solves for the
evaporating and condensing temperatures at which the compressor, the refrigerant and both coils
agree. It reports the output, the electricity used and the *balance point*, below which backup heat
is needed. Given a backup and prices, it also sizes the backup and quotes the running cost.

    stet build -o tmp/heat-pump
    tmp/heat-pump example/system.json --refrigerant example/refrigerant.csv \
      --compressor example/compressor.csv --hours example/hours.csv

That prints [example/report.txt](example/report.txt), which begins:

    Balance point: -8.0 °C. Below it the pump falls short, and backup is needed.

    Outdoor °C       Group
    -20.1 and below  backup needed: off, evaporating too low
    -20.0 to -8.1    backup needed
    -8.0 to 16.9     pump alone
    17.0 and above   no demand

Then come a line for each outdoor temperature, the hours in each group and the season's energy.
Output, Power and COP are for the pump running nonstop with its fans, and the energy counts only the
time that it has to run. Add `--json` for unrounded numbers, with the pressures and the mass flow.
For hourly weather, add [`--band 5`](#bands) to fold the temperatures into bands of 5 degrees.
An option that's given twice is refused, so put several winters in one hours file.

The exit code is 0 if every input hour was solved, 1 for a report with unsolved hours, 2 for a bad
option or input, and 3 if the output couldn't be written. With 0, the balance point may still be
unknown, or only a bound.

## Inputs
Units are metric, and each name ends with its unit. Rows may come in any order. The example's numbers
are made up to resemble an R-410A scroll compressor, so use the makers' data for a real job.

| File | Holds |
|-|-|
| `--refrigerant` | Saturation properties: `temperature_c`, `pressure_kpa`, `liquid_kj_kg`, `vapor_kj_kg` and `vapor_cp_kj_kg_k`. |
| `--compressor` | `evaporating_c`, `condensing_c`, `mass_flow_kg_h` and `power_w`, at the system's superheat. Corners may be left out. Each evaporating temperature needs two or more condensing ones, in a range that overlaps its neighbors'. |
| `--hours` | `outdoor_c` and `hours`. Rows at the same temperature are added up. |
| SYSTEM | The fields below, as in [example/system.json](example/system.json). |

- `house` has `heat_loss_w_k`, `indoor_c` and an optional `base_c`, the outdoor temperature at which
  it stops needing heat. The demand is `heat_loss_w_k × (base_c − outdoor_c)`, and `base_c` is
  `indoor_c` if it's left out.
- `outdoor_coil` and `indoor_coil` each have `ua_w_k`, `airflow_m3_h` and an optional `fan_w`.
- `superheat_k` and `subcooling_k` are the same in all weather.
- `envelope` gives the lowest and highest allowed condensing temperature at two or more evaporating
  temperatures. Straight lines join them, and a point on the edge is allowed.
- [`backup`](#the-backup) and [`prices`](#prices) are optional, and either can be given alone.

Other columns are ignored. A cell may be in quotes, but one with a line break is refused in any
column, since two ditto marks (`"`) would otherwise hide the row between them.

A table that looks mistyped is refused:
- a map in which two neighboring rows at one evaporating temperature, in order of condensing
  temperature, differ by a factor of more than 5 in `mass_flow_kg_h` or `power_w`
- a refrigerant row whose `vapor_kj_kg` is more than 3000 above its `liquid_kj_kg`, as in J/kg

Other slips still pass, even a whole column in the wrong unit, and can give a wrong answer with no
warning.

## The model
The refrigerant takes up `mass flow × (suction enthalpy − liquid enthalpy)` outdoors, and gives that
up indoors along with the compressor's power. A coil passes `C × (1 − exp(−UA / C))` watts for each
kelvin between the refrigerant and the incoming air, where C is the airflow's heat capacity. The
compressor has one speed. Frost and cycling losses are left out, so a real unit's balance point is
somewhat warmer than the one reported.

Neither coil can take the refrigerant past its air. Where one would, the valve throttles or liquid
backs up indoors, and that temperature is *held* at its air's limit.
- The evaporating temperature is the colder of two: where the outdoor coil agrees, and outdoor minus
  `superheat_k`.
- The condensing temperature is the warmer of two: where the indoor coil agrees, and `indoor_c` plus
  `subcooling_k`.

Both are true at once, and all figures come from the tables at those temperatures. If outdoor minus
`superheat_k` is below the envelope's coldest evaporating temperature, the compressor is off,
whatever the tables cover.

| Group | When |
|-|-|
| no demand | It's at least `base_c` outdoors. |
| pump alone | The pump's output meets the demand, and it isn't locked out. |
| backup needed | The output falls short, the pump is locked out, or the balance is outside the envelope and the compressor is off. |
| unsolved | The balance is beyond a table and may be inside the envelope, the parts can't be made to agree, or the cycle fails the check below. These hours count toward the demand, but not the heat or the electricity. |

No table is extended, so a balance that's beyond the tables goes by a cautious rule:
- *Above them,* take the evaporating temperature that goes with their top. The compressor is off only
  if the envelope rises above the tables nowhere from there up to outdoor minus `superheat_k`.
- *Below them,* take the one that goes with their bottom. It's off only if the envelope dips below
  the tables nowhere from there to its cold end.
- *Past their cold or warm end,* it's off only if the envelope has ended there too.

Otherwise the hours are unsolved, beyond the table that ended. At an evaporating temperature that the
tables don't reach, the envelope counts as both above and below them.

A balance inside the envelope gets one physical check. The cycle has to draw heat from outdoors, with
a COP no better than Carnot's.

### Several balances
Smooth tables have one balance at each outdoor temperature, but an odd row can add more. A quick
search comes first, and if it finds the pump running, those are the figures. Otherwise every *cell*
of the map, the area between neighboring rows, is searched by itself.
- The balance that evaporates warmest is taken.
- If the pump can't run at that one, it runs at the warmest stable one where it can. A balance is
  unstable if a small change in temperature would grow, which only an odd row brings about.

The risk in that second rule is that a pump that's rightly off can be shown running, at a stable
balance that only an odd row gives it.

So an odd row elsewhere can't stop a pump that the tables show running. **There's one limit.** Each
cell is searched in steps of up to 0.25 K of evaporating temperature, or of condensing temperature
where the first is held. If a coil comes to agree twice within one step of one cell, or only just
touches agreement, those balances can be missed. That takes an odd row in that cell, or in the part
of the refrigerant table that it reads.

### A known answer, or a bound
To tell whether the balance point is known, go colder from it, ignoring any lockout, past any tenths
of a degree at which the compressor is off. If the next tenth is unsolved, the answer is only a
bound. The report then says "or colder", and the JSON has the `status` `at_or_below` and a null
`limit`. If the pump runs at that tenth, or there's none, the answer is known, even if a range that's
colder still is unsolved.

## The backup
Without `backup`, it's resistance heat of any size that's needed.

    "backup": {"kind": "furnace", "efficiency": 0.92, "capacity_w": 12000, "lockout_c": -2}

- `kind` is `electric` or `furnace`. Electric tops up the pump. A furnace can't run with the pump, so
  a pump that falls short gives and uses nothing, and the whole demand falls to the furnace, even one
  that's too small.
- `efficiency` is for a furnace only, which needs one from 0.1 to 1. It burns its heat divided by
  that, and uses no electricity.
- `capacity_w` is optional, and is the most heat that the backup gives. The rest is *unmet*. Those
  hours stay in "backup needed", and don't change the exit code.
- `lockout_c` is optional. Strictly below it, the pump gives and uses nothing, and hours with demand
  are "backup needed: locked out", even where the pump would be off or unsolved. The ranges show
  this, and the JSON's `reason` is `locked_out`. The balance point and the columns Evap to COP still
  describe the pump without a lockout.

With `backup`, the report adds the unmet heat, its hours and the *peak backup load*. That's the most
that's asked of the backup, before `capacity_w`, at any temperature with more than 0 hours. If any
hours are unsolved, the last two say "or more". The JSON always has these, as `unmet_w`,
`unmet_kwh`, `unmet_hours` and `peak_backup_w`, along with `fuel_w` and `fuel_kwh`. The seasonal COP
is the heat that's delivered, over the electricity plus the fuel.

## Prices
    "prices": {"electricity_per_kwh": 0.30, "fuel_per_kwh": 0.08}

`fuel_per_kwh` is for a furnace only, which needs it. A price may be 0, but not negative.

The report then ends with the cost of the electricity, of any fuel, their total, and *backup alone*:
the same delivered heat, all from an unlimited backup of that kind. Unmet heat and unsolved hours
aren't priced. In the JSON these are in `cost`, which is null without `prices`.

With a furnace, the second line gives the *economic changeover*. It's the coldest tenth of a degree
with demand at which the pump keeps up and its heat costs no more than the furnace's, ignoring
`lockout_c` and `capacity_w`. The costs are for the `lockout_c` that was given, so set it to the
changeover to see what that saves. The JSON's `economic_changeover` has `outdoor_c` and a `status`,
and is null without a furnace and prices.

| The line says | `status` | When |
|-|-|-|
| 2.1 °C | `found` | It's known, by [the balance point's rule](#a-known-answer-or-a-bound). |
| 2.1 °C or colder | `at_or_below` | It's only a bound, by that rule. |
| unknown | `unknown` | There's no such tenth, and some tenth with demand is unsolved. |
| none | `none` | There's no such tenth, and all of those are solved. |

## Bands
`--band N` folds the table of temperatures into bands that are N degrees wide, where N is a whole
number from 1 to 50. It changes nothing else, and nothing at all with `--json`. For the example,
`--band 10` gives these lines, among others:

       Outdoor  Hours  Demand   Evap  Cond  Output  Power   COP  Backup  Group
            °C             kW     °C    °C      kW     kW            kW
    -20 to -10    208    8.29  -21.2  31.9    4.94   1.79  2.76    3.34  backup needed
      -10 to 0    390    6.75  -15.0  34.3    5.98   1.94  3.08    0.77  backup needed
      -10 to 0    760    5.50  -10.6  36.1    6.73   2.06  3.26    0.00  pump alone
       0 to 10   2770    3.61   -4.4  39.0    7.99   2.22  3.60    0.00  pump alone

- Bands start at multiples of N, and hold their start but not their end. One with no hours is left
  out.
- Hours is the total. The other figures are averages, weighted by hours, except that COP is the
  average Output over the average Power.
- A band whose hours differ in Group has a line for each wording, as "-10 to 0" does here at the
  balance point. So no hour is shown in a group that isn't its own.

## What's proved, and what's only tested
The proofs are about runs that get as far as a report, and don't rule out a crash. They start from
the inputs once they've been read, and take the model's formulas as given. They cover most of the
JSON report, but only pieces of the text report: that it shows the figures below is only tested.

**Proved**
- *Hours.* The four groups' hours add up to exactly the hours that were read. Each temperature's
  hours go to the group found for that temperature.
- *The pump's heat and electricity.*
  - With no demand, nothing gives heat or uses electricity or fuel.
  - A pump that's off, locked out, or falling short beside a furnace gives nothing and uses nothing.
    The whole demand falls to the backup. So the pump never gives heat alongside a furnace.
  - Any other running pump calls on the backup only when its output falls short, and always then. It
    uses the compressor's and both fans' power for the share of the time that it runs.
- *The backup.* It gives what's asked of it, up to its capacity, and only the rest is unmet. The
  pump's heat, the backup's and the unmet heat add up to the demand at each solved temperature, apart
  from rounding. A furnace burns its heat divided by its efficiency, and an electric backup uses as
  much as it gives.
- *Energy.* Each total is the sum of those figures over the hours. Unsolved hours count as demand,
  and never as heat, electricity, fuel or unmet heat. The peak backup load is the largest at any
  temperature that has hours, and the unmet hours are those with any unmet heat.
- *Costs.* They're those totals of electricity and fuel times their prices, and "backup alone" is for
  the delivered heat only. So unsolved hours and unmet heat are never priced.
- *Ranges.* They hold each tenth of a degree from -273.1 to 1000 °C once, in the group that a row of
  hours at that temperature gets. A lockout changes only the tenths below it that have demand.
- *The balance point.* It's the coldest tenth of a degree at which the pump is found to keep up,
  ignoring any lockout. A range starts there, unless that's locked out. It comes with what happens a
  tenth below: falling short, off or unsolved. It's only a bound just when nothing but "off" lies
  between it and a colder tenth that's unsolved. If the pump keeps up at no tenth, it's "unknown"
  when any tenth with demand is unsolved, and otherwise "none".
- *The economic changeover.* It's the coldest tenth at which the pump is found to keep up, ignoring
  any lockout, and its heat costs no more than the furnace's, to within a trillionth. It's "or
  colder", "unknown" or "none" just as the table under [Prices](#prices) says. The COP that prices
  the pump's heat is only tested.
- *Tables.* No figure comes from beyond the refrigerant table, or from outside the map's outline,
  which is the area that its rows cover. Drawing that outline from the rows is only tested. The
  envelope is the area inside its straight edges. No table is accepted that breaks either limit on
  slips under [Inputs](#inputs) by more than a millionth.
- *Running, off or unsolved,* apart from rounding:
  - The compressor is off if outdoor minus `superheat_k` is below the envelope's coldest evaporating
    temperature, or if the air itself is no warmer than that.
  - Otherwise, a balance that's found is off outside the envelope. Inside, it runs, unless it fails
    the physical check. If the search ends with a coil that neither agrees nor is held, it's unsolved.
  - The search stops short only at a table's edge, when a coil or an air's limit calls for going
    further. The compressor is then off if the [cautious rule](#the-model) says so for every edge
    that stopped it, and unsolved if not. The rule is proved at the ends of the span that it looks
    at, and at each corner between them.
  - The search gives up, as unsolved, only if the tables lack a figure inside the map's outline.
- *Several balances.* A pump that the quick search finds running keeps those figures. Any other that
  runs is at the balance that [the rule](#several-balances) picks from those found in the cells. It
  does run if it can at the warmest of those, or at any stable one, and it's never left beyond the
  tables if there are any. Finding them, and telling which are stable, is only tested.
- *The JSON report.* It has that balance point and changeover, those ranges, totals and costs, the
  peak load, the unmet hours, and each row's group, output, electricity and supply. A compressor
  that's off has zeros, and an unsolved one has nulls.
- *Pieces of the text report.* The balance point is worded as "unknown", "none" or "or colder" when
  that's the answer. A row's Output and Power are zero when it's off, and "?" when it's unsolved. The
  wording of each reason starts with its own group. With unsolved hours, the peak load and the unmet
  hours end in "or more".
- *Bands.* Their hours add up to exactly the hours that were read. Each starts at a multiple of N, is
  N wide, and holds only temperatures inside it. None is empty or repeated. A band's line shows its
  hours, with "?" for Output and Power if the compressor is unsolved for any of them. The text
  report's other sections are the same with bands as without. That the table of temperatures shows
  each hour under its own Group is only tested, with or without bands.

Neither the balance point nor the changeover is a promise about other temperatures. The pump can stop
again in milder weather, and may keep up in a colder range that's unsolved. So read the ranges too.

**Checked on every solve,** with a proof that the checks can't be skipped: a running compressor is
inside its envelope, and its cycle passes the physical check. Neither coil takes the refrigerant more
than a billionth of a kelvin past its air. Each agrees with the refrigerant to within 0.01 W, or is
held at its air's limit and could pass more.

**Only tested**
- That the search brings the coils to agree when they can, and that a balance beyond a table's edge
  is on the side where the search stopped. The solver is compared with a separate model that has no
  tables, and has to find balances that are planted in ragged maps and short tables, or
  held exactly on an edge.
- That the search of the cells finds every balance, within its limit, so that an odd row elsewhere
  never stops the pump. Balances are planted in ragged maps with a mistyped row, both away from that
  row and beside it.
- That the cautious rule never calls a pump off where it would run with whole tables. Balances are
  planted in the parts of drawn envelopes that the tables miss. A pump that's off may be called
  unsolved where the tables don't cover the envelope.
- That a table exactly on a limit on slips is accepted, which of a map's rows are neighbors, and what
  a refusal says.
- Reading the files, the values interpolated in the map and the refrigerant table, that the map has
  one everywhere in its outline, and the formulas for a coil and for the heat that's taken up.
- That every row of a table is read or the run refused, that hours are read exactly however they're
  written, and that a repeated option is refused.
- That the season's four kinds of heat add up to its demand, the COPs, and which of the two tables
  is named when one is too short.
- That the allowances for rounding are enough: an exactly sufficient backup leaves nothing unmet,
  and equal costs go to the pump. Also which `backup` and `prices` are refused.
- The bands' averages, names and order, and that the table lists each band. One test compares the
  printed table with a plain model, for drawn widths, systems and backups. Also which widths are
  refused, and that `--band` leaves the JSON and the exit code alone.
- The rest of the text report, the reasons in the JSON, the exit code, and how main joins the parts.
  One test checks the rules on both printed reports, over variations of the example. Another
  compares the JSON report for drawn backups and prices with a plain model.

Nothing has been compared with measurements of a real heat pump.
