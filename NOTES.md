# Notes

## Rules that must always hold
1. Every row of hours that's given is counted, or the run is refused. Each hour lands in exactly one
   group: no demand, pump alone, backup needed or unsolved. The table of temperatures adds up to
   exactly those hours, with or without `--band`.
2. The compressor is never counted as running outside its envelope. There it gives no heat and uses
   no electricity, and the whole demand falls to the backup.
3. An output is reported only at temperatures where each coil either agrees with the compressor and
   the refrigerant, or is held at its air's limit and could pass at least the cycle's heat. The
   limits are outdoor minus `superheat_k`, and `indoor_c` plus `subcooling_k`. So neither coil takes
   the refrigerant past its air, or passes more heat than its size allows. Nothing is guessed from
   beyond the end of a table.
4. A balance that both tables cover is found, whatever shape they have elsewhere, so an odd row
   elsewhere never turns off a pump that the tables show running. The one exception is within a
   single cell of the map: where a coil agrees twice within 0.25 K, or only just touches agreement,
   those balances can be missed.
5. The pump's heat, the backup's and the unmet heat add up to the demand. The backup never exceeds
   its capacity, and nothing is unmet while it has some to spare.
6. The pump never gives heat alongside a furnace, or below its lockout.
7. Without its lockout, the pump keeps up at the reported balance point, and isn't found to at any
   colder tenth of a degree.
8. What couldn't be solved is never passed off as known. That includes hours that the tables can't
   settle as running or off.
   - Unsolved hours are never priced, or counted as pump heat, backup heat or unmet heat. Below the
     lockout the pump plays no part, so those hours are the backup's whether it was solved or not.
   - Neither the balance point nor the changeover is called known when nothing but "off" lies
     between it and a colder unsolved range, with or without a lockout.
9. `--band` changes nothing but the text report's table of temperatures.

## Other rules
### Inputs
- Hours are counted exactly, so a value with more than six decimal places is refused, not rounded.
  That goes by the value, so `1.35E+03` and `1.0000000` are accepted. An exponent has up to three
  digits.
- An hours file with a header and no rows is accepted, and still gives the balance point.
- `lockout_c` has the range of any other temperature, from -273.15 to 1000.
- Prices and `capacity_w` have no upper limit. A cost past about 1e308 is reported as infinite.

### Running, off or unsolved
- A balance outside the envelope is off, even if its cycle would also fail the physical check.
- A held temperature that misses an edge of the envelope or of a table by at most 1e-10 K is on that
  edge, so that -17.6 minus 5.6 is on -23.2.
- With no superheat, air that's exactly at the envelope's coldest evaporating temperature is off,
  since the refrigerant would have to be colder still.
- Beside a steep edge of the map, a balance can look both above and below the tables, or above them
  at two places. The compressor is then off only if the cautious rule says so for each.
- Of several balances, the quick search gives the one that it finds with neither temperature held,
  unless that's past an air's limit. If the pump can't run at the one that it gives, that's the
  reason that's reported, unless the pump runs at another.
- Of two balances that evaporate at the same temperature, the one that condenses colder comes first.

### Groups, the backup and costs
- An hour with no demand is in that group even if the pump would be off, unsolved or locked out.
- A pump whose output exactly equals the demand needs no backup.
- A backup is exactly sufficient if it's short by no more than the house loses for 1e-10 K. It then
  gives its capacity, and nothing is unmet.
- The peak backup load is 0 if no hours need backup.
- A balance point of -273.1 °C is known, and the compressor is said to be off below it.
- For the economic changeover, the pump's heat costs the same as the furnace's if it's dearer by at
  most a trillionth, so that rounding doesn't break a tie.

### The reports
- The balance point and the ranges come from trying every tenth of a degree, so the balance point is
  rounded to the warm side, and a range narrower than that can be missed. Each row of hours is still
  solved at its own temperature.
- In the JSON, a locked-out row's `compressor` and `cycle` describe the pump without a lockout, as
  its output does. `cost.fuel` is 0 without a furnace.
- Each cost is rounded by itself, so the printed total can be 0.01 from the sum of its parts.
- A band's lines are in the order of their coldest hours. Hours with the same wording of Group share
  a line, even if another group lies between them.
- Within "no demand" or "locked out", a band's compressor can be running, off and unsolved. Hours
  when it's off count as 0 in Output and Power, and are left out of Evap and Cond. If it's unsolved
  for any of the line's hours, Evap to COP are "?".
- A band keeps its full name at the ends of the scale, such as "-300 to -250" or "1000 to 1050".
