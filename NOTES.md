# Notes

## Open questions
- **Does the envelope "rise above" or "dip below" the tables where they have no rows at all?** It's
  taken to do both, since saying no would extend a table. So if the map starts at -20 °C and the
  envelope at -25, every balance below the tables is unsolved, even if their bottoms are level.
- **Should frost and cycling count against "real output"?** The spec lists no input for either, so
  the model is steady state. A real unit does worse in damp weather near freezing, so its balance
  point is somewhat warmer than the one reported.

## Rules that must always hold
1. Every input hour lands in exactly one group: no demand, pump alone, backup needed or unsolved.
2. The compressor is never counted as running outside its envelope. There it gives no heat and uses
   no electricity, and the backup carries the whole house.
3. An output is reported only at temperatures where each coil either agrees with the compressor and
   the refrigerant, or is held at its limit and could pass at least the cycle's heat. The limits are
   outdoor minus `superheat_k`, and `indoor_c` plus `subcooling_k`. So neither coil takes the
   refrigerant past its air, or passes more heat than its size allows. Nothing is guessed from beyond
   the end of a table.
4. The house gets the heat that it loses: the pump gives what it can, and the backup gives the rest.
5. The pump keeps up at the reported balance point, and isn't found to at any colder tenth of a
   degree.
6. What couldn't be solved is never passed off as pump heat, backup heat or a known balance point.
   That includes hours that the tables can't settle as running or off.
7. A balance that both tables cover is found, whatever shape they have elsewhere.

## Other rules
- A pump whose output exactly equals the demand needs no backup.
- An hour with no demand is in that group even if the pump would be off or unsolved.
- A balance outside the envelope is off, even if its cycle would also fail the physical check.
- A held temperature that misses an edge of the envelope or of a table by at most 1e-10 K is on that
  edge, so that -17.6 minus 5.6 is on -23.2.
- With no superheat, air that's exactly at the envelope's coldest evaporating temperature is off,
  since the refrigerant would have to be colder still.
- Beside a steep edge of the map, a balance can look both above and below the tables, or above them
  at two places. The compressor is then off only if the cautious rule says so for each.
- If a bumpy map has several balances, the one that's found with neither temperature held is
  reported, unless it's past a limit.
- The balance point counts as known if the tenth of a degree below it was solved, even if a colder
  range is unsolved. That range is still listed.
- If the pump keeps up in several separate ranges, the balance point is the cold end of the coldest.
- The backup is resistance heat of any size that's needed.
- The exit code is 1 only for unsolved input hours. An unknown balance point alone doesn't set it.
- Hours are counted exactly, so a value with more than six decimal places is refused, not rounded.
- An hours file with a header and no rows is accepted, and still gives the balance point.
- The balance point and the ranges come from trying every tenth of a degree, so the balance point is
  rounded to the warm side, and a range narrower than that can be missed. Each row of hours is still
  solved at its own temperature.
