#!/bin/sh
# Runs the built program, $PROGRAM, on a long weather record. It starts in an empty folder.
set -eu

example=$(dirname "$0")/../example
system=$example/system.json

heat_pump() {
  "$PROGRAM" "$system" --refrigerant "$example/refrigerant.csv" \
    --compressor "$example/compressor.csv" "$@"
}

heat_pump --hours "$example/hours.csv" > out
diff "$example/report.txt" out

# Thirty years of single hours, at 6,000 different temperatures from -30.00 to 29.99 °C.
awk 'BEGIN {
  print "outdoor_c,hours"
  for (hour = 0; hour < 262800; hour++) printf "%.2f,1\n", (hour * 37 % 6000 - 3000) / 100
}' > long.csv
heat_pump --hours long.csv > out
no_demand=$(awk -F, 'NR > 1 && $1 >= 17' long.csv | wc -l)
grep -Eq "^no demand +$((no_demand))\$" out
grep -Eq '^unsolved +0$' out
grep -Eq '^total +262800$' out

# In twelve bands, two of which span two groups, they're all still there, and the rest is the same.
heat_pump --hours long.csv --band 5 > banded
band_line='^ *-?[0-9]+ to -?[0-9]+ '
[ "$(grep -E "$band_line" banded | awk '{ hours += $4 } END { print NR, hours }')" = "14 262800" ]
without_table() { awk -v RS= 'NR != 3' "$1"; }
[ "$(without_table banded)" = "$(without_table out)" ]

# The same hours with a furnace that's just enough at -19 °C.
sed 's/"house"/"backup": {"kind": "furnace", "efficiency": 0.9, "capacity_w": 9000, "lockout_c": -2},\
  "prices": {"electricity_per_kwh": 0.3, "fuel_per_kwh": 0.08}, &/' "$system" > furnace.json
system=furnace.json
heat_pump --hours long.csv > out
locked_out=$(awk -F, 'NR > 1 && $1 < -2' long.csv | wc -l)
unmet=$(awk -F, 'NR > 1 && $1 < -19' long.csv | wc -l)
grep -Eq "^backup needed +$((locked_out))\$" out
grep -q "^Hours with unmet heat: $((unmet))\$" out
grep -q '^Peak backup load: 11.75 kW$' out

# The same hours on a map with a row at every degree. An odd column at its cold end misleads the
# quick search, so the cells have to be searched, and the pump still runs alone for the same hours.
fine_map() {
  awk -v odd="$1" 'BEGIN {
    print "evaporating_c,condensing_c,mass_flow_kg_h,power_w"
    for (e = -25; e <= 15; e++) for (c = 20; c <= 60; c++)
      printf "%d,%d,%.1f,%d\n", e, c, (152 * exp(0.035 * e) - 0.22 * c) * (e == -25 ? odd : 1), 400 + 38 * c
  }' > fine.csv
}
sed 's/"ua_w_k": 1300/"ua_w_k": 300/; s/"ua_w_k": 800/"ua_w_k": 1600/' "$example/system.json" > coils.json
hours_alone() {
  fine_map "$1"
  "$PROGRAM" coils.json --refrigerant "$example/refrigerant.csv" --compressor fine.csv \
    --hours long.csv | grep '^pump alone '
}
smooth=$(hours_alone 1)
[ "$(hours_alone 2.5)" = "$smooth" ]

# A report that can't be written isn't passed off as a full one.
if [ -w /dev/full ]; then
  status=0
  heat_pump --hours "$example/hours.csv" > /dev/full 2> err || status=$?
  [ "$status" -eq 3 ]
  grep -q 'the output is incomplete' err
fi
