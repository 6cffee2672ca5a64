# Reviews

## 2027-01-07, at b0256f3
**No bug found.**

### What was tried
- 8,000 draws of a map, an envelope and coils (360,000 rows), against a separate model with no
  tables. They had steps, cut corners, short refrigerant tables, temperatures converted from °F, and
  temperatures held on an edge. Every running balance matched, no pump that would run was called off,
  and every balance inside the tables was found.
- 1,500 drawn backups, lockouts, prices and band widths, a third of them with extreme sizes. The
  groups, costs, peak load and band averages matched a plain model, `--band` changed nothing else,
  and nothing crashed.
- About 60 odd files and options, such as -0, a BOM, stray quotes, repeated headers and keys, the
  most hours allowed, files cut short, links and pipes.
- Speed. Ten years of distinct temperatures on a map with a column for each degree take 2 s, or 37 s
  with an indoor coil that's too small. A year in tenths of a degree took 3 s at worst.

### For the owner to decide
These are as README.md or NOTES.md describes, or aren't ruled out, but could hurt a user. The worst
is first. Each is a change to example/, whose balance point is -8.0 °C, and exits with 0 unless it
says otherwise.

1. **A large slip in a table can give a believable wrong answer, with no warning.** Should more be
   refused?
   - `mass_flow_kg_h` in g/s gives 2.2 °C, and in kg/s 11.2 °C.
   - `power_w` ten times too large in every row at -20 °C gives -18.4 °C. `mass_flow_kg_h` ten times
     too small in every row at -10 °C gives -1.6 °C.
   - `vapor_cp_kj_kg_k` in J/(kg·K) gives "none", with the compressor off in all weather.
   - 4550 W for 1550 gives -9.6 °C.
2. **The first line doesn't say that the pump stops in mild weather.** With an indoor coil of 250 W/K
   and 800 m³/h, it reads "Balance point: -6.2 °C. Below it the pump falls short". But the compressor
   is off from -0.7 °C up, and 6,100 of the 6,860 hours with demand need backup. Only the tables show
   that. Nor does it mention a lockout: with `lockout_c` 2, it still gives -8.0 °C and no more.
   Should it?
3. **A balance point is given as known, though a colder unsolved range holds the true one.** Set
   `heat_loss_w_k` to 100, the hours to one row at 0 °C, and the envelope (evaporating, lowest and
   highest condensing) to (-25, 20, 40), (-20, 33, 50), (-10, 33, 60) and (15, 33, 60). The answer is
   -20.0 °C. Without the map's rows at -25 °C, it's "-13.3 °C. Below it the compressor is off", and
   -20.0 to -15.1 is listed as unsolved. NOTES.md allows this, but it sits badly with its rule 6.
   Should it say "or colder"?
4. **Hours are believed, however few or odd.** Hours in °F give a demand of 1,114.5 kWh for 21,745.0.
   A file that's cut off at `0,13` gives a season of 1,383 hours. One hour at -99.9, a common mark for
   a missing reading, takes the peak backup load from 10.50 to 29.23 kW. And of two `--hours`
   options, the first is dropped without a word.
5. **`--band` gives some bands two lines,** where the ticket asks for one. A year with `--band 5` has
   two each for "-10 to -5" and "15 to 20". This is the open question in NOTES.md.
6. **Some exported hours are refused,** with exit code 2. `0.1666667`, for ten minutes, is refused as
   NOTES.md says. So are `1e3` and `1.35E+03`, as "must be a number with at most 6 decimal places",
   which they are. `1.2e-1` is accepted, and the other columns take either kind of exponent.

## 2027-01-07, at 4957383
**One bug found.** This review looked where the one above didn't, and its six points still stand.

### What was tried
- 2,000 drawn pumps (86,000 rows), with tables resembling five refrigerants, curved maps, up to 3%
  noise, and sizes over a hundredfold range. Each was run with a wide map and with one cut to its
  envelope. The heat and power matched a separate interpolation wherever a cell had four corners, the
  text matched the JSON, and the order of rows and columns changed nothing. 13 rows differed between
  running and off, all within 0.7 K of the envelope's edge. The reasons for "off" gave point 1 below.
- Each flow and power of the example's map scaled by 0.25 to 4.5, which lost no balance elsewhere in
  the map. Then a few typos with other coils, which gave the bug.
- The example's system file, map and refrigerant table, each cut short at every byte. All but two
  cuts were refused, left hours unsolved or changed nothing. Those two only shifted figures a little.
- About 90 more odd options, cells and files, swapped files, a closed output, and the program piped
  into itself. Nothing crashed.
- Speed, on maps of up to 143,000 rows, and on thirty years of unrounded temperatures.

### Bugs
1. **One bad row at the map's cold end hides balances elsewhere in the map, and the pump is called
   off.**
   - *Input.* In example/, set the outdoor coil's `ua_w_k` to 300, and the indoor coil to 1600 W/K
     and 3000 m³/h. In compressor.csv, change `-25,30,57.4` to `-25,30,157.4`, which is accepted.
   - *Right answer.* At 0 °C the pump runs alone, evaporating at -15.9 °C and condensing at 28.2 °C,
     and gives 5.98 kW. That balance is inside the envelope and both tables, and reads no row at
     -25 °C. The program finds it with 57.4, and also with the rows at -25 °C deleted, and both give
     a balance point of -4.7 °C. NOTES.md's rule 7 says that such a balance is found, whatever shape
     the tables have elsewhere, and its line on bumpy maps says that one of several is reported.
   - *What it did.* Everything from 0.7 °C down is "off, evaporating too low", and the balance point
     is 0.8 °C. The season's electricity is 16,420.0 kWh, against 8,370.6 without the typo. The exit
     code is 0.
   - README.md does warn that the search assumes one balance, and that slips can give wrong answers.
     If the owner takes that to cover this case, it's those two lines of NOTES.md that are wrong.

### For the owner to decide
Each is a change to example/, and exits with 0 unless it says otherwise.

1. **Beyond a corner of the map, "off" can come with the wrong reason,** which points the installer
   at the wrong coil. Set the outdoor coil's `ua_w_k` to 400 and the indoor one's to 150. -18.5 °C is
   "evaporating too low". Add the map rows `-25,50,52.3,1530`, `-25,60,49.0,1600` and
   `-20,60,62.6,1810`, and it's "condensing too high": the balance evaporates at -24.6 °C, which is
   allowed, and condenses at 48.7 °C. The group and the energy are right either way. 140 of the
   49,590 drawn rows that were rightly off had such a reason. Should it name both sides when the
   tables can't tell?
2. **Ditto marks in a column that's otherwise ignored drop rows.** Add a `source` column to the hours,
   with `airport` in the first two rows and `"` in the other eight. Each pair of marks quotes the row
   between them, so 3,740 of the 8,760 hours are read, and the demand is 10,960.0 kWh for 21,745.0.
   That's valid CSV, and a spreadsheet wouldn't write it, but a person might. Should a line break
   inside a cell be refused?
3. **Long, unrounded weather can take minutes.** 262,800 hours around 7 °C, to five decimal places,
   take 12 s. With an indoor coil of 250 W/K and 800 m³/h they take 87 s, or 157 s if the map also
   has a row at every degree (exit code 1). In tenths of a degree, that last run takes under 1 s.
   Should README.md say to round?
