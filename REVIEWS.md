# Reviews

## 2027-01-07, at b0256f3
**No bug found.**

### What was tried
- 8,000 draws of a map, an envelope and coils (360,000 rows), against a separate model with no
  tables. They had steps, cut corners, short refrigerant tables, temperatures converted from °F, and
  temperatures held on an edge. Every running balance matched, no pump that would run was called off,
  and every balance inside the tables was found.
- 1,500 drawn backups, lockouts, prices and band widths, a third of them with extreme sizes. The
  groups, costs, peak load and band averages matched a plain model, `--band` changed nothing else,
  and nothing crashed.
- About 60 odd files and options, such as -0, a BOM, stray quotes, repeated headers and keys, the
  most hours allowed, files cut short, links and pipes.
- Speed. Ten years of distinct temperatures on a map with a column for each degree take 2 s, or 37 s
  with an indoor coil that's too small. A year in tenths of a degree took 3 s at worst.

### For the owner to decide
These are as README.md or NOTES.md describes, or aren't ruled out, but could hurt a user. The worst
is first. Each is a change to example/, whose balance point is -8.0 °C, and exits with 0 unless it
says otherwise.

1. **A large slip in a table can give a believable wrong answer, with no warning.** Should more be
   refused?
   - `mass_flow_kg_h` in g/s gives 2.2 °C, and in kg/s 11.2 °C.
   - `power_w` ten times too large in every row at -20 °C gives -18.4 °C. `mass_flow_kg_h` ten times
     too small in every row at -10 °C gives -1.6 °C.
   - `vapor_cp_kj_kg_k` in J/(kg·K) gives "none", with the compressor off in all weather.
   - 4550 W for 1550 gives -9.6 °C.
2. **The first line doesn't say that the pump stops in mild weather.** With an indoor coil of 250 W/K
   and 800 m³/h, it reads "Balance point: -6.2 °C. Below it the pump falls short". But the compressor
   is off from -0.7 °C up, and 6,100 of the 6,860 hours with demand need backup. Only the tables show
   that. Nor does it mention a lockout: with `lockout_c` 2, it still gives -8.0 °C and no more.
   Should it?
3. **A balance point is given as known, though a colder unsolved range holds the true one.** Set
   `heat_loss_w_k` to 100, the hours to one row at 0 °C, and the envelope (evaporating, lowest and
   highest condensing) to (-25, 20, 40), (-20, 33, 50), (-10, 33, 60) and (15, 33, 60). The answer is
   -20.0 °C. Without the map's rows at -25 °C, it's "-13.3 °C. Below it the compressor is off", and
   -20.0 to -15.1 is listed as unsolved. NOTES.md allows this, but it sits badly with its rule 6.
   Should it say "or colder"?
4. **Hours are believed, however few or odd.** Hours in °F give a demand of 1,114.5 kWh for 21,745.0.
   A file that's cut off at `0,13` gives a season of 1,383 hours. One hour at -99.9, a common mark for
   a missing reading, takes the peak backup load from 10.50 to 29.23 kW. And of two `--hours`
   options, the first is dropped without a word.
5. **`--band` gives some bands two lines,** where the ticket asks for one. A year with `--band 5` has
   two each for "-10 to -5" and "15 to 20". This is the open question in NOTES.md.
6. **Some exported hours are refused,** with exit code 2. `0.1666667`, for ten minutes, is refused as
   NOTES.md says. So are `1e3` and `1.35E+03`, as "must be a number with at most 6 decimal places",
   which they are. `1.2e-1` is accepted, and the other columns take either kind of exponent.
