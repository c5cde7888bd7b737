# Reviews

## 2027-01-07, of d04f8cd
**No bug was found.**

### What was tried
- All 24 given cases, on the built program. In the ticket's cases 1 and 2, the stove pipe has the
  same colors.
- 4,000 random flues, each with and without `--scale`, against a separate model with the same
  formulas. They ran from 1 mm to 100 m, with up to eight `--stretch`es, some 1 mm thick or ending
  on or beside a cell's edge. The onset, bands, coldest wall, shading, key and wall's line all
  agreed, and `--scale` changed only the colors and the key. The slowest run took 40 ms.
- 600 more, some with the largest numbers allowed. Without `--scale`, the words and the picture were
  byte for byte those from before the ticket. As Chromium lays them out, with and without a scale,
  no labels met or left the page. Six other pictures were checked by eye.
- Odd values of `--scale` and `--stretch`: empty parts, spaces, signs, exponents, equal ends, and
  ends a tenth of a degree from the dew point.
- Saving through good, dangling and looping links, to a folder, to named and slow pipes, and to
  standard output while appending. Also 20 saves at once, and a save cut short, which kept the old
  file.

### For the owner to decide
These are known gaps and not bugs, but each could hurt a user. The worst is first. Each adds its
options to README.md's first example, which is wet from 1.6 m.
1. **Temperatures in °F turn a wet flue into "none".** `--outside 32 --gas 392` is the same fire in
   °F, and prints `Condensation onset: none`. The only sign is the °C in the answer. Should an
   outside temperature that's unlikely for a heating day get a warning?
2. **A stove that's turned down can be wet where we print "none".** `--insulation 25` prints "none",
   with a coldest wall of 57.4 °C. With 1.5 times the fire's air in place of 2.5, the same formulas
   give a wall of 36.9 °C and a dew point of 51.8 °C. No option can say so, and `--burn-rate 1.5`,
   which gives about as much gas, still prints "none". README.md warns of this and of tar, but the
   customer's picture just says "No condensation". Should the picture carry the warning?
3. **The key doesn't show that a wall is beyond its ends.** With `--scale 30,60`, the top wall is
   14.3 °C, but has the color that the key marks as 30.0 °C. The ticket asks for this, but a customer
   who reads the key takes the wall for 16 °C warmer than it is. Should such an end read "or colder"?
4. **A scale that leaves out the dew point is refused,** which the ticket doesn't list (the open
   question in NOTES.md). So `--scale 10,45` works at 20% moisture and exits with 2 at 30%. The
   message gives the reason, and no wrong picture is made.

## 2027-01-07, of d8703dc
A second look at the same code, where the review above didn't go. **No bug was found.**

### What was tried
- 1,500 random houses, changing one thing at a time, so that no copy of the formulas was the judge.
  Hotter gas, a bigger fire, more insulation and a warmer room never made a flue wetter. Colder air
  and wetter wood never made one drier. Cutting a stretch in two changed no band, top gas or coldest
  wall, and 1 mm cells found no wet wall outside the bands. A wider bore can go either way, since
  the gas then also gives up its heat more slowly.
- All 990 moistures, against a separate reckoning with Buck's equation. The printed dew point was
  within 0.2 °C. Those and 990 burn rates were written as typed, in the words and the picture.
- The pixels of 90 pictures in Chromium, at 100%, 150% and 200%. All 166 bands could be seen, some
  from stretches 1 mm thick, and no wet wall had a dry color. Four more were checked by eye.
- Odd text for the plain options, such as decimal commas, units, leading zeros, `-0`, `nan` and the
  largest integers, and options given twice. Each was refused or read rightly, and the last of two
  is used.
- Odd names for `--out`: empty, `-`, like an option, 255 bytes long, and not UTF-8. Also a terminal,
  closed standard streams, a hard link, and a log that's open for appending on descriptor 2 or 3,
  which kept its old lines.

### For the owner to decide
These are gaps and not bugs, and the four above still stand. The worst is first. Each adds its
options to README.md's first example, which is wet from 1.6 m.
1. **A flue that we call dry can be wet for hours after each lighting.** `--insulation 50`, which is
   README.md's dry example, prints "none", with a coldest wall of 82.3 °C. But its clay has to warm
   up first. A simulation with the same coefficients, and clay that holds 1.8 MJ per m³ and degree,
   settles within a degree of that. From 0 °C, though, it's wet above about 2.4 m after an hour, and
   its top is wet for about three hours, or two from 15 °C. That's much of an evening's fire.
   README.md says only "a steady fire", and the picture says "the wall stays at or above the dew
   point". Should both say that this holds only once the flue has warmed through?
2. **A burn rate in pounds turns a wet flue into "none",** as °F does above. `--liner pumice` is wet
   from 4.9 m, but with `--burn-rate 4.4`, the same fire in pounds, it prints "none". The only sign
   is the "kg" in the answer. Heights in feet, insulation in inches and a meter's dry-weight
   moisture all err toward wet. Should README.md name pounds among the slips?
3. **`--out flue.png` saves SVG under that name,** and exits with 0, as does `flue.ppm`. `--help`
   says that it's SVG, but a viewer that goes by the name won't open it. Should those be refused?
4. **At some zooms, a white line one pixel thick crosses the shading.** Chromium shows one at 125%
   with `--height 10.1`, and they're common there with `--cell 1`. None was seen at 100% or 200%.
   The stripes meet exactly in the file, and the deposits and labels are whole, so it's only a
   blemish.
