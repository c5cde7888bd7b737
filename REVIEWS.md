# Reviews

## 2027-01-07, of d04f8cd
**No bug was found.**

### What was tried
- All 24 given cases, on the built program. In the ticket's cases 1 and 2, the stove pipe has the
  same colors.
- 4,000 random flues, each with and without `--scale`, against a separate model with the same
  formulas. They ran from 1 mm to 100 m, with up to eight `--stretch`es, some 1 mm thick or ending
  on or beside a cell's edge. The onset, bands, coldest wall, shading, key and wall's line all
  agreed, and `--scale` changed only the colors and the key. The slowest run took 40 ms.
- 600 more, some with the largest numbers allowed. Without `--scale`, the words and the picture were
  byte for byte those from before the ticket. As Chromium lays them out, with and without a scale,
  no labels met or left the page. Six other pictures were checked by eye.
- Odd values of `--scale` and `--stretch`: empty parts, spaces, signs, exponents, equal ends, and
  ends a tenth of a degree from the dew point.
- Saving through good, dangling and looping links, to a folder, to named and slow pipes, and to
  standard output while appending. Also 20 saves at once, and a save cut short, which kept the old
  file.

### For the owner to decide
These are known gaps and not bugs, but each could hurt a user. The worst is first. Each adds its
options to README.md's first example, which is wet from 1.6 m.
1. **Temperatures in °F turn a wet flue into "none".** `--outside 32 --gas 392` is the same fire in
   °F, and prints `Condensation onset: none`. The only sign is the °C in the answer. Should an
   outside temperature that's unlikely for a heating day get a warning?
2. **A stove that's turned down can be wet where we print "none".** `--insulation 25` prints "none",
   with a coldest wall of 57.4 °C. With 1.5 times the fire's air in place of 2.5, the same formulas
   give a wall of 36.9 °C and a dew point of 51.8 °C. No option can say so, and `--burn-rate 1.5`,
   which gives about as much gas, still prints "none". README.md warns of this and of tar, but the
   customer's picture just says "No condensation". Should the picture carry the warning?
3. **The key doesn't show that a wall is beyond its ends.** With `--scale 30,60`, the top wall is
   14.3 °C, but has the color that the key marks as 30.0 °C. The ticket asks for this, but a customer
   who reads the key takes the wall for 16 °C warmer than it is. Should such an end read "or colder"?
4. **A scale that leaves out the dew point is refused,** which the ticket doesn't list (the open
   question in NOTES.md). So `--scale 10,45` works at 20% moisture and exits with 2 at 30%. The
   message gives the reason, and no wrong picture is made.
