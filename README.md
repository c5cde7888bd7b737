# Flue creosote risk section

This command is for chimney sweeps and stove installers who need to show a customer where creosote
will form in a flue. Creosote forms where the flue's inner wall is colder than the dew point of the
gas, and we call such a wall wet.

You describe the flue and the fire. The command splits the flue into cells of equal height, cools
the gas from one to the next, and prints where the wall first gets wet. It also saves an SVG picture
for the customer, in which the flue is shaded by its wall's temperature and the wet bands are
marked.

## Running it
Build it, and then run it on an 8 m clay flue with no insulation:

    stet build
    tmp/main --height 8 --diameter 150 --liner clay --insulation 0 --outside 0 --gas 200 --moisture 20

That saves flue.svg, replacing any that's there, and prints:

    Flue: 8 m high, 150 mm bore, clay liner in brick, no insulation
    Fire: 2 kg of wood an hour at 20% moisture, 0.0 °C outside
    Gas: 200.0 °C at the stove, 49.9 °C at the top
    Coldest wall: 14.3 °C
    Dew point: 43.5 °C
    Condensation onset: 1.6 m (cell 17 of 80)
    Wet band: 1.6 m to 8 m

With `--insulation 50` the flue is dry, and the answer ends with `Condensation onset: none`.

| Option | Meaning |
|-|-|
| `--height` | Meters from the stove to the top, to the millimeter: above 0 and at most 100 |
| `--diameter` | Millimeters across the inside of the liner, which is the bore: at least 50 |
| `--liner` | `steel` (freestanding); `flexible`, `clay` or `pumice` (in 100 mm of brick); or `unlined` (100 mm of brick alone) |
| `--insulation` | Millimeters of mineral wool around the liner, or 0 |
| `--stretch` | A part of the flue with its own build and air (see below) |
| `--outside`, `--gas` | The outside air, and the gas as it leaves the stove, in °C to one decimal |
| `--moisture` | The water in the wood, in percent of its wet weight: at least 1 and below 100 |
| `--burn-rate` | Kilograms of wood an hour, 2 by default |
| `--cell` | The height of a cell in millimeters, 100 by default |
| `--scale` | The temperatures of the darkest blue and the darkest red (see below) |
| `-o`, `--out` | Where to save the picture, flue.svg by default |

The command exits with 0 whether the flue is wet or dry, with 2 for a bad option, and with 1 if it
can't save or print. A bad option prints no answer, and leaves any old picture alone.

## Before you trust an answer
**Check the units.** The limits refuse a bore in inches, a moisture given as a fraction and a height
in millimeters. Feet, °F and pounds can't be told from true values, and **°F and pounds can make a
wet flue look dry.** With `--liner pumice`, the flue above is wet from 4.9 m, but it prints "none"
with `--burn-rate 4.4`, which is the same fire in pounds. Many moisture meters show water over dry
weight, so their 25% is our 20%.

**The answer is an estimate for a steady fire.** It hasn't been compared with measured flues, and
"none" doesn't mean that a flue needs no sweeping:
- It holds only once the flue has warmed through. Until then, which can be hours after each
  lighting, more of the wall can be wet, even where we print "none".
- The stove is taken to draw 2.5 times the air that its fire uses. One that's turned down draws
  less, which raises the dew point, so its flue can be wet where we print "none".
- The dew point is that of the gas's water. Tar can settle on a dry wall too, and isn't marked.

Every picture ends with two lines that warn the customer of the first two.

## A flue in stretches
Without `--stretch`, the flue is all alike and all outdoors. For one that changes on the way up,
give `--stretch TOP,BORE,LINER,INSULATION,AIR` up to eight times, from the stove up. Here's the flue
from above in a house, with a stove pipe, a stack through the rooms and a cold loft:

    tmp/main --height 8 --diameter 150 --liner clay --insulation 0 --outside 0 --gas 200 --moisture 20 \
      --stretch 1.5,150,steel,0,20 --stretch 5.5,150,clay,0,18 --stretch 7,150,clay,0,5

Now it's wet only from 5.5 m. The answer and the picture also describe each stretch.
- A stretch runs from the one before it, or the stove, to TOP meters. Each TOP has to be above the
  one before, and below `--height`.
- TOP, BORE, LINER and INSULATION are written and limited like `--height`, `--diameter`, `--liner`
  and `--insulation`.
- AIR is the word `outside`, or an indoor temperature in °C, from `--outside` to 50.
- The rest of the flue is one more stretch. It stands outside, and is built as `--diameter`,
  `--liner` and `--insulation` say.

The gas cools by each stretch's own bore, layers and air. A flue can dry out above a wet stretch, so
there may be several bands. A cell is wet if any part of it is, so a band can reach up to a cell
past the wet wall at either end.

## Two pictures on one color scale
Each picture picks its own colors. To compare two, such as before and after relining, give both the
same `--moisture` and the same `--scale COLD,HOT`:

    tmp/main --height 8 --diameter 150 --liner clay --insulation 0 --outside 0 --gas 200 --moisture 20 \
      --scale 10,120 --out before.svg
    tmp/main --height 8 --diameter 150 --liner flexible --insulation 25 --outside 0 --gas 200 --moisture 20 \
      --scale 10,120 --out after.svg

Both keys then read "10.0 °C or colder", "43.5 °C" and "120.0 °C or hotter". The darkest blue is
COLD, the darkest red is HOT, and a wall beyond either takes that end's color. Only the colors and
the key change.

COLD and HOT are written and limited like `--outside`. The dew point has to be above COLD and below
HOT, or a wet wall would be red or a dry one blue. If it isn't, the message gives the dew point,
which depends only on the moisture.

## Where the picture goes
The picture is SVG, so `--out` refuses a name that ends in .png, .jpg, .jpeg, .gif, .bmp, .tif,
.tiff, .webp, .ppm or .pdf, in any mix of upper and lower case, and leaves a file of that name
alone. Only the end of the name as it's typed counts, so `flue.png.svg` is accepted, and so is a
link with another ending, wherever it leads.

`--out` can also name a pipe. If it names standard output, as `--out /dev/stdout` does, the words go
to standard error, so that they stay out of the picture. Closing that pipe early ends the command
with 141, as it does other tools.

## What's proved
`stet prove` proves these rules for every input. They're about the numbers that the program works
out, and not about how those are read, written out or drawn.

The flue and its cells:
- No answer is given for a bore, a moisture or a height outside the limits above, or for stretches
  whose count, tops, bores or air break theirs.
- The cells cover the height in whole millimeters, with no gap or overlap, and only the top one may
  be shorter than the cell height.
- Going up, the gas never gets warmer, and is never colder than the outside air. Each wall is
  between its gas and the outside air, and every temperature is finite.
- The coldest wall is that of the coldest cell, and is the same for any cell height.

Where it's wet:
- Condensation starts at the lowest wet cell, and there's no onset exactly when no cell is wet.
- Each band is a whole run of wet cells, and every wet cell is in one. The bands are in order and
  never overlap. A band's heights take in all of its cells and no part of any other.
- Without stretches, the wall never gets warmer going up, and a wet flue has one band, from the
  onset to the top.
- If a stretch is wet at its top, that spot is in a band, however thin the stretch or tall the cell.
  A cell that lies wholly in dry stretches is never in a band.

The colors:
- With the same `--scale` and moisture, a temperature gets the same color, whatever the other
  options. The walls, the bands and the key are all given that one scale, and it has no effect on
  the printed words.
- A wall beyond either end of the scale gets that end's color. Without `--scale`, no cell's wall is
  beyond them.
- The key's ends and middle stand for the scale's ends and the dew point.

The answer:
- The picture and the words come from the same cells, which are worked out for the flue, the fire
  and the cell height that were read.
- The words end with "none" if no cell is wet. Otherwise they end with the lowest wet cell's number
  and height, and then each band's heights. The picture's headline is worded from that same cell,
  and a dry flue's always ends with "in a steady fire, once the flue is warm".
- The words aren't printed until the picture is saved, and the save writes only the picture's own
  bytes, each in its place. A successful save to standard output has printed all of it.
- Nothing is saved under a name with one of the refused endings, though a link may lead to one.
- Accepted options get an answer, and the command doesn't crash, unless it can't save or print, it
  runs out of memory, or the check below fails.

## What's checked at run time
The prover can't see inside the math library's `exp`, `ln`, `log10` and `pow`. So src/curves.stet
checks on every call that the answer is in a plain range, and stops the program if it isn't. The
temperatures' bounds rest on that check. It's proved that the arguments stay in fixed ranges, and
tested in steps of 1% across them that the check passes.

## What's only tested
`stet test --scripts` tries these on examples and on generated flues.

**The physics is only tested.** The proofs bound the temperatures, but gas that never cooled would
meet them. The dew point and each liner's heat loss are compared with steam tables and calculations
by hand. All that the command prints is compared with a plain model, src/model.tests, which has its
own copy of the same formulas, so it catches a slip but not a bad choice. Tests also show that a
stretch is coldest at its top, and that the bands take in all of the wet wall that 1 mm cells find.

**Reading the options is only tested.** Tests show that values within the limits and other names for
`--out` are accepted, that temperatures, each `--stretch` and the ends of `--scale` are used as you
typed them, and that a bad option gets its message and exit code.

**The lines before the onset are only tested,** including that no two flues or fires print the same.

**The drawing is only tested.** Tests read the picture back, and check that:
- The shading, the bands, the axes, the chart's lines and each stretch's layers, air and label agree
  with the cells. A thin band can be seen, and the wall's line is below the dew point just where the
  bands are.
- Each temperature gets the right color, so that a wet wall is blue and a dry one isn't.
- Each number on the key is the temperature of the color that it marks, and its ends say "or colder"
  and "or hotter" just when there's a `--scale`, which changes no other part of the picture.
- The shading is unbroken at zooms from 10% to 500%, going by the shapes and not a browser's pixels.
- Every picture has its warning, and no two labels meet or leave the page, going by an estimate of
  how wide the letters are.

**The rest of saving is only tested.** Tests show that all of the picture reaches a file or a pipe,
that the words stay out of it, and that a failed save or print exits with 1.

## Finding your way in the code
Start at src/main.stet, which reads the options. section.stet works out the cells, report.stet puts
them into words, and picture.stet draws them, with each part where layout.stet says. A module's
tests are beside it, in a .tests file of the same name. NOTES.md lists the rules that a change has
to keep.
