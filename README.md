# Flue creosote risk section

Shows a customer where creosote will form in a flue. It cools the gas up the flue cell by cell,
prints where the inner wall first falls below the gas's dew point, and saves an SVG section that's
shaded by wall temperature, with the wet bands marked. Its color key gives the temperatures of the
cold end, the dew point and the hot end.

## Running it
Build it with `stet build`, and then run:

    tmp/main --height 8 --diameter 150 --liner clay --insulation 0 --outside 0 --gas 200 --moisture 20

That saves flue.svg, replacing any that's there, and prints:

    Flue: 8 m high, 150 mm bore, clay liner in brick, no insulation
    Fire: 2 kg of wood an hour at 20% moisture, 0.0 °C outside
    Gas: 200.0 °C at the stove, 49.9 °C at the top
    Coldest wall: 14.3 °C
    Dew point: 43.5 °C
    Condensation onset: 1.6 m (cell 17 of 80)
    Wet band: 1.6 m to 8 m

With `--insulation 50` instead, it ends with `Condensation onset: none`, and the picture's headline
is "No condensation in a steady fire, once the flue is warm".

| Option | Meaning |
|-|-|
| `--height` | Meters from the stove to the top, to the millimeter: above 0 and at most 100 |
| `--diameter` | Millimeters across the inside of the liner: at least 50 |
| `--liner` | `steel` (freestanding); `flexible`, `clay` or `pumice` (in 100 mm of brick); or `unlined` (100 mm of brick alone) |
| `--insulation` | Millimeters of mineral wool around the liner, or 0 |
| `--stretch` | A part of the flue with its own build and air, given up to eight times (see below) |
| `--outside`, `--gas` | The outside air, and the gas as it leaves the stove, in °C to one decimal |
| `--moisture` | The water in the wood, in percent of its wet weight: at least 1 and below 100 |
| `--burn-rate` | Kilograms of wood an hour, 2 by default |
| `--cell` | The height of a cell in millimeters, 100 by default |
| `--scale` | `COLD,HOT`: the temperatures of the darkest blue and the darkest red, so that two pictures can be compared (see below) |
| `-o`, `--out` | Where to save the picture, as SVG: flue.svg by default |

The limits refuse a bore in inches, a moisture given as a fraction and a height in millimeters.
Other slips, such as feet or °F, can't be told from true values, so check the units in the answer.
Many moisture meters show water over dry weight: their 25% is our 20%.

The picture is SVG, so `--out` refuses a name that ends in .png, .jpg, .jpeg, .gif, .bmp, .tif,
.tiff, .webp, .ppm or .pdf, in any mix of upper and lower case, and leaves a file of that name
alone. Only the end of the name as it's typed counts, so `flue.png.svg` is accepted, and so is a
link with another ending, wherever it leads.

`--out` can also name a pipe. If it names standard output, as `--out /dev/stdout` does, the words go
to standard error, so that they stay out of the picture. Closing that pipe early ends the command
with 141, as it does other tools.

It exits with 0 whether the flue is wet or dry, with 2 for a bad option, and with 1 if it can't
save or print. A bad option prints no answer, and leaves any old picture alone.

The answer is an estimate for a steady fire. It hasn't been compared with measured flues, and "none"
doesn't mean that a flue needs no sweeping:
- It holds only once the flue has warmed through. Until then, which can be hours after each
  lighting, more of the wall can be wet, even where we print "none".
- The stove is taken to draw 2.5 times the air that its fire uses. One that's turned down draws
  less, which raises the dew point, so its flue can be wet where we print "none".
- The dew point is that of the gas's water. Tar can settle on a dry wall too, and isn't marked.

So that the customer knows too, every picture ends with these two lines:

    This shows a steady fire in a flue that has warmed through. Every flue needs sweeping.
    More of the flue can be wet for hours after lighting, or when the stove is turned down.

## A flue in stretches
Without `--stretch`, the flue is all alike and all outdoors. For one that changes on the way up,
give `--stretch TOP,BORE,LINER,INSULATION,AIR` up to eight times, from the stove up:
- A stretch runs from the one before it, or the stove, to TOP meters. Each TOP has to be above the
  one before, and below `--height`.
- TOP, BORE, LINER and INSULATION are written and limited like `--height`, `--diameter`, `--liner`
  and `--insulation`.
- AIR is the word `outside`, or an indoor temperature in °C, from `--outside` to 50.
- The rest of the flue is one more stretch. It stands outside, and is built as `--diameter`,
  `--liner` and `--insulation` say.

Here's the flue from above in a house, with a stove pipe, a stack through the rooms and a cold loft:

    tmp/main --height 8 --diameter 150 --liner clay --insulation 0 --outside 0 --gas 200 --moisture 20 \
      --stretch 1.5,150,steel,0,20 --stretch 5.5,150,clay,0,18 --stretch 7,150,clay,0,5

Now it's wet only from 5.5 m:

    Flue: 8 m high, in 4 stretches
    Fire: 2 kg of wood an hour at 20% moisture, 0.0 °C outside
    Stretch 1: 0 m to 1.5 m, 150 mm bore, freestanding steel, no insulation, indoors at 20.0 °C, coldest wall 66.8 °C
    Stretch 2: 1.5 m to 5.5 m, 150 mm bore, clay liner in brick, no insulation, indoors at 18.0 °C, coldest wall 44.3 °C
    Stretch 3: 5.5 m to 7 m, 150 mm bore, clay liner in brick, no insulation, indoors at 5.0 °C, coldest wall 29.3 °C
    Stretch 4: 7 m to 8 m, 150 mm bore, clay liner in brick, no insulation, outside, coldest wall 18.1 °C
    Gas: 200.0 °C at the stove, 63.0 °C at the top
    Coldest wall: 18.1 °C
    Dew point: 43.5 °C
    Condensation onset: 5.5 m (cell 56 of 80)
    Wet band: 5.5 m to 8 m

The gas cools by each stretch's own bore, layers and air. Indoor air is still, so it takes less
heat, and it never warms the gas. A flue can dry out above a wet stretch, so there may be several
bands. A cell is wet if any part of it is, so a band can reach up to a cell past the wet wall at
either end. The picture shows each stretch's layers and air, with a label on its left.

## Two pictures on one color scale
Each picture picks its own colors, unless you give `--scale COLD,HOT`. With the same `--scale` and
`--moisture`, walls of the same temperature get the same color in any two flues. Here's the house
from above, before and after relining:

    tmp/main --height 8 --diameter 150 --liner clay --insulation 0 --outside 0 --gas 200 --moisture 20 \
      --stretch 1.5,150,steel,0,20 --stretch 5.5,150,clay,0,18 --stretch 7,150,clay,0,5 \
      --scale 10,120 --out before.svg
    tmp/main --height 8 --diameter 150 --liner flexible --insulation 25 --outside 0 --gas 200 --moisture 20 \
      --stretch 1.5,150,steel,0,20 --stretch 5.5,150,flexible,25,18 --stretch 7,150,flexible,25,5 \
      --scale 10,120 --out after.svg

The first is wet from 5.5 m, and the second is dry. Both keys read "10.0 °C or colder", "43.5 °C"
and "120.0 °C or hotter", and the stove pipe, whose wall starts at 78.8 °C, has the same colors in
both. Without `--scale`, it's darkest red before and only orange after, as if relining had cooled
it.
- COLD and HOT are each written and limited like `--outside`, and COLD has to be below HOT.
- The darkest blue is COLD and the darkest red is HOT. A wall beyond either takes that end's color.
  The key says "or colder" and "or hotter" even if no wall is, so that two keys always match.
- The dew point stays pale and in the middle of the key, so it has to be between COLD and HOT. A
  scale that leaves it out is refused, since it would paint a wet wall red or a dry one blue. The
  message gives the dew point, which depends only on the moisture.
- Only the colors and the key change. The printed words, the bands' heights, and the chart's lines
  and axes stay as they are.

## What's proved
These rules are proved of the numbers that the program works out. Whether the temperatures are true
to life, and how the numbers are read, written out and drawn, are only tested (see below).

The flue and its cells:
- No answer is given for a bore, a moisture or a height outside the limits above, or for stretches
  whose count, tops, bores or air break theirs. That values within the limits are accepted is only
  tested.
- The cells cover the height in whole millimeters, with no gap or overlap, and only the top one may
  be shorter than the cell height.
- Going up from the stove, the gas never gets warmer, and is never colder than the outside air.
  Each wall is between its gas and the outside air. The dew point and every temperature are finite.
- Without stretches, the wall never gets warmer going up.
- The coldest wall is that of the coldest cell, and is the same for any cell height.

Where it's wet, which is wherever a cell's wall is below the dew point:
- Condensation starts at the lowest wet cell, and there's no onset exactly when no cell is wet.
- Each band is a whole run of wet cells, and every wet cell is in one. The bands are in order and
  never overlap. A band's heights take in all of its cells and no part of any other.
- Without stretches, a wet flue has one band, from the onset to the top.
- If a stretch is wet at its top, that spot is in a band, however thin the stretch or tall the cell.
  A cell that lies wholly in dry stretches is never in a band. That the bands take in all the rest
  of the wet wall is only tested.

The colors:
- With the same `--scale` and moisture, a temperature gets the same color, whatever the other
  options. The walls, the deposits and the key are all given that one scale, and it has no effect on
  the printed words.
- A wall beyond either end of the scale gets that end's color. Without `--scale`, no cell's wall is
  beyond them.
- The key's three temperatures are the scale's cold end, the dew point and its hot end.
- Which color a temperature gets is only tested, including that a wet wall is blue and a dry one
  isn't. So is that the scale's ends are the COLD and HOT that you typed.

The answer:
- The picture and the words come from the same cells, which are worked out for the flue, the fire
  and the cell height that were given. That each `--stretch` is used as you typed it is only tested.
- The words end with "none" if no cell is wet. Otherwise they end with the lowest wet cell's number
  and height, and then each band's heights, lowest first. The picture's headline is worded from that
  same cell. The lines before the onset are only tested.
- A dry flue's headline always ends with "in a steady fire, once the flue is warm".
- The words aren't printed until the picture is saved, and the save writes only the picture's own
  bytes, each in its place. A successful save to standard output has printed all of it. That a file
  or another pipe gets all of it is only tested.
- Nothing is saved under a name with one of the refused endings, though a link may lead to one. That
  other names are accepted is only tested.
- Accepted options get an answer, and the command doesn't crash, unless it can't save or print, it
  runs out of memory, or the check below fails.

## What's checked at run time
The prover can't see inside the math library's `exp`, `ln`, `log10` and `pow`. So src/curves.stet
checks on every call that the answer is in a plain range, such as 0 to 1 for the share of heat that
the gas keeps, and stops the program if it isn't. The temperatures' bounds rest on that check. It's
proved that the arguments stay in fixed ranges, and tested in steps of 1% across those ranges that
the check passes.

## What's only tested
- The physics: the proofs bound the temperatures, but don't say that they're right, or that the gas
  cools exponentially. Gas that never cooled would meet them. The dew point and each liner's heat
  loss are compared with steam tables and calculations by hand. All that the command prints is
  compared with a plain model (src/model.tests), for generated houses with and without stretches.
  The model has its own copy of the same formulas and constants, so it catches a slip, but not a bad
  choice.
- That the words give the flue and the fire, so that no two of them print the same, and each
  stretch's line.
- That a stretch is coldest at its top, and that a cell's wall is the coldest that 1 mm cells find
  in it, so that larger cells hide no wet wall.
- Reading the options, the message and exit code for a bad one, and turning a temperature that was
  given into a float.
- That the picture agrees with the cells. Tests read it back, and compare the shading, the bands'
  marks and labels, the labels of both axes, the curves, the dew point's line and the color key.
  They also compare each stretch's layers, air and label, and check that a thin band can be seen.
- That the shading is unbroken, at zooms from 10% to 500%. That test goes by where the shapes are,
  and not by a browser's pixels.
- That `--scale` changes only the colors and the key. Tests compare the rest of the picture, byte
  for byte, with one that's drawn without it.
- That each number on the key is the temperature of the color that it marks, and that its ends say
  "or colder" and "or hotter" just when there's a `--scale`.
- That the wall's line is below the dew point just where the bands are, and reaches the coldest
  wall.
- That every picture has the two lines of warning, in type no smaller than the key's.
- That no two labels meet or leave the page. That test estimates how wide the letters are.
- That the whole picture reaches the file or pipe that was named, that the words stay out of it, and
  the exit codes for a failed save and a failed print.
