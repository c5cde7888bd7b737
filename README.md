# Flue creosote risk section

Shows a customer where creosote will form in a flue. It cools the gas up the flue cell by cell,
prints where the inner wall first falls below the gas's dew point, and saves an SVG section that's
shaded by wall temperature, with the wet bands marked.

## Running it
Build it with `stet build`, and then run:

    tmp/main --height 8 --diameter 150 --liner clay --insulation 0 --outside 0 --gas 200 --moisture 20

That saves flue.svg, replacing any that's there, and prints:

    Flue: 8 m high, 150 mm bore, clay liner in brick, no insulation
    Gas: 200.0 °C at the stove, 49.9 °C at the top
    Coldest wall: 14.3 °C
    Dew point: 43.5 °C
    Condensation onset: 1.6 m (cell 17 of 80)
    Wet band: 1.6 m to 8 m

With `--insulation 50` instead, it ends with `Condensation onset: none`.

| Option | Meaning |
|-|-|
| `--height` | Meters from the stove to the top, to the millimeter |
| `--diameter` | Millimeters across the inside of the liner |
| `--liner` | `steel` (freestanding); `flexible`, `clay` or `pumice` (in 100 mm of brick); or `unlined` (100 mm of brick alone) |
| `--insulation` | Millimeters of mineral wool around the liner, or 0 |
| `--outside`, `--gas` | The outside air, and the gas as it leaves the stove, in °C to one decimal |
| `--moisture` | The water in the wood, in percent of its wet weight |
| `--burn-rate` | Kilograms of wood an hour, 2 by default |
| `--cell` | The height of a cell in millimeters, 100 by default |
| `-o`, `--out` | Where to save the picture, flue.svg by default |

It exits with 0 whether the flue is wet or dry, with 2 for a bad option, and with 1 if it can't save
or print.

The answer is an estimate for a steady fire, in a flue that stands wholly in the outside air. It
hasn't been compared with measured flues, and "none" doesn't mean that a flue needs no sweeping.

## What's proved
These hold for every section that the program works out:
- Condensation starts at the lowest cell whose wall is below the dew point, and there's no onset
  exactly when no cell is.
- Going up from the stove, the gas never gets warmer, and is never colder than the outside air.
  Each wall is between its gas and the outside air.
- The cells cover the height in whole millimeters, with no gap or overlap, and only the top one may
  be shorter than the cell height.
- The bands are maximal runs of cells below the dew point, sorted and disjoint, and every such cell
  is in one.

The proofs of the temperatures rely on checks at run time: that the share of heat that the gas keeps
and the share that the wall has are each from 0 to 1, and that the temperatures going into each step
are in order and within ±10¹⁸ °C, which is more than an option can hold.

## What's only tested
- The physics. The dew point and the heat loss are compared with steam tables and calculations by
  hand, and the cells' temperatures with one exponential curve.
- That larger cells never hide a wet wall that 1 mm cells find.
- Reading the options, and that the printed words and the picture agree with the cells and bands.
