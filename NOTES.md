# Notes

## Rules that must always hold
1. Condensation starts at the lowest cell whose wall is below the dew point, and I'm told "none"
   only when no cell is. A cell is wet if any part of it is, so no cell height hides a wet stretch
   or changes the coldest wall.
2. Going up, the gas never gets warmer, and is never colder than the outside air, whatever the
   stretches.
3. The cells cover my flue's height in whole millimeters, with no gap or overlap, and only the top
   one may be shorter.
4. Each marked band is a whole run of cells below the dew point, and every such cell is in one. The
   bands are in order and never overlap. Without `--stretch`, the wall only gets colder going up, so
   a wet flue has one band, which reaches the top.
5. My customer is never shown a dry wall where it's wet: the picture and the printed answer agree
   with the cells.
6. I get no answer for:
   - a bore under 50 mm, a moisture under 1% or of 100% and over, or a height over 100 m or of 0 and
     under
   - more than eight `--stretch`es, tops that don't rise or that reach `--height`, or indoor air
     that's colder than the outside or above 50 °C
   - a `--scale` that isn't two valid temperatures, whose COLD isn't below its HOT, or that doesn't
     have the dew point between its ends, before that's rounded for print
7. Each number on the color key is the temperature of the color that it marks, and no wall is
   outside what the key says. The dew point is always in its middle, in the same pale color, with
   blue below it and orange to red above, so the two halves can cover different ranges.
   - Without `--scale`, its ends are the coldest and the hottest wall, or 20 °C from the dew point
     if that's further.
   - With `--scale`, its ends are COLD and HOT, however near the dew point. They always add "or
     colder" and "or hotter", and a wall beyond either takes that end's color. With the same
     `--scale` and moisture, walls of the same temperature get the same color in any two flues, and
     `--scale` changes nothing but the colors and the key.
8. Every picture tells my customer what fire it's for, and that the flue can be wetter, in type no
   smaller than the key's. No labels meet or leave the page.
9. A name that ends in .png, .jpg, .jpeg, .gif, .bmp, .tif, .tiff, .webp, .ppm or .pdf, in any mix
   of upper and lower case, is never written to.

## Other rules that a user would notice
The calculation:
- A cell's gas is that at its top, and its wall is the coldest anywhere in it. A stretch that only
  touches its edge has no part in it. The onset is the height of a cell's bottom, so it's never
  above the exact crossing.
- A wall exactly at the dew point is dry. The comparison comes before any rounding for print.
- The dew point is the same all the way up, and is for sea level.
- Gas enters each stretch as it left the last. Where the air is at least as warm as the gas, the gas
  keeps its temperature, and the wall matches it.
- The outer face loses 8 W per m² and degree indoors, and 23 outside.
- A stretch's coldest wall is its own, whatever the cells.
- An unlined flue's insulation goes around the outside of its brick.

The options and the words:
- These are refused too: gas colder than the outside air, a temperature below absolute zero, a cell
  or burn rate of 0 or less, and negative insulation.
- The bore, the insulation, the cell, the temperatures and the burn rate have no upper limit. A
  temperature above 1e14 °C can be printed with other last digits than were typed.
- A refused `--stretch` is named by its number, counted from the stove.
- The burn rate and the moisture are printed with no trailing zeros.

The picture:
- With more than 500 cells, the chart joins them into steps up to two pixels tall, and each shows
  its coldest wall.
- With stretches, the page grows to the left for their labels, which give each one's bore, liner,
  insulation and air. The bore is drawn at one width. Indoor air is sand-colored, and the outside is
  pale blue.
- With stretches, a band's deposit is drawn at least 5 pixels tall. The lines at both its ends, and
  its label, give its true heights.
- Labels of stretches or bands that would meet are moved apart, and lead back to their places. The
  chart writes 200,000° as 2e5°, a heading with very long numbers gets smaller type, and a very long
  label on the key goes a line lower.
