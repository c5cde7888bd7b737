# Notes

## Rules that must always hold
1. Condensation starts at the lowest cell whose wall is below the dew point, and I'm told "none"
   only when no cell is.
2. Going up, the gas never gets warmer, and is never colder than the outside air, whatever the
   stretches.
3. The cells cover my flue's height in whole millimeters, with no gap or overlap, and only the top
   one may be shorter.
4. Each marked band is a whole run of cells below the dew point, and every such cell is in one. The
   bands are in order and never overlap.
5. My customer is never shown a dry wall where it's wet: the picture and the printed answer agree
   with the cells.
6. I get no answer for a bore under 50 mm, a moisture under 1% or of 100% and over, or a height over
   100 m or of 0 and under.
7. Each number on the color key is the temperature of the color that it marks. With `--scale`, its
   ends always add "or colder" and "or hotter", so that no wall is outside what the key says.
8. A cell is wet if any part of it is, so no cell height hides a wet stretch or changes the coldest
   wall.
9. Without `--stretch`, the wall only gets colder going up, and a wet flue has one band, which
   reaches the top.
10. I get no answer for more than eight `--stretch`es, for tops that don't rise or that reach
    `--height`, or for indoor air that's colder than the outside or above 50 °C.
11. With the same `--scale` and moisture, walls of the same temperature get the same color in any two
    flues.
12. `--scale` changes only the colors and the key. The printed words, the bands' heights, and the
    chart's lines and axes are as they'd be without it.
13. I get no answer for a `--scale` that isn't two valid temperatures, whose COLD isn't below its
    HOT, or that doesn't have the dew point between its ends.
14. Every picture tells my customer what fire it's for, and that the flue can be wetter, in type no
    smaller than the key's. No labels meet or leave the page.
15. A name that ends in .png, .jpg, .jpeg, .gif, .bmp, .tif, .tiff, .webp, .ppm or .pdf, in any mix
    of upper and lower case, is never written to.

## Other rules that a user would notice
- A cell's gas is that at its top, and its wall is the coldest anywhere in it. A stretch that only
  touches its edge has no part in it. The onset is the height of a cell's bottom, so it's up to one
  cell below the exact crossing, and never above it. A band can likewise end up to one cell late.
- Gas enters each stretch as it left the last, and cools by that stretch's own bore, layers and air.
  The outer face loses 8 W per m² and degree indoors, and 23 outside.
- Where the air is at least as warm as the gas, the gas keeps its temperature, and the wall matches
  it.
- A stretch's coldest wall is its own, whatever the cells.
- A wall exactly at the dew point is dry. The comparison comes before any rounding for print.
- The dew point is the same all the way up, and is for sea level.
- These are refused too: gas colder than the outside air, a temperature below absolute zero, a cell
  or burn rate of 0 or less, and negative insulation.
- The bore, the insulation, the cell, the temperatures and the burn rate have no upper limit.
- The second printed line gives the fire, even when the burn rate is the default. Its rate and
  moisture have no trailing zeros.
- An unlined flue's insulation goes around the outside of its brick.
- The dew point always has the same pale color, with blue below it and orange to red above. It's
  always in the key's middle, so the key's two halves can cover different ranges.
- Without `--scale`, the key's ends are the coldest and the hottest wall, or 20 °C from the dew point
  if that's further, so each picture has its own key.
- With `--scale`, the key's ends are COLD and HOT, however near the dew point, and a wall beyond
  either takes that end's color. They're compared with the dew point before it's rounded for print.
  Like any printed temperature, a HOT above 1e14 °C can differ in its last digits.
- The flue's shading is unbroken at any zoom.
- With more than 500 cells, the chart joins them into steps up to two pixels tall. Each shows its
  coldest wall, and the line is still below the dew point just where the bands are.
- With stretches, each is drawn with its own layers and labeled with its bore, liner, insulation and
  air, and indoors looks different from outside. The bore keeps one width. Every band is marked at
  both ends, is labeled with its heights, and is visible however thin.
- With stretches, the page grows to the left for their labels. Indoor air is sand-colored, and the
  outside is pale blue. Labels that would meet are moved apart, and lead back to their places.
- With stretches, a band's deposit is drawn at least 5 pixels tall. The lines at its ends, and its
  label, give its true heights.
- A refused `--stretch` is named by its number, counted from the stove.
- To keep the labels apart and on the page, the chart writes 200,000° as 2e5°, a heading with very
  long numbers gets smaller type, and a very long label on the key goes a line lower.
- The picture is saved before anything is printed, so a failed save prints no answer.
