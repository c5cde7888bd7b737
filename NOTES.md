# Notes

## Open questions about the spec
- **Can there be more than one band?** The spec speaks of bands, but gives one liner, one insulation
  and one outside temperature. The wall then only gets colder going up, so there is at most one
  band, and it reaches the top. All of the flue is taken to stand in the outside air.
- **Which kind of moisture?** We take the water's share of the wet log's weight. Many meters show
  water over dry weight instead: their 25% is our 20%.
- **Which dew point?** We take that of the gas's water, since the spec ties it to the fuel's
  moisture. Tar can also settle on a wall that's warmer than that, and isn't marked.
- **How much air does the stove get?** We assume 2.5 times what the fire uses, with no option to
  change it. A stove that's turned down to 1.5 times has a dew point 8 °C higher, so it can be wet
  where we print "none".

## Rules that must always hold
1. Condensation starts at the lowest cell whose wall is below the dew point, and I'm told "none"
   only when no cell is.
2. Going up, the gas never gets warmer, and is never colder than the outside air.
3. The cells cover my flue's height in whole millimeters, with no gap or overlap, and only the top
   one may be shorter.
4. Each marked band is a whole run of cells below the dew point, and every such cell is in one. The
   bands are in order and never overlap.
5. My customer is never shown a dry wall where it's wet: the picture and the printed answer agree
   with the cells.
6. I get no answer for a bore under 50 mm, a moisture under 1% or of 100% and over, or a height over
   100 m or of 0 and under.
7. Each number on the color key is the temperature of the color that it marks.

## Other rules that a user would notice
- A cell's temperatures are those at its top, where it's coldest, and the onset is the height of its
  bottom. So the onset is up to one cell below the exact crossing, and never above it.
- A wall exactly at the dew point is dry. The comparison comes before any rounding for print.
- The dew point is the same all the way up, and is for sea level.
- These are refused too: gas colder than the outside air, a temperature below absolute zero, a cell
  or burn rate of 0 or less, and negative insulation.
- The bore, the insulation, the cell, the temperatures and the burn rate have no upper limit.
- The second printed line gives the fire, even when the burn rate is the default. Its rate and
  moisture have no trailing zeros.
- An unlined flue's insulation goes around the outside of its brick.
- The dew point always has the same pale color, with blue below it and orange to red above. The ends
  of the scale depend on the flue, so each picture has its own key.
- The key's ends are the coldest and the hottest wall, or 20 °C from the dew point if that's further.
  The dew point is always in its middle, so its two halves can cover different ranges.
- With more than 500 cells, the chart joins them into steps up to two pixels tall. Each shows its
  coldest wall, and the line still crosses the dew point at the onset.
- No labels meet or leave the page. So the chart writes 200,000° as 2e5°, and a heading with very
  long numbers gets smaller type.
- The picture is saved before anything is printed, so a failed save prints no answer.
