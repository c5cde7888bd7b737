# Notes

## Open questions about the spec
- **How hard is the stove burning?** The spec's inputs don't give the flow of gas, which decides how
  fast it cools. We assume 2 kg of wood an hour, and `--burn-rate` changes that.
- **Can there be more than one band?** The spec speaks of bands, but gives one liner, one insulation
  and one outside temperature. The wall then only gets colder going up, so there is at most one
  band, and it reaches the top. All of the flue is taken to stand in the outside air.
- **Which kind of moisture?** We take the water's share of the wet log's weight. Many meters show
  water over dry weight instead: their 25% is our 20%.

## Rules that must always hold
1. Condensation starts at the lowest cell whose wall is below the dew point, and I'm told "none"
   only when no cell is.
2. Going up, the gas never gets warmer, and is never colder than the outside air.
3. The cells cover my flue's height in whole millimeters, with no gap or overlap, and only the top
   one may be shorter.
4. Each marked band is a whole run of cells below the dew point, and every such cell is in one. The
   bands are in order and never overlap.
5. My customer is never shown a dry wall where it's wet: the picture and the printed answer agree
   with the cells.
