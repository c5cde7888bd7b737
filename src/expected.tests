// Works out what a picture should show from the cells alone, and not by the code that draws it.
import ./cells { Span }
import ./palette { Scale }
import ./section { Section }

// Returns the heights that each run of wet cells is between, without looking at the bands.
pub fn wet_spans(section: Section) -> List<Span> {
  section.cells
    .chunks_by(cell => cell.wall < section.dew_point)
    .filter(run => run[0].wall < section.dew_point)
    .map(run => Span { bottom: run[0].span.bottom, top: run[run.size - 1].span.top })
}

// Returns the scale that a flue is shaded by without --scale.
pub fn own_scale(section: Section) -> Scale {
  walls = section.cells.map(cell => cell.wall).sorted()
  Scale.spanning(walls[0], section.dew_point, walls[walls.size - 1])
}

pub fn in_meters(millimeters: Int) -> Text { "{F64(millimeters) / 1000.0} m" }
