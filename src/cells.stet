// Splits a flue's height into cells.

pub type Millimeters = Int where it >= 1, "has to be at least 1 mm"

// Two heights, in millimeters above the stove, such as the ends of a cell, a band or a stretch.
pub data Span { bottom: Int, top: Int }

// Says that the spans run from 0 to `height` with no gap or overlap, and that each is `cell_height`
// tall, apart from the top one, which may be shorter.
pub spec fn covers(spans: [Span], height: Int, cell_height: Int) -> Bool {
  spans.size >= 1
    and spans[0].bottom == 0
    and spans[spans.size - 1].top == height
    and (every span in spans {
      span.bottom >= 0 and 1 <= span.top - span.bottom <= cell_height
    })
    and every i in 1..spans.size {
      spans[i - 1].top == spans[i].bottom and spans[i - 1].top - spans[i - 1].bottom == cell_height
    }
}

// Says that each span is wholly above all of those before it.
pub spec fn are_stacked(spans: [Span]) -> Bool {
  every j in 0..spans.size {
    every i in 0..j { spans[i].top <= spans[j].bottom }
  }
}

// Returns the cells from the bottom up.
pub fn split(height: Millimeters, cell_height: Millimeters) -> List<Span> {
  claim covers(result, height, cell_height)
  claim are_stacked(result)

  List.filled_by(height.ceil_div(cell_height), i => {
    bottom = i * cell_height
    Span { bottom, top: bottom + min(cell_height, height - bottom) }
  })
}
