// Bends one drawing into another.
import ../rules/easing { ramp }
import ./sketch { Sketch, Stroke }

// Each stroke sets off a little after the one before, so that a word unravels from one end.
pub fn morph(from: Sketch, to: Sketch, share: F64) -> Sketch {
  if from.strokes.is_empty() or to.strokes.is_empty() {
    return if share < 0.5 { from } else { to }
  }

  count = max(from.strokes.size, to.strokes.size)
  strokes = List.filled_by(count, index => {
    delay = 0.35 * F64(index) / F64(max(count - 1, 1))
    bend(
      from.strokes[index * from.strokes.size / count],
      to.strokes[index * to.strokes.size / count],
      ramp(share, delay, delay + 0.65),
    )
  })

  Sketch { strokes }
}

// The stroke with fewer points repeats some, which keeps its corners sharp.
fn bend(from: Stroke, to: Stroke, share: F64) -> Stroke {
  count = max(from.points.size, to.points.size)
  points = List.filled_by(count, index => {
    start = from.points[index * from.points.size / count]
    start.toward(to.points[index * to.points.size / count], share)
  })

  Stroke { points }
}
