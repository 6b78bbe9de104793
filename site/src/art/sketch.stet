// A line drawing, as plain points. Letters and creatures are both sketches, which is what lets one
// bend into the other. Figures stand at (0, 0) and face right, and y grows downward.
import math { tau }
import ../rules/easing { ramp }
import ../rules/sheet { Point }

// A solid stroke is closed, and hides what's behind it.
pub data Stroke { points: List<Point>, is_solid: Bool = false }

pub data Sketch { strokes: List<Stroke> = [] }

pub type Spot = (F64, F64)

fn points_of(spots: [Spot]) -> List<Point> { spots.map(((x, y)) => Point(x, y)) }

pub fn Sketch.line(edit self, spots: [Spot]) { @strokes.push(Stroke { points: points_of(spots) }) }

pub fn Sketch.curve(edit self, spots: [Spot]) {
  @strokes.push(Stroke { points: smoothed(points_of(spots)) })
}

// A solid with straight sides.
pub fn Sketch.block(edit self, spots: [Spot]) {
  @strokes.push(Stroke { points: points_of(spots) + points_of(spots[..1]), is_solid: true })
}

// A solid with a smooth edge, whose one corner is its first spot.
pub fn Sketch.blob(edit self, spots: [Spot]) {
  points = smoothed(points_of(spots) + points_of(spots[..1]))
  @strokes.push(Stroke { points, is_solid: true })
}

pub fn Sketch.ring(edit self, center: Spot, radius: F64) { @puff(center, radius, radius, 0) }

// An oval with a scalloped edge, for wool, leaves and clouds.
pub fn Sketch.puff(edit self, center: Spot, across: F64, down: F64, scallops: Int) {
  steps = if scallops > 0 { scallops * 4 } else { (across * 2.0 + 6.0).to_int_clamped(6, 24) }
  points = List.filled_by(steps + 1, step => {
    angle = tau * F64(step) / F64(steps)
    swell = 1.0 + 0.17 * (angle * F64(scallops) / 2.0).sin().abs()
    Point(center.0 + across * swell * angle.cos(), center.1 + down * swell * angle.sin())
  })

  @strokes.push(Stroke { points, is_solid: true })
}

// Adds another sketch, which is turned clockwise about its origin and then put at a spot.
pub fn Sketch.add(edit self, part: Sketch, at: Spot = (0, 0), turn: F64 = 0.0) {
  (cos, sin) = (turn.cos(), turn.sin())
  placed = part.mapped(point => {
    Point(at.0 + point.x * cos - point.y * sin, at.1 + point.x * sin + point.y * cos)
  })

  @strokes.append(placed.strokes)
}

pub fn Sketch.scaled(self, across: F64, down: F64) -> Sketch {
  @mapped(point => Point(point.x * across, point.y * down))
}

pub fn Sketch.moved_to(self, place: Point) -> Sketch {
  @mapped(point => point.moved(place.x, place.y))
}

fn Sketch.mapped(self, change: fn(Point) -> Point) -> Sketch {
  Sketch {
    strokes: @strokes.map(stroke => Stroke {
      points: stroke.points.map(change),
      is_solid: stroke.is_solid,
    }),
  }
}

// A Catmull-Rom curve through the points.
fn smoothed(points: [Point]) -> List<Point> {
  last = points.size - 1
  var curve: List<Point> = [points[0]]
  for index in 0..last {
    (a, b) = (points[max(index - 1, 0)], points[index])
    (c, d) = (points[index + 1], points[min(index + 2, last)])
    for share in [1.0 / 3.0, 2.0 / 3.0] {
      curve.push(Point(spline(a.x, b.x, c.x, d.x, share), spline(a.y, b.y, c.y, d.y, share)))
    }

    curve.push(c)
  }

  curve
}

fn spline(a: F64, b: F64, c: F64, d: F64, t: F64) -> F64 {
  b + 0.5 * t * (c - a + t * (2.0 * a - 5.0 * b + 4.0 * c - d + t * (3.0 * (b - c) + d - a)))
}

pub fn mix(from: F64, to: F64, share: F64) -> F64 { from + (to - from) * share }

// A sine wave that repeats at each whole number.
pub fn wave(turns: F64) -> F64 { (turns * tau).sin() }

// How far one of several parts has got, if they're done in turn.
pub fn turn_of(index: Int, count: Int, work: F64) -> F64 {
  span = 0.7 / F64(count)
  ramp(work, 0.15 + span * F64(index), 0.15 + span * F64(index + 1))
}
