import ../rules/pose { Act, cycle }
import ../rules/sheet { Point }

fn drawn(kind: Kind?, act: Act, beat: Int) -> Sketch {
  figure(kind, Pose { place: Point(0.0, 0.0), facing: :right, act, beat, lift: 1.0 })
}

test "every kind has a drawing of its own, which moves" {
  drawings = Kind.all.map(kind => drawn(kind, :walking, 0)) + [drawn(none, :walking, 0)]
  for drawing in drawings { expect drawings.count(other => other == drawing) == 1 }
  for kind in Kind.all { expect drawn(kind, :walking, 0) != drawn(kind, :walking, 10) }
}

test "every figure keeps to its own row, in every pose" {
  (act, beat) =
    (each(Act.walking, Act.working, Act.carrying, Act.standing, Act.running), each(0..cycle))
  for kind in Kind.all {
    for stroke in drawn(kind, act, beat).strokes {
      expect stroke.points.all(point => point.x.abs() < 30.0 and -38.0 < point.y < 8.0)
    }
  }
}

test "a crow is drawn with its beak in front, and a seed in it when it's carrying" {
  (empty, laden) = (drawn(Kind.crow, :walking, 0), drawn(Kind.crow, :carrying, 0))
  [seed] =
    laden.strokes.filter(stroke => not empty.strokes.has(stroke)) else panic("there's one seed")
  expect seed.points.all(point => point.x > 9.0)
}
