import ./lettering { lettered }

fn corners(drawing: Sketch) -> Set<Text> {
  points = drawing.strokes.flat_map(stroke => stroke.points)
  Set.of(points.map(point => "{point.x.to_fixed(4)} {point.y.to_fixed(4)}"))
}

test "a morph starts as one drawing and ends as the other" {
  (hen, ewe) = (lettered("HEN"), lettered("A FINE EWE"))
  expect corners(morph(hen, ewe, 0.0)) == corners(hen)
  expect corners(morph(hen, ewe, 1.0)) == corners(ewe)
  expect morph(Sketch {}, ewe, 1.0) == ewe
}
