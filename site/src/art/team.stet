// The white ox and its plough.
import ./sketch { Sketch, wave }

// The ox comes in layers, from the farthest to the nearest, so that each hides the one behind.
pub fn ox_layers(phase: F64) -> List<Sketch> {
  var far = Sketch {}
  far.add(leg(phase + 0.5), at: (-21, 0))
  far.add(leg(phase + 0.25), at: (8, 0))

  var near = Sketch {}
  near.add(leg(phase), at: (-23, 0))
  near.add(leg(phase + 0.75), at: (6, 0))

  var front = Sketch {}
  front.add(head(), at: (20, -27), turn: 0.06 * wave(phase * 2.0))
  [far, near, body(phase), front]
}

fn leg(phase: F64) -> Sketch {
  reach = 6.0 * wave(phase)
  lift = 2.5 * max(wave(phase + 0.25), 0.0)
  knee = reach * 0.5 + lift
  var sketch = Sketch {}
  sketch.block([
    (-5, -19),
    (knee - 2.0, -8),
    (reach - 1.8, -lift),
    (reach + 2.2, -lift),
    (knee + 1.8, -8),
    (5, -19),
  ])
  sketch.line([(reach - 1.8, -lift - 2.0), (reach + 2.0, -lift - 2.0)])
  sketch
}

fn body(phase: F64) -> Sketch {
  swish = 1.5 * wave(phase)
  var sketch = Sketch {}
  sketch.blob([(-27, -31), (-31, -27), (swish - 33.0, -12), (swish - 30.5, -13), (-29.5, -26)])
  sketch.blob([
    (-27, -32), (-18, -33), (-6, -32), (5, -37), (12, -35), (21, -32), (22, -21), (16, -15),
    (11, -11), (2, -13), (-10, -12), (-20, -15), (-28, -18), (-29, -26),
  ])
  sketch.curve([(3, -30), (0, -23), (2, -15)])
  sketch.curve([(-19, -29), (-16, -23), (-19, -16)])

  // This is the yoke.
  sketch.curve([(12, -36), (11, -26), (14, -15)])
  sketch.curve([(14.5, -35), (13.5, -26), (16, -16)])
  sketch
}

fn head() -> Sketch {
  var sketch = Sketch {}
  sketch.blob([(-4, -17), (-4.5, -10), (0, -5.5), (1, -7), (-2.5, -11)])
  sketch.blob([(11, -17), (10, -10), (4, -5.5), (3, -7), (8, -11)])
  sketch.blob([(-8, -4), (-4, -6), (-1, -4), (-4, -2.5)])
  sketch.blob([(-1, -6), (5, -6), (8, 1), (11.5, 7), (9, 10.5), (4, 8), (-1.5, 2)])
  sketch.ring((4.2, -0.5), 0.6)
  sketch.ring((9.3, 7), 0.3)
  sketch
}

// The share's point is at the origin.
pub fn plough() -> Sketch {
  var sketch = Sketch {}
  sketch.curve([(-8, -10), (4, -15), (22, -12)])
  sketch.curve([(-3, 2), (-9, -12), (-19, -21)])
  sketch.curve([(-6, 2), (-13, -9), (-22, -15)])
  sketch.line([(5, -15), (8, 1)])
  sketch.line([(17, -13), (17, -5)])
  sketch.block([(5, 6), (-9, 5), (-11, -4), (-3, -3)])
  sketch.ring((17, -5), 5.0)
  sketch
}
