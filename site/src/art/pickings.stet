// The animals' plots, and what they carry off from them.
import math { pi }
import ../rules/easing { ramp }
import ./sketch { Sketch, mix, turn_of }

pub fn turnip() -> Sketch {
  var sketch = Sketch {}
  sketch.blob([(0, 3), (-2, 0), (0, -1.6), (2, 0)])
  sketch.line([(-2, -5), (0, -1.6), (0, -6), (0, -1.6), (2, -5)])
  sketch
}

pub fn bone() -> Sketch {
  var sketch = Sketch {}
  sketch.line([(-2.4, 0), (2.4, 0)])
  sketch.puff((-3, 0), 0.7, 1.2, 0)
  sketch.puff((3, 0), 0.7, 1.2, 0)
  sketch
}

// Something comes up out of a mound, and is gone once the digger has it in its mouth.
pub fn buried(prize: Sketch, work: F64) -> Sketch {
  dug = ramp(work, 0.2, 0.85)
  var sketch = Sketch {}
  sketch.curve([(8, 0), (10, -1.8), (13, mix(-2.6, 0.0, dug)), (16, -1.8), (18, 0)])
  if work < 0.85 {
    sketch.add(prize, at: (13.0 - 2.0 * dug, -2.0 - 2.0 * dug), turn: 1.2 * dug)
  }

  sketch
}

pub fn grass(work: F64) -> Sketch {
  var sketch = Sketch {}
  for index in 0..5 {
    (x, lean) = (10.0 + 1.6 * F64(index), F64(index - 2) * 0.2)
    height = mix(7.0 + F64(index % 2) * 2.5, 1.4, turn_of(index, 5, work))
    sketch.line([(x, 0), (x + lean * height * 0.3, -height * 0.6), (x + lean * height, -height)])
  }

  sketch
}

pub fn seeds(work: F64) -> Sketch {
  var sketch = Sketch {}
  for index in 0..3 {
    (x, taken) = (9.0 + 4.5 * F64(index), turn_of(index, 3, work))
    sketch.line([(x - 1.8, -0.6), (x, 1), (x + 1.8, -0.6)])
    if taken == 1.0 { continue }

    sketch.ring((mix(x, 9.0, taken), -0.6 - 5.0 * (taken * pi * 0.8).sin()), 1.0)
    shoot = 1.0 - ramp(taken, 0.0, 0.3)
    if shoot > 0.0 {
      sketch.line([(x, -1.6), (x, -1.6 - 2.4 * shoot), (x + 1.6 * shoot, -1.6 - 3.8 * shoot)])
    }
  }

  sketch
}

pub fn jug(work: F64) -> Sketch {
  var vessel = Sketch {}
  vessel.blob([
    (0.6, -8), (-0.6, -6), (0.6, -3), (-0.2, 0), (-3.8, 0), (-4.6, -3), (-3.4, -6), (-3.8, -8),
  ])
  vessel.curve([(-3.6, -6.6), (-6.4, -5.4), (-4.6, -2.6)])
  var sketch = Sketch {}
  sketch.add(vessel, at: (15, 0), turn: 1.5 * ramp(work, 0.3, 0.5))
  spilt = ramp(work, 0.45, 0.9)
  if spilt > 0.0 { sketch.puff((23.0 + 5.0 * spilt, -0.4), 5.0 * spilt, 1.0, 0) }
  sketch
}

pub fn flower(work: F64) -> Sketch {
  var petal = Sketch {}
  petal.block([(0, 0), (-1, -3), (0, -5), (1, -3)])
  var sketch = Sketch {}
  sketch.line([(14.6, -5.6), (12, -2.6), (12, 0), (12, -10)])
  for spread in [-1.5, -0.5, 0.5, 1.5] {
    sketch.add(petal, at: (12, -10), turn: spread * ramp(work, 0.15, 0.85))
  }

  sketch
}

pub fn nest(work: F64) -> Sketch {
  var sketch = Sketch {}
  sketch.curve([(6.4, -2.6), (8.4, -0.2), (12.6, -0.2), (14.6, -2.6)])
  laid = ramp(work, 0.35, 0.75)
  if laid > 0.0 {
    sketch.puff((mix(4.0, 10.5, laid), -3), 1.9 * laid, 2.5 * laid, 0)
  }

  sketch
}
