// The creatures that have wings.
import ./motion { Motion }
import ./sketch { Sketch, mix, wave }

pub fn two_legs(motion: Motion, length: F64, apart: F64 = 0.8) -> Sketch {
  var sketch = Sketch {}
  for (x, offset) in [(apart, 0.0), (-apart, 0.5)] {
    foot = x + length * 0.5 * motion.swing(offset: offset)
    lift = 1.2 * max(motion.swing(offset: offset + 0.25), 0.0)
    sketch.line([(x, -length), (foot, -lift), (foot + 2.0, -lift)])
  }

  sketch
}

pub fn crow(motion: Motion) -> Sketch {
  var bird = Sketch {}
  bird.blob([
    (9.4, -1.2), (6, -2.8), (3, -1.8), (-1, -1.8), (-4.6, 0), (-0.6, 2.2), (3.6, 1.2), (6, -0.2),
  ])
  bird.block([(-4.4, 0), (-9.6, -1.6), (-10, 1.2)])
  if motion.lift > 0.0 {
    tip = -1.0 - 9.0 * wave(motion.phase * 3.0) * motion.lift
    bird.block([
      (3, -0.8),
      (3, tip * 0.55),
      (-2.4, tip),
      (-2, tip * 0.7),
      (-3.4, tip * 0.62),
      (-1.6, -0.4),
    ])
  } else {
    bird.curve([(2.6, -0.8), (0, 0.6), (-5.4, -0.8)])
  }

  if motion.has_prize() { bird.ring((10.2, -0.6), 1.0) }

  var sketch = if motion.lift > 0.0 { Sketch {} } else { two_legs(motion, 3.4) }
  tilt = -0.4 * (1.0 - motion.lift) + 0.7 * motion.effort() + 0.35 * motion.strokes(4.0)
  sketch.add(bird, at: (0, mix(-5.4, -18.0, motion.lift)), turn: tilt)
  sketch
}

pub fn bee(motion: Motion) -> Sketch {
  buzz = wave(motion.phase * 12.0)
  var insect = Sketch {}
  insect.blob([(-3.6, 0.2), (-1, -1.6), (1.8, -1.2), (1.8, 1.2), (-1, 1.6)])
  insect.line([(-0.4, -1.6), (-0.4, 1.6)])
  insect.ring((3, 0), 0.9)
  insect.blob([(0.6, -1.6), (-1.8 + buzz, -4), (0.4 + buzz, -5)])
  var sketch = Sketch {}
  sketch.add(insect, at: (6.0 * motion.effort(), -15.0 + 1.6 * wave(motion.phase * 2.0)))
  sketch
}

pub fn goose(motion: Motion) -> Sketch {
  var sketch = two_legs(motion, 3.0), neck = Sketch {}
  sketch.blob([(-7.4, -9), (-3, -8), (2, -8.2), (4.2, -5.6), (1.6, -3), (-3.6, -3.6)])
  sketch.curve([(1, -6.4), (-1, -5), (-4, -6.4)])
  neck.curve([(0, 0), (0.8, -3), (0, -6), (1, -8)])
  neck.blob([(5.4, -7.8), (2.4, -9.6), (0.8, -8.4), (2.4, -7.4)])
  sketch.add(
    neck,
    at: (3.2, -7),
    turn: 1.5 * motion.effort() + 0.15 * (motion.swing() + motion.strokes(6.0)),
  )
  sketch
}

pub fn hen(motion: Motion) -> Sketch {
  var bird = Sketch {}
  bird.blob([
    (-5.6, -7.4), (-2, -4.8), (1, -5.2), (2.6, -8.2), (4.4, -7.2), (4, -2.6), (0, 0), (-4, -2),
  ])
  bird.line([(4.4, -7.4), (6.2, -6.6), (4.5, -6)])
  bird.line([(2, -8), (2, -9.8), (3, -8.8), (4, -9.8), (4, -7.8)])
  bird.line([(-4.6, -4), (-7, -5.4)])

  // She turns her back on the nest to lay.
  height = 3.0 - 1.6 * motion.effort()
  var sketch = two_legs(motion, height)
  sketch.add(bird, at: (0, -height), turn: 0.12 * (motion.swing() + motion.strokes(8.0)))
  if motion.act == :working { sketch.scaled(-1.0, 1.0) } else { sketch }
}
