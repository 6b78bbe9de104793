// The animals that go on four legs.
import ./motion { Motion }
import ./pickings
import ./sketch { Sketch, Spot, wave }

fn four_legs(motion: Motion, hind: F64, fore: F64, length: F64) -> Sketch {
  var sketch = Sketch {}
  for (x, offset) in [(hind - 0.8, 0.0), (hind + 1.0, 0.5), (fore - 1.0, 0.6), (fore + 0.8, 0.1)] {
    reach = length * 0.4 * motion.swing(offset: offset)
    lift = max(motion.swing(offset: offset + 0.25), 0.0)
    sketch.line([(x, -length), (x + reach / 2.0 + lift, -length / 2.0), (x + reach, -lift)])
  }

  sketch
}

// The head turns about the neck, and dips by this angle to feed.
fn add_head(edit body: Sketch, head: Sketch, neck: Spot, dip: F64, motion: Motion) {
  body.add(
    head,
    at: neck,
    turn: dip * motion.effort() + 0.12 * motion.strokes(6.0) + 0.05 * motion.swing(),
  )
}

pub fn sheep(motion: Motion) -> Sketch {
  var body = four_legs(motion, -4.5, 3.5, 4.6), head = Sketch {}
  body.puff((-0.5, -8.6), 6.8, 3.9, 9)
  head.blob([(0, -1), (1.6, -3), (4, -2), (6, 1), (4.4, 2), (1.4, 0.8)])
  head.line([(1.6, -2.6), (-1, -3.6)])
  add_head(edit body, head, (6.6, -10.0 + 3.0 * motion.effort()), 0.8, motion)
  body
}

pub fn cow(motion: Motion) -> Sketch {
  var body = four_legs(motion, -10.0, 3.0, 6.6), head = Sketch {}
  body.blob([(-12, -15.5), (-4, -15), (4, -16), (6.4, -12), (4, -6.8), (-4, -6), (-11.4, -7.4)])
  body.curve([(-12, -15.5), (-14, -12), (-14.0 + wave(motion.phase), -6)])
  body.curve([(-8, -15), (-7, -11), (-3.4, -11.4), (-2, -15)])
  head.blob([(0, -1), (2, -3.4), (5, -2), (7.6, 1.4), (6, 3.4), (2, 2)])
  head.curve([(0, -6.4), (0.8, -4), (3, -3.4), (5, -6.2)])
  add_head(edit body, head, (6, -14.0 + 4.5 * motion.effort()), 0.8, motion)
  body
}

pub fn horse(motion: Motion) -> Sketch {
  var body = four_legs(motion, -11.0, 0.5, 9.2), head = Sketch {}
  body.blob([
    (0, -16), (-5, -15), (-11, -16), (-13.4, -13), (-11, -9.4), (-4, -9), (1.4, -9.6), (2.6, -13),
  ])
  body.curve([(-12.6, -15), (-15.6, -13.6), (-16.4 + wave(motion.phase), -6)])
  head.block([
    (-1.4, -2.4), (3, -9), (3.4, -11.6), (5, -9.4), (10, -5), (8.8, -3.4), (5, -5.2), (2, 1.6),
  ])
  head.line([(2.4, -9.4), (0.6, -8.4), (0.6, -6.8), (-1.4, -5.6), (-2.4, -3)])
  add_head(edit body, head, (0.6, -13.4), 1.35, motion)
  body
}

pub fn pig(motion: Motion) -> Sketch {
  var body = four_legs(motion, -5.0, 2.5, 3.0), head = Sketch {}
  body.blob([(5, -9), (0, -10.8), (-6, -10.2), (-8.2, -6.6), (-6, -3.2), (0, -2.6), (5, -4)])
  body.curve([(-8, -8), (-10.2, -8.6), (-9.6, -10.2), (-9, -9), (-11.4, -9.8)])
  head.block([(0, -2.6), (1.6, -5), (2.2, -2), (5.4, -0.4), (5.4, 1.8), (0, 2.6)])
  if motion.has_prize() { head.add(pickings.turnip(), at: (6.5, 2.5), turn: 1.2) }
  add_head(edit body, head, (5, -6.5), 0.5, motion)
  body
}

pub fn dog(motion: Motion) -> Sketch {
  var body = four_legs(motion, -5.0, 2.6, 5.2), head = Sketch {}
  body.blob([(3.4, -10), (-2, -9.2), (-6.2, -9), (-6, -5.6), (-2, -6), (3.4, -5.2), (4.8, -7.4)])
  body.curve([(-6.2, -9), (-8, -10.4), (-8.2 + 1.6 * wave(motion.phase * 4.0), -13.6)])
  head.blob([(-0.6, -1), (1.4, -4.4), (4, -3.4), (7, -2.4), (6.2, -0.6), (2, 0.4)])
  head.curve([(1.8, -4.2), (-0.4, -3), (0, 0.2)])
  if motion.has_prize() { head.add(pickings.bone(), at: (6.6, 0), turn: 1.2) }
  add_head(edit body, head, (3.8, -9), 1.0, motion)
  body
}

pub fn fox(motion: Motion) -> Sketch {
  var body = four_legs(motion, -4.6, 2.6, 4.2), head = Sketch {}
  body.blob([(4, -8), (-1, -8), (-5.6, -7.8), (-5.6, -4.6), (-1, -4.4), (3.8, -4.4)])
  body.blob([(-16, -6.0 + wave(motion.phase)), (-11, -9), (-6, -7), (-11, -4.4)])
  head.block([(0, -1), (0.6, -6), (2.6, -3.2), (3.4, -5.4), (4, -2.4), (8, -0.4), (2, 1.4)])
  if motion.has_prize() { head.add(pickings.bone(), at: (7, 1), turn: 1.2) }
  add_head(edit body, head, (3.6, -7.4), 0.7, motion)
  body
}

pub fn cat(motion: Motion) -> Sketch {
  var body = four_legs(motion, -3.6, 2.4, 3.8), head = Sketch {}
  body.puff((-0.6, -5.6), 4.8, 2.0, 0)
  body.curve([(-5.2, -6.2), (-7.4, -8.4), (-6.8, -12), (-8.4 + wave(motion.phase), -14)])
  head.block([(0, -0.4), (0, -5), (1.6, -3.4), (3, -3.4), (4.4, -5), (4.6, -0.6), (2.4, 0.8)])
  add_head(edit body, head, (3.2, -6.8), 0.2, motion)
  if motion.act == :working {
    body.line([(4, -5), (4.0 + 5.0 * motion.effort() + 2.0 * motion.strokes(3.0), -5)])
  }

  body
}

pub fn hare(motion: Motion) -> Sketch {
  hop = max(motion.swing(), 0.0)
  var body = Sketch {}, head = Sketch {}
  body.blob([(3.4, -6), (-1, -8), (-5, -5.6), (-4.4, -1.6), (2, -2.6)])
  body.ring((-6, -4), 1.0)
  body.line([(-2, -3.4), (-4.0 - 2.0 * hop, 0), (-8.0 * hop, hop)])
  body.line([(2, -2.8), (2.8 + 3.0 * hop, 0)])
  head.blob([(0, 0), (1, -2.6), (3.4, -2), (4.8, 0), (2.4, 1)])
  head.blob([(1, -2.6), (-2.6, -6), (-2.8, -8.6), (0, -6)])
  head.curve([(1.8, -2.6), (1.8, -6), (0.4, -9)])
  if motion.has_prize() { head.add(pickings.turnip(), at: (6, 1.5), turn: 1.2) }
  add_head(edit body, head, (3, -6.4), 0.6, motion)

  var sketch = Sketch {}
  sketch.add(body, at: (0, -4.0 * hop))
  sketch
}
