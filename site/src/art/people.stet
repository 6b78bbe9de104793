// The villagers. They share one body, and differ in their hats, their tools and how they bend.
import ../rules/easing { ramp }
import ./motion { Motion }
import ./sketch { Sketch, Spot, mix, wave }

type Dress = breeches | gown
type Hat = bare | straw | tall | cap | veil | bun | shovel

// `hand` is measured from the hip, and leans with the body. The tool is held at its origin.
data Stance {
  lean: F64 = 0.0,
  hand: Spot = (4, -3),
  tool: Sketch = Sketch {},
  grip: F64 = 0.0,
  kneel: F64 = 0.0,
}

fn person(motion: Motion, dress: Dress, headwear: Hat, stance: Stance) -> Sketch {
  hip = mix(-10.5, -5.0, stance.kneel) + 0.6 * motion.swing().abs()
  var upper = Sketch {}
  upper.block([(-2, 0), (-2.4, -6), (-0.8, -8), (1.4, -8), (2.3, -5.5), (2, 0)])
  upper.ring((0.6, -10.3), 2.2)
  upper.add(hat(headwear), at: (0.6, -11.6))
  upper.line([(0, -6.5), (stance.hand.0 * 0.4, stance.hand.1 * 0.5 - 1.8), stance.hand])
  upper.add(stance.tool, at: stance.hand, turn: stance.grip)

  var sketch = if dress == :gown { skirt(motion, hip, stance.kneel) } else { legs(motion, hip) }
  sketch.add(upper, at: (0, hip), turn: stance.lean)
  sketch
}

fn legs(motion: Motion, hip: F64) -> Sketch {
  var sketch = Sketch {}
  for (offset, x) in [(0.0, 1.2), (0.5, -1.2)] {
    foot = x + 4.2 * motion.swing(offset: offset)
    lift = 1.6 * max(motion.swing(offset: offset + 0.25), 0.0)
    sketch.line([
      (x, hip),
      ((x + foot) / 2.0 + lift + 0.4, hip / 2.0),
      (foot, -lift),
      (foot + 1.8, -lift),
    ])
  }

  sketch
}

fn skirt(motion: Motion, hip: F64, kneel: F64) -> Sketch {
  sway = motion.swing()
  hem = kneel * 1.5 - 1.5
  var sketch = Sketch {}
  sketch.block([
    (-2, hip),
    (-5.0 - 3.0 * kneel - sway * 0.6, hem),
    (3.8 + sway * 0.6, hem),
    (2, hip),
  ])
  for foot in [2.5 * sway, -2.5 * sway] { sketch.line([(foot, hem), (foot, 0), (foot + 1.6, 0)]) }
  sketch
}

fn hat(kind: Hat) -> Sketch {
  var sketch = Sketch {}
  match kind {
    :bare => sketch.line([(-2.5, -1.5), (-1, -0.7), (-0.8, -2.4), (0.4, -1)])
    :straw =>
      sketch.block([(-4.8, 0.3), (-2, -0.5), (-1.2, -2.2), (1.2, -2.2), (2, -0.5), (4.8, 0.3)])
    :tall => sketch.block([(-3.2, 0), (-1.8, 0), (-2, -4.4), (2, -4.4), (1.8, 0), (3.2, 0)])
    :cap => sketch.block([(-2.4, 0), (-1.6, -1.8), (1.4, -1.6), (4.2, 0.2)])
    :veil => sketch.curve([(2.4, 0), (0, -1.8), (-3, 0.5), (-4.2, 6), (-6, 11)])
    :bun => sketch.ring((-2.6, -0.4), 1.2)
    :shovel => sketch.curve([(-5, -1.2), (-3, 0), (0, -1.8), (3, 0), (5, -1.2)])
  }

  sketch
}

pub fn reaper(motion: Motion) -> Sketch {
  var scythe = Sketch {}
  scythe.line([(0, 5), (0, -14)])
  scythe.blob([(-9, -11), (-5, -14.4), (0, -14), (-5, -13)])
  (effort, sweep) = (motion.effort(), motion.strokes(4.0))
  var sketch = person(motion, :breeches, :straw, Stance {
    lean: 0.35 * effort,
    hand: (4.0 + 2.5 * sweep, -4),
    tool: scythe,
    grip: mix(-0.1, 1.6, effort) - 0.25 * sweep,
  })

  if motion.has_prize() {
    for spread in [-2.5, -0.8, 0.8, 2.5] {
      sketch.line([(-4.0 - spread * 0.6, -9), (-4.6, -13), (-7.0 + spread, -20)])
    }
  }

  sketch
}

pub fn lamplighter(motion: Motion) -> Sketch {
  var pole = Sketch {}
  pole.line([(0, 8), (0, -9)])
  pole.blob([(0.4 * wave(motion.phase * 4.0), -13), (1.1, -10), (0, -9), (-1.1, -10)])
  effort = motion.effort()
  hand = (mix(4.5, 6.0, effort), mix(-3.0, -6.5, effort))
  person(motion, :breeches, :tall, Stance { hand, tool: pole, grip: mix(0.15, 0.9, effort) })
}

// A mourner walks to the grave upright, and goes away weeping.
pub fn mourner(motion: Motion) -> Sketch {
  grief = match motion.act {
    :working => ramp(motion.phase, 0.0, 0.2)
    :carrying => 1.0
    :walking | :standing | :running => 0.0
  }

  var tears = Sketch {}
  if grief > 0.5 {
    fall = 9.0 * (motion.phase * 3.0).floor_mod(1.0)
    tears.line([(2, fall + 1.0), (2, fall + 2.2)])
  }

  lean = mix(0.08, 0.4, grief) + 0.08 * motion.strokes(3.0)
  hand = (3.2, mix(-2.0, -9.5, grief))
  person(motion, :gown, :veil, Stance {
    lean,
    hand,
    tool: tears,
    grip: -lean,
    kneel: motion.effort(),
  })
}

pub fn woodcutter(motion: Motion) -> Sketch {
  var axe = Sketch {}
  axe.line([(0, 2), (0, -10)])
  axe.block([(-0.6, -9.8), (3.4, -11), (3.4, -7), (-0.6, -8.2)])
  chop = motion.strokes(6.0) * (1.0 - ramp(motion.phase, 0.55, 0.65))
  grip = mix(0.3, 1.0, motion.effort()) + 0.8 * chop
  person(motion, :breeches, :cap, Stance { lean: 0.15 * chop, hand: (4, -4), tool: axe, grip })
}

pub fn mason(motion: Motion) -> Sketch {
  var stone = Sketch {}
  if not motion.has_prize() { stone.block([(-1, 0), (-1, -3), (4, -3), (4, 0)]) }
  lean = 0.4 * motion.effort() + 0.3 * motion.strokes(6.0)
  person(motion, :breeches, :cap, Stance { lean, hand: (4.5, -2.5), tool: stone })
}

pub fn laundress(motion: Motion) -> Sketch {
  var basket = Sketch {}
  if motion.act != :working {
    basket.block([(-1, 0), (6, 0), (5, 3.4), (0, 3.4)])
    if not motion.has_prize() { basket.curve([(-0.4, 0), (1.4, -2.2), (4, -1.8), (5.4, 0)]) }
  }

  hand = (mix(3.5, 7.0, motion.effort()), mix(-2.0, -8.5, motion.effort()) + motion.strokes(4.0))
  person(motion, :gown, :bun, Stance { hand, tool: basket })
}

pub fn child(motion: Motion) -> Sketch {
  stance = Stance { lean: 0.1 + 0.6 * motion.effort(), hand: (4.0 * motion.swing() - 1.0, -1.5) }
  person(motion, :breeches, :bare, stance).scaled(0.8, 0.68)
}

pub fn shepherd(motion: Motion) -> Sketch {
  var crook = Sketch {}
  crook.line([(0, 14), (0, -9)])
  crook.curve([(0, -9), (1.2, -12), (3.4, -11.6), (3.2, -8.6)])
  hand = (5.5, -4.0 + motion.strokes(5.0))
  person(motion, :gown, :straw, Stance {
    lean: 0.2 * motion.effort(),
    hand,
    tool: crook,
    grip: 0.12 * motion.swing(),
  })
}

pub fn parson(motion: Motion) -> Sketch {
  var cross = Sketch {}
  cross.line([(0, 1), (0, -6)])
  cross.line([(-1.8, -4), (1.8, -4)])
  person(motion, :gown, :shovel, Stance { hand: (5.5, -4), tool: cross, kneel: motion.effort() })
}
