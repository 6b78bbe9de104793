// A noun is a noun, so the church gets up and walks too. Each of these gives something off, which
// shows which way its time is running.
import math { pi, tau }
import ./birds { two_legs }
import ./motion { Motion }
import ./sketch { Sketch, Spot, mix, wave }

fn on_legs(thing: Sketch, motion: Motion) -> Sketch {
  var sketch = two_legs(motion, 5.0, apart: 1.8)
  sketch.add(thing, at: (0, -5), turn: 0.05 * motion.swing())
  sketch
}

// Three motes drift from one spot to another, swelling as they start and dwindling as they end.
fn give_off(edit thing: Sketch, mote: Sketch, from: Spot, to: Spot, motion: Motion) {
  for index in 0..3 {
    share = (F64(index) + (2.0 * motion.phase).floor_mod(1.0)) / 3.0
    size = (share * pi).sin().abs().sqrt()
    spot = (mix(from.0, to.0, share) + wave(share), mix(from.1, to.1, share))
    thing.add(mote.scaled(size, size), at: spot)
  }
}

pub fn church(motion: Motion) -> Sketch {
  var thing = Sketch {}, swift = Sketch {}
  thing.block([(-11, 0), (-11, -7), (-8, -11), (2, -11), (2, -15), (5.5, -23), (9, -15), (9, 0)])
  thing.line([(-11, -7), (2, -7), (2, 0), (2, -15), (9, -15)])
  thing.line([(5.5, -23), (5.5, -28), (5.5, -26), (4, -26), (7, -26)])
  for x in [-8.5, -3.5, 4.2] { thing.curve([(x, -1.5), (x + 1.3, -5), (x + 2.6, -1.5)]) }
  swift.line([(-2.2, -1.2), (0, 0), (2.2, -1.4)])
  give_off(edit thing, swift, (2, -16), (-18, -26), motion)
  on_legs(thing, motion)
}

pub fn cottage(motion: Motion) -> Sketch {
  var thing = Sketch {}, smoke = Sketch {}
  thing.block([(-8, 0), (-8, -7), (8, -7), (8, 0)])
  thing.block([(-10, -7), (-6, -14), (1, -14), (1, -17), (4, -17), (4, -14), (6, -14), (10, -7)])
  thing.line([(2.5, 0), (2.5, -5), (5.5, -5), (5.5, 0)])
  thing.block([(-5, -2.4), (-5, -5), (-2, -5), (-2, -2.4)])
  smoke.ring((0, 0), 1.9)
  give_off(edit thing, smoke, (2.5, -18), (-9, -29), motion)
  on_legs(thing, motion)
}

pub fn mill(motion: Motion) -> Sketch {
  var thing = Sketch {}, sail = Sketch {}
  thing.block([(-6, 0), (-3.4, -14), (0, -17), (3.4, -14), (6, 0)])
  thing.curve([(-1.4, 0), (0, -4), (1.4, 0)])
  sail.block([(0, 0), (0, -12), (3, -12), (3, -4), (0, -4)])
  for index in 0..4 {
    thing.add(sail, at: (2, -15), turn: tau * (F64(index) + 2.0 * motion.phase) / 4.0)
  }

  on_legs(thing, motion)
}

pub fn bell(motion: Motion) -> Sketch {
  var thing = Sketch {}, metal = Sketch {}, peal = Sketch {}
  metal.block([(-7, 12), (-4.6, 9), (-3.8, 3), (-2, 1), (2, 1), (3.8, 3), (4.6, 9), (7, 12)])
  metal.ring((0, -0.4), 1.3)
  thing.add(metal, at: (0, -12), turn: 0.22 * wave(2.0 * motion.phase))
  peal.curve([(0, -4), (1.4, 0), (0, 4)])
  give_off(edit thing, peal, (6, -8), (20, -10), motion)
  on_legs(thing, motion)
}

pub fn clock(motion: Motion) -> Sketch {
  var thing = Sketch {}, hand = Sketch {}, pendulum = Sketch {}
  thing.block([(-4, 0), (-3, -11), (3, -11), (4, 0)])
  thing.ring((0, -16), 5.6)
  thing.line([(0, -16), (-2, -17.6)])
  hand.line([(0, 0), (0, -4.4)])
  thing.add(hand, at: (0, -16), turn: tau * motion.phase)
  pendulum.line([(0, 0), (0, 6)])
  pendulum.ring((0, 7), 1.1)
  thing.add(pendulum, at: (0, -10), turn: 0.25 * wave(motion.phase))
  on_legs(thing, motion)
}

pub fn oak(motion: Motion) -> Sketch {
  var thing = Sketch {}, leaf = Sketch {}
  thing.block([(-2.6, 0), (-1.4, -5), (-3, -10), (3, -10), (1.4, -5), (2.6, 0)])
  thing.puff((0, -16.5), 9.5, 6.2, 9)
  leaf.block([(-1.8, 0), (0, -1.2), (1.8, -0.6), (0.2, 0.8)])
  give_off(edit thing, leaf, (-8, -11), (-14, 5), motion)
  on_legs(thing, motion)
}

pub fn sheaf(motion: Motion) -> Sketch {
  var thing = Sketch {}, stalk = Sketch {}, grain = Sketch {}
  stalk.line([(0, 6), (0, -7)])
  stalk.block([(0, -7), (-0.9, -9.4), (0, -12), (0.9, -9.4)])
  for spread in [-0.6, -0.3, 0.0, 0.3, 0.6] { thing.add(stalk, at: (0, -6), turn: spread) }
  grain.ring((0, 0), 0.6)
  give_off(edit thing, grain, (-7, -13), (-11, 5), motion)
  on_legs(thing, motion)
}

pub fn lantern(motion: Motion) -> Sketch {
  var thing = Sketch {}
  thing.block([(-3, 0), (-4.6, -9), (0, -13), (4.6, -9), (3, 0)])
  thing.ring((0, -14.6), 1.6)
  thing.blob([(0.6 * wave(3.0 * motion.phase), -8), (1.4, -3.6), (0, -2), (-1.4, -3.6)])
  give_off(edit thing, star(), (-4, -10), (-13, -22), motion)
  on_legs(thing, motion)
}

pub fn moon(motion: Motion) -> Sketch {
  var thing = Sketch {}
  thing.curve([(4, -26), (-3, -24), (-6, -17), (-3, -10), (5, -9)])
  thing.curve([(4, -26), (0, -22), (-0.6, -19), (1.6, -16.6), (-0.4, -15.4), (1, -12), (5, -9)])
  thing.ring((-2.6, -19.4), 0.4)
  give_off(edit thing, star(), (-6, -16), (-22, -8), motion)
  thing
}

fn star() -> Sketch {
  var sketch = Sketch {}
  sketch.line([(-1.8, 0), (1.8, 0)])
  sketch.line([(0, -1.8), (0, 1.8)])
  sketch
}

pub fn cloud(motion: Motion) -> Sketch {
  var thing = Sketch {}, drop = Sketch {}
  thing.puff((0, -22), 10.0, 3.8, 7)
  drop.line([(0.3, -1.1), (-0.3, 1.1)])
  for x in [-6.0, 0.0, 6.0] { give_off(edit thing, drop, (x, -18), (x - 3.0, 0), motion) }
  thing
}
