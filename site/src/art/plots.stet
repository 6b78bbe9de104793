// The wheat, the lamps, the graves and the rest. Each is drawn to the right of where its worker
// stands, and `work` goes from 0 to 1 as it's done.
import math { pi, tau }
import ../rules/easing { ramp }
import ../rules/errand { prelude, work_frames }
import ../rules/habits { Chore }
import ./pickings
import ./sketch { Sketch, mix, turn_of, wave }

pub fn share_done(progress: Int) -> F64 { max(F64(progress - prelude) / F64(work_frames), 0.0) }

pub fn plot_sketch(chore: Chore, progress: Int) -> Sketch {
  work = share_done(progress)
  match chore {
    :reap => wheat(work)
    :light => lamp(work)
    :mourn => grave(ramp(F64(progress), 0.0, F64(prelude) * 0.7), work)
    :fell => fir(work)
    :build => wall(work)
    :hang => linen(work)
    :blow => dandelion(work)
    :fence => hurdle(work)
    :pray => candle(work)
    :graze => pickings.grass(work)
    :root => pickings.buried(pickings.turnip(), work)
    :dig => pickings.buried(pickings.bone(), work)
    :spill => pickings.jug(work)
    :peck => pickings.seeds(work)
    :open => pickings.flower(work)
    :lay => pickings.nest(work)
  }
}

fn wheat(work: F64) -> Sketch {
  var sketch = Sketch {}
  for index in 0..5 {
    (x, height) = (10.0 + 3.2 * F64(index), 9.0 + F64(index * 2 % 3) * 1.2)
    var stalk = Sketch {}
    stalk.line([(0, 0), (0.4, -height)])
    stalk.block([(0.4, -height), (-0.2, -height - 2.2), (1.2, -height - 5.0), (1.6, -height - 2.0)])
    sketch.line([(x, 0), (x, -2.5)])
    sketch.add(stalk, at: (x, -2.5), turn: turn_of(index, 5, work) * (1.35 + 0.07 * F64(index)))
  }

  sketch
}

pub const lantern_at = (14.0, -23.5)

pub fn lamplight(work: F64) -> F64 { ramp(work, 0.35, 0.7) }

fn lamp(work: F64) -> Sketch {
  var lantern = Sketch {}
  lantern.block([(-1.8, 3), (-3, -2.4), (0, -5), (3, -2.4), (1.8, 3)])
  lantern.line([(-3, -2.4), (3, -2.4)])
  lantern.line([(0, 3), (0, 20.5), (-1.8, 23.5), (1.8, 23.5), (0, 20.5)])
  var ray = Sketch {}
  if lamplight(work) > 0.0 { ray.line([(0, -5.5), (0, -5.5 - 2.5 * lamplight(work))]) }
  for angle in [-2.2, -1.5, -0.8, 0.8, 1.5, 2.2] { lantern.add(ray, turn: angle) }

  var sketch = Sketch {}
  sketch.add(lantern, at: lantern_at)
  sketch
}

// Someone falls, and then sinks into the ground while the mourner stays on. Played backward, the
// mourner is kneeling between two bare pegs before there's anybody there.
fn grave(fallen: F64, work: F64) -> Sketch {
  var sketch = Sketch {}
  sketch.line([(8, 0), (8, -2.5)])
  sketch.line([(32, 0), (32, -2.5)])
  above_ground = 1.0 - ramp(work, 0.3, 0.6)
  if above_ground == 0.0 { return sketch }

  var elder = Sketch {}
  elder.block([(-2.6, -4), (-2.4, -12), (-1.4, -15.5), (1.8, -14.5), (2.8, -4)])
  elder.ring((-1.4, -17.6), 2.1)
  elder.line([(-2.6, 0), (-1, 0), (-1, -4)])
  elder.line([(0, 0), (1.4, 0), (1.4, -4)])
  elder.line([(0, -13), (mix(-5.5, -3.0, fallen), -9), (mix(-6.0, -3.0, fallen), -9.0 * fallen)])
  var body = Sketch {}
  body.add(elder, at: (mix(18.0, 10.5, fallen), -2.8 * fallen), turn: fallen * pi / 2.0)
  sketch.add(body.scaled(1.0, above_ground))
  sketch
}

fn fir(work: F64) -> Sketch {
  var tree = Sketch {}
  tree.block([
    (-1, 0), (-1, -3), (-6, -3), (-2.2, -9), (-4.6, -9), (-1.4, -14.5), (-3, -14.5), (0, -21),
    (3, -14.5), (1.4, -14.5), (4.6, -9), (2.2, -9), (6, -3), (1, -3), (1, 0),
  ])
  var sketch = Sketch {}
  sketch.block([(14.4, 0), (15, -4), (17, -4), (17.6, 0)])
  sketch.add(tree, at: (16, -4), turn: 1.6 * ramp(work, 0.55, 0.85).powi(2))
  sketch
}

fn wall(work: F64) -> Sketch {
  var sketch = Sketch {}
  sketch.line([(9, -1), (9, 0), (26, 0), (26, -1)])
  for index, (x, y) in [
    (10.0, 0.0), (15.0, 0.0), (20.0, 0.0), (12.5, -3.0), (17.5, -3.0), (15.0, -6.0),
  ] {
    laid = turn_of(index, 6, work)
    if laid == 0.0 { break }
    (left, bottom) = (mix(6.0, x, laid), mix(-11.0, y, laid * laid))
    sketch.block([
      (left, bottom),
      (left, bottom - 3.0),
      (left + 5.0, bottom - 3.0),
      (left + 5.0, bottom),
    ])
  }

  sketch
}

fn linen(work: F64) -> Sketch {
  var sketch = Sketch {}
  sketch.line([(8, 0), (8, -19), (19, -18), (30, -19), (30, 0)])
  for index, x in [10.5, 20.0] {
    hung = turn_of(index, 2, work)
    hem = -18.4 + 10.0 * hung
    if hung > 0.0 {
      sketch.block([(x, -18.4), (x + 7.0, -18.4), (x + 7.8, hem), (x + 0.8, hem + hung)])
    }
  }

  sketch
}

fn dandelion(work: F64) -> Sketch {
  var sketch = Sketch {}
  sketch.curve([(13, 0), (13.8, -5), (13, -10)])
  sketch.ring((13, -10.6), 0.7)
  for index in 0..9 {
    flown = ramp(work, 0.15 + 0.04 * F64(index), 0.6 + 0.04 * F64(index))
    if flown == 1.0 { continue }
    var tuft = Sketch {}
    tuft.line([(0, -1.4), (0, -3.8), (-0.7, -4.3)])
    spot = (13.0 + 26.0 * flown, -10.6 - flown * F64(3 + index * 5 % 13))
    sketch.add(tuft, at: spot, turn: tau * F64(index) / 9.0)
  }

  sketch
}

fn hurdle(work: F64) -> Sketch {
  var sketch = Sketch {}
  for index, x in [10.0, 17.0, 24.0] {
    sketch.line([(x, 0), (x, -1.5 - 9.0 * turn_of(index, 5, work))])
  }

  for index, y in [-4.0, -8.0] {
    woven = turn_of(index + 3, 5, work)
    if woven > 0.0 { sketch.line([(9, y), (9.0 + 16.0 * woven, y)]) }
  }

  sketch
}

fn candle(work: F64) -> Sketch {
  top = mix(-13.0, -3.0, ramp(work, 0.1, 0.9))
  var sketch = Sketch {}
  sketch.line([(10.5, -1.4), (11.5, 0), (16.5, 0), (17.5, -1.4)])
  sketch.block([(13, 0), (13, top), (15, top), (15, 0)])
  if work < 0.92 {
    sketch.blob([
      (14.0 + 0.6 * wave(work * 8.0), top - 5.0),
      (15, top - 2.0),
      (14, top - 0.8),
      (13, top - 2.0),
    ])
  }

  sketch
}
