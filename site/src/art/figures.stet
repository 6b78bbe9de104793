// The drawing of each kind of creature.
import ../rules/pose { Pose }
import ../rules/vocabulary { Kind }
import ./beasts
import ./birds
import ./motion { Motion }
import ./people
import ./sketch { Sketch, wave }
import ./things

pub fn figure(kind: Kind?, pose: Pose) -> Sketch {
  motion = Motion.of(pose)
  known = kind else return shroud(motion)
  body = body_of(known, motion)
  if motion.act == :running { at_a_run(body, motion) } else { body }
}

// A runner of any kind leans into its stride, bounds, and leaves streaks behind it.
fn at_a_run(body: Sketch, motion: Motion) -> Sketch {
  var sketch = Sketch {}
  for (index, y) in [(0.0, -3.0), (1.0, -7.5), (2.0, -12.0)] {
    x = -13.0 - 2.0 * index + 2.0 * wave(2.0 * motion.phase + index / 3.0)
    sketch.line([(x, y), (x - 8.0, y)])
  }

  sketch.add(body, at: (0, -1.8 * motion.swing().abs()), turn: 0.2)
  sketch
}

fn body_of(kind: Kind, motion: Motion) -> Sketch {
  match kind {
    :reaper => people.reaper(motion)
    :lamplighter => people.lamplighter(motion)
    :mourner => people.mourner(motion)
    :woodcutter => people.woodcutter(motion)
    :mason => people.mason(motion)
    :laundress => people.laundress(motion)
    :child => people.child(motion)
    :shepherd => people.shepherd(motion)
    :parson => people.parson(motion)
    :sheep => beasts.sheep(motion)
    :cow => beasts.cow(motion)
    :horse => beasts.horse(motion)
    :pig => beasts.pig(motion)
    :dog => beasts.dog(motion)
    :fox => beasts.fox(motion)
    :cat => beasts.cat(motion)
    :hare => beasts.hare(motion)
    :crow => birds.crow(motion)
    :bee => birds.bee(motion)
    :goose => birds.goose(motion)
    :hen => birds.hen(motion)
    :church => things.church(motion)
    :cottage => things.cottage(motion)
    :mill => things.mill(motion)
    :bell => things.bell(motion)
    :clock => things.clock(motion)
    :moon => things.moon(motion)
    :oak => things.oak(motion)
    :cloud => things.cloud(motion)
    :sheaf => things.sheaf(motion)
    :lantern => things.lantern(motion)
  }
}

fn shroud(motion: Motion) -> Sketch {
  flutter = 1.2 * wave(2.0 * motion.phase)
  var cloth = Sketch {}
  cloth.blob([
    (-12, flutter - 3.0), (-6, -9), (-3, -19), (1.5, -25), (5.5, -21), (5, -15), (6, -9), (5, -2),
    (1.5, -3.0 - flutter), (-2, flutter - 1.5), (-6, -3.0 - flutter),
  ])
  cloth.curve([(4.5, -22), (2, -20), (4.5, -16.5)])
  cloth.curve([(0.5, -15), (-0.5, -10), (-3.5, -5)])
  var sketch = Sketch {}
  sketch.add(cloth, at: (0, wave(motion.phase)))
  sketch
}
