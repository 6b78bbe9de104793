import ./errand { Errand, Plot, Route }
import ./ox { Sown }
import ./sheet { Cell }

fn sown(text: Str, row: Int) -> Sown {
  Sown {
    serial: 1,
    word: reading.read_sentence(text)[0],
    start: Cell { row, column: 0 },
    begun_at: 0,
  }
}

fn risen(
  text: Str,
  row: Int,
  x: F64,
  y: F64 = ground(0),
  ticks: Int = creature.rising_ticks,
) -> Creature {
  (origin, here) = (sown(text, row), Point(x, y))
  course: creature.Course = if origin.word.sense == :unknown {
    :following(Pose { place: here, facing: :right, act: :walking })
  } else {
    :errand(Errand(origin.way(), Route { here, site: here, onward: here }, none, 1.0))
  }

  var made = Creature(1, origin, course)
  for _ in 0..ticks { made.rise() }
  made
}

test "a crow meets only a crow from a mirrored furrow, who is up and near" {
  crow = risen("crow", 0, 0.0)
  expect do_meet(crow, risen("rooks", 3, 30.0))
  expect not do_meet(crow, risen("crow", 2, 30.0))
  expect not do_meet(crow, risen("sheep", 1, 30.0))
  expect not do_meet(crow, risen("crow", 1, 50.0))
  expect not do_meet(crow, risen("crow", 1, 0.0, y: ground(1)))
  expect not do_meet(crow, risen("crow", 1, 30.0, ticks: 50))
}

test "shrouds are twins if they're spelled alike" {
  expect do_meet(risen("Agnes,", 0, 0.0), risen("agnes", 1, 9.0))
  expect not do_meet(risen("Agnes", 0, 0.0), risen("Abel", 1, 9.0))
}

test "a reaper looks up from half-cut wheat" {
  here = Point(0.0, ground(0))
  plot = Plot { chore: :reap, place: here, side: :right, progress: 0 }
  var reaper = risen("reaper", 0, 0.0)
  reaper.begin(Errand(:forward, Route { here, site: here, onward: here }, plot, 1.0))
  twin = risen("reaper", 1, 9.0)

  for _ in 0..150 { reaper.live(here) }
  expect do_meet(reaper, twin)
  for _ in 0..150 { reaper.live(here) }
  expect do_meet(reaper, twin)
}

test "a reaper who's still walking up to the wheat stops for its twin" {
  (here, site) = (Point(0.0, ground(0)), Point(40.0, ground(0)))
  plot = Plot { chore: :reap, place: site, side: :right, progress: 0 }
  var reaper = risen("reaper", 0, 0.0)
  reaper.begin(Errand(:forward, Route { here, site, onward: site }, plot, 1.0))
  for _ in 0..48 { reaper.live(here) }

  expect reaper.pose().act == :walking
  expect do_meet(reaper, risen("reaper", 1, reaper.pose().place.x))
}

test "twins lie down as the word for one of them" {
  expect Meeting { one: risen("geese,", 0, 0.0), other: risen("swan", 1, 0.0), met_at: 0 }.word()
    == "goose"
  expect Meeting { one: risen("Obed.", 0, 0.0), other: risen("Obed", 1, 0.0), met_at: 0 }.word()
    == "obed"
}

test "twins face each other, whichever way they were going" {
  (side, facing) = (each(-1.0, 1.0), each(Side.left, Side.right))
  pose =
    regarding(Pose { place: Point(3.0, 0.0), facing, act: :walking }, Point(0.0, 0.0), side, 1.0)
  expect pose.act == :standing and pose.place.x * pose.facing.sign < 0.0
}

test "a twin who's stopped aloft is drawn coming down, and lies down on the ground" {
  pair = Meeting { one: risen("cow", 0, 100.0), other: risen("cow", 1, 100.0), met_at: 0 }
  aloft = Pose { ..pair.one.pose(), height: 64.0 }
  heights = List.filled_by(30, now => regarding(aloft, pair.place(), 1.0, pair.settled(now)).height)
  expect heights[0] == 64.0 and heights[29] == 0.0
  for now in 1..30 { expect 0.0 <= heights[now - 1] - heights[now] < 4.0 }
}
