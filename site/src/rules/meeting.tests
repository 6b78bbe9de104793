import ../helpers/fields { risen }
import ./errand { Errand, Plot, Route }
import ./sheet { ground }

test "a crow meets only a crow from a mirrored furrow, who is up and near" {
  crow = risen("crow", 0, 0.0)
  expect do_meet(crow, risen("rooks", 3, 30.0))
  expect not do_meet(crow, risen("crow", 2, 30.0))
  expect not do_meet(crow, risen("sheep", 1, 30.0))
  expect not do_meet(crow, risen("crow", 1, 50.0))
  expect not do_meet(crow, risen("crow", 1, 0.0, y: ground(1)))
  expect not do_meet(crow, risen("crow", 1, 30.0, ticks: 50))
}

test "shrouds are twins if they're spelled alike" {
  expect do_meet(risen("Agnes,", 0, 0.0), risen("agnes", 1, 9.0))
  expect not do_meet(risen("Agnes", 0, 0.0), risen("Abel", 1, 9.0))
}

test "a reaper looks up from half-cut wheat" {
  here = Point(0.0, ground(0))
  plot = Plot { chore: :reap, place: here, side: :right, progress: 0 }
  var reaper = risen("reaper", 0, 0.0)
  reaper.begin(Errand(:forward, Route { here, site: here, onward: here }, plot, 1.0))
  twin = risen("reaper", 1, 9.0)

  for _ in 0..150 { reaper.live(here) }
  expect do_meet(reaper, twin)
  for _ in 0..150 { reaper.live(here) }
  expect do_meet(reaper, twin)
}

test "a reaper who's still walking up to the wheat stops for its twin" {
  (here, site) = (Point(0.0, ground(0)), Point(40.0, ground(0)))
  plot = Plot { chore: :reap, place: site, side: :right, progress: 0 }
  var reaper = risen("reaper", 0, 0.0)
  reaper.begin(Errand(:forward, Route { here, site, onward: site }, plot, 1.0))
  for _ in 0..48 { reaper.live(here) }

  expect reaper.pose().act == :walking
  expect do_meet(reaper, risen("reaper", 1, reaper.pose().place.x))
}

test "twins lie down as the word for one of them" {
  expect Meeting { one: risen("geese,", 0, 0.0), other: risen("swan", 1, 0.0), met_at: 0 }.word()
    == "goose"
  expect Meeting { one: risen("Obed.", 0, 0.0), other: risen("Obed", 1, 0.0), met_at: 0 }.word()
    == "obed"
}
