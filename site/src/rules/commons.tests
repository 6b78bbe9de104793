const pasture = Pasture { first_row: 1, last_row: 5, first_column: 2, last_column: 27 }
const here = Point(100.0, 100.0)

test "a plot that's left half done is nobody's work, and soon makes room" {
  var commons = Commons(1)
  var reaping = commons.errand_for(:reaper, :forward, here, pasture, 0)
  while reaping.progress() < 150 { reaping = reaping.played(:forward) }
  commons.take_back(reaping, 500)
  stake = commons.staked[0]

  for way in Way.all { _ = commons.errand_for(:reaper, way, here, pasture, 500) }
  commons.forget_neglected(589)
  expect commons.idle.map(plot => plot.progress) == [150]
  commons.forget_neglected(590)
  expect commons.idle.is_empty() and not commons.staked.has(stake)
}

test "wheat that's cut at the very edge of the pasture can be stood up again" {
  edge = Pasture { first_row: 1, last_row: 1, first_column: 2, last_column: 4 }
  var commons = Commons(each(0..8))
  var reaping = commons.errand_for(:reaper, :forward, here, edge, 0)
  while not reaping.is_over(:forward) { reaping = reaping.played(:forward) }
  commons.take_back(reaping, 0)
  expect commons.idle.size == 1
  expect commons.errand_for(:reaper, :backward, here, edge, 0).film.plot == reaping.plot_left()
}

test "every plot that's finished is taken up by a twin with the same pasture" (seed: u32) {
  way = each(Way.forward, Way.backward)
  for kind in Kind.all {
    var commons = Commons(seed + Int(kind))
    var work = commons.errand_for(kind, way, here, pasture, 0)
    while not work.is_over(way) { work = work.played(way) }
    commons.take_back(work, 0)
    left = work.plot_left() else continue
    expect commons.errand_for(kind, way.opposite(), here, pasture, 0).film.plot == left
  }
}
