const west = Point(0.0, 24.0)
const east = Point(300.0, 62.0)

fn reaping(way: Way, here: Point, site: Point, onward: Point) -> Errand {
  plot = Plot { chore: :reap, place: site, side: :right, progress: starting_progress(way) }
  Errand(way, Route { here, site, onward }, plot, 0.5)
}

// Each frame's pose, and the state of the plot.
fn watch(take errand: Errand, way: Way) -> List<(Pose, Int)> {
  var frames: List<(Pose, Int)> = [(errand.pose(), errand.progress())]
  while not errand.is_over(way) {
    errand = errand.played(way)
    frames.push((errand.pose(), errand.progress()))
  }

  frames
}

test "a backward errand is the forward one, frame for frame in reverse" (a: u8, b: u8, c: u8) {
  (start, site, end) = (Point(F64(a), 0.0), Point(F64(b), 38.0), Point(F64(c), 0.0))
  forward = watch(reaping(:forward, start, site, end), :forward)
  expect watch(reaping(:backward, end, site, start), :backward) == forward.reversed()
}

test "forward creatures go head first, and backward ones tail first" {
  way = each(Way.forward, Way.backward)
  frames = watch(reaping(way, west, east, west), way)
  for index in 1..frames.size {
    (before, after) = (frames[index - 1].0, frames[index].0)
    if before.act != after.act or after.act == :working { continue }
    expect (Side.of(after.place.x - before.place.x) == after.facing) == (way == :forward)
  }
}

test "a backward reaper comes with a sheaf, and leaves the wheat standing" {
  frames = watch(reaping(:backward, west, east, west), :backward)
  (first, last) = (frames[0], frames[frames.size - 1])
  expect first.0.place == west and first.0.act == :carrying and first.1 == full_progress
  expect last.0.act == :walking and last.1 == 0
}

test "wheat that a backward reaper has stood up stays up, if the reaper is called away" {
  var errand = reaping(:backward, west, east, west)
  while errand.progress() > 150 { errand = errand.played(:backward) }
  expect errand.plot_left()?.progress == 150
}
