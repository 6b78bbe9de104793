// An errand is a short film: a creature comes to a place, works or rests there, and goes away.
//
// There's only the forward film. A creature that lives backward is given the same frames, from the
// last to the first, and its pose and the state of its plot both come from the frame alone. That's
// why its crows fly tail first, and why what it does is exactly an undoing.
import ./habits { Chore }
import ./pose { Act, Pose, Side, cycle }
import ./sheet { Point, ground, row_height }
import ./way { Way }

pub const work_frames = 2 * cycle

// A plot can start to change before its worker arrives, as when someone dies.
pub const prelude = cycle
pub const full_progress = prelude + work_frames

// The worker stands at `place`, and the wheat, the lamp or the grave is on one side of it.
pub data Plot {
  chore: Chore,
  place: Point,
  side: Side,
  progress: Int,
  staked_at: Int = 0,
  left_at: Int = 0,
}

// Only what's done can be undone, and the other way about.
pub fn starting_progress(way: Way) -> Int {
  if way == :forward { 0 } else { full_progress }
}

pub fn Plot.is_ready_for(self, way: Way) -> Bool { @progress == starting_progress(way) }

pub data Film { start: Point, site: Point, end: Point, plot: Plot?, coming: u16, going: u16 }
  where coming >= prelude

pub fn Film.length(self) -> Int { Int(@coming) + work_frames + @going }

// How far the work on the plot has got.
pub fn Film.progress(self, frame: Int) -> Int {
  (frame - @coming + prelude).clamp(0, full_progress)
}

pub fn Film.pose(self, frame: Int) -> Pose {
  if frame < @coming { return walk(@start, @site, frame, @coming, :walking) }

  beat = frame - @coming
  if beat >= work_frames {
    act: Act = if @plot is none { :walking } else { :carrying }
    return walk(@site, @end, beat - work_frames, @going, act)
  }

  match @plot {
    some(plot) => Pose { place: @site, facing: plot.side, act: :working, beat }
    none => Pose {
      place: @site,
      facing: Side.of(@site.x - @start.x),
      act: :standing,
      beat: beat % cycle,
    }
  }
}

fn walk(from: Point, to: Point, frame: Int, frames: Int, act: Act) -> Pose {
  Pose {
    place: terraced(from.toward(to, F64(frame) / F64(frames))),
    facing: Side.of(to.x - from.x),
    act,
    beat: frame % cycle,
    lift: min(F64(min(frame, frames - frame)) / 40.0, 1.0),
  }
}

// Walkers keep to the ground lines and step quickly over the words between, to leave them legible.
fn terraced(place: Point) -> Point {
  rows = (place.y - ground(0)) / row_height
  crossed = ((rows - rows.floor() - 0.5) * 3.0 + 0.5).clamp(0.0, 1.0)
  Point(place.x, ground(0) + (rows.floor() + crossed) * row_height)
}

fn frames_to_walk(from: Point, to: Point, speed: F64) -> u16 {
  cycles = (from.distance(to) / speed / F64(cycle)).ceil().to_int_clamped(1, 100)
  u16(cycles * cycle)
}

// An errand holds its plot, so nobody else can work there meanwhile.
pub data Errand { film: Film, frame: Int } where 0 <= frame <= film.length()

// Where a creature is now, where it will stop, and where it will finish.
pub data Route { here: Point, site: Point, onward: Point }

// Whether a film is at the first frame for someone who lives this way, with a plot that's there to
// be done if that's forward, or to be undone if it's backward.
pub spec fn is_wound_for(errand: Errand, way: Way) -> Bool {
  errand.frame == (if way == :forward { 0 } else { errand.film.length() })
    and if errand.film.plot is some(plot) {
      plot.progress == if way == :forward { 0 } else { full_progress }
    } else {
      true
    }
}

pub fn Errand.new(way: Way, route: Route, plot: Plot?, speed: F64) -> Errand {
  proved require if plot is some(taken) { taken.is_ready_for(way) }

  // Taking up a plot doesn't change it.
  claim if plot is some(taken) { result.progress() == taken.progress }

  (start, end) = if way == :forward {
    (route.here, route.onward)
  } else {
    (route.onward, route.here)
  }

  film = Film {
    start,
    site: route.site,
    end,
    plot,
    coming: frames_to_walk(start, route.site, speed),
    going: frames_to_walk(route.site, end, speed),
  }

  Errand { film, frame: if way == :forward { 0 } else { film.length() } }
}

pub fn Errand.pose(self) -> Pose { @film.pose(@frame) }

pub fn Errand.progress(self) -> Int { @film.progress(@frame) }

pub fn Errand.is_over(self, way: Way) -> Bool { not (0 <= @frame + way.sign <= @film.length()) }

// The errand a frame later, for someone who lives this way.
pub fn Errand.played(self, way: Way) -> Errand {
  if @is_over(way) { self } else { Errand { film: @film, frame: @frame + way.sign } }
}

// The plot as its worker leaves it, which may be half done.
pub fn Errand.plot_left(self) -> Plot? {
  // Leaving a plot doesn't change it.
  claim result?.progress == if @film.plot is none { none } else { some(@progress()) }

  Plot { ..try @film.plot, progress: @progress() }
}

// A frame lived one way and then a frame lived the other leave the worker and its plot as they
// were.
pub proof fn each_way_undoes_the_other(errand: Errand, way: Way) {
  require not errand.is_over(way)
  claim identical(errand.played(way).played(way.opposite()), errand)
  claim errand.played(way).frame != errand.frame
}

// Nobody who lives backward ever cuts a stalk, and nobody who lives forward ever stands one up.
pub proof fn work_only_goes_one_way(errand: Errand) {
  claim errand.played(:backward).progress() <= errand.progress()
  claim errand.played(:forward).progress() >= errand.progress()
}

// A finished errand leaves its plot just as someone who lives the other way needs to find it.
pub proof fn plots_pass_between_the_ways(errand: Errand, way: Way) {
  require errand.is_over(way)
  claim if errand.plot_left() is some(plot) {
    plot.is_ready_for(way.opposite()) and plot.progress == errand.progress()
  }
}
