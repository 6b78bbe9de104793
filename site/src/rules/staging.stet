// The four scenes. As with an errand, there's only the forward film, which goes from left to right,
// and a player's pose comes from its part and the frame alone.
import ./habits { stature }
import ./pose { Act, Pose, Side, cycle }
import ./sheet { Point, ground }
import ./vocabulary { Brood, Kind, Verb }

pub type Party = doers | others

// The players on one side of a scene. `noun` is their word's serial number.
pub data Troupe { noun: Int, name: Text, kind: Kind, size: Brood }

// One playing. `cue` is the verb's serial number, and the players keep between `left` and `right`.
pub data Staging {
  verb: Verb,
  cue: Int,
  row: Int,
  left: F64,
  right: F64,
  doers: Troupe,
  others: Troupe,
}

// Each side's ranks are counted from 0, at the front.
pub data Part { staging: Staging, party: Party, rank: Size }

pub fn Part.troupe(self) -> Troupe {
  if @party == :doers { @staging.doers } else { @staging.others }
}

// A leaper's run takes this many frames, and the next leaper sets off this many later.
const run_frames = 2 * cycle
const frames_between_leaps = 24

pub fn Staging.length(self) -> Int {
  match @verb {
    :chase => 3 * cycle
    :follow | :carry => 5 * cycle
    :jump => (run_frames + frames_between_leaps * (@doers.size + 1)).round_up(cycle)
  }
}

pub fn Part.pose(self, frame: Int) -> Pose {
  match @staging.verb {
    :chase => @chase(frame)
    :follow => @procession(frame)
    :jump => @leap(frame)
    :carry => @ride(frame)
  }
}

// Where a scene begins, and how long it is, if it has no use for more room than this.
fn Staging.stretch(self, longest: F64) -> (F64, F64) {
  span = min(@right - @left, longest)
  ((@left + @right - span) / 2.0, span)
}

// The gap between players. They close up if a line with so many gaps wouldn't fit in its room.
fn spacing(usual: F64, gaps: Int, room: F64) -> F64 { min(usual, room / F64(max(gaps, 1))) }

// Goes from 0 to 1 between two frames.
fn share_between(frame: Int, first: Int, last: Int) -> F64 {
  F64(frame.clamp(first, last) - first) / F64(last - first)
}

// Neighbors are out of step, so that a crowd doesn't look like one creature.
fn Part.posed(self, x: F64, act: Act, frame: Int) -> Pose {
  pace = if act == :running { 3 } else { 1 }
  Pose {
    place: Point(x, ground(@staging.row)),
    facing: :right,
    act,
    beat: (frame * pace + @rank * 14) % cycle,
  }
}

fn Part.chase(self, frame: Int) -> Pose {
  (doer_gaps, other_gaps) = (@staging.doers.size - 1, @staging.others.size - 1)
  (left, span) = @staging.stretch(600.0)
  step = spacing(14.0, doer_gaps + other_gaps, 0.3 * span)
  (first_gap, last_gap) = (0.26 * span, 26.0)

  // These are where the hindmost of the others starts and ends.
  start = left + F64(doer_gaps) * step + first_gap
  end = left + span - F64(other_gaps) * step
  share = share_between(frame, 0, @staging.length())
  hindmost = start + (end - start) * share
  x = match @party {
    :doers => hindmost - first_gap + (first_gap - last_gap) * share - F64(@rank) * step
    :others => hindmost + F64(other_gaps - @rank) * step
  }

  // A pack runs three abreast.
  pose = @posed(x, :running, frame)
  Pose { ..pose, place: pose.place.moved(0.0, -3.0 * F64(@rank % 3)) }
}

// Where each follower starts, from its place in the file: a share of the room to stray, and down.
const scatter: List<(F64, F64)> = [
  (-1.0, -20.0), (0.2, 12.0), (-0.6, -9.0), (0.9, -21.0), (-0.9, 13.0), (0.6, 6.0), (-0.3, -16.0),
]

fn Part.procession(self, frame: Int) -> Pose {
  gaps = @staging.doers.size + @staging.others.size - 1
  (left, span) = @staging.stretch(280.0 + 24.0 * F64(gaps))
  (step, stray) = (spacing(26.0, gaps, 0.6 * span), 0.17 * span)
  ahead = @rank + (if @party == :doers { @staging.others.size } else { 0 })
  in_file = left + stray + F64(gaps - ahead) * step

  formed_at = 2 * cycle
  if frame >= formed_at {
    walked = (span - stray - F64(gaps) * step) * share_between(frame, formed_at, @staging.length())
    return @posed(in_file + walked, :walking, frame)
  }

  if @party == :others { return @posed(in_file, :standing, frame) }

  // They stand scattered for a moment, and then fall in.
  (across, down) = scatter[@rank % scatter.size]
  astray = 1.0 - share_between(frame, cycle / 3, formed_at)
  pose = @posed(in_file, if astray < 1.0 { :walking } else { :standing }, frame)
  Pose {
    ..pose,
    place: pose.place.moved(across * stray * astray, down * astray),
    facing: Side.of(-across),
  }
}

// A leaper is this far from the nearest of the others as it leaves the ground, and when it's clear.
const takeoff_gap = 48.0
const clear_gap = 18.0

fn Part.leap(self, frame: Int) -> Pose {
  (doer_gaps, other_gaps) = (@staging.doers.size - 1, @staging.others.size - 1)
  gaps = 2 * doer_gaps + other_gaps
  (left, span) = @staging.stretch(320.0 + 14.0 * F64(gaps))
  step = spacing(14.0, gaps, span - 3.0 * takeoff_gap)
  (middle, half_width) = (left + span / 2.0, F64(other_gaps) * step / 2.0)
  if @party == :others {
    return @posed(middle + half_width - F64(@rank) * step, :standing, frame)
  }

  spare_frames = @staging.length() - run_frames - doer_gaps * frames_between_leaps
  sets_off = spare_frames / 2 + @rank * frames_between_leaps
  share = share_between(frame, sets_off, sets_off + run_frames)
  x = left + F64(doer_gaps - @rank) * step + (span - F64(doer_gaps) * step) * share
  pose = @posed(x, if 0.0 < share < 1.0 { :running } else { :standing }, frame)
  Pose { ..pose, height: (stature(@staging.others.kind) + 16.0) * arch(x - middle, half_width) }
}

// The shape of a leap. It's 0 on the ground, and at least 1 all the way over the others.
fn arch(across: F64, half_width: F64) -> F64 {
  beyond = across.abs() - half_width - clear_gap
  if beyond <= 0.0 {
    return 1.3 - 0.3 * (across / (half_width + clear_gap)).powi(2)
  }

  share = min(beyond / (takeoff_gap - clear_gap), 1.0)
  (1.0 - share) * (1.0 + 0.4 * share)
}

fn Part.ride(self, frame: Int) -> Pose {
  (doers, others) = (@staging.doers, @staging.others)
  gaps = doers.size + others.size - 2
  (left, span) = @staging.stretch(280.0 + 18.0 * F64(gaps))
  (step, reach) = (spacing(18.0, gaps, 0.4 * span), 28.0)
  half_width = F64(doers.size - 1) * step / 2.0

  (lifted_at, arrived_at) = (cycle, @staging.length() - cycle)
  borne = share_between(frame, lifted_at, arrived_at)

  // A heap can overhang its bearers by a step.
  middle = left + step + half_width + (span - reach - F64(gaps + 1) * step) * borne
  if @party == :doers {
    act: Act = if 0.0 < borne < 1.0 { :walking } else { :standing }
    return @posed(middle + half_width - F64(@rank) * step, act, frame)
  }

  // The others wait in a line ahead. The nearest is lifted first, and set down last.
  (layer, offset) = place_in_heap(@rank, doers.size, others.size)
  (in_line, in_heap) = (half_width + reach + F64(@rank) * step, offset * step)
  from_end = min(frame, @staging.length() - frame)
  share = share_between(from_end, 8 + 3 * @rank, lifted_at - 3 * (others.size - 1 - @rank))
  pose = @posed(middle + in_line + (in_heap - in_line) * share, :standing, frame)
  seat = stature(doers.kind) + F64(layer) * min(stature(others.kind), 14.0)
  Pose { ..pose, height: seat * share * (2.0 - share) }
}

// A rider's layer, and how many gaps it is from the middle. The bottom layer has a rider for each
// bearer, and a heap on one or two bearers widens to three.
fn place_in_heap(rank: Int, bearers: Int, riders: Int) -> (Int, F64) {
  var below = 0
  for layer in 0..riders {
    width = min(min(bearers + layer, max(bearers, 3)), riders - below)
    if rank < below + width { return (layer, F64(rank - below) - F64(width - 1) / 2.0) }
    below += width
  }

  panic("every rider has a place in the heap")
}
