// How twins are shown, from when they stop until they're a word. The painter and pointing both go
// by this, and it changes nothing in the village.
import ./creature { Creature }
import ./easing { ramp }
import ./meeting { Meeting, lain_scale, lying_ticks, regarding_ticks }
import ./pose { Pose, Side }
import ./sheet { Cell, Point, Sheet, ground, letter_height }

const settling_ticks = 25.0
const arms_length = 17.0

// Their word lies this far above the ground, clear of the words in the furrows.
const lain_clearance = 1.5
const lain_letter_height = letter_height * lain_scale

// Each twin, and the pose that it's seen in. Its own `pose` is still the one that it was stopped
// in.
pub fn stances(pair: Meeting, now: Int) -> List<(Creature, Pose)> {
  side = Side.of(pair.one.pose().place.x - pair.other.pose().place.x).sign
  [
    (pair.one, regarding(pair.one.pose(), pair.place(), side, share_settled(pair, now))),
    (pair.other, regarding(pair.other.pose(), pair.place(), -side, share_settled(pair, now))),
  ]
}

// How far they are, from 0 to 1, through coming to a stand on the ground.
fn share_settled(pair: Meeting, now: Int) -> F64 {
  ramp(F64(now - pair.met_at), 0.0, settling_ticks)
}

// A twin settles at arm's length, on one side of the middle, and faces the other.
fn regarding(pose: Pose, middle: Point, side: F64, settled: F64) -> Pose {
  Pose {
    place: pose.place.toward(middle.moved(side * arms_length, 0.0), settled),
    facing: Side.of(-side),
    act: :standing,
    lift: pose.lift * (1.0 - settled),
    height: pose.height * (1.0 - settled),
  }
}

// How far they are through lying down. It's negative until they begin, and 1 when they're a word.
pub fn share_lain(pair: Meeting, now: Int) -> F64 {
  F64(now - pair.met_at - regarding_ticks) / F64(lying_ticks)
}

pub fn are_standing(pair: Meeting, now: Int) -> Bool { share_lain(pair, now) <= 0.0 }

// The top left corner of their word.
pub fn lain_corner(pair: Meeting, sheet: Sheet) -> Point {
  (left, _) = pair.word_span(sheet)
  Point(left, ground_under(pair) - lain_letter_height - lain_clearance)
}

// The middle of their word, with its letters' height taken to the nearest unit.
pub fn lain_middle(pair: Meeting, sheet: Sheet) -> Point {
  (left, right) = pair.word_span(sheet)
  Point(
    (left + right) / 2.0,
    ground_under(pair) - lain_letter_height.round() / 2.0 - lain_clearance,
  )
}

fn ground_under(pair: Meeting) -> F64 { ground(Cell.at(pair.place()).row) }
