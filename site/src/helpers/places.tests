// Where creatures and twins should be. The tests work this out for themselves, and it's meant to
// repeat the code, so that one slip can't move both.
import ../art/sketch { Sketch }
import ../paint/drawings { in_place }
import ../rules/creature { Creature }
import ../rules/meeting { Meeting, regarding_ticks }
import ../rules/pose { Pose, Side }
import ../rules/sheet { Point }

// The middle of anyone who's whole, and in this pose.
pub fn middle_of(pose: Pose) -> Point { pose.place.moved(0.0, -pose.height).moved(0.0, -12.0) }

pub fn have_yet_to_lie_down(pair: Meeting, now: Int) -> Bool {
  now - pair.met_at <= regarding_ticks
}

// A twin as it stands at arm's length, facing the other.
fn stance(twin: Creature, pair: Meeting) -> Pose {
  side = Side.of(twin.pose().place.x - pair.place().x).sign
  Pose { place: pair.place().moved(side * 17.0, 0.0), facing: Side.of(-side), act: :standing }
}

pub fn standing(twin: Creature, pair: Meeting) -> Sketch { in_place(twin, stance(twin, pair)) }

pub fn standing_middle(twin: Creature, pair: Meeting) -> Point { middle_of(stance(twin, pair)) }
