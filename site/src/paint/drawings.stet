// What each creature looks like in its place on the field, as plain points.
import unicode
import ../art/figures { figure }
import ../art/lettering { dotted }
import ../art/morph { morph }
import ../art/sketch { Sketch, mix }
import ../rules/creature { Creature, lifetime, rising_ticks }
import ../rules/meeting { Meeting, lain_scale }
import ../rules/pose { Pose }
import ../rules/sheet { Sheet }
import ../rules/twins_shown { lain_corner, share_lain }
import ./furrows { word_corner }

pub fn size_of(creature: Creature) -> F64 { mix(0.8, 1.04, F64(creature.age) / F64(lifetime)) }

pub fn in_place(creature: Creature, pose: Pose) -> Sketch {
  size = size_of(creature)
  figure(creature.kind(), pose).scaled(pose.facing.sign * size, size).moved_to(pose.feet())
}

pub fn half_risen(creature: Creature) -> Sketch {
  sown = creature.origin
  letters = dotted(sown.word.text).scaled(F64(sown.way().sign), 1.0).moved_to(word_corner(sown))
  morph(letters, in_place(creature, creature.pose()), F64(creature.risen) / F64(rising_ticks))
}

pub fn half_lain(twin: Sketch, pair: Meeting, sheet: Sheet, now: Int) -> Sketch {
  word = dotted(unicode.upper(pair.word())).scaled(lain_scale, lain_scale)
  morph(twin, word.moved_to(lain_corner(pair, sheet)), share_lain(pair, now))
}
