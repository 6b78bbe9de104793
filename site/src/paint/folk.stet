// Paints the creatures as they rise, live, meet and lie down.
import unicode
import ../art/figures { figure }
import ../art/sketch { mix }
import ../rules/creature { Creature }
import ../rules/easing { ramp }
import ../rules/meeting { Meeting, lain_scale }
import ../rules/pose { Pose }
import ../rules/sheet { Sheet }
import ../rules/sighting { heart_of }
import ../rules/twins_shown { are_standing, lain_corner, share_lain, stances }
import ../rules/village { Village }
import ./drawings { half_lain, half_risen, in_place, size_of }
import ./furrows { fill_gaps, paint_text }
import ./pen { Ink, Pen }

pub fn paint_folk(edit pen: Pen, village: Village, sheet: Sheet) {
  for pair in village.lain { paint_lain_word(edit pen, pair, sheet, village.now) }
  for creature in village.creatures { paint_creature(edit pen, creature) }
  for pair in village.meetings { paint_meeting(edit pen, pair, sheet, village.now) }
}

pub fn paint_creature(edit pen: Pen, creature: Creature) {
  pose = creature.pose()

  // A shroud that's sinking into its word can be drawn many furrows from its own feet.
  place = if creature.is_up() { pose.feet() } else { heart_of(creature) }
  if creature.risen < 0 or not pen.can_see(place) { return }

  pen.dip(Ink.of(creature.way()))
  if creature.is_up() { return paint_figure(edit pen, creature, pose) }

  pen.go_home()
  pen.draw(half_risen(creature))
}

// Poses are rounded, so that a few thousand cached drawings serve for everyone.
fn paint_figure(edit pen: Pen, creature: Creature, pose: Pose) {
  (kind, size) = (creature.kind(), size_of(creature))
  rounded = Pose { ..pose, beat: pose.beat / 2 * 2, lift: (pose.lift * 10.0).round() / 10.0 }
  pen.go_to(pose.feet(), across: pose.facing.sign * size, down: size)
  name = "{kind?.one else "shroud"} {rounded.act.name} {rounded.beat} {rounded.lift}"
  pen.stamp(name, () => figure(kind, rounded))
}

pub fn paint_meeting(edit pen: Pen, pair: Meeting, sheet: Sheet, now: Int) {
  lying = share_lain(pair, now)
  brightness = ramp(F64(now - pair.met_at), 0.0, 30.0) - ramp(lying, 0.5, 1.0)
  pen.glow(pair.place().moved(0.0, -12.0), 60.0, "140 255 205", 0.45 * brightness)

  for (twin, pose) in stances(pair, now) {
    pen.dip(if lying > 0.6 { :mint } else { Ink.of(twin.way()) }, width: 1.1)
    if are_standing(pair, now) {
      paint_figure(edit pen, twin, pose)
    } else {
      pen.go_home()
      pen.draw(half_lain(in_place(twin, pose), pair, sheet, now))
    }
  }

  // Letters that the twins can't bend into come up before the twins have lost their shape.
  if not are_standing(pair, now) {
    pen.dip(:mint, opacity: ramp(lying, 0.0, 0.35), fill: :mint)
    pen.go_to(lain_corner(pair, sheet), across: lain_scale, down: lain_scale)
    fill_gaps(pen, unicode.upper(pair.word()))
  }
}

fn paint_lain_word(edit pen: Pen, pair: Meeting, sheet: Sheet, now: Int) {
  opacity = mix(1.0, 0.5, ramp(F64(now - pair.met_at), 400.0, 1200.0))
  pen.dip(:mint, opacity: opacity, width: 1.4, fill: :mint)
  pen.go_to(lain_corner(pair, sheet), across: lain_scale, down: lain_scale)
  paint_text(edit pen, unicode.upper(pair.word()))
}
