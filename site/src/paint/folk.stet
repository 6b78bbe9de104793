// Paints the creatures as they rise, live, meet and lie down.
import unicode
import ../art/figures { figure }
import ../art/lettering { dotted, letter_height }
import ../art/morph { morph }
import ../art/sketch { Sketch, mix, ramp }
import ../rules/creature { Creature, lifetime, rising_ticks }
import ../rules/errand { Pose }
import ../rules/meeting { Meeting, lain_scale }
import ../rules/sheet { Cell, Point, Sheet, ground }
import ../rules/sighting { Sighting }
import ../rules/village { Village }
import ./furrows { fill_gaps, paint_text, word_corner }
import ./pen { Ink, Pen }

pub fn paint_folk(edit pen: Pen, village: Village, sheet: Sheet) {
  for pair in village.lain { paint_lain_word(edit pen, pair, sheet, village.now) }
  for creature in village.creatures { paint_creature(edit pen, creature) }
  for pair in village.meetings { paint_meeting(edit pen, pair, sheet, village.now) }
}

fn size_of(creature: Creature) -> F64 { mix(0.8, 1.04, F64(creature.age) / F64(lifetime)) }

pub fn paint_creature(edit pen: Pen, creature: Creature) {
  pose = creature.pose()
  place = if creature.is_up() { pose.feet() } else { Sighting(creature).heart }
  if creature.risen < 0 or not pen.can_see(place) { return }

  pen.dip(Ink.of(creature.way()))
  if creature.is_up() { return paint_figure(edit pen, creature, pose) }

  pen.go_home()
  pen.draw(half_risen(creature))
}

fn half_risen(creature: Creature) -> Sketch {
  sown = creature.origin
  letters = dotted(sown.word.text).scaled(F64(sown.way().sign), 1.0).moved_to(word_corner(sown))
  morph(letters, in_place(creature, creature.pose()), F64(creature.risen) / F64(rising_ticks))
}

// Poses are rounded, so that a few thousand cached drawings serve for everyone.
fn paint_figure(edit pen: Pen, creature: Creature, pose: Pose) {
  (kind, size) = (creature.kind(), size_of(creature))
  rounded = Pose { ..pose, beat: pose.beat / 2 * 2, lift: (pose.lift * 10.0).round() / 10.0 }
  pen.go_to(pose.feet(), across: pose.facing.sign * size, down: size)
  name = "{kind?.one else "shroud"} {rounded.act.name} {rounded.beat} {rounded.lift}"
  pen.stamp(name, () => figure(kind, rounded))
}

fn in_place(creature: Creature, pose: Pose) -> Sketch {
  size = size_of(creature)
  figure(creature.kind(), pose).scaled(pose.facing.sign * size, size).moved_to(pose.feet())
}

pub fn paint_meeting(edit pen: Pen, pair: Meeting, sheet: Sheet, now: Int) {
  lying = pair.lying(now)
  brightness = ramp(F64(now - pair.met_at), 0.0, 30.0) - ramp(lying, 0.5, 1.0)
  pen.glow(pair.place().moved(0.0, -12.0), 60.0, "140 255 205", 0.45 * brightness)

  for (twin, pose) in pair.stances(now) {
    pen.dip(if lying > 0.6 { :mint } else { Ink.of(twin.way()) }, width: 1.1)
    if lying <= 0.0 {
      paint_figure(edit pen, twin, pose)
    } else {
      pen.go_home()
      pen.draw(half_lain(in_place(twin, pose), pair, sheet, now))
    }
  }

  // Letters that the twins can't bend into come up before the twins have lost their shape.
  if lying > 0.0 {
    pen.dip(:mint, opacity: ramp(lying, 0.0, 0.35), fill: :mint)
    pen.go_to(lain_corner(pair, sheet), across: lain_scale, down: lain_scale)
    fill_gaps(pen, unicode.upper(pair.word()))
  }
}

fn half_lain(twin: Sketch, pair: Meeting, sheet: Sheet, now: Int) -> Sketch {
  word = dotted(unicode.upper(pair.word())).scaled(lain_scale, lain_scale)
  morph(twin, word.moved_to(lain_corner(pair, sheet)), pair.lying(now))
}

// The word lies on top of the ground, clear of the words in the furrows.
fn lain_corner(pair: Meeting, sheet: Sheet) -> Point {
  (left, _) = pair.word_span(sheet)
  top = ground(Cell.at(pair.place()).row) - letter_height * lain_scale - 1.5
  Point(left, top)
}

fn paint_lain_word(edit pen: Pen, pair: Meeting, sheet: Sheet, now: Int) {
  opacity = mix(1.0, 0.5, ramp(F64(now - pair.met_at), 400.0, 1200.0))
  pen.dip(:mint, opacity: opacity, width: 1.4, fill: :mint)
  pen.go_to(lain_corner(pair, sheet), across: lain_scale, down: lain_scale)
  paint_text(edit pen, unicode.upper(pair.word()))
}
