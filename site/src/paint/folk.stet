// Paints the creatures as they rise, live, meet and lie down.
import unicode
import ../art/figures { figure }
import ../art/lettering { letter_height, lettered }
import ../art/morph { morph }
import ../art/sketch { Sketch, mix, ramp }
import ../rules/creature { Creature, lifetime, rising_ticks }
import ../rules/errand { Pose, Side }
import ../rules/meeting { Meeting, lain_scale, lying_ticks, regarding_ticks }
import ../rules/sheet { Cell, Point, Sheet, ground }
import ../rules/village { Village }
import ./furrows { paint_text, word_corner }
import ./pen { Ink, Pen }

pub fn paint_folk(edit pen: Pen, village: Village, sheet: Sheet) {
  for pair in village.lain { paint_lain_word(edit pen, pair, sheet, village.now) }
  for creature in village.creatures { paint_creature(edit pen, creature) }
  for pair in village.meetings { paint_meeting(edit pen, pair, sheet, village.now) }
}

fn size_of(creature: Creature) -> F64 { mix(0.8, 1.04, F64(creature.age) / F64(lifetime)) }

pub fn paint_creature(edit pen: Pen, creature: Creature) {
  pose = creature.pose()
  if creature.risen < 0 or not pen.can_see(pose.feet()) { return }

  pen.dip(Ink.of(creature.way()))
  if creature.is_up() { return paint_figure(edit pen, creature, pose) }

  sown = creature.origin
  letters = lettered(sown.word.text).scaled(F64(sown.way().sign), 1.0).moved_to(word_corner(sown))
  pen.go_home()
  pen.draw(morph(letters, in_place(creature, pose), F64(creature.risen) / F64(rising_ticks)))
}

// Poses are rounded, so that a few thousand cached drawings serve for everyone.
fn paint_figure(edit pen: Pen, creature: Creature, pose: Pose) {
  (kind, size) = (creature.kind(), size_of(creature))
  rounded = Pose { ..pose, beat: pose.beat / 2 * 2, lift: (pose.lift * 10.0).round() / 10.0 }
  pen.go_to(pose.feet(), across: pose.facing.sign * size, down: size)
  name = "{kind?.one else "shroud"} {rounded.act.name} {rounded.beat} {rounded.lift}"
  pen.stamp(name, () => figure(kind, rounded))
}

fn in_place(creature: Creature, pose: Pose) -> Sketch {
  size = size_of(creature)
  figure(creature.kind(), pose).scaled(pose.facing.sign * size, size).moved_to(pose.feet())
}

pub fn paint_meeting(edit pen: Pen, pair: Meeting, sheet: Sheet, now: Int) {
  ticks = F64(now - pair.met_at)
  lying = (ticks - F64(regarding_ticks)) / F64(lying_ticks)
  brightness = ramp(ticks, 0.0, 30.0) - ramp(lying, 0.5, 1.0)
  pen.glow(pair.place().moved(0.0, -12.0), 60.0, "140 255 205", 0.45 * brightness)

  side = Side.of(pair.one.pose().place.x - pair.other.pose().place.x)
  for (twin, sign) in [(pair.one, side.sign), (pair.other, -side.sign)] {
    pose = regarding(twin.pose(), pair.place(), sign, pair.settled(now))
    pen.dip(if lying > 0.6 { :mint } else { Ink.of(twin.way()) }, width: 1.1)
    if lying <= 0.0 {
      paint_figure(edit pen, twin, pose)
    } else {
      word = lettered(unicode.upper(pair.word())).scaled(lain_scale, lain_scale)
      pen.go_home()
      pen.draw(morph(in_place(twin, pose), word.moved_to(lain_corner(pair, sheet)), lying))
    }
  }
}

// A twin settles at arm's length, on one side of the middle, and faces the other.
fn regarding(pose: Pose, middle: Point, side: F64, settled: F64) -> Pose {
  Pose {
    place: pose.place.toward(middle.moved(side * 17.0, 0.0), settled),
    facing: Side.of(-side),
    act: :standing,
    lift: pose.lift * (1.0 - settled),
    height: pose.height * (1.0 - settled),
  }
}

// The word lies on top of the ground, clear of the words in the furrows.
fn lain_corner(pair: Meeting, sheet: Sheet) -> Point {
  (left, _) = pair.word_span(sheet)
  top = ground(Cell.at(pair.place()).row) - letter_height * lain_scale - 1.5
  Point(left, top)
}

fn paint_lain_word(edit pen: Pen, pair: Meeting, sheet: Sheet, now: Int) {
  opacity = mix(1.0, 0.5, ramp(F64(now - pair.met_at), 400.0, 1200.0))
  pen.dip(:mint, opacity: opacity, width: 1.4, fill: :mint)
  pen.go_to(lain_corner(pair, sheet), across: lain_scale, down: lain_scale)
  paint_text(edit pen, unicode.upper(pair.word()))
}

test "twins face each other, whichever way they were going" {
  (side, facing) = (each(-1.0, 1.0), each(Side.left, Side.right))
  pose =
    regarding(Pose { place: Point(3.0, 0.0), facing, act: :walking }, Point(0.0, 0.0), side, 1.0)
  expect pose.act == :standing and pose.place.x * pose.facing.sign < 0.0
}
