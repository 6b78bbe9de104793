// Paints what lies ahead of the ox: the words to come, in faint pencil, and the stones.
import ../art/sketch { Sketch, mix }
import ../rules/easing { ramp }
import ../rules/field { Field }
import ../rules/ox { Sown }
import ../rules/sheet { Cell, Point }
import ./furrows { paint_text, word_corner }
import ./pen { Ink, Pen }

// The plan of the words to come, and the one that it replaced this many seconds ago.
pub data Survey { plan: List<Sown> = [], former: List<Sown> = [], seconds: F64 = 0.0 }

// The latest stone, and where it was let go this many seconds ago.
pub data Fall { from: Point, to: Cell, seconds: F64 = 0.0 }

// How long a word stays bright after it has been turned round.
const flash_seconds = 5.0

pub fn paint_plan(edit pen: Pen, field: Field, survey: Survey) {
  strides = field.ox.strides
  for sown in field.village.words {
    if sown.ripe_at() > strides { pencil_in(edit pen, sown, sown, 0.0) }
  }

  for sown in survey.plan {
    if sown.begun_at < strides { continue }
    was = if survey.seconds < flash_seconds {
      survey.former.first_where(earlier => earlier.is_same_word(sown))
    } else {
      none
    }

    pencil_in(edit pen, was else sown, sown, survey.seconds)
  }
}

// A word slides from where it was to where it is, and flips over if its furrow runs the other way.
fn pencil_in(edit pen: Pen, was: Sown, sown: Sown, seconds: F64) {
  will_rise = sown.word.sense != :quiet
  is_reversed = will_rise and was.way() != sown.way()
  flash = if is_reversed { 1.0 - ramp(seconds, flash_seconds / 2.0, flash_seconds) } else { 0.0 }
  resting = if sown.word.is_typed { 0.55 } else if will_rise { 0.3 } else { 0.13 }
  slid = ramp(seconds, 0.4, 1.6)

  ink = Ink.of(sown.way())
  pen.dip(ink, opacity: mix(resting, 1.0, flash), fill: ink)
  pen.go_to(
    word_corner(was).toward(word_corner(sown), slid),
    across: mix(F64(was.way().sign), F64(sown.way().sign), slid),
  )
  paint_text(edit pen, sown.word.text)
}

pub fn paint_stones(edit pen: Pen, stones: [Cell], latest: Fall?) {
  for cell in stones {
    var place = cell.middle()
    if latest is some(fall) and fall.to == cell {
      place = fall.from.moved(0.0, -20.0).toward(place, min(fall.seconds / 0.4, 1.0).powi(2))
      paint_ripple(pen, cell, (fall.seconds - 0.4) / 1.2)
    }

    pen.dip(:white, width: 1.1, fill: :rule)
    pen.go_to(place)
    pen.stamp("a stone", stone)
  }
}

fn paint_ripple(pen: Pen, cell: Cell, spread: F64) {
  if not (0.0 < spread < 1.0) { return }

  var ripple = Sketch {}
  for radius in [40.0, 80.0] {
    ripple.puff((0, 2), radius * spread, radius * spread / 3.0, 0)
  }

  pen.dip(:white, opacity: 1.0 - spread)
  pen.go_to(cell.middle())
  pen.draw(ripple)
}

// Shows where a stone would come to rest, if it were dropped from this point.
pub fn paint_landing(edit pen: Pen, field: Field, from: Point) {
  cell = field.ox.plough.landing(Cell.at(from), field.last_row()) else return
  pen.dip(:white, opacity: 0.55)
  pen.go_to(cell.middle())
  pen.stamp("a stone", stone)
}

pub fn paint_crosshair(pen: Pen, place: Point) {
  var cross = Sketch {}
  cross.line([(-12, 0), (12, 0)])
  cross.line([(0, -12), (0, 12)])
  pen.dip(:white, width: 2.0)
  pen.go_to(place)
  pen.draw(cross)
}

fn stone() -> Sketch {
  var sketch = Sketch {}
  sketch.block([(-9, 3), (-8, -6), (-3, -12), (4, -11), (9, -4), (8, 4), (0, 6)])
  sketch.line([(-3, -12), (0, -4), (9, -4)])
  sketch.line([(0, -4), (-2, 5)])
  sketch
}
