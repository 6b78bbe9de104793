// Paints the surveyor's leader line from a creature back to its word.
import browser
import math { tau }
import ../art/sketch { Sketch }
import ../rules/creature { Creature }
import ../rules/sheet { Point, column_width }
import ../rules/sighting { Sighting, heart_of }
import ../rules/village { Village }
import ./furrows { paint_text, word_corner }
import ./pen { Ink, Pen }

const ring_radius = 21.0

pub fn paint_trace(edit pen: Pen, village: Village, seen: Sighting) {
  subject = seen.creature
  ink = Ink.of(subject.way())
  pen.go_home()
  pen.dip(ink, opacity: 0.22)
  for sibling in village.creatures {
    if sibling.origin.serial == subject.origin.serial {
      pen.draw(leader(sibling, heart_of(sibling), 8.0))
    }
  }

  heart = seen.heart
  pen.dip(ink, width: 1.1)
  pen.draw(leader(subject, heart, ring_radius))
  pen.context.begin_path()
  pen.context.arc(heart.x, heart.y, ring_radius, 0, tau)
  pen.context.stroke()

  // The word is picked out in dark letters on a bright label.
  half = F64(subject.origin.word.width) * column_width / 2.0 + 3.0
  var label = Sketch {}
  label.block([(-half, 0), (half, 0), (half, 15), (-half, 15)])
  pen.dip(ink, fill: ink)
  pen.go_to(subject.origin.middle())
  pen.draw(label)
  pen.dip(:paper, width: 1.4)
  pen.go_to(word_corner(subject.origin), across: F64(subject.way().sign))
  paint_text(edit pen, subject.origin.word.text)
}

// A line from a creature's word, which stops this far short of its heart.
fn leader(creature: Creature, heart: Point, short_by: F64) -> Sketch {
  word = creature.origin.letters_middle()
  tip = heart.toward(word, short_by / max(heart.distance(word), short_by))
  var sketch = Sketch {}
  sketch.line([(word.x, word.y), (tip.x, tip.y)])
  sketch
}
