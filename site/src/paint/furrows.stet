// Paints the blueprint, the words in its furrows, and the ox that cuts them.
import browser
import unicode
import ../art/lettering { can_letter, lettered }
import ../art/sketch { Sketch }
import ../art/team
import ../rules/field { Field }
import ../rules/ox { Sown, share_lag }
import ../rules/reading
import ../rules/sheet { Point, column_width, ground, letter_height, row_height }
import ../rules/way { Way }
import ./pen { Ink, Pen }

// Each row has its ground line, its ticks, its number, and an arrow for the way that it runs.
pub fn paint_ruling(edit pen: Pen, field: Field) {
  width = field.sheet.width()
  for row in max(field.village.top - 1, 0)..=field.last_row() {
    way = Way.of_row(row)
    pen.go_to(Point(0.0, ground(row)))
    pen.dip(:rule, opacity: if row < field.ox.plough.row { 0.34 } else { 0.16 }, width: 0.7)
    pen.stamp("ruling {width}", () => ruling(field.sheet.columns))

    number = "{(row + 1) % 1000}"
    pen.dip(Ink.of(way), opacity: if row == field.ox.plough.row { 1.0 } else { 0.45 }, width: 1.1)
    pen.go_to(Point(-8.0 - 7.0 * F64(number.size), ground(row) + 4.0), across: 0.7, down: 0.7)
    pen.stamp(number, () => lettered(number))
    pen.go_to(Point(width + 15.0, ground(row) + 7.0), across: F64(way.sign) * 0.8, down: 0.8)
    pen.stamp("the arrow", arrow)
  }
}

fn ruling(columns: Int) -> Sketch {
  var sketch = Sketch {}
  sketch.line([(0, 0), (F64(columns) * column_width, 0)])
  for column in 0..=columns by 5 {
    x = F64(column) * column_width
    sketch.line([(x, if column % 10 == 0 { -4.0 } else { -2.0 }), (x, 0)])
  }

  sketch
}

fn arrow() -> Sketch {
  var sketch = Sketch {}
  sketch.line([(-8, 0), (8, 0)])
  sketch.line([(3, -3), (8, 0), (3, 3)])
  sketch
}

// The corner that a word's letters hang from. A mirrored word runs leftward from it.
pub fn word_corner(sown: Sown) -> Point {
  sown.start.middle().moved(-F64(sown.way().sign) * column_width / 2.0, 3.0)
}

// The glow of each verb that's being played. It goes under the players, so as not to tint their
// ink.
pub fn paint_footlights(pen: Pen, field: Field) {
  for sown in field.village.words {
    if field.village.is_lit(sown) {
      pen.glow(sown.middle().moved(0.0, 8.0), 60.0, "255 214 120", 0.55)
    }
  }
}

pub fn paint_words(edit pen: Pen, field: Field) {
  for sown in field.village.words {
    cut = field.ox.strides - sown.begun_at - share_lag
    if cut <= 0 or not pen.can_see(sown.middle()) { continue }

    (word, ink) = (sown.word, Ink.of(sown.way()))
    if field.village.is_lit(sown) {
      pen.dip(:straw, width: 2.2)
    } else {
      opacity = if word.sense == :quiet { 0.55 } else { 0.95 }
      pen.dip(ink, opacity: opacity, width: if word.is_typed { 1.7 } else { 0.95 }, fill: ink)
    }

    pen.go_to(word_corner(sown), across: F64(sown.way().sign))
    paint_text(
      edit pen,
      if cut < word.width { unicode.first_graphemes(word.text, cut) } else { word.text },
    )
  }
}

pub fn paint_text(edit pen: Pen, text: Str) {
  pen.stamp(text, () => lettered(text))
  fill_gaps(pen, text)
}

// Has the browser write the letters that the draughtsman never learned.
pub fn fill_gaps(pen: Pen, text: Str) {
  if text.bytes.all(byte => byte is 'A'..='Z' | ',' | '.' | ';') { return }

  pen.context.font = "12px sans-serif"
  var x = column_width / 2.0
  for letter in unicode.graphemes(text) {
    if not can_letter(letter) {
      pen.context.fill_text(letter, x, letter_height, max_width: column_width)
    }

    x += column_width
  }
}

// The ox and the plough are each stretched between two points of the trail, so that they
// foreshorten and swing round at a turn.
pub fn paint_team(edit pen: Pen, field: Field) {
  behind = 1.0 - field.stride_share()
  (nose, tail) = (field.ox.place_ago(behind), field.ox.place_ago(behind + 6.2))
  share = field.ox.place_ago(behind + F64(share_lag) - 0.8)
  middle = nose.toward(tail, 0.5)
  ox_facing = foreshortened((nose.x - tail.x) / 62.0)
  plough_facing =
    foreshortened((field.ox.place_ago(behind + 6.0).x - field.ox.place_ago(behind + 12.0).x) / 60.0)

  pen.glow(middle.moved(0.0, -20.0), 130.0, "170 210 255", 0.3)
  pen.dip(:white, width: 1.2)
  pen.go_to(share, across: plough_facing)
  pen.stamp("the plough", team.plough)

  var chain = Sketch {}
  chain.line([(share.x + 22.0 * plough_facing, share.y - 12.0), (middle.x, middle.y - 22.0)])
  pen.go_home()
  pen.draw(chain)

  pen.dip(:paper, width: 0.7, fill: :white)
  pen.go_to(middle, across: ox_facing)
  for layer in team.ox_layers((F64(field.ox.strides) - behind) / 6.0) { pen.draw(layer) }
}

// Even head on, an ox has some width.
fn foreshortened(facing: F64) -> F64 { max(facing.abs(), 0.3).copysign(facing) }

test "a word's letters hang inside the row and the columns that are proved to be in view" {
  (row, x) = each((4, 70.0), (5, 80.0))
  word = reading.read_sentence("crows")[0]
  corner = word_corner(Sown { serial: 1, word, start: sheet.Cell { row, column: 7 }, begun_at: 0 })
  expect corner.x == x
  expect F64(row) * row_height <= corner.y <= F64(row + 1) * row_height - letter_height
}
