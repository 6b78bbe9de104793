// For telling what's drawn on a canvas from the colors of its pixels.
import test_tabs { TestColor }
import ../art/lettering { lettered }
import ../art/sketch { Sketch }
import ../paint/drawings { in_place }
import ../paint/furrows { word_corner }
import ../rules/creature { Creature }
import ../rules/ox { Sown }
import ../rules/sheet { Point }
import ./replica { Replica }

// The inks are written out again here, so that a slip in the pen's would show.
pub const chalk = TestColor { r: 0xdc, g: 0xef, b: 0xff }
pub const copper = TestColor { r: 0xff, g: 0xb7, b: 0x84 }
pub const green = TestColor { r: 0xa5, g: 0xf5, b: 0xd2 }
pub const straw = TestColor { r: 0xef, g: 0xe3, b: 0xa8 }

pub fn ink_of(creature: Creature) -> TestColor {
  if creature.way() == :forward { chalk } else { copper }
}

// Whether most of a drawing's points pass a test. Some may be behind its other parts.
pub fn is_mostly(
  drawing: Sketch,
  color_at: fn(Point) -> TestColor,
  is_inked: fn(TestColor) -> Bool,
) -> Bool {
  points = drawing.strokes.flat_map(stroke => stroke.points)
  colors = List.filled_by(12, index => color_at(points[index * points.size / 12]))
  2 * colors.count(color => color.a > 80 and is_inked(color)) > colors.size
}

pub fn is_like(color: TestColor, ink: TestColor, within: Int = 30) -> Bool {
  (color.r - ink.r).abs() + (color.g - ink.g).abs() + (color.b - ink.b).abs() < within
}

pub fn shows(page: Replica, drawing: Sketch, ink: TestColor) -> Bool {
  is_mostly(drawing, point => page.color_at(point), color => is_like(color, ink))
}

pub fn is_in_copper(page: Replica, creature: Creature) -> Bool {
  shows(page, in_place(creature, creature.pose()), copper)
}

// Whether a word's first, middle and last strokes stand out from the gaps before their letters.
pub fn is_pencilled(page: Replica, sown: Sown) -> Bool {
  (corner, sign) = (word_corner(sown), F64(sown.way().sign))
  strokes = lettered(sown.word.text).strokes
  [0, strokes.size / 2, strokes.size - 1].all(index => {
    spot = strokes[index].points[0].toward(strokes[index].points[1], 0.5)
    gap = (spot.x / 10.0).floor() * 10.0
    page.color_at(corner.moved(sign * spot.x, spot.y)).a
      > page.color_at(corner.moved(sign * gap, spot.y)).a + 10
  })
}
