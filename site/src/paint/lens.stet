// How the sheet is fitted into the canvas.
import ../rules/sheet { Point, Sheet, column_width, row_height }

// The room round the sheet, which has the furrows' numbers in it.
pub const margin = 34.0
const headroom = 22.0

// Sizes are in CSS pixels. `scroll` is how far the sheet has rolled, in its own units.
pub data Lens { sheet: Sheet, width: F64, height: F64, scroll: F64 = 0.0 }

// The sheet that fills a canvas of this size. A large screen gets larger letters, and not more.
pub fn sheet_for(width: F64, height: F64) -> Sheet {
  scale = max((width * height / 860_000.0).sqrt(), 0.9)
  columns = (width / scale - 2.0 * margin) / column_width
  rows = (height / scale - headroom) / row_height
  Sheet {
    columns: columns.to_int_clamped(sheet.fewest_columns, sheet.most_columns),
    rows: rows.to_int_clamped(sheet.fewest_rows, sheet.most_rows),
  }
}

pub fn Lens.scale(self) -> F64 {
  min(@width / (@sheet.width() + 2.0 * margin), @height / (@sheet.height() + headroom))
}

// Whether the canvas has changed so much that the letters are too small, or half of it is bare.
pub fn Lens.needs_new_sheet(self) -> Bool {
  best = Lens { ..self, sheet: sheet_for(@width, @height) }
  @scale() < 0.75 * best.scale() or @area_used() < 0.55 * best.area_used()
}

fn Lens.area_used(self) -> F64 { @sheet.width() * @sheet.height() * @scale().powi(2) }

// Where a point of the field is on the canvas.
pub fn Lens.on_canvas(self, point: Point) -> Point {
  Point(
    @width / 2.0 + (point.x - @sheet.width() / 2.0) * @scale(),
    (point.y - @scroll + headroom) * @scale(),
  )
}

pub fn Lens.in_field(self, pixel: Point) -> Point {
  Point(
    (pixel.x - @width / 2.0) / @scale() + @sheet.width() / 2.0,
    pixel.y / @scale() + @scroll - headroom,
  )
}

// Whatever the scroll has in view lands on the canvas, to within a pixel.
pub proof fn the_view_is_on_the_canvas(lens: Lens, point: Point) {
  require 1.0 <= lens.width <= 10_000.0, 1.0 <= lens.height <= 10_000.0
  require lens.scroll.abs() <= 1e8, point.y.abs() <= 1e8
  require 0.0 <= point.x <= lens.sheet.width(),
    -0.01 <= point.y - lens.scroll <= lens.sheet.height() + 0.01
  claim -1.0 <= lens.on_canvas(point).x <= lens.width + 1.0
  claim -1.0 <= lens.on_canvas(point).y <= lens.height + 1.0
}

test "the whole sheet shows, with letters that can be read, and a pixel maps back to its point" {
  (width, height) = each((340.0, 400.0), (1280.0, 660.0), (3840.0, 2000.0), (800.0, 300.0))
  lens = Lens { sheet: sheet_for(width, height), width, height, scroll: 76.0 }
  corner = Point(lens.sheet.width(), 76.0 + lens.sheet.height())
  pixel = lens.on_canvas(corner)
  expect pixel.x <= width and pixel.y <= height + 0.001 and lens.scale() >= 0.9
  expect lens.in_field(pixel).distance(corner) < 0.001
}
