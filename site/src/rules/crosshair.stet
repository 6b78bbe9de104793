// Where the arrow keys are pointing. Like a mouse, it stays put on the screen as the sheet rolls.
import ./field { Field }
import ./sheet { Point, column_width, row_height }

// It stops twice in each row, once among the creatures and once on the letters.
pub type Crosshair { column: Int, half_row: Int }

const first_stop = 12.0

// It starts where a stone would be dropped without it.
pub fn Crosshair.new(field: Field) -> Crosshair {
  cell = field.cell_ahead()
  Crosshair { column: cell.column, half_row: 2 * (cell.row - field.village.top) }
}

pub fn Crosshair.moved(self, across: Int, down: Int, field: Field) -> Crosshair {
  Crosshair {
    column: (@column + across).clamp(0, field.sheet.columns - 1),
    half_row: (@half_row + down).clamp(0, 2 * field.sheet.rows - 1),
  }
}

pub fn Crosshair.place(self, field: Field) -> Point {
  depth = first_stop + F64(@half_row) * row_height / 2.0
  Point((F64(@column) + 0.5) * column_width, field.scroll() + depth)
}

test "on a sheet that has rolled, the crosshair starts ahead of the ox and stays in view" {
  var rolled = Field(sheet.Sheet { columns: 60, rows: 8 }, 1)
  while rolled.scroll() < 2.0 * row_height { rolled.tick() }
  start = Crosshair(rolled)
  expect sheet.Cell.at(start.place(rolled)) == rolled.cell_ahead()
  expect start.moved(-99, -99, rolled).place(rolled) == Point(5.0, sheet.ground(2) - 12.0)
  expect start.moved(99, 99, rolled).place(rolled) == Point(595.0, sheet.ground(9) + 7.0)
}
