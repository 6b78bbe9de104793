// Where the arrow keys are pointing. Like a mouse, it stays put on the screen as the sheet rolls.
import ./field { Field }
import ./sheet { Point, column_width, row_height }
import ./sighting { standing_hearts }

// It stops twice in each row, once among the creatures and once on the letters. `rank` counts
// from the left among the twins who stand at its stop.
pub type Crosshair { column: Int, half_row: Int, rank: Int = 0 }

const first_stop = 12.0

// It starts where a stone would be dropped without it.
pub fn Crosshair.new(field: Field) -> Crosshair {
  cell = field.cell_ahead()
  Crosshair { column: cell.column, half_row: 2 * (cell.row - field.village.top) }
}

// Single steps across go through the twins at a stop in turn, so that none is out of reach.
pub fn Crosshair.moved(self, across: Int, down: Int, field: Field) -> Crosshair {
  if across.abs() == 1 and 0 <= @rank + across < @twins(field).size {
    return Crosshair { ..self, rank: @rank + across }
  }

  next = @stop_after(across, down, field)
  if across == -1 {
    Crosshair { ..next, rank: max(next.twins(field).size - 1, 0) }
  } else {
    next
  }
}

fn Crosshair.stop_after(self, across: Int, down: Int, field: Field) -> Crosshair {
  Crosshair {
    column: (@column + across).clamp(0, field.sheet.columns - 1),
    half_row: (@half_row + down).clamp(0, 2 * field.sheet.rows - 1),
  }
}

pub fn Crosshair.place(self, field: Field) -> Point {
  depth = first_stop + F64(@half_row) * row_height / 2.0
  Point((F64(@column) + 0.5) * column_width, field.scroll() + depth)
}

// A twin can stand between two stops, or beyond the last, so the crosshair goes right to it.
pub fn Crosshair.target(self, field: Field) -> Point { @twins(field).get(@rank) else @place(field) }

// The hearts of the standing twins who are in view and have no nearer stop, from left to right.
fn Crosshair.twins(self, field: Field) -> List<Point> {
  place = @place(field)
  hearts = standing_hearts(field.village).filter(heart => {
    across = ((heart.x - place.x) / column_width).round_half_ceiling().to_int_clamped()
    down = ((heart.y - place.y) / (row_height / 2.0)).round_half_ceiling().to_int_clamped()
    @stop_after(across, down, field) == Crosshair { ..self, rank: 0 }
      and heart.y > field.scroll() - row_height / 2.0
  })

  hearts.sorted_by(heart => heart.x)
}

test "on a sheet that has rolled, the crosshair starts ahead of the ox and stays in view" {
  var rolled = Field(sheet.Sheet { columns: 60, rows: 8 }, 1)
  while rolled.scroll() < 2.0 * row_height { rolled.tick() }
  start = Crosshair(rolled)
  expect sheet.Cell.at(start.place(rolled)) == rolled.cell_ahead()
  expect start.moved(-99, -99, rolled).place(rolled) == Point(5.0, sheet.ground(2) - 12.0)
  expect start.moved(99, 99, rolled).place(rolled) == Point(595.0, sheet.ground(9) + 7.0)
}
