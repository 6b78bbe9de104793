// The surveyor's sheet is ruled into rows, one for each furrow, and columns, one for each letter.
// Rows are counted from the start of the record, so they go on for ever. Lengths are in units of
// about a pixel.
pub const column_width = 10.0
pub const row_height = 38.0
pub const letter_height = 9.0

// A row has open air above its ground line, where things stand, and its letters in the soil below.
const air_height = 24.0
pub const soil_depth = row_height - air_height

pub const fewest_columns = 30
pub const most_columns = 140
pub const fewest_rows = 8
pub const most_rows = 24

pub type Columns = Int where fewest_columns <= it <= most_columns
pub type Rows = Int where fewest_rows <= it <= most_rows

// How much of the field shows at once.
pub data Sheet { columns: Columns, rows: Rows }

pub fn Sheet.width(self) -> F64 { F64(@columns) * column_width }

pub fn Sheet.height(self) -> F64 { F64(@rows) * row_height }

pub data Point { x: F64, y: F64 }

pub fn Point.new(x: F64, y: F64) -> Point { Point { x, y } }

pub fn Point.moved(self, across: F64, down: F64) -> Point { Point(@x + across, @y + down) }

pub fn Point.distance(self, other: Point) -> F64 {
  (across, down) = (@x - other.x, @y - other.y)
  (across * across + down * down).sqrt()
}

pub fn Point.toward(self, other: Point, share: F64) -> Point {
  Point(@x + (other.x - @x) * share, @y + (other.y - @y) * share)
}

pub data Cell { row: Int, column: Int }

pub fn ground(row: Int) -> F64 { F64(row) * row_height + air_height }

pub fn Cell.middle(self) -> Point { Point((F64(@column) + 0.5) * column_width, ground(@row)) }

pub fn Cell.at(point: Point) -> Cell {
  Cell {
    row: (point.y / row_height).floor().to_int_clamped(),
    column: (point.x / column_width).floor().to_int_clamped(),
  }
}

expect Cell.at(Cell { row: 7, column: 12 }.middle()) == Cell { row: 7, column: 12 }
expect Point(1.0, 6.0).distance(Point(4.0, 2.0)) == 5.0
