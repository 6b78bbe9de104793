// Where the ox goes. It knows how wide each word is, and nothing of what the words mean.
import ./sheet { Cell, Columns, Point, column_width, ground, row_height }
import ./way { Way }

// Going down to the next furrow takes this many strides.
pub const strides_to_turn = 5

pub type Plough {
  pub readonly columns: Columns,
  pub readonly row: Int = 0,
  // The ox is on the line between two cells, with this many cells to its left.
  pub readonly line: Int = 0,
  // The cells that it has yet to cross to finish the word that it has begun.
  pub readonly owed: Int = 0,
  // The strides that it has taken in the turn that it's making, if any.
  pub readonly turned: Int = 0,
  pub readonly stones: List<Cell> = [],
}
  // The ox never leaves the field, and always has room to finish its word.
  claim 0 <= @line <= @columns and @owed >= 0 and @turned >= 0
  claim 0 <= @line + Way.of_row(@row).sign * @owed <= @columns
  claim @turned == 0 or @owed == 0
  claim every stone in @stones { not (0 <= cells_before(@row, @line, stone) < @owed) }

// How many cells lie between the ox and this one. It's negative unless the cell is ahead of the ox
// in its own furrow.
fn cells_before(row: Int, line: Int, cell: Cell) -> Int {
  if cell.row != row { return -1 }
  if Way.of_row(row) == :forward { cell.column - line } else { line - 1 - cell.column }
}

pub fn Plough.new(columns: Columns) -> Plough { Plough { columns } }

pub fn Plough.way(self) -> Way { Way.of_row(@row) }

// A turn counts from its first stride.
pub fn Plough.has_turned_in(self, row: Int) -> Bool { @row > row or (@row == row and @turned > 0) }

// The cell that the ox would enter after crossing `skipped` others.
pub fn Plough.cell_ahead(self, skipped: Int) -> Cell {
  column = if @way() == :forward { @line + skipped } else { @line - 1 - skipped }
  Cell { row: @row, column }
}

pub fn Plough.place(self) -> Point {
  descent = row_height * F64(@turned) / F64(strides_to_turn)
  Point(F64(@line) * column_width, ground(@row) + descent)
}

fn Plough.has_room(self, cells: Int) -> Bool {
  @turned == 0
    and 0 <= @line + @way().sign * cells <= @columns
    and not @stones.any(stone => 0 <= cells_before(@row, @line, stone) < cells)
}

// Takes one stride. If the ox begins the next word with it, this returns the cell of that word's
// first letter. A word is never split, so one that doesn't fit waits for a furrow where it does.
pub fn Plough.stride(edit self, next_width: Size) -> Cell? {
  spec ahead = (old self).cell_ahead(0)
  spec is_blocked = (old @stones).has(ahead) or not (0 <= ahead.column < old @columns)

  // The ox turns at a stone or at the edge, and nowhere else.
  claim if is_blocked or old @turned > 0 {
    @line == old @line and (@turned > old @turned or @row == old @row + 1)
  } else {
    @line == old @line + @way().sign and @row == old @row
  }

  claim old @row <= @row <= old @row + 1 and @stones == old @stones

  // No word is written over a stone, or off the edge.
  claim if result is some(start) {
    start == ahead and every letter in 0..next_width {
      column = start.column + @way().sign * letter
      0 <= column < @columns
        and every stone in @stones { stone.row != start.row or stone.column != column }
    }
  }

  // The extra cell is the space after the word.
  begins_word = @owed == 0 and @has_room(next_width + 1)
  start = @cell_ahead(0)
  if begins_word {
    @line += @way().sign
    @owed = next_width
    return start
  }

  if @has_room(1) {
    @line += @way().sign
    @owed = max(@owed - 1, 0)
  } else if @turned + 1 < strides_to_turn {
    @turned += 1
  } else {
    @turned = 0
    @row += 1
  }

  none
}

// Returns false if there's a stone there already, or if the ox needs the cell to finish its word.
pub fn Plough.set_stone(edit self, cell: Cell) -> Bool {
  claim @stones == if result { old @stones + [cell] } else { old @stones }

  if @stones.has(cell) or 0 <= cells_before(@row, @line, cell) < @owed { return false }
  @stones.push(cell)
  true
}

pub fn Plough.forget_stones_above(edit self, row: Int) { @stones.retain(stone => stone.row >= row) }

// The ox will have left this row within so many strides.
pub spec fn Plough.most_strides_past(self, last_row: Int) -> Int {
  cells = if @way() == :forward { @columns - @line } else { @line }
  max(last_row + 1 - @row, 0) * (sheet.most_columns + strides_to_turn + 1)
    + cells
    + max(strides_to_turn - @turned, 0)
}

// Where a stone that's dropped on a cell comes to rest. It rolls down its column to the first cell
// that the ox has yet to cross, so that it's always in the way. One that falls on the word that's
// being written is pushed along to that word's end.
pub fn Plough.landing(self, dropped: Cell, last_row: Int) -> Cell? {
  claim terminates
  claim if result is some(cell) {
    max(@row, dropped.row) <= cell.row <= last_row
      and not @stones.has(cell)
      and not (0 <= cells_before(@row, @line, cell) < @owed)
  }

  is_pushed = 0 <= cells_before(@row, @line, dropped) < @owed
  aimed = if is_pushed { @cell_ahead(@owed) } else { dropped }
  column = aimed.column.clamp(0, @columns - 1)

  var scout = copy self
  while scout.row <= last_row {
    invariant scout.row > @row or (scout.line - @line) * @way().sign + scout.owed >= @owed
    decreases scout.most_strides_past(last_row)

    cell = scout.cell_ahead(0)
    is_open = scout.owed == 0 and scout.has_room(1)
    if is_open and cell.column == column and cell.row >= dropped.row { return cell }

    // No furrow has room for a word this wide, so the scout only walks.
    _ = scout.stride(@columns)
  }

  none
}
