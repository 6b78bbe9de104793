// The sheet rolls by a whole row at once, and the picture of it glides after. How far the picture
// lags is counted in small parts of a row, so that it's exact however long the ox has ploughed.
import ./sheet { Sheet, row_height }

pub const parts_of_a_row = 100_000

// The lag a tick later.
pub fn eased(lag: Int) -> Int {
  claim if lag > 0 { 0 <= result < lag }

  lag * 19 / 20
}

// Whether all of a row is in the picture, which is `rows` high.
pub spec fn is_in_view(row: Int, top: Int, rows: Int, lag: Int) -> Bool {
  first = top * parts_of_a_row - lag
  first <= row * parts_of_a_row and (row + 1) * parts_of_a_row <= first + rows * parts_of_a_row
}

// How far down the field the top of the picture is, in the sheet's units.
pub fn offset(top: Int, lag: Int) -> F64 {
  (F64(top) - F64(lag) / F64(parts_of_a_row)) * row_height
}

// The same as `is_in_view`, in the sheet's units. Rounding is only followed for two million
// furrows.
pub spec fn is_shown(row: Int, scroll: F64, sheet: Sheet) -> Bool {
  not (0 <= row < 2_000_000)
    or -0.01 <= F64(row) * row_height - scroll <= sheet.height() - row_height + 0.01
}
