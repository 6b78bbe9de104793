// The direction of a furrow, which is also the direction of time for whatever sprouts from it.
pub table Way | sign: Int | heading: Str {
  forward     | 1         | "left to right"
  backward    | -1        | "right to left"
}

pub fn Way.of_row(row: Int) -> Way {
  if row.floor_mod(2) == 0 { :forward } else { :backward }
}

pub fn Way.opposite(self) -> Way {
  if self == :forward { :backward } else { :forward }
}

pub proof fn furrows_alternate(row: Size) {
  claim Way.of_row(0) == :forward
  claim Way.of_row(row + 1) != Way.of_row(row)
}
