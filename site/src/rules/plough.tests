// Where each of some words of four letters begins, as (row, column).
fn starts(take plough: Plough, count: Int) -> List<(Int, Int)> {
  var found = List<(Int, Int)>()
  while found.size < count {
    if plough.stride(4) is some(cell) { found.push((cell.row, cell.column)) }
  }

  found
}

fn cell(row: Int, column: Int) -> Cell { Cell { row, column } }

test "words run left to right, and then right to left" {
  expect starts(Plough(32), 8)
    == [(0, 0), (0, 5), (0, 10), (0, 15), (0, 20), (0, 25), (1, 31), (1, 26)]
}

test "a stone turns the ox early, and shifts every later word" {
  var plough = Plough(32)
  expect plough.set_stone(cell(0, 12))
  expect starts(plough, 6) == [(0, 0), (0, 5), (1, 11), (1, 6), (2, 0), (2, 5)]
}

test "a furrow that's too short for the next word is left empty" {
  var plough = Plough(32)
  expect plough.set_stone(cell(0, 2))
  expect starts(plough, 1) == [(2, 0)]
}

test "a stone rolls down to where the ox will meet it" {
  var plough = Plough(32)
  for _ in 0..7 { _ = plough.stride(4) }
  expect plough.landing(cell(0, 20), 5) == cell(0, 20)
  expect plough.landing(cell(0, 3), 5) == cell(1, 3)
  expect plough.landing(cell(0, 8), 5) == cell(0, 10)
  expect plough.landing(cell(3, 99), 5) == cell(3, 31)
  expect plough.landing(cell(0, 3), 0) is none

  expect not plough.set_stone(cell(0, 8))
  expect plough.set_stone(cell(0, 20))
  expect plough.landing(cell(0, 20), 5) == cell(2, 20)
}

test "the ox walks up to the latest stone, wherever it was dropped" (drops: List<(u8, u8, u8)>) {
  var plough = Plough(30)
  for (strides, row, column) in drops {
    for _ in 0..strides { _ = plough.stride(6) }
    stone = plough.landing(cell(row % 16, column % 32), plough.row + 6) else continue
    expect plough.set_stone(stone)

    var ahead = copy plough
    while ahead.cell_ahead(0) != stone {
      _ = ahead.stride(6)
      expect ahead.row <= stone.row
    }
  }
}
