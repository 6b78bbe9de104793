import ./reading { read_sentence }
import ./sheet { Cell }

test "a forecast adds up each kind, and counts the unknown words as shrouds" {
  expect forecast(read_sentence("two crows, a fox and a rook met Ada Lovelace"))
    == "The ox has your sentence. Up will come 3 crows, 1 fox and 2 shrouds."
  expect forecast(read_sentence("a goose")).ends_with("come 1 goose.")
  expect forecast(read_sentence("and so on")).ends_with("Try a noun.")
}

test "the news of a stone counts the words that it turned round" {
  expect early_turn(8, 1).starts_with("The ox will turn early in furrow 9, and 1 word on")
  expect early_turn(0, 0).starts_with("The ox will turn early in furrow 1, but no word on")
}

test "the news of any stone changes with the stride at which the ox turns there, and for good" (
  drops: List<(u8, u8, u8)>,
) {
  var plough = Plough(30)
  for (strides, row, column) in drops {
    for _ in 0..strides % 40 { _ = plough.stride(6) }
    dropped = Cell { row: plough.row + row % 4, column: column % 30 }
    stone = plough.landing(dropped, plough.row + 6) else continue
    expect plough.set_stone(stone)

    news = News.stone(stone.row, 2)
    var ahead = copy plough, has_met_stone = false
    while ahead.row < stone.row + 2 {
      if has_met_stone {
        expect news.line(ahead) == "The ox turned early in furrow {stone.row + 1}."
      } else {
        expect news.line(ahead)
          .starts_with("The ox will turn early in furrow {stone.row + 1}, and 2")
      }

      if ahead.cell_ahead(0) == stone { has_met_stone = true }
      _ = ahead.stride(6)
    }
  }
}
