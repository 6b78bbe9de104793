import ./reading { read_sentence }

test "a forecast adds up each kind, and counts the unknown words as shrouds" {
  expect forecast(read_sentence("two crows, a fox and a rook met Ada Lovelace"))
    == "The ox has your sentence. Up will come 3 crows, 1 fox and 2 shrouds."
  expect forecast(read_sentence("a goose")).ends_with("come 1 goose.")
  expect forecast(read_sentence("and so on")).ends_with("Try a noun.")
}

test "the news of a stone counts the words that it turned round" {
  expect early_turn(8, 1).starts_with("The ox will turn early in furrow 9, and 1 word on")
  expect early_turn(0, 0).starts_with("The ox will turn early in furrow 1, but no word on")
}
