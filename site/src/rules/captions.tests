import ../helpers/words { said_of }
import ./reading { read_sentence, read_typed }
import ./sheet { Cell }

test "a forecast adds up each kind, and counts the unknown words as shrouds" {
  expect forecast(read_sentence("two crows, a fox and a rook met Ada Lovelace"))
    == "The ox has your sentence. Up will come 3 crows, 1 fox and 2 shrouds."
  expect forecast(read_sentence("a goose")).ends_with("come 1 goose.")
  expect forecast(read_sentence("and so on")).ends_with("Try a noun.")
}

test "a forecast names its scenes, each sort once, in order" {
  expect said_of("nine geese chase the parson") == "9 geese and 1 parson. Watch for a chase."
  expect said_of("a hen is carrying twelve cows") == "1 hen and 12 cows. Watch for a ride."
  expect said_of("the quick brown fox jumps over the lazy dog")
    == "1 fox and 1 dog. Watch for a leap."
  expect said_of("the vicar is followed by five angry sheep!")
    == "1 parson, 5 sheep and 1 shroud. Watch for a procession."
  expect said_of("the dog chases the cat and carries the hen")
    == "1 dog, 1 cat and 1 hen. Watch for a chase."
  expect said_of("dogs chase cats, a cow jumped over the moon, foxes chase hens")
    .ends_with("3 hens. Watch for a chase and a leap.")
  expect said_of("pigs carry hens; follow; dogs chase cats; cows jump moons")
    .ends_with("3 moons. Watch for a ride, a chase and a leap.")
}

test "a forecast with verbs but no scene names the first, if anything will sprout" {
  expect said_of("the king chases the owl")
    == "2 shrouds. “Chases” needs a known noun on each side."
  expect said_of("nine geese, chase the parson")
    == "9 geese and 1 parson. “Chase” needs a known noun on each side."
  expect said_of("(JUMPING!) and carrying a hen")
    == "1 hen. “Jumping” needs a known noun on each side."
  expect said_of("chase") == "The ox has your sentence, but nothing in it will sprout. Try a noun."
}

test "a mirrored sentence's forecast says that its list will live backward" {
  (sentence, ending) = each(
    ("a fox", ". Up will come 1 fox, living backward."),
    ("hens met Xu, a fox", ". Up will come 3 hens, 1 fox and 1 shroud, living backward."),
    ("dogs chase cats", ". Up will come 3 dogs and 3 cats, living backward. Watch for a chase."),
    ("the", ", but nothing in it will sprout. Try a noun."),
  )

  expect forecast(read_typed(sentence, is_mirrored: true)) == "The ox has your sentence{ending}"
}

test "the news of a stone counts the words that it turned round" {
  expect early_turn(8, 1).starts_with("The ox will turn early in furrow 9, and 1 word on")
  expect early_turn(0, 0).starts_with("The ox will turn early in furrow 1, but no word on")
}

test "the news of any stone changes with the stride at which the ox turns there, and for good" (
  drops: List<(u8, u8, u8)>,
) {
  var plough = Plough(30)
  for (strides, row, column) in drops {
    for _ in 0..strides % 40 { _ = plough.stride(6) }
    dropped = Cell { row: plough.row + row % 4, column: column % 30 }
    stone = plough.landing(dropped, plough.row + 6) else continue
    expect plough.set_stone(stone)

    news = News.stone(stone.row, 2)
    var ahead = copy plough, has_met_stone = false
    while ahead.row < stone.row + 2 {
      if has_met_stone {
        expect news.line(ahead) == "The ox turned early in furrow {stone.row + 1}."
      } else {
        expect news.line(ahead)
          .starts_with("The ox will turn early in furrow {stone.row + 1}, and 2")
      }

      if ahead.cell_ahead(0) == stone { has_met_stone = true }
      _ = ahead.stride(6)
    }
  }
}
