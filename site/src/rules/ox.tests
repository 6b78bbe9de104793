fn texts(words: [Sown]) -> Text { words.map(sown => sown.word.text).join(" ") }

fn furrow(plan: [Sown], row: Int) -> Text { texts(plan.filter(sown => sown.start.row == row)) }

test "a stone shifts the later words, so that others come up reversed" {
  var ox = Ox(30, 1)
  before = ox.plan(2)
  expect furrow(before, 0) == "HERE ARE COUNTED SEVEN CROWS,"
  expect furrow(before, 1) == "FIVE SHEEP, THREE REAPERS AND"

  expect ox.drop_stone(Cell { row: 0, column: 24 }, 2) == Cell { row: 0, column: 24 }
  after = ox.plan(2)
  expect furrow(after, 0) == "HERE ARE COUNTED SEVEN"
  expect furrow(after, 1) == "CROWS, FIVE SHEEP,"
  expect furrow(after, 2) == "THREE REAPERS AND TWO"

  // The crows and the reapers have changed, and the sheep haven't.
  expect count_reversed(before, after) == 2
}

test "the ox cuts just what was planned, and stones lose no word" (
  seed: u8,
  stones: List<(u8, u8)>,
) {
  var ox = Ox(40, seed)
  undisturbed = texts(ox.plan(9))
  for (row, column) in stones {
    _ = ox.drop_stone(Cell { row: row % 10, column: column % 40 }, 9)
  }

  plan = ox.plan(9)
  expect undisturbed.starts_with(texts(plan))

  var cut = List<Sown>()
  while ox.plough.row <= 9 {
    if ox.stride() is some(sown) { cut.push(sown) }
  }

  expect cut == plan
}

test "typed sentences come next, in order, and then the record goes on" {
  var ox = Ox(40, 1)
  _ = ox.stride()
  ox.dictate("a cat")
  ox.dictate("two owls")
  expect furrow(ox.plan(0), 0) == "A CAT TWO OWLS ARE COUNTED SEVEN"
}

test "the longest word that's allowed fits on the narrowest sheet" {
  var ox = Ox(sheet.fewest_columns, 1)
  ox.dictate("Z".repeat(28))
  expect furrow(ox.plan(0), 0) == "Z".repeat(28)
  expect ox.dictate("Z".repeat(29)) fails Refusal.long_word
}

test "a letter with thousands of accents is refused, but a word of the longest emoji isn't" {
  var ox = Ox(30, 1)
  expect ox.dictate("a{"\u{301}".repeat(20_000)}") fails Refusal.long_word
  ox.dictate("👩🏽\u{200d}❤\u{fe0f}\u{200d}💋\u{200d}👨🏿".repeat(28))
}

test "a blank sentence is refused, and so is one too many" {
  var ox = Ox(30, 1)
  expect ox.dictate("  ") fails Refusal.blank
  ox.dictate("hen ".repeat(100))
  expect ox.dictate("fox") fails Refusal.too_many_waiting
}

test "an ox that takes over another's typed words keeps its own too" {
  var ox = Ox(40, 1), other = Ox(30, 2)
  ox.dictate("a cat")
  other.dictate("two grey owls")
  _ = other.stride()
  ox.take_over_dictation(other.typed)
  expect furrow(ox.plan(0), 0) == "A CAT GREY OWLS HERE ARE COUNTED SEVEN"
}
