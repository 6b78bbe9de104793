import random
import ../helpers/words { texts }

fn furrow(plan: [Sown], row: Int) -> Text { texts(plan.filter(sown => sown.start.row == row)) }

test "a stone shifts the later words, so that others come up reversed" {
  var ox = Ox(30, 1)
  before = ox.plan(2)
  expect furrow(before, 0) == "HERE ARE COUNTED SEVEN CROWS,"
  expect furrow(before, 1) == "FIVE SHEEP, THREE REAPERS AND"

  expect ox.drop_stone(Cell { row: 0, column: 24 }, 2) == Cell { row: 0, column: 24 }
  after = ox.plan(2)
  expect furrow(after, 0) == "HERE ARE COUNTED SEVEN"
  expect furrow(after, 1) == "CROWS, FIVE SHEEP,"
  expect furrow(after, 2) == "THREE REAPERS AND TWO"

  // The crows and the reapers have changed, and the sheep haven't.
  expect count_reversed(before, after) == 2
}

test "the ox cuts just what was planned, and stones lose no word" (
  seed: u8,
  stones: List<(u8, u8)>,
) {
  var ox = Ox(40, seed)
  undisturbed = texts(ox.plan(9))
  for (row, column) in stones {
    _ = ox.drop_stone(Cell { row: row % 10, column: column % 40 }, 9)
  }

  plan = ox.plan(9)
  expect undisturbed.starts_with(texts(plan))

  var cut = List<Sown>()
  while ox.plough.row <= 9 {
    if ox.stride() is some(sown) { cut.push(sown) }
  }

  expect cut == plan
}

test "typed sentences come next, in order, and then the record goes on" {
  var ox = Ox(40, 1)
  _ = ox.stride()
  ox.dictate("a cat")
  ox.dictate("two owls")
  expect furrow(ox.plan(0), 0) == "A CAT TWO OWLS ARE COUNTED SEVEN"
}

test "the longest word that's allowed fits on the narrowest sheet" {
  var ox = Ox(sheet.fewest_columns, 1)
  ox.dictate("Z".repeat(28))
  expect furrow(ox.plan(0), 0) == "Z".repeat(28)
  expect ox.dictate("Z".repeat(29)) fails Refusal.long_word
}

test "a letter with thousands of accents is refused, but a word of the longest emoji isn't" {
  var ox = Ox(30, 1)
  expect ox.dictate("a{"\u{301}".repeat(20_000)}") fails Refusal.long_word
  ox.dictate("👩🏽\u{200d}❤\u{fe0f}\u{200d}💋\u{200d}👨🏿".repeat(28))
}

test "a blank sentence is refused, and so is one too many" {
  var ox = Ox(30, 1)
  expect ox.dictate("  ") fails Refusal.blank
  ox.dictate("hen ".repeat(100))
  expect ox.dictate("fox") fails Refusal.too_many_waiting
}

test "an ox that takes over another's typed words keeps its own too" {
  var ox = Ox(40, 1), other = Ox(30, 2)
  ox.dictate("a cat")
  other.dictate("two grey owls")
  _ = other.stride()
  ox.take_over_dictation(other.typed)
  expect furrow(ox.plan(0), 0) == "A CAT GREY OWLS HERE ARE COUNTED SEVEN"
}

test "a mirrored sentence waits for the ox to turn, and the record goes on meanwhile" {
  var ox = Ox(30, 1)
  _ = ox.stride()
  undisturbed = ox.plan(0)
  ox.dictate("a fox", is_mirrored: true)
  expect ox.plan(0) == undisturbed
  expect furrow(ox.plan(1), 1) == "A FOX FIVE SHEEP, THREE"
}

test "a mirrored sentence comes next if the ox is going right to left" {
  var ox = Ox(30, 1)
  while ox.stride()?.word.text != "FIVE" {}
  ox.dictate("three crows", is_mirrored: true)
  expect furrow(ox.plan(1), 1) == "THREE CROWS SHEEP, THREE"
}

test "typed sentences keep their order, whether they're mirrored or not" {
  var ox = Ox(30, 1)
  ox.dictate("two hens")
  ox.dictate("a fox", is_mirrored: true)
  ox.dictate("a cat")
  expect furrow(ox.plan(1), 0) == "TWO HENS HERE ARE COUNTED"
  expect furrow(ox.plan(1), 1) == "A FOX A CAT SEVEN CROWS, FIVE"
}

test "the rest of a mirrored sentence skips a furrow, but a plain one behind it doesn't" {
  var ox = Ox(30, 1)
  ox.dictate("twelve lamplighters chase twelve woodcutters", is_mirrored: true)
  ox.dictate("a cat and a dog")
  plan = ox.plan(4)
  expect furrow(plan, 1) == "TWELVE LAMPLIGHTERS CHASE"
  expect furrow(plan, 2) == "FIVE SHEEP, THREE REAPERS AND"
  expect furrow(plan, 3) == "TWELVE WOODCUTTERS A CAT AND"
  expect furrow(plan, 4).starts_with("A DOG TWO LAMPLIGHTERS.")
}

test "a mirrored word waits for a mirrored furrow that has room for it" {
  var ox = Ox(sheet.fewest_columns, 1)
  ox.dictate("Z".repeat(28), is_mirrored: true)
  _ = ox.drop_stone(Cell { row: 0, column: 24 }, 3)
  plan = ox.plan(3)
  expect furrow(plan, 1) == "" and furrow(plan, 2) == "CROWS, FIVE SHEEP, THREE"
  expect furrow(plan, 3) == "Z".repeat(28)
  expect run_to_next_typed_word(edit ox, 2).start == Cell { row: 3, column: 29 }
}

test "a mirrored sentence has the same refusals, and shares the room for waiting words" {
  var ox = Ox(30, 1)
  expect ox.dictate("  ", is_mirrored: true) fails Refusal.blank
  expect ox.dictate("Z".repeat(29), is_mirrored: true) fails Refusal.long_word
  ox.dictate("hen ".repeat(50))
  ox.dictate("fox ".repeat(50), is_mirrored: true)
  expect ox.dictate("cat", is_mirrored: each(false, true)) fails Refusal.too_many_waiting
}

test "among stones, every typed word is ploughed once and in order, and the record is kept" (
  seed: u32,
) {
  var rng = random.new(seed)
  columns = 30 + rng.below(20)
  var ox = Ox(columns, seed), cut = List<Sown>()

  // Each word that was typed, and whether it was to be mirrored.
  var asked = List<(Text, Bool)>()
  for _ in 0..10 {
    words = List.filled_by(1 + rng.below(6), at => "{asked.size + at}{"Z".repeat(rng.below(27))}")
    is_mirrored = rng.below(3) > 0
    ox.dictate(words.join(" "), is_mirrored: is_mirrored)
    for word in words { asked.push((word, is_mirrored)) }

    for _ in 0..rng.below(120) {
      if rng.below(30) == 0 {
        _ = ox.drop_stone(ox.plough.cell_ahead(rng.below(20)), ox.plough.row + 3)
      }

      if ox.stride() is some(sown) { cut.push(sown) }
    }
  }

  // Once it's past the stones, the ox takes no more than two furrows to a word.
  cut.append(ox.plan(ox.plough.row + 5 + 2 * ox.typed.size))
  typed = cut.filter(sown => sown.word.is_typed)
  expect typed.map(sown => sown.word.text) == asked.map(((text, _)) => text)
  for at, (_, is_mirrored) in asked { expect not is_mirrored or typed[at].start.row % 2 == 1 }

  record = texts(Ox(140, seed).plan(ox.plough.row + 130))
  expect record.starts_with(texts(cut.filter(sown => not sown.word.is_typed)))
}

test "a stone that brings a mirrored sentence forward counts only the words that it turns round" {
  var ox = Ox(30, 1)
  ox.dictate("a fox", is_mirrored: true)
  before = ox.plan(2)
  expect furrow(before, 0) == "HERE ARE COUNTED SEVEN CROWS,"
  expect furrow(before, 1) == "A FOX FIVE SHEEP, THREE"

  _ = ox.drop_stone(Cell { row: 0, column: 24 }, 2)
  after = ox.plan(2)
  expect furrow(after, 1) == "A FOX CROWS, FIVE"
  expect furrow(after, 2) == "SHEEP, THREE REAPERS AND TWO"

  // The crows and the sheep have changed, and the fox and the reapers haven't.
  expect count_reversed(before, after) == 2
}

test "each word of a plan is found once in the plan from before a stone" (seed: u32) {
  var rng = random.new(seed)
  var ox = Ox(30 + rng.below(20), seed)
  for _ in 0..3 {
    ox.dictate("nine geese chase the parson", is_mirrored: rng.below(3) > 0)
    for _ in 0..rng.below(30) { _ = ox.stride() }
  }

  before = ox.plan(30)
  _ = ox.drop_stone(Cell { row: ox.plough.row + rng.below(3), column: rng.below(30) }, 10)
  after = ox.plan(10)

  // The typed words keep their order, and so do the record's.
  is_typed = each(false, true)
  former = before.filter(sown => sown.word.is_typed == is_typed)
  for at, moved in after.filter(sown => sown.word.is_typed == is_typed) {
    expect before.filter(sown => sown.is_same_word(moved)) == [former[at]]
  }
}
