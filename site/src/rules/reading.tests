import ./vocabulary { Kind }

fn senses(sentence: Str) -> List<Sense> { read_sentence(sentence).map(word => word.sense) }

test "nouns sprout, known words lie still, and the rest are unknown" {
  expect senses("The crow followed Agnes.") == [:quiet, :noun(:crow, 1), :quiet, :unknown]
  expect senses("... 1789 🐂") == [:quiet, :quiet, :unknown]
  expect senses(" \t ") == []
}

test "a noun is found through its capitals, punctuation and other names" {
  expect senses("“Rooks,GEESE;widow’s!”") == [:noun(:crow, 3), :noun(:goose, 3), :noun(:mourner, 1)]
}

test "a number says how many rise, up to a dozen" {
  expect senses("seven black crows hens") == [:quiet, :quiet, :noun(:crow, 7), :noun(:hen, 3)]
  expect senses("a sheep") == [:quiet, :noun(:sheep, 1)]
  expect senses("9000 bees") == [:quiet, :noun(:bee, 12)]
  expect senses("1789. Bees") == [:quiet, :noun(:bee, 3)]
}

test "every name of a kind raises that kind" {
  for kind in Kind.all {
    for sense in senses("{kind.one} {kind.many} {kind.others.replace("/", " ")}") {
      expect sense is :noun(found, _) and found == kind
    }
  }
}

test "a word takes a cell for each letter, however it's encoded" {
  expect read_sentence("Zoe\u{308} wept.").map(word => word.width) == [3, 5]
}

test "a word that can't be seen isn't ploughed" {
  expect senses("hen \u{200b} \u{7}") == [:noun(:hen, 1)]
}
