import ./captions
import ./vocabulary { Kind }

fn senses(sentence: Str) -> List<Sense> { read_sentence(sentence).map(word => word.sense) }

test "nouns sprout, known words lie still, and the rest are unknown" {
  expect senses("The crow followed Agnes.") == [:quiet, :noun(:crow, 1), :quiet, :unknown]
  expect senses("... 1789 🐂") == [:quiet, :quiet, :unknown]
  expect senses(" \t ") == []
}

test "a noun is found through its capitals, punctuation and other names" {
  expect senses("“Rooks,GEESE;widow’s!”") == [:noun(:crow, 3), :noun(:goose, 3), :noun(:mourner, 1)]
}

test "a number says how many rise, up to a dozen" {
  expect senses("seven black crows hens") == [:quiet, :quiet, :noun(:crow, 7), :noun(:hen, 3)]
  expect senses("a sheep") == [:quiet, :noun(:sheep, 1)]
  expect senses("9000 bees") == [:quiet, :noun(:bee, 12)]
  expect senses("1789. Bees") == [:quiet, :noun(:bee, 3)]
}

// What the page says will come of a sentence.
fn raised(sentence: Str) -> Text {
  forecast = captions.forecast(read_sentence(sentence))
  forecast.replace("The ox has your sentence. Up will come ", "").replace(".", "")
}

test "a singular raises one, whatever stands before it" {
  expect raised("At six the parson woke") == "1 parson"
  expect raised("two owls chased the cat") == "1 cat and 1 shroud"
}

test "a number reaches across words, but not across a noun or a stop" {
  expect raised("five fluffy sheep") == "5 sheep and 1 shroud"
  expect raised("two of the crows") == "2 crows"
  expect raised("seven black crows and hens") == "7 crows and 3 hens"
  expect raised("Is it five? Crows know") == "3 crows"
}

test "a stop counts on the side of the word where it stands" {
  expect raised("...five crows") == "5 crows"
  expect raised("five ...crows") == "3 crows"
  expect raised("five owls.Then crows") == "3 crows and 1 shroud"
}

test "after one, a plural raises three, though a sheep can be alone" {
  expect raised("one day the crows came") == "3 crows and 1 shroud"
  expect raised("a fluffy sheep") == "1 sheep and 1 shroud"
  expect raised("a flock of sheep") == "3 sheep and 1 shroud"
  expect raised("a few sheep") == "3 sheep"
  expect raised("one day lambs came") == "3 sheep and 1 shroud"
}

test "a number above twelve lies still, and counts as twelve" {
  expect raised("thirteen crows and fifty bees") == "12 crows and 12 bees"
  expect raised("a thousand sheep") == "12 sheep"
  expect raised("{"9".repeat(longest_word)} bees") == "12 bees"
}

test "some sentences are misread, as README.md says" {
  expect raised(each("one of the crows", "no crows", "0 crows", "1,000 crows")) == "3 crows"
}

test "every name of a kind raises that kind" {
  for kind in Kind.all {
    for sense in senses("{kind.one} {kind.many} {kind.others.replace("/", " ")}") {
      expect sense is :noun(found, _) and found == kind
    }
  }
}

test "a word takes a cell for each letter, however it's encoded" {
  expect read_sentence("Zoe\u{308} wept.").map(word => word.width) == [3, 5]
}

test "a word that can't be seen isn't ploughed" {
  expect senses("hen \u{200b} \u{7}") == [:noun(:hen, 1)]
}
