import random { Rng }
import ../helpers/words { said_of }
import ./vocabulary { Kind }

fn senses(sentence: Str) -> List<Sense> { read_sentence(sentence).map(word => word.sense) }

test "nouns sprout, known words lie still, and the rest are unknown" {
  expect senses("The crow followed Agnes.") == [:quiet, :noun(:crow, 1), :quiet, :unknown]
  expect senses("... 1789 🐂") == [:quiet, :quiet, :unknown]
  expect senses(" \t ") == []
}

test "a noun is found through its capitals, punctuation and other names" {
  expect senses("“Rooks,GEESE;widow’s!”") == [:noun(:crow, 3), :noun(:goose, 3), :noun(:mourner, 1)]
}

test "a number says how many rise, up to a dozen" {
  expect senses("seven black crows hens") == [:quiet, :quiet, :noun(:crow, 7), :noun(:hen, 3)]
  expect senses("a sheep") == [:quiet, :noun(:sheep, 1)]
  expect senses("9000 bees") == [:quiet, :noun(:bee, 12)]
  expect senses("1789. Bees") == [:quiet, :noun(:bee, 3)]
}

test "a singular raises one, whatever stands before it" {
  expect said_of("At six the parson woke") == "1 parson."
  expect said_of("two owls chased the cat")
    == "1 cat and 1 shroud. “Chased” needs a known noun on each side."
}

test "a number reaches across words, but not across a noun or a stop" {
  expect said_of("five fluffy sheep") == "5 sheep and 1 shroud."
  expect said_of("two of the crows") == "2 crows."
  expect said_of("seven black crows and hens") == "7 crows and 3 hens."
  expect said_of("Is it five? Crows know") == "3 crows."
}

test "a stop counts on the side of the word where it stands" {
  expect said_of("...five crows") == "5 crows."
  expect said_of("five ...crows") == "3 crows."
  expect said_of("five owls.Then crows") == "3 crows and 1 shroud."
}

test "three full stops are a stop, but an ellipsis isn't, and they don't part two words" {
  expect said_of("five… crows") == "5 crows."
  expect said_of("five... crows") == "3 crows."
  expect said_of("crows...sheep") == "1 shroud."
}

test "after one, a plural raises three, though a sheep can be alone" {
  expect said_of("one day the crows came") == "3 crows and 1 shroud."
  expect said_of("a fluffy sheep") == "1 sheep and 1 shroud."
  expect said_of("a flock of sheep") == "3 sheep and 1 shroud."
  expect said_of("a few sheep") == "3 sheep."
  expect said_of("one day lambs came") == "3 sheep and 1 shroud."
}

test "a number above twelve lies still, and counts as twelve" {
  expect said_of("thirteen crows and fifty bees") == "12 crows and 12 bees."
  expect said_of("a thousand sheep") == "12 sheep."
  expect said_of("{"9".repeat(longest_word)} bees") == "12 bees."
}

test "a comma in a figure, or before a closing quote, doesn't cut the word" {
  expect said_of(each("1,000 crows", "1,002 crows")) == "12 crows."
  expect read_sentence("“Crows,” he said").map(word => word.text) == ["“CROWS,”", "HE", "SAID"]
}

test "a long paste that's full of commas is read in good time" {
  (piece, count) = each((",", 1), ("123,", 1), ("hen,", 100_000), (";)", 1))
  expect read_sentence(piece.repeat(100_000)).size == count
}

test "some sentences are misread, as README.md says" {
  expect said_of(each("one of the crows", "no crows", "0 crows")) == "3 crows."
}

test "every name of a kind raises that kind" {
  for kind in Kind.all {
    for sense in senses("{kind.one} {kind.many} {kind.others.replace("/", " ")}") {
      expect sense is :noun(found, _) and found == kind
    }
  }
}

test "boars are pigs, and heifers are cows" {
  expect said_of("two boars and two heifers") == "2 pigs and 2 cows."
  expect said_of("two swine and two cattle") == "2 pigs and 2 cows."
}

// A plural by the rules of English, and not by the vocabulary's table.
fn plural_of(noun: Str) -> Text {
  if noun == "sheep" { return noun }
  if noun == "ox" { return "oxen" }
  rules = "man/men child/children goose/geese fe/ves f/ves oy/oys ey/eys y/ies s/ses x/xes ch/ches"
  for rule in rules.words() {
    (ending, some(plural)) = rule.cut('/') else panic("each rule has a slash")
    if noun.strip_suffix(ending) is some(stem) { return "{stem}{plural}" }
  }

  "{noun}s"
}

test "the parish knows the plural of every noun that it knows" {
  for kind in Kind.all {
    for name in "{kind.one} {kind.others}".words() {
      plural = plural_of(name.cut('/').0)
      expect (plural, senses("two {plural}")[1]) == (plural, :noun(kind, 2))
    }
  }
}

test "a word takes a cell for each letter, however it's encoded" {
  expect read_sentence("Zoe\u{308} wept.").map(word => word.width) == [3, 5]
}

test "a word that can't be seen isn't ploughed" {
  expect senses("hen \u{200b} \u{7}") == [:noun(:hen, 1)]
}

test "a pasted word is read as it looks" {
  expect said_of(each("\u{200e}nine geese\u{200e}", "nine «geese»", "¿nine geese?")) == "9 geese."
  expect said_of("lamp\u{ad}lighter") == "1 lamplighter."
  expect senses("\u{2800} \u{fffc}") == []
}

test "any kind of space parts two words, and an emoji keeps its joiners" {
  expect said_of("nine{each("\t", "\r\n", "\u{a0}", "\u{2800}", "\u{3000}")}geese") == "9 geese."
  farmer = "👩\u{200d}🌾"
  expect read_sentence(farmer) == [Word { text: farmer, width: 1, sense: :unknown }]
}

// Each scene of a sentence, as its doers, its verb and the others.
fn scenes(sentence: Str) -> List<Text> {
  cast = read_sentence(sentence).filter(word => word.role is :opens | :cues(_, _) | :closes)
  var found = List<Text>()
  for scene in cast.chunks(3) {
    expect scene[0].role == :opens and scene[2].role == :closes
    :cues(verb, is_passive) = scene[1].role else panic("a verb lies between the nouns")
    (first, last) = (bare(scene[0].text), bare(scene[2].text))
    found.push(if is_passive { "{last} {verb.name} {first}" } else { "{first} {verb.name} {last}" })
  }

  found
}

test "a verb takes the nearest noun on each side, and “by” swaps them" {
  expect scenes("hens and nine geese madly chase the old parson and a cat")
    == ["geese chase parson"]
  expect scenes("the vicar is followed by five angry sheep!") == ["sheep follow vicar"]
  expect scenes("dogs chase 1,000 cats") == ["dogs chase cats"]
}

test "a verb does nothing if it lacks a noun, or if its noun has a part" {
  expect scenes(
    each("the king chases the owl", "nine geese, chase the parson", "dogs chase ...cats")
  ) == []
  expect scenes("the dog chases the cat and carries the hen") == ["dog chase cat"]
  expect scenes("dogs chase and carry cats follow hens jump cows")
    == ["dogs chase cats", "hens jump cows"]
}

test "some scenes are misread, as README.md says" {
  expect scenes(each("dogs never chase cats", "do dogs chase cats?")) == ["dogs chase cats"]
  expect scenes("dogs and foxes chase hens") == ["foxes chase hens"]
  expect scenes("the dog of the parson chases a hen") == ["parson chase hen"]
  expect scenes("the dog chases the parson's hen") == ["dog chase parson"]
  expect scenes("the dog chases an owl to the church") == ["dog chase church"]
  expect scenes("the cow is jumped over by a hare") == ["cow jump hare"]
  expect scenes("the hen is chased away by a fox") == ["hen chase fox"]
  expect scenes("the hare jumps by the mill") == ["mill jump hare"]
  expect scenes(each("the dog, barking, chases the cat", "the cat that the dog chases")) == []
  expect scenes("the parson saw the following sheep") == ["parson follow sheep"]
  expect scenes("the hare jumps into the church") == ["hare jump church"]
}

test "a long paste that's full of verbs is read in good time" {
  expect scenes("hen {"chase ".repeat(100_000)}fox") == ["hen chase fox"]
  expect scenes("hen chase fox ".repeat(30_000)).size == 30_000
}

// A slow model of README.md's rule for counting, with its own word lists. It looks back from each
// noun, where the ox only reads forward.
const ones = "a an one 1"
const dozens = """
  twelve thirteen fourteen fifteen sixteen seventeen eighteen nineteen twenty thirty forty fifty
  sixty seventy eighty ninety hundred thousand dozen 12 13 1789 99999999999999999999
  1,000 1,002 20,000,001
  """

const singulars = "parson crow goose lamb ox wheat widow's"
const plurals = "parsons crows geese lambs oxen cattle sheep"
const unknowns = "fluffy owls Agnes o'clock twenty-five 🐂"

data Token { name: Text, before: Text = "", after: Text = "" }

fn written(tokens: [Token]) -> Text {
  tokens.map(token => "{token.before}{token.name}{token.after}").join(" ")
}

fn Token.is_among(self, names: Str) -> Bool { names.words().list().has(@name) }

fn Token.number(self) -> Int? {
  for (names, number) in [(ones, 1), ("two 2", 2), ("Eleven 11", 11), (dozens, 12)] {
    if @is_among(names) { return number }
  }

  none
}

fn model_count(tokens: [Token], at: Int) -> Int {
  word = tokens[at]
  if word.is_among(singulars) or word.is_among(unknowns) { return 1 }
  if not word.is_among(plurals) { return 0 }

  for earlier in reverse 0..at {
    gap = tokens[earlier].after + tokens[earlier + 1].before
    if gap.bytes.any(byte => ",.;:!?".has(byte)) { return 3 }
    if tokens[earlier].is_among(singulars) or tokens[earlier].is_among(plurals) { return 3 }
    number = tokens[earlier].number() else continue
    if number > 1 { return number }

    is_flock = tokens[earlier..at].any(between => between.is_among("of the few many"))
    return if word.name == "sheep" and not is_flock { 1 } else { 3 }
  }

  3
}

fn model_counts(tokens: [Token]) -> List<Int> {
  List.filled_by(tokens.size, at => model_count(tokens, at))
}

// How many the ox will raise from each word.
fn counts(tokens: [Token]) -> List<Int> {
  senses(written(tokens)).map(sense => match sense {
    :quiet => 0
    :noun(_, count) => count
    :unknown => 1
  })
}

// A sentence of up to eight words, of which about one in four has some punctuation.
fn draw_sentence(edit rng: Rng) -> List<Token> {
  draw_from(edit rng, [
    ones,
    "two 2 Eleven 11",
    dozens,
    singulars,
    plurals,
    "sheep",
    unknowns,
    "of the few many",
    "and no black -",
  ])
}

fn draw_from(edit rng: Rng, sorts: [Str]) -> List<Token> {
  marks = ", . ; : ! ? ... ( ) “ ?” - ,” ;) ,\""
  var tokens = List<Token>()
  for _ in 0..=rng.below(8) {
    sort = sorts[rng.below(sorts.size)]
    var token = Token { name: draw_word(sort, edit rng) }
    if rng.below(12) == 0 { token.before = draw_word(". : ! ? ... ( “", edit rng) }
    if rng.below(6) == 0 { token.after = draw_word(marks, edit rng) }
    tokens.push(token)
  }

  tokens
}

fn draw_word(words: Str, edit rng: Rng) -> Text {
  rng.choice(words.words().list()) else panic("there are words to draw from")
}

test "each word of a drawn sentence raises what the model says" (seed: u32) {
  var rng = random.new(seed)
  for _ in 0..100 {
    tokens = draw_sentence(edit rng)
    expect (written(tokens), counts(tokens)) == (written(tokens), model_counts(tokens))
  }
}

// A slow model of README.md's rule for who plays. It looks both ways from each verb in turn.
const verb_forms = """
  chase chases chased chasing follow follows followed following
  jump jumps jumped jumping carry carries carried carrying
  """

fn nearest_noun(tokens: [Token], from: Int, step: Int) -> Int? {
  var at = from
  while 0 <= at + step < tokens.size {
    gap = tokens[min(at, at + step)].after + tokens[max(at, at + step)].before
    if gap.bytes.any(byte => ",.;:!?".has(byte)) { return none }
    at += step
    if tokens[at].is_among(singulars) or tokens[at].is_among(plurals) { return at }
  }

  none
}

fn model_roles(tokens: [Token]) -> List<Role> {
  var roles = List.filled(tokens.size, Role.bystander)
  for at, token in tokens {
    form = verb_forms.words().list().find(token.name) else continue
    verb = [Verb.chase, Verb.follow, Verb.jump, Verb.carry][form / 4]
    roles[at] = :idle_verb(verb)
    before = nearest_noun(tokens, at, -1) else continue
    after = nearest_noun(tokens, at, 1) else continue
    if roles[before] != :bystander or roles[after] != :bystander { continue }

    roles[before] = :opens
    roles[at] = :cues(verb, tokens[at + 1].name == "by")
    roles[after] = :closes
  }

  roles
}

test "each word of a drawn sentence has the role that the model says" (seed: u32) {
  var rng = random.new(seed)
  sorts = [singulars, plurals, verb_forms, verb_forms, "by", "the over 1,000 fluffy o'clock"]
  for _ in 0..100 {
    tokens = draw_from(edit rng, sorts) + draw_from(edit rng, sorts)
    roles = read_sentence(written(tokens)).map(word => word.role)
    expect (written(tokens), roles) == (written(tokens), model_roles(tokens))
  }
}

expect senses(verb_forms) == List.filled(16, Sense.quiet)

test "reading a drawn sentence keeps all its words, in order, and marks them as typed" (seed: u32) {
  var rng = random.new(seed)
  for _ in 0..20 {
    sentence = written(draw_sentence(edit rng))
    words = read_typed(sentence)
    expect words.map(word => word.text).join(" ") == sentence.upper_ascii()
    expect words.all(word => word.is_typed and word.width == word.text.char_count())
  }
}

test "leaving out the space after a comma or a semicolon changes no word" (seed: u32) {
  var rng = random.new(seed)
  for _ in 0..20 {
    names = draw_sentence(edit rng).map(token => token.name).filter(name => name != "-")
    quoted = names.map(name => if rng.chance(0.2) { "“{name}”" } else { name })
    stop = draw_word(", ;", edit rng)
    expect read_sentence(quoted.join(stop)) == read_sentence(quoted.join("{stop} "))
  }
}

test "an unknown word, put anywhere, adds its shroud and changes nothing else" (seed: u32) {
  var rng = random.new(seed)
  for _ in 0..20 {
    tokens = draw_sentence(edit rng)
    before = counts(tokens)
    for at in 0..=tokens.size {
      longer = tokens[..at] + [Token { name: draw_word(unknowns, edit rng) }] + tokens[at..]
      expect (written(longer), counts(longer))
        == (written(longer), before[..at] + [1] + before[at..])
    }
  }
}

test "an invisible character, put anywhere, changes no word" (seed: u32) {
  var rng = random.new(seed)
  marks = [
    "\u{7}",
    "\u{ad}",
    "\u{200b}",
    "\u{200c}",
    "\u{200d}",
    "\u{200e}",
    "\u{202c}",
    "\u{2060}",
    "\u{fe0f}",
    "\u{feff}",
    "\u{fffc}",
  ]

  // Some of these do show on an emoji, by changing its picture.
  sentence = written(draw_sentence(edit rng)).replace("🐂", "Xu")
  for (at, _) in unicode.char_indices("{sentence} ") {
    marked = "{sentence[..at]}{marks[rng.below(marks.size)]}{sentence[at..]}"
    expect (marked, read_sentence(marked)) == (marked, read_sentence(sentence))
  }
}

test "no punctuation in Unicode hides a noun" {
  for code in 0..0x2_0000 {
    mark = Char.of(code) else continue
    if unicode.category(mark).label.starts_with("P") {
      expect (mark, said_of("{mark}hen{mark}")) == (mark, "1 hen.")
    }
  }
}

test "no number raises more than one from any singular that the parish knows" {
  for kind in Kind.all {
    for name in "{kind.one} {kind.others}".words() {
      (singular, _) = name.cut('/')
      if singular == "sheep" { continue }
      for number in "two 7 {dozens}".words() {
        expect senses("{number} {singular}")[1] == :noun(kind, 1)
      }
    }
  }
}
