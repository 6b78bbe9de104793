// Turns a sentence into words for the ox.
import unicode
import ./vocabulary { Brood, Sense }

// A word of this many letters fits on the narrowest sheet.
pub const longest_word = 28

pub data Word { text: Text, width: Size, sense: Sense, is_typed: Bool = false }

pub fn read_sentence(sentence: Str, is_typed: Bool = false) -> List<Word> {
  var words = List<Word>()
  var number: Brood? = none
  for piece in unicode.words(spaced(sentence)) {
    if not is_legible(piece) { continue }

    // A stop can come before its word, as in "five ...crows", as well as after it.
    (opening, rest) = unicode.split_prefix_where(piece, is_punctuation)
    if has_stop(opening) { number = none }
    sense = read_word(bare(piece), edit number)
    if has_stop(rest) { number = none }

    text = unicode.upper(piece)
    words.push(Word { text, width: unicode.grapheme_count(text), sense, is_typed })
  }

  words
}

// `number` is the nearest one that's still waiting for a noun, as in "seven black crows".
fn read_word(name: Str, edit number: Brood?) -> Sense {
  spec alone = vocabulary.sense_of(name)

  // A singular raises one, whatever number is waiting.
  claim if alone is :noun(kind, 1) { result == :noun(kind, 1) }

  // An unknown word raises its shroud, and leaves the number waiting.
  claim if alone == :unknown { result == :unknown and number == old number }

  // A plural raises any waiting number above one, and no number gets past a noun.
  claim if alone is :noun(kind, usual) and usual > 1 and (old number) is some(count) and count > 1 {
    result == :noun(kind, count)
  }

  claim if alone is :noun(_, _) { number is none }

  sense = vocabulary.sense_of(name)
  match sense {
    :unknown => sense
    :quiet => {
      // "A flock of sheep" and "a few sheep" aren't one sheep.
      if number == 1 and name is "of" | "the" | "few" | "many" { number = none }
      number = vocabulary.count_of(name) else number
      sense
    }
    :noun(kind, usual) => {
      count = number.take() else return sense
      is_singular = usual == 1

      // The "one" of "one day the crows came" can't be the crows', but it could be a sheep's.
      if is_singular or (count == 1 and name != "sheep") { sense } else { :noun(kind, count) }
    }
  }
}

fn has_stop(text: Str) -> Bool {
  text.bytes.any(byte => byte is ',' | '.' | ';' | ':' | '!' | '?')
}

// A pasted zero-width space would raise a shroud from a word that nobody could read.
fn is_legible(piece: Str) -> Bool {
  for letter in piece.chars {
    if unicode.is_printable(letter) and not unicode.is_default_ignorable(letter) { return true }
  }

  false
}

// People leave out spaces, as in "crows,sheep", and phones curl their apostrophes.
fn spaced(sentence: Str) -> Text {
  sentence.replace(",", ", ").replace(";", "; ").replace("—", " - ").replace("’", "'")
}

// A word as the vocabulary lists it.
pub fn bare(text: Str) -> Text {
  name = unicode.lower(unicode.trim_where(text, is_punctuation))
  name.strip_suffix("'s") else name
}

fn is_punctuation(letter: Char) -> Bool {
  letter is '!'..='/' | ':'..='@' | '['..='`' | '{'..='~' | '“' | '”' | '‘' | '…' | '–'
}
