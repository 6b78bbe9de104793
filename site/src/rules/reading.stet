// Turns a sentence into words for the ox.
import unicode
import ./vocabulary { Brood, Sense, Verb }

// A word of this many letters fits on the narrowest sheet.
pub const longest_word = 28

// A scene is three words, in this order: a noun that opens it, the verb that cues it, and a noun
// that closes it. The first noun's creatures are the doers, unless the verb is passive.
pub type Role = bystander | idle_verb(Verb) | opens | cues(verb: Verb, is_passive: Bool) | closes

pub data Word {
  text: Text,
  width: Size,
  sense: Sense,
  role: Role = :bystander,
  is_typed: Bool = false,
  // A visitor has asked for this word to be ploughed right to left.
  is_mirrored: Bool = false,
}

pub fn read_sentence(sentence: Str) -> List<Word> {
  claim every word in result { not word.is_mirrored }

  cut_into_clauses(cut_into_words(as_seen(sentence))).flat_map(read_clause)
}

// A visitor's sentence is read just as the record is, and each word is marked as theirs.
pub fn read_typed(sentence: Str, is_mirrored: Bool = false) -> List<Word> {
  claim every word in result { word.is_typed and word.is_mirrored == is_mirrored }

  read_sentence(sentence).map(word => Word { ..word, is_typed: true, is_mirrored })
}

// Neither a number nor a verb reaches across a stop, so what lies between stops is read by itself.
fn cut_into_clauses(pieces: [Text]) -> List<List<Text>> {
  var clauses = List<List<Text>>(), is_stopped = true
  for piece in pieces {
    // A stop can come before its word, as in "five ...crows", as well as after it.
    (opening, rest) = unicode.split_prefix_where(piece, is_punctuation)
    if is_stopped or has_stop(opening) { clauses.push([]) }
    clauses[clauses.size - 1].push(piece)

    // The commas inside a figure aren't stops.
    name = bare(piece)
    is_stopped = has_stop(if vocabulary.is_figure(name) { rest[name.size..] } else { rest })
  }

  clauses
}

fn read_clause(pieces: [Text]) -> List<Word> {
  claim every word in result { not word.is_mirrored }

  var words = List<Word>()
  var number: Brood? = none
  for piece in pieces {
    (name, text) = (bare(piece), unicode.upper(piece))
    sense = read_word(name, edit number)
    role: Role = if vocabulary.verb_of(name) is some(verb) { :idle_verb(verb) } else { :bystander }
    words.push(Word { text, width: unicode.grapheme_count(text), sense, role })
  }

  cast(edit words)
  words
}

// Makes a scene of each two nouns in a row that have a verb between them, and no part yet.
fn cast(edit clause: [Word]) {
  var free_noun: Int? = none
  for at in 0..clause.size {
    if clause[at].sense is not :noun(_, _) { continue }
    opener = replace(edit free_noun, at) else continue
    for between in opener + 1..at {
      :idle_verb(verb) = clause[between].role else continue
      clause[opener].role = :opens
      clause[between].role = :cues(verb, bare(clause[between + 1].text) == "by")
      clause[at].role = :closes
      free_noun = none
      break
    }
  }
}

// `number` is the nearest one that's still waiting for a noun, as in "seven black crows".
fn read_word(name: Str, edit number: Brood?) -> Sense {
  spec alone = vocabulary.sense_of(name)

  // A singular raises one, whatever number is waiting.
  claim if alone is :noun(kind, 1) { result == :noun(kind, 1) }

  // An unknown word raises its shroud, and leaves the number waiting.
  claim if alone == :unknown { result == :unknown and number == old number }

  // A plural raises any waiting number above one, and no number gets past a noun.
  claim if alone is :noun(kind, usual) and usual > 1 and (old number) is some(count) and count > 1 {
    result == :noun(kind, count)
  }

  claim if alone is :noun(_, _) { number is none }

  sense = vocabulary.sense_of(name)
  match sense {
    :unknown => sense
    :quiet => {
      // "A flock of sheep" and "a few sheep" aren't one sheep.
      if number == 1 and name is "of" | "the" | "few" | "many" { number = none }
      number = vocabulary.count_of(name) else number
      sense
    }
    :noun(kind, usual) => {
      count = number.take() else return sense
      is_singular = usual == 1

      // The "one" of "one day the crows came" can't be the crows', but it could be a sheep's.
      if is_singular or (count == 1 and name != "sheep") { sense } else { :noun(kind, count) }
    }
  }
}

fn has_stop(text: Str) -> Bool {
  text.bytes.any(byte => byte is ',' | '.' | ';' | ':' | '!' | '?')
}

// Pasted text can hold characters that nobody can see, and a word has to mean what it looks like.
// They're kept only where they can shape a letter, as they do in an emoji or in Persian.
fn as_seen(sentence: Str) -> Text {
  var seen = ""
  for letter in unicode.graphemes(sentence.replace(braille_blank, " ")) {
    ink = unicode.trim_where(letter, is_invisible)
    seen.add(if ink.is_ascii() or bare(ink).is_empty() { ink } else { letter })
  }

  seen
}

const braille_blank = "\u{2800}"
const object_placeholder = '\u{fffc}'

fn is_invisible(letter: Char) -> Bool {
  is_space = unicode.trim("{letter}").is_empty()
  unicode.is_default_ignorable(letter)
    or letter == object_placeholder
    or not (unicode.is_printable(letter) or is_space)
}

// People leave out spaces, as in "crows,sheep", and phones curl their apostrophes.
fn cut_into_words(sentence: Str) -> List<Text> {
  var words = List<Text>()
  for run in unicode.words(sentence.replace("—", " - ").replace("’", "'")) {
    for index, piece in unicode.words(run.replace(",", ", ").replace(";", "; ")) {
      last = words.size - 1
      if index > 0 and is_end_of(words[last], piece) {
        words[last].add(piece)
      } else {
        words.push(piece)
      }
    }
  }

  words
}

// Whether what follows a comma belongs to the word before it, as in “crows,” or in 1,000.
fn is_end_of(word: Str, piece: Str) -> Bool {
  (digits, rest) = unicode.split_prefix_where(piece, letter => letter.is_digit())
  is_figure = word.bytes is [.., '0'..='9', ','] and digits.size == 3
  bare(rest).is_empty() and (digits.is_empty() or is_figure)
}

// A word as the vocabulary lists it.
pub fn bare(text: Str) -> Text {
  name = unicode.lower(unicode.trim_where(text, is_punctuation))
  name.strip_suffix("'s") else name
}

fn is_punctuation(letter: Char) -> Bool {
  letter is '!'..='/' | ':'..='@' | '['..='`' | '{'..='~'
    or unicode.category(letter).label.starts_with("P")
}
