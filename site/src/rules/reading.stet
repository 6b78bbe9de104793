// Turns a sentence into words for the ox.
import unicode
import ./vocabulary { Brood, Sense }

// A word of this many letters fits on the narrowest sheet.
pub const longest_word = 28

pub data Word { text: Text, width: Size, sense: Sense, is_typed: Bool = false }

pub fn read_sentence(sentence: Str, is_typed: Bool = false) -> List<Word> {
  var words = List<Word>()

  // A number waits through any adjectives for its noun, as in "seven black crows".
  var count: Brood? = none
  for piece in unicode.words(spaced(sentence)) {
    if not is_legible(piece) { continue }

    name = bare(piece)
    var sense = vocabulary.sense_of(name)
    if sense is :noun(kind, usual) { sense = :noun(kind, count else usual) }
    ends_phrase = sense != :quiet or piece.bytes.any(byte => byte is ',' | '.' | ';' | ':')
    count = if ends_phrase { none } else { vocabulary.count_of(name) else count }

    text = unicode.upper(piece)
    words.push(Word { text, width: unicode.grapheme_count(text), sense, is_typed })
  }

  words
}

// A pasted zero-width space would raise a shroud from a word that nobody could read.
fn is_legible(piece: Str) -> Bool {
  for letter in piece.chars {
    if unicode.is_printable(letter) and not unicode.is_default_ignorable(letter) { return true }
  }

  false
}

// People leave out spaces, as in "crows,sheep", and phones curl their apostrophes.
fn spaced(sentence: Str) -> Text {
  sentence.replace(",", ", ").replace(";", "; ").replace("—", " - ").replace("’", "'")
}

// A word as the vocabulary lists it.
pub fn bare(text: Str) -> Text {
  name = unicode.lower(unicode.trim_where(text, is_punctuation))
  name.strip_suffix("'s") else name
}

fn is_punctuation(letter: Char) -> Bool {
  letter is '!'..='/' | ':'..='@' | '['..='`' | '{'..='~' | '“' | '”' | '‘' | '…' | '–'
}
