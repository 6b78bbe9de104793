// For setting up a field or a creature, and finding creatures in a field.
import ../rules/captions
import ../rules/creature { Course, Creature, rising_ticks }
import ../rules/errand { Errand, Route }
import ../rules/field { Field }
import ../rules/ox { Sown }
import ../rules/pose { Pose }
import ../rules/reading { read_sentence }
import ../rules/sheet { Cell, Point, Sheet, ground }
import ../rules/sighting { Sighting, find_creature }

pub const phone_sheet = Sheet { columns: 36, rows: 13 }

// A field that has a sentence in its first furrow or its second, and nobody else to come by.
pub fn field_of(sentence: Str, row: Int = 0, columns: Int = 129) -> Field {
  var field = Field(Sheet { columns, rows: 24 }, 1)
  if row == 1 { field.dictate("nothing ".repeat(columns / 8)) }
  field.dictate(sentence)
  field.dictate("nothing ".repeat(70))
  field
}

// A creature with no field, who stands here after rising for so many ticks from a word in this row.
pub fn risen(
  text: Str,
  row: Int,
  x: F64,
  y: F64 = ground(0),
  ticks: Int = rising_ticks,
) -> Creature {
  word = read_sentence(text)[0]
  (origin, here) =
    (Sown { serial: 1, word, start: Cell { row, column: 0 }, begun_at: 0 }, Point(x, y))
  course: Course = if word.sense == :unknown {
    :following(Pose { place: here, facing: :right, act: :walking })
  } else {
    :errand(Errand(origin.way(), Route { here, site: here, onward: here }, none, 1.0))
  }

  var made = Creature(1, origin, course)
  for _ in 0..ticks { made.rise() }
  made
}

// Those who are about, and the twins who have stopped.
pub fn everyone(field: Field) -> List<Creature> {
  field.village.creatures + field.village.meetings.flat_map(pair => [pair.one, pair.other])
}

// `text` is the word just as it's ploughed, in capitals and with any punctuation.
pub fn born_of(crowd: [Creature], text: Str) -> List<Creature> {
  crowd.filter(creature => creature.origin.word.text == text)
}

// What a word's creatures are said to be doing, with each caption once.
pub fn doings(crowd: [Creature], text: Str) -> List<Text> {
  var said = List<Text>()
  for creature in born_of(crowd, text) {
    caption = captions.doing(Sighting(creature))
    if not said.has(caption) { said.push(caption) }
  }

  said
}

// Where the page has a creature's ring, if it's still about.
pub fn heart_in(field: Field, creature: Creature?) -> Point? {
  find_creature(field.village, field.sheet, try creature?.id)?.heart
}
