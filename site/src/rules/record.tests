import ./field { Field }
import ./reading { bare, read_sentence }
import ./sheet { Sheet }
import ./vocabulary { Verb }

test "every entry has a noun, and only its names are unknown" {
  var record = Record(1)
  names = fillings("N").lower_ascii()
  for _ in 0..400 {
    words = read_sentence(record.next_entry())
    expect words.any(word => word.sense is :noun(_, _))
    for word in words {
      expect (word.sense == :unknown) == names.words().list().has(bare(word.text))
    }
  }
}

test "each noun in the record raises the number just before it, or else one" {
  var record = Record(1)
  for entry in List.filled_by(400, _ => record.next_entry()) + [opening] {
    var expected = 1
    for word in read_sentence(entry) {
      if word.sense is :noun(_, count) { expect count == expected }
      expected = vocabulary.count_of(bare(word.text)) else 1
    }
  }
}

expect read_sentence(opening).all(word => word.sense != :unknown)

// Who does what to whom in each of the record's scenes, as a reader of its English would say.
const scenes: List<(Text, Verb, Text)> = [
  ("crows", :follow, "reapers"),
  ("dogs", :chase, "hares"),
  ("geese", :chase, "P"),
  ("children", :follow, "T"),
  ("lambs", :jump, "P"),
  ("cow", :jump, "moon"),
  ("masons", :carry, "T"),
  ("P", :carry, "B"),
]

fn can_be(name: Str, noun_or_blank: Str) -> Bool {
  name == noun_or_blank or fillings(noun_or_blank).words().list().has(name)
}

test "every scene in the record is acted as its English says" (seed: u32) {
  set_time_limit(120s)
  var field = Field(Sheet { columns: 60, rows: 10 }, seed), acted = Set<Int>()

  // Twins can end a scene before it's played, so this goes through the record at least twice.
  while field.ox.plough.row < 60 or acted.size < scenes.size {
    expect field.ox.plough.row < 200
    for _ in 0..60 { field.tick() }
    expect field.village.words.all(sown => sown.word.role is not :idle_verb(_))
    for creature in field.village.creatures {
      staging = creature.part_in_play()?.staging else continue
      (doer, other) = (staging.doers.name, staging.others.name)
      meant = scenes.find_where(((doers, verb, others)) => {
        verb == staging.verb and can_be(doer, doers) and can_be(other, others)
      })

      acted.add(meant else panic("no entry means “{doer} {staging.verb.doing} {other}”"))
    }
  }
}
