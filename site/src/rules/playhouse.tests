import random
import ../helpers/fields { born_of, doings, everyone, field_of }
import ./captions
import ./field { Field, ticks_a_second }
import ./pose { Pose }
import ./reading { bare }
import ./sheet { Sheet }
import ./sighting { Sighting }
import ./vocabulary

fn lit_words(field: Field) -> List<Text> {
  field.village.words.filter(sown => field.village.is_lit(sown)).map(sown => sown.word.text)
}

// Runs to the end of the next playing, and returns the crowd at each of its ticks.
fn next_playing(edit field: Field) -> List<List<Creature>> {
  var last_rising = field.village.now
  while lit_words(field).is_empty() {
    // The players gather promptly, once all are up.
    if not field.village.creatures.all(one => one.is_up()) { last_rising = field.village.now }
    expect field.village.now - last_rising < 7 * ticks_a_second
      or field.village.creatures.is_empty()
    for creature in field.village.creatures {
      if creature.is_up() and creature.course is :acting(_) {
        expect captions.doing(Sighting(creature)) == "taking its place"
      }
    }

    field.tick()
  }

  var crowds = List<List<Creature>>()
  while not lit_words(field).is_empty() {
    crowds.push(field.village.creatures)
    field.tick()
  }

  expect 4 * ticks_a_second <= crowds.size <= 10 * ticks_a_second
  crowds
}

fn x_of(crowd: [Creature], text: Str) -> F64 { born_of(crowd, text)[0].pose().place.x }

test "nine geese chase the parson three times, and then take up their habits" {
  var field = field_of("nine geese chase the parson")
  for _ in 0..3 {
    crowds = next_playing(edit field)
    for crowd in crowds {
      expect crowd.size == 10 and crowd.all(creature => creature.pose().act == :running)
      expect crowd.all(creature => Cell.at(creature.pose().place).row == 0)
      expect doings(crowd, "GEESE") == ["chasing the parson"]
      expect doings(crowd, "PARSON") == ["chased by the geese"]
    }

    gaps = crowds.map(crowd => x_of(crowd, "PARSON") - x_of(crowd, "GEESE"))
    expect gaps == gaps.sorted().reversed() and 0.0 < gaps[gaps.size - 1] < gaps[0] / 2.0
  }

  for _ in 0..10 * ticks_a_second {
    expect lit_words(field).is_empty()
    expect doings(field.village.creatures, "GEESE")
      .all(said => said is "cropping the grass" | "strolling")
    expect doings(field.village.creatures, "PARSON")[0] is "praying while a candle burns down"
      | "strolling"
    field.tick()
  }

  expect field.village.creatures.all(creature => creature.course is :errand(_))
}

test "a mirrored ride is a forward ride from its last moment to its first" {
  // The sheet is so narrow that both have the same stage.
  sentence = "a hen is carrying twelve cows"
  var forward = field_of(sentence, columns: 32), backward = field_of(sentence, row: 1, columns: 32)
  (rode, unrode) = (next_playing(edit forward), next_playing(edit backward))
  expect unrode.size == rode.size
  for index, crowd in unrode {
    expect crowd.size == 13 and crowd.all(creature => creature.way() == :backward)
    expect doings(crowd, "HEN") == ["carrying the cows, in reverse"]
    expect doings(crowd, "COWS") == ["carried by the hen, in reverse"]
    for rank, creature in crowd {
      pose = rode[rode.size - 1 - index][rank].pose()
      expect creature.pose() == Pose { ..pose, place: pose.place.moved(0.0, 38.0) }
    }
  }
}

test "a stone sets the two sides at cross purposes, along the verb's furrow" {
  var field = field_of("nine geese chase the parson", columns: 60)
  _ = field.drop_stone(Cell { row: 0, column: 24 })
  crowds = next_playing(edit field)
  for crowd in crowds {
    expect crowd.all(creature => Cell.at(creature.pose().place).row == 0)
    expect doings(crowd, "GEESE") == ["chasing the parson"]
    expect doings(crowd, "PARSON") == ["chased by the geese, in reverse"]
  }

  (geese, parson) =
    (crowds.map(crowd => x_of(crowd, "GEESE")), crowds.map(crowd => x_of(crowd, "PARSON")))
  expect geese == geese.sorted() and parson == parson.sorted().reversed()
  expect parson[0] > geese[geese.size - 1]
}

test "each side's caption names the other's word, and nobody else has a part" {
  (sentence, said) = each(
    (
      "the quick brown fox jumps over the lazy dog",
      "fox: jumping over the dog; dog: jumped over by the fox",
    ),
    (
      "the vicar is followed by five angry sheep!",
      "vicar: followed by the sheep; angry: following the ox; sheep: following the vicar",
    ),
    (
      "the dog chases the “CAT” and carries the hen",
      "dog: chasing the cat; cat: chased by the dog; hen: laying an egg",
    ),
  )

  var field = field_of(sentence)
  crowds = next_playing(edit field)
  crowd = crowds[crowds.size - 1]
  texts = field.village.words.map(sown => sown.word.text)
  captioned = texts.flat_map(text => doings(crowd, text).map(doing => "{bare(text)}: {doing}"))
  expect captioned.join("; ") == said
}

test "a typed sentence whose “by” comes late is still read as if it had none" {
  sentence = "the cow is jumped over by a hare"
  expect captions.forecast(reading.read_typed(sentence))
    == "The ox has your sentence. Up will come 1 cow and 1 hare. Watch for a leap."
  var field = field_of(sentence)
  expect doings(next_playing(edit field)[0], "COW") == ["jumping over the hare"]
}

// The verbs that are lit in the next half minute.
fn verbs_played(edit field: Field) -> List<Text> {
  var played = Set<Text>()
  for _ in 0..30 * ticks_a_second {
    field.tick()
    for word in lit_words(field) { played.add(word) }
  }

  played.keys().sorted()
}

test "one sentence can have three scenes" {
  var field = field_of("dogs chase cats, a cow jumped over the moon, foxes chased hens")
  expect verbs_played(edit field) == ["CHASE", "CHASED", "JUMPED"]
}

test "a verb doesn't reach out of its sentence" {
  var field = Field(Sheet { columns: 129, rows: 24 }, 1)
  if each(true, false) {
    field.dictate("nine geese")
  } else {
    // The record's REAPERS has no stop after it.
    while field.village.words.last()?.word.text != "REAPERS" { field.tick() }
  }

  field.dictate("chase the parson {"nothing ".repeat(40)}")
  expect verbs_played(edit field) == []
  expect field.village.creatures.all(creature => creature.course is :errand(_))
}

test "a scene that's typed in the middle of the record's is played, and so is the record's" {
  var field = Field(Sheet { columns: 129, rows: 24 }, 1)
  while field.village.words.last()?.word.role != :opens { field.tick() }
  opener = field.village.words[field.village.words.size - 1].serial
  field.dictate("bees carry clocks")

  // Each side that's seen to play, and how many words its noun is after the record's first.
  var sides = Set<(Bool, Int)>()
  for _ in 0..30 * ticks_a_second {
    field.tick()
    for creature in field.village.creatures {
      part = creature.part_in_play() else continue
      is_typed = part.staging.cue == opener + 2
      expect creature.origin.word.is_typed == is_typed
      sides.add((is_typed, creature.origin.serial - opener))
    }
  }

  expect sides.has((true, 1)) and sides.has((true, 3)) and sides.has((false, 0))
}

test "a mirrored scene is played backward, though a furrow of the record comes in the middle" {
  var field = Field(Sheet { columns: 30, rows: 24 }, 1)
  field.dictate("twelve woodcutters chase three laundresses", is_mirrored: true)
  while not lit_words(field).has("CHASE") { field.tick() }

  players = field.village.creatures.filter(creature => creature.origin.word.is_typed)
  expect Set.of(players.map(creature => creature.origin.start.row)) == Set.of([1, 3])
  expect doings(players, "WOODCUTTERS") == ["chasing the laundresses, in reverse"]
  expect doings(players, "LAUNDRESSES") == ["chased by the woodcutters, in reverse"]
}

test "a scene whose first noun was on an earlier sheet isn't played" {
  var former = field_of("geese {"nothing ".repeat(6)}chase the parson", columns: 30)
  while former.village.top == 0 { former.tick() }
  var field = Field(Sheet { columns: 129, rows: 24 }, 1)
  field.take_over_dictation(former)
  expect field.ox.typed.any(word => word.text == "CHASE")
  expect verbs_played(edit field) == []
  expect born_of(field.village.creatures, "PARSON")[0].course is :errand(_)
}

test "twelve dogs and twelve hares keep within a phone's sides, wherever their verb is" {
  verb = each("chase", "follow", "jump", "carry")
  var field = field_of("{"so ".repeat(3 * each(0..8))}twelve dogs {verb} twelve hares", columns: 36)
  for crowd in next_playing(edit field) {
    expect crowd.size == 24 and crowd.all(creature => 20.0 <= creature.pose().place.x <= 340.0)
  }
}

test "with nothing typed, the record has each of the four scenes played within ten minutes" {
  set_time_limit(120s)
  seed = each(0..4)
  var field = Field.under_way(Sheet { columns: 129, rows: 16 }, seed)
  var played = Set<vocabulary.Verb>()
  since = field.village.now
  while played.size < 4 {
    expect field.village.now - since < 600 * ticks_a_second
    field.tick()
    for creature in field.village.creatures {
      if creature.part_in_play() is some(part) { played.add(part.staging.verb) }
    }
  }
}

test "the record's lamplighter carries the five dogs that it says were carried" {
  var field = Field(Sheet { columns: 129, rows: 16 }, 11)
  while not field.village.words.any(
    sown => sown.start.row == 14 and sown.word.text == "CARRIED" and field.village.is_lit(sown)
  ) {
    expect field.ox.plough.row < 18
    field.tick()
  }

  players = field.village.creatures.filter(one => one.part_in_play()?.staging.verb == :carry)
  expect doings(players, "LAMPLIGHTER.") == ["carrying the dogs"]
  expect doings(players, "DOGS") == ["carried by the lamplighter"]
}

// The nouns on each side of a verb, among the words that came from where it did.
fn nouns_round(cue: Int, words: [Sown]) -> List<Int> {
  verb = words.first_where(sown => sown.serial == cue) else panic("the verb is on the sheet")
  nouns = words.filter(
    sown => sown.word.sense is :noun(_, _) and sown.word.is_typed == verb.word.is_typed
  )
  nearest = [
    nouns.last_where(sown => sown.serial < cue),
    nouns.first_where(sown => sown.serial > cue),
  ]
  nearest.filter_map(sown => sown?.serial)
}

test "among stones, twins and rolls, players keep to their own scene, and nobody jumps" (
  seed: u32,
) {
  set_time_limit(120s)
  has_mirrors = each(false, true)
  var rng = random.new(seed)
  var field = Field(Sheet { columns: 30 + rng.below(40), rows: 8 + rng.below(5) }, seed)
  nouns = ["a hen", "hens", "twelve oaks", "the oak", "crows"]
  verbs = ["chase", "follow", "jump over", "carry", "are carried by", "follow and so on and so on"]
  var cues = Map<Int, Int>()
  for tick in 0..3000 {
    if tick % 500 == 0 {
      sentence = "{nouns[rng.below(5)]} {verbs[rng.below(6)]} {nouns[rng.below(5)]}"
      field.dictate(sentence, is_mirrored: has_mirrors and rng.below(3) > 0)
    }

    if rng.below(300) == 0 { _ = field.drop_stone(field.cell_ahead()) }
    before = Map.of(everyone(field), creature => (creature.id, creature.pose().feet()))
    field.tick()
    for creature in everyone(field) {
      if before.get(creature.id) is some(feet) {
        expect creature.pose().feet().distance(feet) < 8.0
      }
    }

    for creature in field.village.creatures {
      part = creature.part_in_play() else continue
      expect cues.get_or_insert(creature.id, part.staging.cue) == part.staging.cue
      expect nouns_round(part.staging.cue, field.village.words).has(creature.origin.serial)
      expect 20.0 <= creature.pose().place.x <= field.sheet.width() - 20.0
    }
  }
}
