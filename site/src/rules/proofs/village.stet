// All of village.stet that the page never runs. Its spec functions come first, in the order of the
// code that they describe, and then a lemma.
part of village

spec fn are_in_order(words: [Sown]) -> Bool {
  every later in 0..words.size {
    every earlier in 0..later { words[later].follows(words[earlier]) }
  }
}

spec fn is_rooted(creature: Creature, words: [Sown], top: Int) -> Bool {
  words.has(creature.origin) and creature.origin.start.row >= top
}

// How many a word has to raise.
pub spec fn brood_of(sown: Sown) -> Int {
  if sown.word.sense is :noun(_, count) { return count }
  if sown.word.sense == :unknown { 1 } else { 0 }
}

// A creature has yet to rise when it's born, and it's born old if its furrow is mirrored.
spec fn is_newborn(creature: Creature) -> Bool {
  creature.risen <= 0 and creature.age == creature.origin.start.row.floor_mod(2) * lifetime
}

// Whether a creature has sunk by one step, risen by one step, or else lived once.
pub spec fn is_a_tick_on(before: Creature, after: Creature, kept_row: Int) -> Bool {
  opaque
  is_still = after.age == before.age and identical(after.course, before.course)
  after.id == before.id
    and identical(after.origin, before.origin)
    and if before.origin.start.row < kept_row {
      after.risen == before.risen - 1 and is_still
    } else if before.risen < rising_ticks {
      after.risen == before.risen + 1 and is_still
    } else {
      after.risen == before.risen and has_lived_once(before, after)
    }
}

// A tick only does away with a creature that has sunk all the way into its word.
pub spec fn outlasts_tick(creature: Creature, kept_row: Int) -> Bool {
  creature.risen > 0 or creature.origin.start.row >= kept_row
}

// Whether everyone has had one turn, so that nobody is lost, copied, passed over or moved twice.
pub spec fn are_a_tick_on(before: [Creature], after: [Creature], kept_row: Int) -> Bool {
  staying = before.filter(creature => outlasts_tick(creature, kept_row))
  after.size == staying.size
    and every index in 0..after.size { is_a_tick_on(staying[index], after[index], kept_row) }
}

// Whether each shroud that's up has stepped toward its own station. They line up by birth.
pub spec fn have_followed(
  before: [Creature],
  after: [Creature],
  kept_row: Int,
  station: fn(Int) -> Point,
) -> Bool {
  every index in 0..before.size {
    if is_follower(before[index], kept_row) {
      any moved in after {
        has_stepped(before[index], moved, station(count_followers(before[..index], kept_row)))
      }
    }
  }
}

spec fn is_follower(creature: Creature, kept_row: Int) -> Bool {
  creature.origin.word.sense == :unknown
    and creature.risen >= rising_ticks
    and creature.origin.start.row >= kept_row
}

spec fn count_followers(creatures: [Creature], kept_row: Int) -> Int {
  creatures.count(creature => is_follower(creature, kept_row))
}

spec fn has_stepped(before: Creature, after: Creature, station: Point) -> Bool {
  after.id == before.id
    and before.course is :following(last)
    and after.course is :following(next)
    and identical(next.place, step_toward(last.place, station))
}

spec fn have_just_met(pair: Meeting, creatures: [Creature], now: Int) -> Bool {
  pair.met_at == now
    and do_meet(pair.one, pair.other)
    and pair.one.is_up()
    and pair.other.is_up()
    and is_among(pair.one, creatures)
    and is_among(pair.other, creatures)
}

spec fn is_among(creature: Creature, creatures: [Creature]) -> Bool {
  any other in creatures { identical(other, creature) }
}

// Whether this very creature is about, or is standing with its twin.
pub spec fn Village.has(self, creature: Creature) -> Bool {
  is_among(creature, @creatures)
    or (any pair in @meetings {
      identical(pair.one, creature) or identical(pair.other, creature)
    })
}

// Whether these very twins are in a list, and haven't moved.
pub spec fn has_pair(pairs: [Meeting], pair: Meeting) -> Bool {
  any other in pairs { identical(other, pair) }
}

// Whether no word has come, and none has gone that was still on the sheet.
pub spec fn keeps_words(before: Village, after: Village) -> Bool {
  (every sown in after.words { before.words.has(sown) })
    and (every sown in before.words { sown.start.row < before.top or after.words.has(sown) })
}

// Whether no lain word has gone or moved, unless its row is off the sheet.
pub spec fn keeps_lain(before: Village, after: Village) -> Bool {
  every pair in before.lain {
    Cell.at(pair.place()).row < after.top or has_pair(after.lain, pair)
  }
}

pub spec fn Village.is_top_row_empty(self) -> Bool {
  (every creature in @creatures { creature.origin.start.row > @top }) and every pair in @meetings {
    pair.one.origin.start.row > @top and pair.other.origin.start.row > @top
  }
}

// Dropping those who have sunk away leaves the rest paired with their former selves.
proof fn survivors_pair_up(before: [Creature], after: [Creature], kept_row: Int) {
  require after.size == before.size
  require every index in 0..before.size { is_a_tick_on(before[index], after[index], kept_row) }
  claim are_a_tick_on(
    before,
    after.filter(creature => creature.risen >= 0 or creature.origin.start.row >= kept_row),
    kept_row,
  )

  if before.size > 0 {
    survivors_pair_up(before[..before.size - 1], after[..after.size - 1], kept_row)
  }
}
