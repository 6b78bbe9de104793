// All of field.stet that the page never runs. The spec functions of its rules come first, then why
// the scroll catches up, and last why a wait ends.
part of field

spec fn lives_as_asked(creature: Creature) -> Bool {
  not creature.origin.word.is_mirrored or creature.way() == :backward
}

// Whether the only word to have left the ox's lists, if any, is now in the ground, and yet to
// ripen.
spec fn has_sown_next(before: Ox, after: Ox, village: Village) -> Bool {
  if after.strides == before.strides { return have_same_words(after, before) }
  if after.sown_count == before.sown_count { return has_cut(before, after, []) }
  any sown in village.words {
    sown.serial == after.sown_count
      and sown.ripe_at() > after.strides
      and has_cut(before, after, [sown.word])
  }
}

// Whether a word that has just ripened has raised its brood, in a row that isn't sinking, and
// nobody else has been born.
spec fn has_sprouted(before: Field, after: Field) -> Bool {
  crowd = after.village.creatures
  born = after.village.born_count - before.village.born_count
  (born == 0
      or any sown in after.village.words { before.ox.strides < sown.ripe_at() <= after.ox.strides })
    and every sown in after.village.words {
      if before.ox.strides < sown.ripe_at() <= after.ox.strides {
        born == brood_of(sown)
          and sown.start.row >= after.kept_row()
          and born <= crowd.size
          and every index in crowd.size - born..crowd.size { crowd[index].origin == sown }
      }
    }
}

// Whether no stone has appeared, and none has gone that's still on the sheet.
spec fn keeps_stones(before: Field, after: Field) -> Bool {
  (former, stones) = (before.ox.plough.stones, after.ox.plough.stones)
  (every stone in stones { former.has(stone) })
    and (every stone in former { stone.row < after.village.top or stones.has(stone) })
}

spec fn are_typed_up(village: Village, from_row: Int, to_row: Int) -> Bool {
  every creature in village.creatures {
    if creature.origin.word.is_typed and from_row <= creature.origin.start.row < to_row {
      creature.risen == rising_ticks
    }
  }
}

// Why a word is in view by the time that it's ripe, `ticks` into a stride. The sheet rolls at most
// once in a stride, so the lag stays within four rows. No word is begun in the last row, so it
// starts at most three rows out of view, and gains a twentieth of a row in each tick.
spec fn is_catching_up(sheet: Sheet, village: Village, strides: Int, lag: Int, ticks: Int) -> Bool {
  0 <= lag <= 4 * parts_of_a_row - ticks * (parts_of_a_row / ticks_a_stride)
    and every sown in village.words {
      rows_below = village.top + sheet.rows - 1 - sown.start.row
      age = (strides - sown.begun_at - 1) * ticks_a_stride + ticks
      rows_below >= 1
        and lag - rows_below * parts_of_a_row
          <= max(3 * parts_of_a_row - age * (parts_of_a_row / 20), 0)
    }
}

// Every wait ends. This is here for its claims, and the rest of this file is their proof.
pub fn run_to_next_stride(edit field: Field) {
  claim terminates
  claim field.ox.strides != old field.ox.strides

  // It takes under seven seconds, and a stride's time for each pair of twins who are standing.
  claim field.village.now - old field.village.now
    < 7 * ticks_a_second + ticks_a_stride * (old field).village.meetings.size

  (since, strides) = (field.village.now, field.ox.strides)
  due = since + longest_delay + rising_ticks + ticks_a_stride * field.village.meetings.size
  while field.ox.strides == strides {
    invariant field.ox.strides != strides or is_on_course(field, since, due)
    decreases due + 2 * ticks_a_stride - field.village.now

    wait_a_tick(edit field, since, due)
  }
}

// In a tick with no stride, either none was due or the ox had one of its two reasons to wait. If it
// was at the bottom, the sheet has rolled as soon as it could.
spec fn has_waited(before: Field, after: Field) -> Bool {
  after.ox.plough.row == before.ox.plough.row
    and after.village.top >= before.village.top
    and if after.village.now % ticks_a_stride != 0 {
      true
    } else if before.ox.plough.row >= before.last_row() {
      after.village.top > before.village.top or not after.village.is_top_row_empty()
    } else {
      any creature in after.village.creatures {
        creature.origin.word.is_typed
          and creature.origin.start.row == before.wanted_top()
          and not creature.is_up()
      }
    }
}

spec fn has_no_newcomer(before: Village, after: Village, kept_row: Int) -> Bool {
  every creature in after.creatures {
    any former in before.creatures {
      outlasts_tick(former, kept_row) and is_a_tick_on(former, creature, kept_row)
    }
  }
}

// Twins from a row that's sinking have kept their turn to lie down, and no more have joined them.
spec fn have_twins_moved_up(before: Village, after: Village, kept_row: Int) -> Bool {
  has_lain = after.now % ticks_a_stride == 0
    and before.meetings.size > 0
    and after.now - before.meetings[0].met_at >= regarding_ticks + lying_ticks
  lain = if has_lain { 1 } else { 0 }
  every index, pair in after.meetings {
    if min(pair.one.origin.start.row, pair.other.origin.start.row) < kept_row {
      index + lain < before.meetings.size and identical(pair, before.meetings[index + lain])
    }
  }
}

// When the ox last had a chance to stride.
spec fn last_beat(now: Int) -> Int { now - now % ticks_a_stride }

// Whether a wait that began at `since` is on course to end within a stride of `due`.
spec fn is_on_course(field: Field, since: Int, due: Int) -> Bool {
  0 <= since <= field.village.now
    and since + longest_delay + rising_ticks <= due
    and last_beat(field.village.now) < due + ticks_a_stride
    and is_rising(field.village, field.wanted_top(), since)
    and (field.ox.plough.row < field.last_row()
      or (last_beat(field.village.now) < due
        and is_sinking(field.village, since)
        and is_lying_down(field.village, since, due, last_beat(field.village.now))))
}

// Everyone from a row has risen by a step in each tick of the wait, until they were up.
spec fn is_rising(village: Village, row: Int, since: Int) -> Bool {
  every creature in village.creatures {
    creature.origin.start.row != row
      or creature.risen >= min(village.now - since - longest_delay, rising_ticks)
  }
}

// Everyone from the top row has sunk by a step in each tick of the wait.
spec fn is_sinking(village: Village, since: Int) -> Bool {
  every creature in village.creatures {
    creature.origin.start.row != village.top
      or max(creature.risen, 0) <= rising_ticks - (village.now - since)
  }
}

// Any twins from the top row met before the wait began, and there's time for those ahead of them to
// lie down, at one pair in each stride.
spec fn is_lying_down(village: Village, since: Int, due: Int, beat: Int) -> Bool {
  every index, pair in village.meetings {
    if pair.one.origin.start.row == village.top or pair.other.origin.start.row == village.top {
      pair.met_at <= since
        and max(since + regarding_ticks + lying_ticks, beat) + ticks_a_stride * (index + 1) <= due
    }
  }
}

fn wait_a_tick(edit field: Field, since: Int, due: Int) {
  proved require is_on_course(field, since, due)

  claim field.village.now == old field.village.now + 1
  claim field.ox.strides != old field.ox.strides or is_on_course(field, since, due)

  field.tick()
  spec is_waiting = field.ox.strides == old field.ox.strides
  spec is_at_bottom = is_waiting and field.ox.plough.row >= field.last_row()
  prove if is_waiting { is_rising(field.village, field.wanted_top(), since) }
  prove if is_at_bottom { is_sinking(field.village, since) }

  // By `due` the top row is empty, so the sheet has rolled and the ox is no longer at the bottom.
  prove if is_at_bottom { last_beat(field.village.now) < due }
}
