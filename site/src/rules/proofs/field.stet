part of field

// In a tick with no stride, either none was due or the ox had one of its two reasons to wait. If it
// was at the bottom, the sheet has rolled as soon as it could.
spec fn has_waited(before: Field, after: Field) -> Bool {
  after.ox.plough.row == before.ox.plough.row
    and after.village.top >= before.village.top
    and if after.village.now % ticks_a_stride != 0 {
      true
    } else if before.ox.plough.row >= before.last_row() {
      after.village.top > before.village.top or not after.village.is_top_row_empty()
    } else {
      any creature in after.village.creatures {
        creature.origin.word.is_typed
          and creature.origin.start.row == before.wanted_top()
          and not creature.is_up()
      }
    }
}

spec fn has_no_newcomer(before: Village, after: Village, kept_row: Int) -> Bool {
  every creature in after.creatures {
    any former in before.creatures {
      outlasts_tick(former, kept_row) and is_a_tick_on(former, creature, kept_row)
    }
  }
}

// Twins from a row that's sinking have kept their turn to lie down, and no more have joined them.
spec fn have_twins_moved_up(before: Village, after: Village, kept_row: Int) -> Bool {
  has_lain = after.now % ticks_a_stride == 0
    and before.meetings.size > 0
    and after.now - before.meetings[0].met_at >= regarding_ticks + lying_ticks
  lain = if has_lain { 1 } else { 0 }
  every index, pair in after.meetings {
    if min(pair.one.origin.start.row, pair.other.origin.start.row) < kept_row {
      index + lain < before.meetings.size and identical(pair, before.meetings[index + lain])
    }
  }
}

// When the ox last had a chance to stride.
spec fn last_beat(now: Int) -> Int { now - now % ticks_a_stride }

// Whether a wait that began at `since` is on course to end within a stride of `due`.
spec fn is_on_course(field: Field, since: Int, due: Int) -> Bool {
  0 <= since <= field.village.now
    and since + longest_delay + rising_ticks <= due
    and last_beat(field.village.now) < due + ticks_a_stride
    and is_rising(field.village, field.wanted_top(), since)
    and (field.ox.plough.row < field.last_row()
      or (last_beat(field.village.now) < due
        and is_sinking(field.village, since)
        and is_lying_down(field.village, since, due, last_beat(field.village.now))))
}

// Everyone from a row has risen by a step in each tick of the wait, until they were up.
spec fn is_rising(village: Village, row: Int, since: Int) -> Bool {
  every creature in village.creatures {
    creature.origin.start.row != row
      or creature.risen >= min(village.now - since - longest_delay, rising_ticks)
  }
}

// Everyone from the top row has sunk by a step in each tick of the wait.
spec fn is_sinking(village: Village, since: Int) -> Bool {
  every creature in village.creatures {
    creature.origin.start.row != village.top
      or max(creature.risen, 0) <= rising_ticks - (village.now - since)
  }
}

// Any twins from the top row met before the wait began, and there's time for those ahead of them to
// lie down, at one pair in each stride.
spec fn is_lying_down(village: Village, since: Int, due: Int, beat: Int) -> Bool {
  every index, pair in village.meetings {
    if pair.one.origin.start.row == village.top or pair.other.origin.start.row == village.top {
      pair.met_at <= since
        and max(since + regarding_ticks + lying_ticks, beat) + ticks_a_stride * (index + 1) <= due
    }
  }
}

fn wait_a_tick(edit field: Field, since: Int, due: Int) {
  proved require is_on_course(field, since, due)

  claim field.village.now == old field.village.now + 1
  claim field.ox.strides != old field.ox.strides or is_on_course(field, since, due)

  field.tick()
  spec is_waiting = field.ox.strides == old field.ox.strides
  spec is_at_bottom = is_waiting and field.ox.plough.row >= field.last_row()
  prove if is_waiting { is_rising(field.village, field.wanted_top(), since) }
  prove if is_at_bottom { is_sinking(field.village, since) }

  // By `due` the top row is empty, so the sheet has rolled and the ox is no longer at the bottom.
  prove if is_at_bottom { last_beat(field.village.now) < due }
}

// Why a word is in view by the time that it's ripe, `ticks` into a stride. The sheet rolls at most
// once in a stride, so the lag stays within four rows. No word is begun in the last row, so it
// starts at most three rows out of view, and gains a twentieth of a row in each tick.
spec fn is_catching_up(sheet: Sheet, village: Village, strides: Int, lag: Int, ticks: Int) -> Bool {
  0 <= lag <= 4 * parts_of_a_row - ticks * (parts_of_a_row / ticks_a_stride)
    and every sown in village.words {
      rows_below = village.top + sheet.rows - 1 - sown.start.row
      age = (strides - sown.begun_at - 1) * ticks_a_stride + ticks
      rows_below >= 1
        and lag - rows_below * parts_of_a_row
          <= max(3 * parts_of_a_row - age * (parts_of_a_row / 20), 0)
    }
}
