// The words in the ground, and everyone who has risen from them.
// This file has what runs, with its claims. Their spec functions are all in proofs/village.stet.
import ./commons { Commons, Pasture }
import ./creature { Course, Creature, has_lived_once, lifetime, rising_ticks, step_toward }
import ./meeting {
  Meeting, are_mirror_words, do_meet, find_pair, lying_ticks, nobody_meets, regarding_ticks,
}
import ./ox { Sown }
import ./playhouse { Playhouse }
import ./pose { Pose }
import ./sheet { Cell, Point, Sheet }
import ./stint { Script, Stint }
import ./vocabulary { largest_brood }

part proofs/village

const ticks_between_births = 24

// The last of a brood waits this many ticks to start rising.
pub const longest_delay = (largest_brood - 1) * ticks_between_births

pub type Village {
  // The first row that's on the sheet.
  pub readonly top: Int = 0,
  pub readonly words: List<Sown> = [],
  pub readonly creatures: List<Creature> = [],
  // Twins who are regarding each other or lying down, and twins who have become a word.
  pub readonly meetings: List<Meeting> = [],
  pub readonly lain: List<Meeting> = [],
  pub readonly lain_count: Int = 0,
  pub readonly commons: Commons,
  playhouse: Playhouse = Playhouse(),
  pub readonly now: Int = 0,
  pub readonly born_count: Int = 0,
}
  // The words are in the order that the ox took them. None is there twice, or lies over another.
  claim are_in_order(@words)
  // Every creature traces to a word that's still on the sheet.
  claim every creature in @creatures { is_rooted(creature, @words, @top) }
  claim every pair in @meetings {
    is_rooted(pair.one, @words, @top) and is_rooted(pair.other, @words, @top)
  }
  // Only twins ever stop for each other, or lie down together.
  claim every pair in @meetings { are_mirror_words(pair.one.origin, pair.other.origin) }
  claim every pair in @lain { are_mirror_words(pair.one.origin, pair.other.origin) }
  // Nobody has far to rise or to sink, and twins wait to lie down in the order that they met.
  claim every creature in @creatures { -longest_delay <= creature.risen <= rising_ticks }
  claim @now >= 0 and every later, pair in @meetings {
    pair.met_at <= @now and every earlier in 0..later { @meetings[earlier].met_at <= pair.met_at }
  }

pub fn Village.new(seed: Int) -> Village { Village { commons: Commons(seed) } }

pub fn Village.sow(edit self, sown: Sown) {
  proved require every earlier in @words { sown.follows(earlier) }

  @words.push(sown)
}

// Raises whatever is in the word that the ploughshare finishes at this stride.
pub fn Village.sprout(edit self, stride: Int, pasture: Pasture) {
  spec elders = old @creatures.size

  // A ripe word raises its whole brood, and nobody else is raised or disturbed.
  claim @creatures.size == elders + @born_count - old @born_count and @creatures.size >= elders
  claim identical(@creatures[..elders], old @creatures)
  claim every sown in @words {
    if sown.ripe_at() == stride and sown.start.row >= @top {
      @creatures.size == elders + brood_of(sown)
        and every newborn in @creatures[elders..] { identical(newborn.origin, sown) }
    }
  }

  claim every newborn in @creatures[elders..] {
    newborn.origin.ripe_at() == stride and is_newborn(newborn)
  }

  claim @top == old @top and identical(@words, old @words)
  claim @now == old @now and identical(@meetings, old @meetings)

  sown = @words.last_where(word => word.ripe_at() == stride and word.start.row >= @top) else return
  count = brood_size(sown)
  scene = @playhouse.hear(sown)
  for index in 0..count {
    // A brood rises one by one, from all along its word.
    here = sown.start.middle().toward(sown.middle(), F64(2 * index + 1) / F64(count))
    pose = Pose { place: here, facing: :right, act: :walking }
    course: Course = match sown.word.sense {
      :noun(_, _) if scene is some(id) => :acting(Stint(id, Script.waiting_at(pose), sown.way()))
      :noun(kind, _) =>
        :errand(@commons.errand_for(kind, sown.way(), here, pasture.around(sown.start), @now))
      else => :following(pose)
    }

    @born_count += 1
    @creatures.push(Creature(@born_count, sown, course, delay: u16(index * ticks_between_births)))
  }
}

fn brood_size(sown: Sown) -> Int {
  match sown.word.sense {
    :quiet => 0
    :noun(_, count) => count
    :unknown => 1
  }
}

// Everyone lives for a tick, apart from those whose words are above `kept_row`, who sink back into
// them. `station` gives each place in the ox's procession.
pub fn Village.tick(edit self, kept_row: Int, pasture: Pasture, station: fn(Int) -> Point) {
  claim are_a_tick_on(old @creatures, @creatures, kept_row)
  claim have_followed(old @creatures, @creatures, kept_row, station)
  claim identical(self, Village {
    ..old self,
    creatures: @creatures,
    commons: @commons,
    playhouse: @playhouse,
    now: @now,
  })

  claim @now == old @now + 1

  @now += 1
  @commons.forget_neglected(@now)
  calls = @playhouse.direct(@creatures, kept_row, pasture)
  var followers = 0
  for at, edit creature in @creatures {
    invariant every index in 0..at {
      is_a_tick_on((old @creatures)[index], @creatures[index], kept_row)
    }

    invariant followers == count_followers((old @creatures)[..at], kept_row)
    invariant every index in 0..at {
      if is_follower((old @creatures)[index], kept_row) {
        has_stepped(
          (old @creatures)[index],
          @creatures[index],
          station(count_followers((old @creatures)[..index], kept_row)),
        )
      }
    }

    if creature.origin.start.row < kept_row {
      creature.sink()
      if creature.risen < 0 { give_up_plot(creature, edit @commons, @now) }
    } else if not creature.is_up() {
      creature.rise()
    } else {
      if @playhouse.is_holding(creature) {
        @playhouse.hand_script(edit creature, calls)
      } else {
        find_work(edit creature, edit @commons, pasture, @now)
      }

      creature.live(station(followers))
      if creature.kind() is none { followers += 1 }
    }
  }

  proof survivors_pair_up(old @creatures, @creatures, kept_row)
  @creatures.retain(creature => creature.risen >= 0 or creature.origin.start.row >= kept_row)
}

fn find_work(edit creature: Creature, edit commons: Commons, pasture: Pasture, now: Int) {
  claim identical(creature.origin, old creature.origin)

  kind = creature.kind() else return
  if creature.course is :errand(last) and not last.is_over(creature.way()) { return }

  give_up_plot(creature, edit commons, now)
  nearby = pasture.around(creature.origin.start)
  creature.begin(commons.errand_for(kind, creature.way(), creature.pose().place, nearby, now))
}

fn give_up_plot(creature: Creature, edit commons: Commons, now: Int) {
  if creature.course is :errand(errand) { commons.take_back(errand, now) }
}

// Stops every pair of twins who have met, and lays to rest those who have looked long enough.
pub fn Village.hold_meetings(edit self, sheet: Sheet) {
  spec first = (old @meetings).first()
  spec lying = if first is some(pair) and old @now - pair.met_at >= regarding_ticks + lying_ticks {
    1
  } else {
    0
  }

  spec standing = (old @meetings)[lying..]

  // The first pair become a word when their time is up, and the others stay just as they were.
  claim @lain_count == old @lain_count + lying
  claim if lying == 1 { identical(@lain.last(), first) }
  claim standing.size <= @meetings.size and every index, pair in @meetings {
    if index < standing.size {
      identical(pair, standing[index])
    } else {
      have_just_met(pair, old @creatures, @now)
    }
  }

  claim every creature in @creatures { is_among(creature, old @creatures) }

  // Only their word can take another's place.
  claim every earlier in old @lain {
    has_pair(@lain, earlier)
      or (lying == 1 and first is some(later) and later.covers(earlier, sheet))
  }

  // No twins are left walking past each other, and nobody goes missing.
  claim nobody_meets(@creatures)
  claim @headcount() + 2 * @lain_count == old @headcount() + 2 * old @lain_count
  claim every creature in old @creatures { @has(creature) }
  claim @top == old @top and identical(@words, old @words)
  claim @now == old @now and @born_count == old @born_count

  if @meetings.first() is some(pair) and pair.has_lain_down(@now) {
    lay_word(edit @lain, @meetings.remove(0), sheet)
    @lain_count += 1
  }

  while find_pair(@creatures) is some((earlier, later)) {
    // These steps spare the prover a long search through the scenes' poses.
    prove is_among(@creatures[earlier], old @creatures)
    prove is_among(@creatures[later], old @creatures)
    prove @creatures[earlier].is_up() and @creatures[later].is_up()
    other = @creatures.remove(later)
    one = @creatures.remove(earlier)
    prove do_meet(one, other)
    give_up_plot(one, edit @commons, @now)
    give_up_plot(other, edit @commons, @now)
    @meetings.push(Meeting { one, other, met_at: @now })
  }
}

fn lay_word(edit lain: List<Meeting>, take done: Meeting, sheet: Sheet) {
  claim identical(lain.last(), some(done))
  claim every pair in lain { identical(pair, done) or has_pair(old lain, pair) }
  claim every earlier in old lain { has_pair(lain, earlier) or done.covers(earlier, sheet) }

  lain.retain(earlier => not done.covers(earlier, sheet))
  lain.push(done)
}

// Whether a word is the verb of a scene that's being played.
pub fn Village.is_lit(self, sown: Sown) -> Bool {
  sown.word.role is :cues(_, _)
    and @creatures.any(creature => creature.part_in_play()?.staging.cue == sown.serial)
}

pub fn Village.headcount(self) -> Int { @creatures.size + 2 * @meetings.size }

// Rolls the top row off the sheet, unless someone who rose from it is still about. Its words are
// kept for one more roll, so that they can be seen to slide away.
pub fn Village.roll(edit self) -> Bool {
  claim result == (old self).is_top_row_empty()
  claim @top == old @top + (if result { 1 } else { 0 })
  claim identical(@creatures, old @creatures) and identical(@meetings, old @meetings)
  claim @now == old @now and @born_count == old @born_count
  claim keeps_words(old self, self) and keeps_lain(old self, self)

  if @creatures.any(creature => creature.origin.start.row == @top) { return false }
  if @meetings.any(
    pair => pair.one.origin.start.row == @top or pair.other.origin.start.row == @top
  ) {
    return false
  }

  @lain.retain(pair => Cell.at(pair.place()).row >= @top)
  @words.retain(sown => sown.start.row >= @top)
  @commons.forget_above(@top)
  @top += 1
  true
}
