// When a creature meets its backward twin, both stop, regard each other, and lie down as a word.
// This has who meets, and which word they become. twins_shown.stet has how that looks.
import unicode
import ./creature { Creature, rising_ticks }
import ./ox { Sown }
import ./reading { bare }
import ./sheet { Cell, Point, Sheet, column_width, row_height }

pub const regarding_ticks = 150
pub const lying_ticks = 110

// The word that twins become is smaller than those in the furrows.
pub const lain_scale = 0.66
const lain_letter_width = column_width * lain_scale

// Twins meet when they're this close, across and down.
const reach_across = 32.0
const reach_down = 8.0

// Twins are the same thing, living opposite ways. For shrouds, that means the same spelling.
pub fn are_twins(one: Creature, other: Creature) -> Bool {
  claim result == are_mirror_words(one.origin, other.origin)

  one.way() != other.way()
    and one.kind() == other.kind()
    and (one.kind() is not none or bare(one.origin.word.text) == bare(other.origin.word.text))
}

// What the claims mean by twins. It goes by their words alone, and not by `way` or `kind`.
pub spec fn are_mirror_words(one: Sown, other: Sown) -> Bool {
  (one.start.row + other.start.row).floor_mod(2) == 1 and match (one.word.sense, other.word.sense) {
    (:noun(kind, _), :noun(other_kind, _)) => kind == other_kind
    (:unknown, :unknown) => bare(one.word.text) == bare(other.word.text)
    else => false
  }
}

fn are_close(one: Point, other: Point) -> Bool {
  (one.y - other.y).abs() <= reach_down and (one.x - other.x).abs() <= reach_across
}

pub fn do_meet(one: Creature, other: Creature) -> Bool {
  // Twins only have to be up, whatever they're doing.
  spec are_ready =
    are_mirror_words(one.origin, other.origin) and min(one.risen, other.risen) >= rising_ticks
  spec across = (one.pose().place.x - other.pose().place.x).abs()
  spec down = (one.pose().place.y - other.pose().place.y).abs()

  // Twins on one ground line can't come within three letters and not meet.
  claim if are_ready and across <= 3.0 * column_width and down <= 1.0 { result }

  // Nobody else meets, and nor do twins who are a furrow or a short word apart.
  claim if result {
    are_ready and across < 4.0 * column_width and down < row_height / 2.0
  }

  are_twins(one, other)
    and one.is_up()
    and other.is_up()
    and are_close(one.pose().place, other.pose().place)
}

// The positions of the first two creatures that meet, with the earlier first.
pub fn find_pair(creatures: [Creature]) -> (Int, Int)? {
  claim match result {
    some((one, other)) =>
      0 <= one < other < creatures.size and do_meet(creatures[one], creatures[other])
    none => nobody_meets(creatures)
  }

  // Most pairs are far apart, so that's tested first, from places that are worked out once.
  places = creatures.map(creature => creature.pose().place)
  for other in 0..creatures.size {
    for one in 0..other {
      if are_close(places[one], places[other]) and do_meet(creatures[one], creatures[other]) {
        return (one, other)
      }
    }
  }

  none
}

pub spec fn nobody_meets(creatures: [Creature]) -> Bool {
  every other in 0..creatures.size {
    every one in 0..other { not do_meet(creatures[one], creatures[other]) }
  }
}

// Two who have left the village's life. Each is kept just as it was stopped, though they're shown
// stepping apart and lying down.
pub data Meeting { one: Creature, other: Creature, met_at: Int }

pub fn Meeting.has(self, id: Int) -> Bool { @one.id == id or @other.id == id }

pub fn Meeting.place(self) -> Point { @one.pose().place.toward(@other.pose().place, 0.5) }

pub fn Meeting.has_lain_down(self, now: Int) -> Bool {
  now >= @met_at + regarding_ticks + lying_ticks
}

// The word that they lie down as.
pub fn Meeting.word(self) -> Text { @one.kind()?.one else bare(@one.origin.word.text) }

// The left and right ends of that word. It's moved in from a side that it would run off.
pub fn Meeting.word_span(self, sheet: Sheet) -> (F64, F64) {
  width = F64(unicode.grapheme_count(@word())) * lain_letter_width
  left = (@place().x - width / 2.0).clamp(0.0, sheet.width() - width)
  (left, left + width)
}

// Two words in one place couldn't be read, so the later takes the place of the earlier.
pub fn Meeting.covers(self, earlier: Meeting, sheet: Sheet) -> Bool {
  ((left, right), (earlier_left, earlier_right)) = (@word_span(sheet), earlier.word_span(sheet))
  gap = max(left - earlier_right, earlier_left - right)
  Cell.at(@place()).row == Cell.at(earlier.place()).row and gap < lain_letter_width / 2.0
}
