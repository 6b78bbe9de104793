// The whole field: the ox, the village, and the sheet that rolls up as the furrows go down it.
// This file has what runs, with its claims. Their spec functions are all in proofs/field.stet.
import ./commons { Pasture }
import ./creature { Creature, rising_ticks }
import ./meeting { lying_ticks, nobody_meets, regarding_ticks }
import ./ox { Ox, Sown, has_cut, has_landed, have_same_record, have_same_words, share_lag }
import ./reading { Word, read_typed }
import ./scroll { eased, is_in_view, is_shown, parts_of_a_row }
import ./sheet { Cell, Point, Sheet }
import ./village {
  Village, are_a_tick_on, brood_of, has_pair, have_followed, is_a_tick_on, keeps_lain, keeps_words,
  longest_delay, outlasts_tick,
}

part proofs/field

pub const ticks_a_second = 60
pub const ticks_a_stride = 8

// This many rows are kept unploughed below the ox, for stones to be dropped on.
const fallow_rows = 3

// The procession goes in single file for this many places, and then a second file starts.
const file_length = 40

// The page opens with the ox this many columns along, so that its plough has come round the turn.
const opening_line = 16

// A stone that isn't aimed lands this many cells ahead, so that it's seen to fall and to shift the
// words before the ox gets there. Any nearer a side than `side_columns`, and it would hardly change
// the turn.
const unaimed_lead = 12
const side_columns = 3

pub type Field {
  pub readonly sheet: Sheet,
  pub readonly ox: Ox,
  pub readonly village: Village,
  // How far the picture is behind the sheet's rolling, in parts of a row.
  lag: Int = 0,
  // The tick of the ox's latest stride.
  strode_at: Int = 0,
}
  // Every creature's word is in view, however fast the sheet has rolled.
  claim every creature in @village.creatures {
    is_in_view(creature.origin.start.row, @village.top, @sheet.rows, @lag)
  }
  claim every pair in @village.meetings {
    is_in_view(pair.one.origin.start.row, @village.top, @sheet.rows, @lag)
      and is_in_view(pair.other.origin.start.row, @village.top, @sheet.rows, @lag)
  }
  // Whatever rises from a mirrored sentence lives backward.
  claim every sown in @village.words { not sown.word.is_mirrored or sown.way() == :backward }
  claim every creature in @village.creatures { lives_as_asked(creature) }
  claim every pair in @village.meetings { lives_as_asked(pair.one) and lives_as_asked(pair.other) }
  // The picture will have reached each unripe word by the time that it sprouts.
  claim is_catching_up(@sheet, @village, @ox.strides, @lag, @village.now % ticks_a_stride)
  // No word runs off either side.
  claim @ox.plough.columns == @sheet.columns
  claim every sown in @village.words { sown.is_within(@sheet.columns) }
  // Nothing is ploughed below the bottom of the sheet, where it couldn't be read.
  claim @ox.plough.row < @village.top + @sheet.rows
  claim every sown in @village.words { sown.start.row <= @ox.plough.row }
  // The ox never goes back over a word.
  claim every sown in @village.words { @ox.is_past(sown) }
  // The sheet never rolls further than it has to, so no word leaves it before it's ripe.
  claim 0 <= @village.top <= max(@ox.plough.row + fallow_rows + 1 - @sheet.rows, 0)
    and @ox.plough.row >= 0
  claim every sown in @village.words {
    sown.ripe_at() <= @ox.strides or sown.start.row >= @village.top
  }

pub fn Field.new(sheet: Sheet, seed: Int) -> Field {
  Field { sheet, ox: Ox(sheet.columns, seed), village: Village(seed) }
}

// The field as the page opens on it. The ox has been at work a while, so that there's a village to
// see at once. It's about half way down, in a furrow that runs left to right and is easily read.
pub fn Field.under_way(sheet: Sheet, seed: Int) -> Field {
  middle_row = sheet.rows / 2
  opening_row = middle_row - middle_row % 2
  var field = Field(sheet, seed)
  while field.ox.plough.row < opening_row or field.ox.plough.line < opening_line { field.tick() }
  field
}

pub fn Field.last_row(self) -> Int { @village.top + @sheet.rows - 1 }

// How far down the field the top of the picture is.
pub fn Field.scroll(self) -> F64 {
  claim every creature in @village.creatures { is_shown(creature.origin.start.row, result, @sheet) }
  claim every pair in @village.meetings {
    is_shown(pair.one.origin.start.row, result, @sheet)
      and is_shown(pair.other.origin.start.row, result, @sheet)
  }

  prove every row in @village.top..=@last_row() {
    if is_in_view(row, @village.top, @sheet.rows, @lag) {
      is_shown(row, scroll.offset(@village.top, @lag), @sheet)
    }
  }

  scroll.offset(@village.top, @lag)
}

// The surveyor's plan of the words to come, down to the bottom of the sheet.
pub fn Field.plan(self) -> List<Sown> { @ox.plan(@last_row()) }

pub fn Field.dictate(edit self, sentence: Str, is_mirrored: Bool = false) {
  spec said = read_typed(sentence, is_mirrored: is_mirrored)
  claim succeeds == (old @ox).has_room_for(said)
  claim if fails { identical(self, old self) } else { identical(@ox.typed, old @ox.typed + said) }
  claim have_same_record(@ox, old @ox) and identical(@village, old @village)

  @ox.dictate(sentence, is_mirrored: is_mirrored)
}

// Has the ox plough the words that were typed on another field, starting with those on its sheet.
pub fn Field.take_over_dictation(edit self, other: Field) {
  claim identical(@ox.typed, old @ox.typed + other.typed_on_sheet() + other.ox.typed)

  // No typed word is lost that could still be read on the other sheet.
  claim every sown in other.village.words {
    if sown.word.is_typed and sown.start.row >= other.village.top { @ox.typed.has(sown.word) }
  }

  @ox.take_over_dictation(other.typed_on_sheet() + other.ox.typed)
}

fn Field.typed_on_sheet(self) -> List<Word> {
  typed = @village.words.filter(sown => sown.word.is_typed and sown.start.row >= @village.top)
  typed.map(sown => sown.word)
}

pub fn Field.drop_stone(edit self, dropped: Cell) -> Cell? {
  claim have_same_words(@ox, old @ox) and identical(@village, old @village)
  claim has_landed(old @ox.plough, @ox.plough, result)

  @ox.drop_stone(dropped, @last_row())
}

// A cell that the ox will come to soon, for a stone that's dropped without being aimed.
pub fn Field.cell_ahead(self) -> Cell {
  cell = @ox.plough.cell_ahead(unaimed_lead)
  if side_columns <= cell.column < @sheet.columns - side_columns {
    cell
  } else {
    Cell { row: cell.row + 1, column: @sheet.columns / 2 }
  }
}

// The rows above this one are due to roll off.
fn Field.wanted_top(self) -> Int { @ox.plough.row + fallow_rows + 1 - @sheet.rows }

// The first row whose creatures aren't sinking.
fn Field.kept_row(self) -> Int { max(@wanted_top(), @village.top) }

fn Field.pasture(self) -> Pasture {
  Pasture {
    first_row: @kept_row() + 1,
    last_row: max(@ox.plough.row - 1, 1),
    first_column: 2,
    last_column: @sheet.columns - 3,
  }
}

// Stones can send the ox down faster than the sheet rolls, and it then waits at the bottom. It also
// waits rather than roll away a typed word whose brood, which the page promised, isn't all up.
fn Field.is_ox_waiting(self) -> Bool {
  @ox.plough.row >= @last_row() or @village.creatures.any(creature => {
    creature.origin.word.is_typed
      and creature.origin.start.row == @wanted_top()
      and not creature.is_up()
  })
}

pub fn Field.tick(edit self) {
  // Each word goes from the ox's lists into the ground, and raises its brood once it's ripe.
  claim has_sown_next(old @ox, @ox, @village)
  claim has_sprouted(old self, self)

  // Everyone has one turn, and is still there after it, unless they've sunk away.
  claim every before in old @village.creatures {
    if outlasts_tick(before, old @kept_row()) {
      any after: Creature {
        @village.has(after) and is_a_tick_on(before, after, old @kept_row())
      }
    }
  }

  // A word stays in the ground for as long as its row is on the sheet.
  claim every sown in old @village.words {
    @village.words.has(sown)
      or (sown.start.row < @village.top and sown.ripe_at() <= old @ox.strides)
  }

  // A stone stays where it landed, to turn the ox when it comes.
  claim keeps_stones(old self, self)

  // Whenever a stride is due, all the twins who have met are stopped.
  claim if @village.now % ticks_a_stride == 0 { nobody_meets(@village.creatures) }

  // Twins stand where they met until they're a word.
  claim every pair in old @village.meetings {
    has_pair(@village.meetings, pair)
      or has_pair(@village.lain, pair)
      or Cell.at(pair.place()).row < @village.top
  }

  // That word stays where it is until its row rolls off, or twins lie down over it.
  claim every pair in old @village.lain {
    has_pair(@village.lain, pair)
      or Cell.at(pair.place()).row < @village.top
      or any later in old @village.meetings {
        later.has_lain_down(@village.now) and later.covers(pair, @sheet)
      }
  }

  // Nobody from a typed word starts to sink before getting all the way up.
  claim are_typed_up(@village, old @kept_row(), @kept_row())

  // These are why a wait ends.
  claim @village.now == old @village.now + 1 and @sheet == old @sheet
  claim if @ox.strides == old @ox.strides { has_waited(old self, self) }
  claim if @ox.strides == old @ox.strides {
    has_no_newcomer(old @village, @village, old @kept_row())
  }

  claim if @ox.strides == old @ox.strides {
    have_twins_moved_up(old @village, @village, old @kept_row())
  }

  kept_row = @kept_row()
  @live_on()
  if @village.now % ticks_a_stride != 0 { return }

  // The picture has had a whole stride to glide, so there's room for another roll.
  prove @lag <= 3 * parts_of_a_row
  @hold_meetings()

  // Those who are sinking have just stopped being up, so none of them has met a twin.
  prove have_twins_moved_up(old @village, @village, kept_row)
  if not @is_ox_waiting() { @plough_on() }
  if @village.top < kept_row { @roll_on() }
}

// A tick has these four steps. Their claims are what `tick` needs to know of each.
fn Field.live_on(edit self) {
  claim have_followed(
    old @village.creatures,
    @village.creatures,
    @kept_row(),
    place => station(@ox, place),
  )
  claim are_a_tick_on(old @village.creatures, @village.creatures, @kept_row())
  claim has_no_newcomer(old @village, @village, @kept_row())
  claim identical(@village.meetings, old @village.meetings)
  claim identical(@ox, old @ox) and @sheet == old @sheet
  claim @village.top == old @village.top and identical(@village.words, old @village.words)
  claim @village.now == old @village.now + 1 and @village.born_count == old @village.born_count
  claim is_catching_up(@sheet, @village, @ox.strides, @lag, old @village.now % ticks_a_stride + 1)

  @lag = eased(@lag)
  @village.tick(@kept_row(), @pasture(), place => station(@ox, place))
}

fn Field.hold_meetings(edit self) {
  claim identical(@ox, old @ox) and @sheet == old @sheet and @lag == old @lag
  claim every creature in old @village.creatures { @village.has(creature) }

  @village.hold_meetings(@sheet)
}

fn Field.plough_on(edit self) {
  proved require @ox.plough.row < @last_row()
  proved require is_catching_up(@sheet, @village, @ox.strides, @lag, ticks_a_stride)
    and @village.now % ticks_a_stride == 0
  proved require are_typed_up(@village, @wanted_top(), @wanted_top() + 1)

  claim are_typed_up(@village, old @kept_row(), @kept_row())
  claim if nobody_meets(old @village.creatures) { nobody_meets(@village.creatures) }
  claim @lag == old @lag and @ox.plough.stones == old @ox.plough.stones
  claim @ox.strides == old @ox.strides + 1 and @ox.plough.row >= old @ox.plough.row
  claim @village.top == old @village.top
    and @village.now == old @village.now
    and @sheet == old @sheet
  claim has_sown_next(old @ox, @ox, @village)
  claim has_sprouted(old self, self)
  claim every sown in old @village.words { @village.words.has(sown) }
  claim every creature: Creature {
    if (old @village).has(creature) { @village.has(creature) }
  }

  pasture = @pasture()
  @strode_at = @village.now
  if @ox.stride() is some(sown) { @village.sow(sown) }

  // No word ripens in a row that's sinking.
  prove every sown in @village.words {
    sown.ripe_at() < @ox.strides or sown.start.row >= @kept_row()
  }

  @village.sprout(@ox.strides, pasture)
}

fn Field.roll_on(edit self) {
  proved require @village.top + @sheet.rows <= @ox.plough.row + fallow_rows
  proved require @lag <= 3 * parts_of_a_row and @village.now % ticks_a_stride == 0

  claim @village.top == old @village.top + (if (old @village).is_top_row_empty() { 1 } else { 0 })
  claim @ox.strides == old @ox.strides and have_same_words(@ox, old @ox)
  claim every sown in old @village.words {
    sown.ripe_at() <= @ox.strides or @village.words.has(sown)
  }

  claim keeps_stones(old self, self) and keeps_lain(old @village, @village)
  claim keeps_words(old @village, @village) and @village.born_count == old @village.born_count
  claim identical(@village.creatures, old @village.creatures)
  claim identical(@village.meetings, old @village.meetings)
  claim @ox.plough.row == old @ox.plough.row
    and @village.now == old @village.now
    and @sheet == old @sheet

  if not @village.roll() { return }
  @lag += parts_of_a_row
  @ox.forget_stones_above(@village.top - 1)
}

fn station(ox: Ox, place: Int) -> Point {
  (file, rank) = (place / file_length, place % file_length)
  ox.place_ago(F64(share_lag + 3 + rank * 3 + file % 3)).moved(0.0, -F64(file % 4) * 4.0)
}

// How far the ox is through its latest stride, from 0 to 1.
pub fn Field.stride_share(self) -> F64 {
  F64(min(@village.now - @strode_at, ticks_a_stride)) / F64(ticks_a_stride)
}
