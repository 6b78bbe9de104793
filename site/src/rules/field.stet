// The whole field: the ox, the village, and the sheet that rolls up as the furrows go down it.
import ./commons { Pasture }
import ./ox { Ox, Sown, has_cut, have_same_record, have_same_words, share_lag }
import ./reading { read_sentence }
import ./sheet { Cell, Point, Sheet }
import ./village { Village }

pub const ticks_a_second = 60
pub const ticks_a_stride = 8

// This many rows are kept unploughed below the ox, for stones to be dropped on.
const fallow_rows = 3

// The procession goes in single file for this many places, and then a second file starts.
const file_length = 40

pub type Field { pub readonly sheet: Sheet, pub readonly ox: Ox, pub readonly village: Village }
  // Nothing is ploughed below the bottom of the sheet, where it couldn't be read.
  claim @ox.plough.row < @village.top + @sheet.rows
  claim every sown in @village.words { sown.start.row <= @ox.plough.row }
  // The ox never goes back over a word.
  claim every sown in @village.words { @ox.is_past(sown) }

pub fn Field.new(sheet: Sheet, seed: Int) -> Field {
  Field { sheet, ox: Ox(sheet.columns, seed), village: Village(seed) }
}

pub fn Field.last_row(self) -> Int { @village.top + @sheet.rows - 1 }

// The surveyor's plan of the words to come, down to the bottom of the sheet.
pub fn Field.plan(self) -> List<Sown> { @ox.plan(@last_row()) }

pub fn Field.dictate(edit self, sentence: Str) {
  claim if succeeds {
    identical(@ox.typed, old @ox.typed + read_sentence(sentence, is_typed: true))
  }

  claim if fails { identical(self, old self) }
  claim have_same_record(@ox, old @ox) and identical(@village, old @village)

  @ox.dictate(sentence)
}

pub fn Field.take_over_dictation(edit self, other: Field) {
  claim identical(@ox.typed, old @ox.typed + other.ox.typed)

  @ox.take_over_dictation(other.ox)
}

pub fn Field.drop_stone(edit self, dropped: Cell) -> Cell? {
  claim have_same_words(@ox, old @ox) and identical(@village, old @village)

  @ox.drop_stone(dropped, @last_row())
}

// A cell that the ox will come to soon, for a stone that's dropped without being aimed.
pub fn Field.cell_ahead(self) -> Cell {
  cell = @ox.plough.cell_ahead(12)
  if 3 <= cell.column < @sheet.columns - 3 {
    cell
  } else {
    Cell { row: cell.row + 1, column: @sheet.columns / 2 }
  }
}

// The rows above this one are due to roll off.
fn Field.wanted_top(self) -> Int { @ox.plough.row + fallow_rows + 1 - @sheet.rows }

// Stones can send the ox down faster than the sheet rolls, and it then waits at the bottom. It also
// waits rather than roll away a typed word whose brood, which the page promised, isn't all up.
fn Field.is_ox_waiting(self) -> Bool {
  @ox.plough.row >= @last_row() or @village.creatures.any(creature => {
    creature.origin.word.is_typed
      and creature.origin.start.row == @wanted_top()
      and not creature.is_up()
  })
}

pub fn Field.tick(edit self) {
  // A word only leaves the ox's list to go into the ground.
  claim if @ox.strides == old @ox.strides {
    have_same_words(@ox, old @ox)
  } else if @ox.sown_count == old @ox.sown_count {
    has_cut(old @ox, @ox, [])
  } else {
    @village.words.last() is some(sown)
      and sown.serial == @ox.sown_count
      and has_cut(old @ox, @ox, [sown.word])
  }

  // It stays there for as long as its row is on the sheet.
  claim every sown in old @village.words {
    sown.start.row < @village.top or @village.words.has(sown)
  }

  kept_row = max(@wanted_top(), @village.top)
  pasture = Pasture {
    first_row: kept_row + 1,
    last_row: max(@ox.plough.row - 1, 1),
    first_column: 2,
    last_column: @sheet.columns - 3,
  }

  @village.tick(kept_row, pasture, place => station(@ox, place))
  if @village.now % ticks_a_stride != 0 { return }

  @village.hold_meetings()
  if not @is_ox_waiting() {
    if @ox.stride() is some(sown) { @village.sow(sown) }
    @village.sprout(@ox.strides, pasture)
  }

  if @village.top < kept_row and @village.roll() { @ox.forget_stones_above(@village.top - 1) }
}

fn station(ox: Ox, place: Int) -> Point {
  (file, rank) = (place / file_length, place % file_length)
  ox.place_ago(F64(share_lag + 3 + rank * 3 + file % 3)).moved(0.0, -F64(file % 4) * 4.0)
}

// How far the ox is through its latest stride, from 0 to 1.
pub fn Field.stride_share(self) -> F64 {
  if @is_ox_waiting() { 1.0 } else { F64(@village.now % ticks_a_stride) / F64(ticks_a_stride) }
}
