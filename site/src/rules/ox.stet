// The ox at work: it takes words from the record, or from a visitor, and cuts them into furrows.
import ./plough { Plough, strides_to_turn }
import ./reading { Word, longest_word, read_sentence, read_typed }
import ./record { Record }
import ./sheet { Cell, Columns, Point, column_width, soil_depth }
import ./way { Way }

// The ploughshare is this many strides behind the ox's nose, and letters appear where it passes.
pub const share_lag = 10

pub const most_words_waiting = 100
const longest_trail = 300

// One letter can carry any number of accents, and each of them is drawn in every frame.
const most_word_bytes = 1000

// A word in the ground. Serial numbers count the words from the start of the record. `ordinal`
// counts just the typed words, or just the record's, whichever this is one of.
pub data Sown { serial: Int, ordinal: Int = 0, word: Word, start: Cell, begun_at: Int }

// Whether two plans are of the same word here. Its serial number may differ, since a stone changes
// how much of the record comes before a mirrored word.
pub fn Sown.is_same_word(self, other: Sown) -> Bool {
  @word.is_typed == other.word.is_typed and @ordinal == other.ordinal
}

pub fn Sown.way(self) -> Way { Way.of_row(@start.row) }

// The point of the ground line that's above the middle of the word.
pub fn Sown.middle(self) -> Point {
  @start.middle().moved(F64(@way().sign * (@word.width - 1)) * column_width / 2.0, 0.0)
}

// The middle of the strip of soil that its letters are cut in.
pub fn Sown.letters_middle(self) -> Point { @middle().moved(0.0, soil_depth / 2.0) }

// The stride at which the ploughshare has cut the last letter.
pub fn Sown.ripe_at(self) -> Int { @begun_at + share_lag + @word.width }

// Whether all of a word, and the space after it, is on a sheet this wide.
pub spec fn Sown.is_within(self, columns: Int) -> Bool {
  0 <= @start.column < columns
    and if @start.row.floor_mod(2) == 0 {
      @start.column + @word.width < columns
    } else {
      @start.column - @word.width >= 0
    }
}

// Whether a word was cut after another, and lies further along the ox's path, with a space between.
pub spec fn Sown.follows(self, earlier: Sown) -> Bool {
  @serial > earlier.serial
    and @begun_at > earlier.begun_at + earlier.word.width
    and is_beyond(@start.row, @start.column, earlier)
}

spec fn is_beyond(row: Int, column: Int, sown: Sown) -> Bool {
  row > sown.start.row
    or (row == sown.start.row
      and (if row.floor_mod(2) == 0 {
        column - sown.start.column
      } else {
        sown.start.column - column
      }) > sown.word.width)
}

// Whether any word that the ox begins from now on will follow this one.
pub spec fn Ox.is_past(self, sown: Sown) -> Bool {
  free_column = if @plough.row.floor_mod(2) == 0 {
    @plough.line + @plough.owed
  } else {
    @plough.line - 1 - @plough.owed
  }

  owed = if @plough.row == sown.start.row { @plough.owed } else { 0 }
  strides_turning = (@plough.row - sown.start.row) * strides_to_turn + @plough.turned
  @sown_count >= sown.serial
    and @strides + owed > sown.begun_at + sown.word.width + strides_turning
    and is_beyond(@plough.row, free_column, sown)
}

pub type Refusal = blank | long_word | too_many_waiting

pub type Ox {
  pub readonly plough: Plough,
  pub readonly strides: Int = 0,
  record: Record,
  pub readonly typed: List<Word> = [],
  recorded: List<Word>,
  pub readonly sown_count: Int = 0,
  typed_sown_count: Int = 0,
  // Where the ox has been after each stride, with the latest last.
  trail: List<Point> = [],
}
  claim every word in @recorded { not word.is_mirrored }

pub fn Ox.new(columns: Columns, seed: Int) -> Ox {
  Ox { plough: Plough(columns), record: Record(seed), recorded: read_sentence(record.opening) }
}

// Whether two oxen have cut as many words, and have all the same ones to come.
pub spec fn have_same_words(one: Ox, other: Ox) -> Bool {
  identical(one.typed, other.typed) and have_same_record(one, other)
}

pub spec fn have_same_record(one: Ox, other: Ox) -> Bool {
  one.sown_count == other.sown_count
    and identical(one.recorded, other.recorded)
    and identical(one.record, other.record)
}

// Whether an ox has taken just these words from the front of the list that was due, and none from
// the other. The record is due when nothing's typed, or when the first typed word is waiting to be
// mirrored. The ox reads the record's next entry, whole, if it had finished the last.
pub spec fn has_cut(before: Ox, after: Ox, cut: [Word]) -> Bool {
  (recorded, rest) = if before.recorded.is_empty() {
    read_entry(before.record)
  } else {
    (before.recorded, before.record)
  }

  is_record_due =
    before.typed.is_empty() or (before.typed[0].is_mirrored and before.plough.row.floor_mod(2) == 0)
  after.sown_count == before.sown_count + cut.size
    and identical(after.record, rest)
    and if is_record_due {
      identical(cut + after.recorded, recorded) and identical(after.typed, before.typed)
    } else {
      identical(cut + after.typed, before.typed) and identical(after.recorded, recorded)
    }
}

// The words of a record's next entry, and the rest of that record.
fn read_entry(take record: Record) -> (List<Word>, Record) {
  words = read_sentence(record.next_entry())
  (words, record)
}

// A mirrored word waits for a furrow that runs right to left, and later typed words wait behind it.
fn Ox.is_typed_due(self) -> Bool {
  next = @typed.first() else return false
  not next.is_mirrored or @plough.way() == :backward
}

// Takes one stride, and returns the word that it begins, if any.
pub fn Ox.stride(edit self) -> Sown? {
  claim old @plough.row <= @plough.row <= old @plough.row + 1
  claim if result is some(sown) { sown.start.row == old @plough.row }
  claim @plough.columns == old @plough.columns and @plough.stones == old @plough.stones
  claim if result is some(sown) { sown.is_within(@plough.columns) }
  claim if result is some(sown) and sown.word.is_mirrored { sown.way() == :backward }

  // No word is lost, repeated or taken out of turn, even one that a stone leaves no room for.
  claim has_cut(old self, self, if result is some(sown) { [sown.word] } else { [] })
  claim @strides == old @strides + 1
  claim if result is some(sown) {
    sown.serial == @sown_count and sown.begun_at == old @strides and @is_past(sown)
  }

  claim every earlier: Sown {
    if (old self).is_past(earlier) {
      @is_past(earlier) and if result is some(sown) { sown.follows(earlier) } else { true }
    }
  }

  if @recorded.is_empty() { (@recorded, @record) = read_entry(@record) }
  edit waiting = if @is_typed_due() { @typed } else { @recorded }
  begun = @plough.stride(waiting[0].width)
  @strides += 1
  @trail.push(@plough.place())
  if @trail.size > longest_trail { _ = @trail.remove(0) }

  start = try begun
  word = waiting.remove(0)
  @sown_count += 1
  if word.is_typed { @typed_sown_count += 1 }
  ordinal = if word.is_typed { @typed_sown_count } else { @sown_count - @typed_sown_count }
  Sown { serial: @sown_count, ordinal, word, start, begun_at: @strides - 1 }
}

// The words that the ox will cut down to this row, unless something disturbs it.
pub fn Ox.plan(self, last_row: Int) -> List<Sown> {
  claim terminates

  var scout = copy self, planned = List<Sown>()
  while scout.plough.row <= last_row {
    decreases scout.plough.most_strides_past(last_row)

    if scout.stride() is some(sown) { planned.push(sown) }
  }

  planned
}

// A typed word's turn always comes, mirrored or not: at the latest, in the mirrored furrow after
// `clear_row`, which is any forward one that's below the ox and every stone. The page never calls
// this, which is here for its claims.
pub fn run_to_next_typed_word(edit ox: Ox, clear_row: Int) -> Sown {
  require not ox.typed.is_empty() and ox.typed[0].width <= 28
  require clear_row > ox.plough.row and clear_row.floor_mod(2) == 0
  require ox.plough.stones.all(stone => stone.row < clear_row)
  claim terminates
  claim identical([result.word] + ox.typed, old ox.typed) and result.start.row <= clear_row + 1

  waiting = ox.typed.size
  loop {
    invariant identical(ox.typed, old ox.typed) and ox.plough.stones == old ox.plough.stones
    invariant ox.plough.row < clear_row
      or (ox.plough.row == clear_row and ox.plough.turned == 0)
      or (ox.plough.line == ox.plough.columns
        and ox.plough.owed == 0
        and (ox.plough.row == clear_row
          or (ox.plough.row == clear_row + 1 and ox.plough.turned == 0)))
    decreases ox.plough.most_strides_past(clear_row + 1)

    if ox.stride() is some(sown) and ox.typed.size < waiting { return sown }
  }
}

// These are README.md's limits, written out so that a slip in the code's can't change them.
pub spec fn Ox.has_room_for(self, words: [Word]) -> Bool {
  0 < words.size <= 100 - @typed.size
    and every word in words { word.width <= 28 and word.text.size <= 1000 }
}

// A visitor's sentence goes behind any that were typed before it, mirrored or not.
pub fn Ox.dictate(edit self, sentence: Str, is_mirrored: Bool = false) {
  spec said = read_typed(sentence, is_mirrored: is_mirrored)
  claim succeeds == (old self).has_room_for(said)
  claim if fails { identical(self, old self) } else { identical(@typed, old @typed + said) }
  claim identical(@plough, old @plough) and have_same_record(self, old self)

  words = read_typed(sentence, is_mirrored: is_mirrored)
  if words.is_empty() { fail Refusal.blank }
  if words.any(word => word.width > longest_word or word.text.size > most_word_bytes) {
    fail Refusal.long_word
  }

  if @typed.size + words.size > most_words_waiting { fail Refusal.too_many_waiting }
  @typed.append(words)
}

// Takes on typed words that another ox had accepted, however many there are.
pub fn Ox.take_over_dictation(edit self, words: [Word]) {
  claim identical(@typed, old @typed + words) and have_same_record(self, old self)

  @typed.extend(words)
}

// Whether the only change is one more stone, if any, which is where it's said to be.
pub spec fn has_landed(before: Plough, after: Plough, stone: Cell?) -> Bool {
  (after.row, after.line, after.owed, after.turned)
      == (before.row, before.line, before.owed, before.turned)
    and after.stones == if stone is some(cell) { before.stones + [cell] } else { before.stones }
}

// Returns where the stone came to rest, or none if the ox won't pass below it by the last row.
pub fn Ox.drop_stone(edit self, dropped: Cell, last_row: Int) -> Cell? {
  claim @plough.row == old @plough.row and have_same_words(self, old self)
  claim has_landed(old @plough, @plough, result)
  claim result == (old @plough).landing(dropped, last_row)

  cell = try @plough.landing(dropped, last_row)
  if @plough.set_stone(cell) { cell } else { none }
}

pub fn Ox.forget_stones_above(edit self, row: Int) { @plough.forget_stones_above(row) }

// Where the ox's nose was this many strides ago, or the earliest place that it remembers.
pub fn Ox.place_ago(self, strides: F64) -> Point {
  if @trail.is_empty() { return @plough.place() }
  last = @trail.size - 1
  position = (F64(last) - strides).clamp(0.0, F64(last))
  index = position.floor().to_int_clamped(0, last)
  @trail[index].toward(@trail[min(index + 1, last)], position - F64(index))
}

// How many of the words that will rise run one way in the first plan and the other in the second.
pub fn count_reversed(before: [Sown], after: [Sown]) -> Int {
  after.count(moved => {
    moved.word.sense != :quiet
      and before.any(sown => sown.is_same_word(moved) and sown.way() != moved.way())
  })
}
