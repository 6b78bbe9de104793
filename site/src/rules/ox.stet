// The ox at work: it takes words from the record, or from a visitor, and cuts them into furrows.
import ./plough { Plough }
import ./reading { Word, longest_word, read_sentence }
import ./record { Record }
import ./sheet { Cell, Columns, Point, column_width }
import ./way { Way }

// The ploughshare is this many strides behind the ox's nose, and letters appear where it passes.
pub const share_lag = 10

pub const most_words_waiting = 100
const longest_trail = 300

// A word in the ground. Serial numbers count the words from the start of the record.
pub data Sown { serial: Int, word: Word, start: Cell, begun_at: Int }

pub fn Sown.way(self) -> Way { Way.of_row(@start.row) }

pub fn Sown.middle(self) -> Point {
  @start.middle().moved(F64(@way().sign * (@word.width - 1)) * column_width / 2.0, 0.0)
}

// The stride at which the ploughshare has cut the last letter.
pub fn Sown.ripe_at(self) -> Int { @begun_at + share_lag + @word.width }

pub type Refusal = blank | long_word | too_many_waiting

pub type Ox {
  pub readonly plough: Plough,
  pub readonly strides: Int = 0,
  record: Record,
  typed: List<Word> = [],
  recorded: List<Word>,
  sown_count: Int = 0,
  // Where the ox has been after each stride, with the latest last.
  trail: List<Point> = [],
}

pub fn Ox.new(columns: Columns, seed: Int) -> Ox {
  Ox { plough: Plough(columns), record: Record(seed), recorded: read_sentence(record.opening) }
}

// Takes one stride, and returns the word that it begins, if any.
pub fn Ox.stride(edit self) -> Sown? {
  claim old @plough.row <= @plough.row <= old @plough.row + 1
  claim if result is some(sown) { sown.start.row == old @plough.row }

  if @recorded.is_empty() { @recorded = read_sentence(@record.next_entry()) }
  edit waiting = if @typed.is_empty() { @recorded } else { @typed }
  begun = @plough.stride(waiting[0].width)
  @strides += 1
  @trail.push(@plough.place())
  if @trail.size > longest_trail { _ = @trail.remove(0) }

  start = try begun
  @sown_count += 1
  Sown { serial: @sown_count, word: waiting.remove(0), start, begun_at: @strides - 1 }
}

// The words that the ox will cut down to this row, unless something disturbs it.
pub fn Ox.plan(self, last_row: Int) -> List<Sown> {
  var scout = copy self, planned = List<Sown>()
  while scout.plough.row <= last_row {
    if scout.stride() is some(sown) { planned.push(sown) }
  }

  planned
}

// A visitor's sentence goes ahead of the record, and behind any that were typed before it.
pub fn Ox.dictate(edit self, sentence: Str) {
  claim if fails { identical(self, old self) }
  claim identical(@plough, old @plough)

  words = read_sentence(sentence, is_typed: true)
  if words.is_empty() { fail Refusal.blank }
  if words.any(word => word.width > longest_word) { fail Refusal.long_word }
  if @typed.size + words.size > most_words_waiting { fail Refusal.too_many_waiting }
  @typed.append(words)
}

// Takes on the typed words that another ox hasn't ploughed yet.
pub fn Ox.take_over_dictation(edit self, other: Ox) { @typed = other.typed }

// Returns where the stone came to rest, or none if the ox won't pass below it by the last row.
pub fn Ox.drop_stone(edit self, dropped: Cell, last_row: Int) -> Cell? {
  claim @plough.row == old @plough.row

  cell = try @plough.landing(dropped, last_row)
  if @plough.set_stone(cell) { cell } else { none }
}

pub fn Ox.forget_stones_above(edit self, row: Int) { @plough.forget_stones_above(row) }

// Where the ox's nose was this many strides ago, or the earliest place that it remembers.
pub fn Ox.place_ago(self, strides: F64) -> Point {
  if @trail.is_empty() { return @plough.place() }
  last = @trail.size - 1
  position = (F64(last) - strides).clamp(0.0, F64(last))
  index = position.floor().to_int_clamped(0, last)
  @trail[index].toward(@trail[min(index + 1, last)], position - F64(index))
}

// How many of the words that will rise run one way in the first plan and the other in the second.
pub fn count_reversed(before: [Sown], after: [Sown]) -> Int {
  after.count(moved => {
    moved.word.sense != :quiet
      and before.any(sown => sown.serial == moved.serial and sown.way() != moved.way())
  })
}
