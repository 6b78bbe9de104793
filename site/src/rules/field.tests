import random
import ../helpers/fields { born_of }
import ./captions { forecast }
import ./creature { Creature }
import ./errand { full_progress }
import ./pose { Side }
import ./reading { read_sentence, read_typed }
import ./way { Way }

fn small_field() -> Field { Field(Sheet { columns: 30, rows: 8 }, 1) }

fn run(edit field: Field, strides: Int) {
  for _ in 0..strides * ticks_a_stride { field.tick() }
}

test "a noun sprouts when its last letter is cut, and its furrow decides its way" {
  var field = small_field()

  // CROWS, takes columns 23 to 28, and the ploughshare is ten strides behind the ox.
  run(edit field, 38)
  expect field.village.creatures.is_empty()
  run(edit field, 1)
  expect born_of(field.village.creatures, "CROWS,").map(crow => crow.way())
    == List.filled(7, Way.forward)
  expect field.village.creatures.size == 7

  run(edit field, 20)
  expect born_of(field.village.creatures, "SHEEP,").map(sheep => sheep.way())
    == List.filled(5, Way.backward)
}

test "the page's field opens about half way down, as the ox gets well into a forward furrow" {
  (rows, row) = each((8, 4), (11, 4), (13, 6), (16, 8), (23, 10), (24, 12))
  field = Field.under_way(Sheet { columns: each(30, 140), rows }, 1)
  expect (field.ox.plough.row, field.ox.plough.line) == (row, 16)
  expect field.village.now == field.ox.strides * ticks_a_stride
}

test "a stone makes the same crows come up backward" {
  var field = small_field()
  _ = field.drop_stone(Cell { row: 0, column: 24 })
  run(edit field, 50)
  expect born_of(field.village.creatures, "CROWS,").map(crow => crow.way())
    == List.filled(7, Way.backward)
}

test "an unknown word follows the ox, and faces away if its furrow was mirrored" {
  (strides, way) = each((0, Way.forward), (110, Way.backward))
  var field = Field(Sheet { columns: 100, rows: 8 }, 1)
  run(edit field, strides)
  field.dictate("Zebedee")
  run(edit field, 70)

  [shroud] = born_of(field.village.creatures, "ZEBEDEE") else panic("one shroud should have risen")
  gap = field.ox.plough.place().x - shroud.pose().place.x
  expect shroud.kind() is none and shroud.way() == way
  expect 100.0 < gap * F64(way.sign) < 200.0
  expect (shroud.pose().facing == Side.of(gap)) == (way == :forward)
}

test "the procession's stations are where the ox has been, in files of forty" {
  var ox = Ox(140, 1), path = List<Point>()
  _ = ox.drop_stone(Cell { row: 2, column: 50 }, 5)
  for _ in 0..400 {
    _ = ox.stride()
    path.insert(0, ox.plough.place())
  }

  for place in 0..40 { expect station(ox, place) == path[13 + 3 * place] }
  expect station(ox, 40) == path[14].moved(0.0, -4.0)
  expect station(ox, 99) == path[72].moved(0.0, -8.0)
}

test "shrouds keep up with the ox, round turns and stones" (seed: u32) {
  set_time_limit(120s)
  var rng = random.new(seed)
  var field = Field(Sheet { columns: 30 + rng.below(111), rows: 24 }, seed)
  field.dictate("Xu Yi Zo {"nothing ".repeat(50)}")
  run(edit field, 70)

  for _ in 0..200 {
    if rng.below(50) == 0 { _ = field.drop_stone(field.cell_ahead()) }
    run(edit field, 1)
    if field.kept_row() > 0 { break }

    expect field.village.creatures.size == 3
    for place, shroud in field.village.creatures {
      expect shroud.pose().place.distance(station(field.ox, place)) < 45.0
    }
  }
}

test "each noun of a typed sentence raises its own number" {
  var field = Field(Sheet { columns: 120, rows: 8 }, 1)
  field.dictate("In 1789 the parson saw nine angry geese, one sleepy sheep and a few crows.")
  run(edit field, 90)

  words = ["PARSON", "ANGRY", "GEESE,", "SLEEPY", "SHEEP", "CROWS."]
  expect words.map(word => born_of(field.village.creatures, word).size) == [1, 1, 9, 1, 1, 3]
  expect field.village.creatures.count(creature => creature.origin.word.is_typed) == 16
}

// Runs the field with a stone before the ox's nose at each stride from `from` up to `to`, and
// returns everyone from a typed word who got all the way up.
fn risen_among_stones(edit field: Field, from: Int, to: Int, strides: Int = 200) -> List<Creature> {
  var risen = Map<Int, Creature>()
  for _ in 0..strides * ticks_a_stride {
    if from <= field.ox.strides < to { _ = field.drop_stone(field.ox.plough.cell_ahead(0)) }
    field.tick()
    for creature in field.village.creatures {
      if creature.origin.word.is_typed and creature.is_up() { risen[creature.id] = creature }
    }
  }

  risen.values()
}

test "a typed brood all comes up, though stones hurry the ox down a short sheet" {
  var field = small_field()
  field.dictate("12 hens")
  expect risen_among_stones(edit field, 8, 40).size == 12
  expect field.village.top > 0
}

fn ticks_to_next_stride(take field: Field) -> Int {
  since = field.village.now
  run_to_next_stride(edit field)
  field.village.now - since
}

test "the ox waits for each of its two reasons, and then goes on" {
  (sentence, is_at_bottom) = each(("12 hens", false), ("a hen", true))
  var field = small_field()
  field.dictate(sentence)
  expect ticks_to_next_stride(field) == ticks_a_stride

  run(edit field, 8)
  for _ in 0..100 * ticks_a_stride {
    if field.is_ox_waiting() { break }
    _ = field.drop_stone(field.ox.plough.cell_ahead(0))
    field.tick()
  }

  expect (field.ox.plough.row == field.last_row()) == is_at_bottom

  // The one hen has to sink away, and then its row rolls. The twelfth has to get up.
  hen = field.village.creatures.last() else panic("the hens have sprouted")
  needed = if is_at_bottom { hen.risen + 1 + ticks_a_stride } else { rising_ticks - hen.risen }
  expect needed > 2 * ticks_a_stride
  expect ticks_to_next_stride(field) == needed.round_up(ticks_a_stride)
}

test "the ox is drawn without a jump, even as a wait begins or ends" {
  var field = small_field(), shown = 0.0
  field.dictate(each("12 hens", "a hen"))
  for _ in 0..150 * ticks_a_stride {
    if field.ox.strides >= 8 { _ = field.drop_stone(field.ox.plough.cell_ahead(0)) }
    field.tick()
    next = F64(field.ox.strides) + field.stride_share()
    expect 0.0 <= next - shown <= 1.0 / F64(ticks_a_stride)
    shown = next
  }

  // It has gone on past the first sheet's bottom row, though the stones never stopped.
  expect field.ox.plough.row >= field.sheet.rows
}

test "what the page says will come up is what comes up" (seed: u32) {
  set_time_limit(120s)
  var rng = random.new(seed)
  var field = Field(Sheet { columns: 30 + rng.below(30), rows: 8 + rng.below(8) }, seed)
  run(edit field, rng.below(60))

  names = "a nine fifty hens sheep crows, parson of Xu".words().list()
  sentence = List.filled_by(1 + rng.below(5), _ => Text(names[rng.below(names.size)])).join(" ")
  field.dictate(sentence)
  first_stone = field.ox.strides + rng.below(40)
  risen = risen_among_stones(edit field, first_stone, first_stone + rng.below(40))

  // The page would say the same of a sentence that named each of them singly.
  roll_call = risen.map(creature => "one {creature.kind()?.one else "Xu"}").join(" ")
  expect forecast(read_sentence(roll_call)) == forecast(read_sentence(sentence))
}

test "whenever new sheets are laid, the last has the whole sentence, once" (waits: (u8, u8)) {
  set_time_limit(120s)
  var field = Field(Sheet { columns: 40, rows: 12 }, 1)
  field.dictate("nine hens met Xu")
  for strides in [waits.0 % 40, waits.1 % 40] {
    run(edit field, strides)
    var fresh = small_field()
    fresh.take_over_dictation(field)
    field = fresh
  }

  expect field.ox.typed == read_typed("nine hens met Xu")
  expect risen_among_stones(edit field, 0, 0).size == 10

  // By now its row has rolled off, so it isn't ploughed again.
  var later = small_field()
  later.take_over_dictation(field)
  expect field.village.top == 1 and later.ox.typed.is_empty()
}

test "all of a mirrored sentence comes up backward, whatever stones fall and sheets are laid" (
  seed: u32,
) {
  set_time_limit(120s)
  var rng = random.new(seed)
  var field = Field(Sheet { columns: 30 + rng.below(30), rows: 12 }, seed)
  run(edit field, rng.below(90))
  field.dictate("nine hens met Xu and a fox", is_mirrored: true)
  if rng.below(2) == 0 {
    run(edit field, rng.below(90))
    var fresh = small_field()
    fresh.take_over_dictation(field)
    field = fresh
  }

  // After the last stone, the sentence may have two mirrored furrows still to wait for.
  first_stone = field.ox.strides + rng.below(40)
  risen = risen_among_stones(edit field, first_stone, first_stone + rng.below(40), strides: 400)
  expect risen.map(creature => creature.way()) == List.filled(11, Way.backward)
}

test "those who live backward undo the very plots that the others have done" {
  var field = Field(Sheet { columns: 60, rows: 14 }, 1)
  var done = List<Point>(), undone = List<Point>()
  for _ in 0..6000 {
    field.tick()
    for creature in field.village.creatures {
      :errand(errand) = creature.course else continue
      if not errand.is_over(creature.way()) { continue }
      plot = errand.plot_left() else continue
      expect plot.progress == if creature.way() == :forward { full_progress } else { 0 }
      if plot.progress == full_progress {
        done.push(plot.place)
      } else if done.has(plot.place) {
        undone.push(plot.place)
      }
    }
  }

  expect undone.size >= 5
}

// Each plot's progress, and the step that its worker can make, by where and when it was staked.
fn plots_of(village: Village) -> Map<(Cell, Int), (Int, Int)> {
  var plots = Map<(Cell, Int), (Int, Int)>()
  for plot in village.commons.idle {
    plots[(Cell.at(plot.place), plot.staked_at)] = (plot.progress, 0)
  }

  for creature in village.creatures {
    if creature.course is :errand(errand) and errand.film.plot is some(plot) {
      plots[(Cell.at(plot.place), plot.staked_at)] = (errand.progress(), creature.way().sign)
    }
  }

  plots
}

test "a plot only ever changes by one step, in the direction that its worker lives" (seed: u32) {
  set_time_limit(120s)
  var field = Field(Sheet { columns: 40, rows: 8 }, seed)
  run(edit field, 220)
  for _ in 0..500 {
    before = plots_of(field.village)
    field.tick()
    for stake, (progress, step) in plots_of(field.village) {
      // A worker may have taken the plot up in this very tick, or left it.
      (former, former_step) = before.get(stake) else continue
      expect [0, if step != 0 { step } else { former_step }].has(progress - former)
    }
  }

  expect field.village.top > 0
}

test "hundreds crowd a full sheet, and nothing piles up as it rolls on" {
  set_time_limit(120s)
  var field = Field(Sheet { columns: 118, rows: 16 }, 1)
  run(edit field, 3700)
  expect field.village.top >= 17
  expect 200 <= field.village.creatures.size <= 450
  expect field.village.words.size <= 350 and field.village.commons.idle.size <= 250
}

type Meddling = wait(u8) | stone(u8, u8) | sentence(Text) | crows | mirrored_crows

test "whatever a visitor does, the ox goes on and each plot has one keeper" (
  steps: List<Meddling>,
) {
  set_time_limit(120s)
  var field = small_field()
  for step in steps {
    match step {
      :wait(strides) => run(edit field, strides % 40)
      :stone(row, column) =>
        _ = field.drop_stone(Cell { row: field.village.top + row % 8, column: column % 30 })
      :sentence(text) => field.dictate(text) catch _ { continue }
      :crows => field.dictate("nine crows") catch _ { continue }
      :mirrored_crows => field.dictate("nine crows", is_mirrored: true) catch _ { continue }
    }
  }

  row = field.ox.plough.row
  run(edit field, 70)
  expect field.ox.plough.row > row

  var places = field.village.commons.idle.map(plot => Cell.at(plot.place))
  for creature in field.village.creatures {
    if creature.course is :errand(errand) and errand.film.plot is some(plot) {
      places.push(Cell.at(plot.place))
    }
  }

  expect Set.of(places).size == places.size
  top = field.village.top
  expect places.count(cell => cell.row >= top)
    == field.village.commons.staked.count(cell => cell.row >= top)
}

test "twins who meet stand still for a while, and then are a word" {
  var field = Field(Sheet { columns: 60, rows: 14 }, 1)
  while field.village.meetings.is_empty() { field.tick() }
  pair = copy field.village.meetings[0]
  expect not field.village.creatures.any(
    other => other.id == pair.one.id or other.id == pair.other.id
  )

  run(edit field, 30)
  expect field.village.meetings.has(pair) and field.village.lain_count == 0
  run(edit field, 3)
  expect field.village.lain == [pair] and not field.village.meetings.has(pair)
}

test "a roll leaves each lain word where it was, if its row is still on the sheet" {
  var field = Field(Sheet { columns: 60, rows: 14 }, each(1, 2, 3))
  while field.village.top < 3 {
    before = copy field.village
    field.tick()
    if field.village.top == before.top { continue }

    newer = field.village.lain.filter(pair => not before.lain.has(pair))
    staying = before.lain.filter(pair => {
      pair.place().y >= 38.0 * F64(field.village.top)
        and not newer.any(later => later.covers(pair, field.sheet))
    })

    expect not staying.is_empty() and staying.all(pair => field.village.lain.has(pair))
  }
}

test "a neglected plot is given up, so that a third of a crowd still has work" {
  var field = Field(Sheet { columns: 90, rows: 14 }, 2)
  run(edit field, 1200)
  now = field.village.now
  expect field.village.commons.idle.all(plot => now - plot.left_at < 1200)
  busy = field.village.creatures.count(
    one => one.course is :errand(errand) and errand.film.plot is not none
  )
  expect busy * 3 > field.village.creatures.size
}

test "however stones hurry the ox, the picture glides on and keeps each creature's word" (
  seed: u32,
) {
  set_time_limit(120s)
  var rng = random.new(seed)
  var field = Field(Sheet { columns: 30, rows: 8 + rng.below(4) }, seed)
  for _ in 0..6 {
    stony_ticks = rng.below(500)
    for tick in 0..700 {
      if tick < stony_ticks { _ = field.drop_stone(field.ox.plough.cell_ahead(0)) }
      before = field.scroll()
      field.tick()
      expect -0.001 <= field.scroll() - before <= 6.0
      for creature in field.village.creatures {
        depth = F64(creature.origin.start.row) * 38.0 - field.scroll()
        expect 0.0 <= depth <= field.sheet.height() - 38.0
      }
    }
  }

  expect field.village.top > 0
}

test "the picture is half way to a new top row in a quarter of a second, and then comes to rest" {
  var field = Field(Sheet { columns: 60, rows: 8 }, 1)
  while field.village.top == 0 { field.tick() }
  expect field.scroll() == 0.0
  for _ in 0..14 { field.tick() }
  expect 19.0 < field.scroll() < 20.0
  run(edit field, 25)
  expect field.scroll() == 38.0
}
