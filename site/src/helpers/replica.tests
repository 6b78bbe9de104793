// A page test can't read the page's vars. So it gives the page a known seed, and runs the same
// field beside it, to know what the canvas should show and where.
import test_tabs { BrowserTab, TestColor, wait }
import ../paint/lens { Lens, sheet_for }
import ../parish { Seeds }
import ../rules/census { Census }
import ../rules/creature { Creature }
import ../rules/field { Field }
import ../rules/sheet { Point }
import ./fields { born_of }
import ./places { middle_of }
import ./tabs { detail_color, field_canvas, name_and_doing, news, open_page, sentence_box }

// On this seed's sheets, twins have lain down by the first roll, and the next pair meet in the
// open.
const seed = 11

pub data KnownSeed {}

pub KnownSeed is Seeds {
  fn next(self) -> Int { seed }
}

pub data Replica { tab: BrowserTab, field: Field, lens: Lens }

// The page opens paused. It has two pixels to each of the window's, so that fine lines are solid.
pub fn Replica.open(width: Int, height: Int) -> Replica {
  tab = open_page(
    width: width,
    height: height,
    pixel_ratio: 2.0,
    has_touch_screen: true,
    has_reduced_motion: true,
  )

  canvas = tab.bounding_box(field_canvas)
  sheet = sheet_for(canvas.width, canvas.height)
  lens = Lens { sheet, width: canvas.width, height: canvas.height }
  Replica { tab, field: Field.under_way(sheet, seed), lens }
}

// Lets a quarter of a second pass, on a page that isn't paused.
pub fn Replica.next_frame(edit self) {
  wait(250ms)
  is_hurried = @tab.attribute("Hurry", "aria-pressed") == "true"
  for _ in 0..(if is_hurried { 60 } else { 15 }) { @field.tick() }

  // The two are still in step.
  count = Census.of(@field.village)
  expect tabs.census(@tab) == [count.forward, count.backward, count.shrouded, 2 * count.pairs_lain]
}

// Types a sentence, and returns what the page says of it.
pub fn Replica.dictate(edit self, sentence: Str, is_mirrored: Bool = false) -> Text {
  @tab.paste(sentence_box, sentence)
  @tab.click(if is_mirrored { "Mirror it" } else { "Plough it" })
  @field.dictate(sentence, is_mirrored: is_mirrored)
  news(@tab)
}

// The creatures of a typed word, and not those of the same word in the record.
pub fn Replica.typed_brood(self, text: Str) -> List<Creature> {
  born_of(@field.village.creatures, text).filter(creature => creature.origin.word.is_typed)
}

// Goes on until all of a typed word's creatures are up.
pub fn Replica.run_until_up(edit self, text: Str) {
  while not (@typed_brood(text).last()?.is_up() else false) { @next_frame() }
}

// Goes on until the first of a typed word's creatures is playing its part.
pub fn Replica.run_until_playing(edit self, text: Str) {
  while not @is_playing(text) { @next_frame() }
}

pub fn Replica.is_playing(self, text: Str) -> Bool {
  @typed_brood(text).first()?.part_in_play() is not none
}

pub fn Replica.tap(self, point: Point) {
  pixel = @pixel(point)
  @tab.finger_down(field_canvas, pixel.x, pixel.y)
  @tab.finger_up()
}

// Taps the first of a typed word's creatures, and returns its name and what it's said to be doing.
pub fn Replica.caption_of(self, text: Str) -> List<Text> {
  @tap(middle_of(@typed_brood(text)[0].pose()))
  name_and_doing(@tab)
}

pub fn Replica.pixel(self, point: Point) -> Point {
  Lens { ..@lens, scroll: @field.scroll() }.on_canvas(point)
}

pub fn Replica.color_at(self, point: Point) -> TestColor {
  pixel = @pixel(point)
  @tab.color_at(field_canvas, pixel.x, pixel.y)
}

// The detail's color at a point of the field, if it's centred on `middle`.
pub fn Replica.detail_color_at(self, point: Point, middle: Point) -> TestColor {
  detail_color(@tab, 2.3 * (point.x - middle.x), 2.3 * (point.y - middle.y))
}
