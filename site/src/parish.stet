// The page's state, and everything that changes it.
import ./paint/lens { Lens, sheet_for }
import ./paint/pencil { Fall, Survey }
import ./rules/captions { News }
import ./rules/field { Field, ticks_a_second }
import ./rules/ox { count_reversed }
import ./rules/reading { read_typed }
import ./rules/sheet { Cell, Point }

const hurried_pace = 4.0

// Where each new sheet gets its seed. It's a port so that a test can know what's on the sheet.
pub port Seeds {
  next() -> Int
}

pub data RandomSeeds {}

pub RandomSeeds is Seeds {
  fn next(self) -> Int { Random.below(1_000_000) }
}

// The first sheet is replaced as soon as the canvas has been measured.
pub var world = Field(sheet_for(0.0, 0.0), 0)
var canvas_size = Point(0.0, 0.0)

pub live camera = Lens {
  sheet: @world.sheet,
  width: @canvas_size.x,
  height: @canvas_size.y,
  scroll: @world.scroll(),
}

pub var survey = Survey {}
pub var latest_stone: Fall? = none

var latest_news: News =
  :said("Click the field to drop a stone. The ox will turn early, and every later word will shift.")

pub live news = @latest_news.line(@world.ox.plough)

pub var is_paused = Window.matches_media("(prefers-reduced-motion: reduce)")
pub var is_hurried = false

// Ticks that are due and haven't been run.
var ticks_owed = 0.0

// Returns whether it had to lay a new sheet.
pub fn fit_canvas(width: F64, height: F64) -> Bool {
  is_unchanged = width == @camera.width and height == @camera.height
  if is_unchanged or width * height == 0.0 { return false }

  is_first = @camera.width == 0.0
  @canvas_size = Point(width, height)
  if not (is_first or @camera.needs_new_sheet()) { return false }

  lay_new_sheet()
  if not is_first {
    @latest_news = :said("The window has changed shape, so the surveyor has laid a new sheet.")
  }

  true
}

fn lay_new_sheet() {
  var fresh = Field.under_way(sheet_for(@camera.width, @camera.height), Seeds.next())
  fresh.take_over_dictation(@world)
  @world = fresh
  @latest_stone = none
  @survey = Survey { plan: @world.plan() }
}

pub fn drop_stone(from: Point) {
  former = @world.plan()
  cell = @world.drop_stone(Cell.at(from)) else {
    @latest_news = :said("The ox won't pass that way, so the stone rolls off the sheet.")
    return
  }

  @latest_stone = Fall { from, to: cell }
  @survey = Survey { plan: @world.plan(), former }
  @latest_news = :stone(cell.row, count_reversed(@survey.former, @survey.plan))
}

pub fn drop_stone_ahead() { drop_stone(@world.cell_ahead().middle()) }

// Returns whether the ox took the sentence.
pub fn dictate(sentence: Str, is_mirrored: Bool) -> Bool {
  @world.dictate(sentence, is_mirrored: is_mirrored) catch refusal {
    @latest_news = :said(captions.refused(refusal))
    return false
  }

  @survey = Survey { plan: @world.plan() }
  @latest_news = :said(captions.forecast(read_typed(sentence, is_mirrored: is_mirrored)))
  true
}

pub fn toggle_pause() { @is_paused = not @is_paused }

pub fn toggle_hurry() {
  @is_hurried = not @is_hurried
  if @is_hurried { @is_paused = false }
}

pub fn advance(seconds: F64) {
  @survey.seconds += seconds
  if edit @latest_stone is some(fall) { fall.seconds += seconds }
  if @is_paused { return }

  // Rounding to the nearest tick keeps a 60 Hz screen at one tick in every frame.
  @ticks_owed += seconds * F64(ticks_a_second) * (if @is_hurried { hurried_pace } else { 1.0 })
  while @ticks_owed >= 0.5 {
    @ticks_owed -= 1.0
    tick()
  }
}

fn tick() {
  top = @world.village.top
  @world.tick()
  if @world.village.top != top { @survey.plan = @world.plan() }
}
