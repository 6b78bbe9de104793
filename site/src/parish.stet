// The page's state, and everything that changes it.
import ./paint/lens { Lens, sheet_for }
import ./rules/field { Field, ticks_a_second }
import ./rules/sheet { row_height }

const hurried_pace = 4.0

// The first sheet is replaced as soon as the canvas has been measured.
pub var world = Field(sheet_for(0.0, 0.0), 0)
pub var camera = Lens { sheet: sheet_for(0.0, 0.0), width: 0.0, height: 0.0 }

pub var is_paused = Window.matches_media("(prefers-reduced-motion: reduce)")
pub var is_hurried = false

// Ticks that are due and haven't been run.
var ticks_owed = 0.0

pub fn fit_canvas(width: F64, height: F64) {
  if width == @camera.width and height == @camera.height { return }

  is_first = @camera.width == 0.0
  @camera = Lens { ..@camera, width, height }
  if is_first { lay_new_sheet() }
}

// The ox has been at work a while, so that there's a village to see at once.
fn lay_new_sheet() {
  sheet = sheet_for(@camera.width, @camera.height)
  var fresh = Field(sheet, Random.below(1_000_000))
  while fresh.ox.plough.row < sheet.rows / 4 * 2 or fresh.ox.plough.line < 16 { fresh.tick() }
  @world = fresh
  @camera = Lens { ..@camera, sheet, scroll: 0.0 }
}

pub fn toggle_pause() { @is_paused = not @is_paused }

pub fn toggle_hurry() {
  @is_hurried = not @is_hurried
  if @is_hurried { @is_paused = false }
}

pub fn advance(seconds: F64) {
  if @is_paused { return }

  // Rounding to the nearest tick keeps a 60 Hz screen at one tick in every frame.
  @ticks_owed += seconds * F64(ticks_a_second) * (if @is_hurried { hurried_pace } else { 1.0 })
  while @ticks_owed >= 0.5 {
    @ticks_owed -= 1.0
    @world.tick()
    @camera.scroll += (F64(@world.village.top) * row_height - @camera.scroll) * 0.05
  }
}
