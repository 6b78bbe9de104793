// For opening the page in a tab, working its controls, and reading back what it says.
import test_tabs { BrowserTab, TestColor, css, open_blank_tab, wait }

pub const field_canvas = css("#field")
pub const sentence_box = "A sentence for the ox"

// At the usual size the sheet is 129 columns by 16 rows, and a unit of it is exactly a pixel. The
// sheet is laid in the first frame, so this waits a while unless it's told not to.
pub fn open_page(
  width: Int = 1358,
  height: Int = 790,
  pixel_ratio: F64 = 1.0,
  has_touch_screen: Bool = false,
  has_reduced_motion: Bool = false,
  frame_rate: Int = 4,
  does_wait: Bool = true,
) -> BrowserTab {
  tab = open_blank_tab()
  if has_touch_screen { tab.add_touch_screen() }
  if has_reduced_motion { tab.set_reduced_motion(true) }
  tab.resize(width, height, pixel_ratio: pixel_ratio)
  tab.set_frame_rate(frame_rate)
  tab.visit("/")
  if does_wait { wait(1s) }
  tab
}

// Those living forward, those living backward, the shrouded, and the twins lain down.
pub fn census(tab: BrowserTab) -> List<Int> {
  tab.texts(css(".legend b")).map(text => text.to_int() else panic("the census has only numbers"))
}

// The line under the buttons.
pub fn news(tab: BrowserTab) -> Text {
  [line] = tab.texts(css("#news")) else panic("the page has one line of news")
  line
}

// Every line of the detail's caption: a creature's name, what it's doing, and where it's from.
pub fn caption(tab: BrowserTab) -> List<Text> { tab.texts(css(".caption > *")) }

pub const name_and_doing_lines = css(".caption h2, .caption .doing")

pub fn name_and_doing(tab: BrowserTab) -> List<Text> { tab.texts(name_and_doing_lines) }

pub fn name_and_origin(tab: BrowserTab) -> List<Text> {
  tab.texts(css(".caption h2, .caption .origin"))
}

// The detail's color, this many pixels from its middle. Its box takes in a rule of one pixel on the
// right, which is no part of the drawing.
pub fn detail_color(tab: BrowserTab, across: F64, down: F64) -> TestColor {
  box = tab.bounding_box(css("#detail"))
  tab.color_at(css("#detail"), (box.width - 1.0) / 2.0 + across, box.height / 2.0 + down)
}

// Moves the crosshair to the top left corner, and from there by so many steps.
pub fn steer_from_corner(tab: BrowserTab, across: Int, down: Int) {
  tab.focus(field_canvas)
  for (key, steps) in [("left", 130), ("up", 40), ("right", across), ("down", down)] {
    for _ in 0..steps / 10 { tab.press("shift+{key}") }
    for _ in 0..steps % 10 { tab.press(key) }
  }
}
