import test_tabs { BrowserTab, css, open_blank_tab, open_tab, wait }

with test_tabs

const field = css("#field")

// At this size the sheet is 120 columns by 16 rows, and a unit of it is exactly a pixel.
fn open_field() -> BrowserTab {
  tab = open_blank_tab()
  tab.resize(1268, 800)
  tab.set_frame_rate(4)
  tab.visit("/")
  wait(1s)
  tab
}

fn census(tab: BrowserTab) -> List<Int> {
  tab.texts(css(".legend b")).map(text => text.to_int() else panic("the census has only numbers"))
}

test "the page opens on a village, and the ox turns at the end of its furrow" {
  tab = open_field()
  expect tab.name_of(field) == "A white ox ploughs furrow 9, left to right."
  expect census(tab)[0] > 30 and census(tab)[1] > 30
  wait(16s)
  expect tab.name_of(field) == "A white ox ploughs furrow 10, right to left."
}

test "a mirrored furrow adds only to those who live backward" {
  tab = open_field()
  tab.click("Hurry")
  wait(4s)
  before = census(tab)
  wait(3s)
  after = census(tab)
  expect tab.name_of(field) == "A white ox ploughs furrow 10, right to left."

  pairs_lain = (after[3] - before[3]) / 2
  expect after[0] == before[0] - pairs_lain and after[1] > before[1] - pairs_lain
}

test "Pause stops the ox, and Hurry starts it again at four times the pace" {
  tab = open_field()
  tab.click("Pause")
  before = census(tab)
  wait(5s)
  expect census(tab) == before and tab.is_visible("Go on")
  tab.click("Hurry")
  wait(3s)
  expect tab.name_of(field).contains("furrow 9,") and tab.is_visible("Pause")
  wait(1s)
  expect tab.name_of(field).contains("furrow 10,")
}

test "someone who wants less motion gets a still field" {
  tab = open_blank_tab()
  tab.set_reduced_motion(true)
  tab.visit("/")
  expect tab.is_visible("Go on")
}
