// The page as a whole: how it opens, its pace, and its changes of size.
import test_tabs { becomes_true, css, wait }
import ./helpers/replica { KnownSeed }
import ./helpers/tabs { caption, census, field_canvas, news, open_page, sentence_box }

with test_tabs

test "the page opens on a village, and the ox turns at the end of its furrow" {
  set_time_limit(120s)
  tab = open_page()
  expect tab.name_of(field_canvas) == "A white ox ploughs furrow 9, left to right."
  expect census(tab)[0] > 30 and census(tab)[1] > 30
  expect tab.texts(css(".legend .shrouded")) == ["{census(tab)[2]} shrouded in all"]
  wait(16s)
  expect tab.name_of(field_canvas) == "A white ox ploughs furrow 10, right to left."
}

test "a known sheet opens on the same furrow and the same village, and says how to begin"
    with Seeds = KnownSeed {} {
  set_time_limit(120s)
  (width, height, furrow, figures) = each(
    (320, 640, 5, [11, 12, 0, 0]),
    (390, 800, 7, [21, 21, 0, 0]),
    (1358, 790, 9, [93, 90, 5, 38]),
  )

  tab = open_page(width: width, height: height, has_reduced_motion: true)
  expect news(tab)
    == "Click the field to drop a stone. The ox will turn early, and every later word will shift."
  expect tab.name_of(field_canvas) == "A white ox ploughs furrow {furrow}, left to right."
  expect census(tab) == figures
}

test "a mirrored furrow adds only to those who live backward" {
  set_time_limit(120s)
  tab = open_page()
  tab.click("Hurry")
  wait(4s)
  before = census(tab)
  wait(3s)
  after = census(tab)
  expect tab.name_of(field_canvas) == "A white ox ploughs furrow 10, right to left."

  pairs_lain = (after[3] - before[3]) / 2
  expect after[0] == before[0] - pairs_lain and after[1] > before[1] - pairs_lain
}

test "Pause stops the ox, and Hurry starts it again at four times the pace" {
  set_time_limit(120s)
  tab = open_page()
  tab.click("Pause")
  before = census(tab)
  wait(5s)
  expect census(tab) == before and tab.is_visible("Go on")
  tab.click("Hurry")
  wait(3s)
  expect tab.name_of(field_canvas).contains("furrow 9,") and tab.is_visible("Pause")
  wait(1s)
  expect tab.name_of(field_canvas).contains("furrow 10,")
}

test "someone who wants less motion gets a still field" {
  tab = open_page(has_reduced_motion: true, does_wait: false)
  expect tab.is_visible("Go on")
}

test "a small resize keeps the sheet, and a phone's gets a new one with the typed words on it" {
  set_time_limit(120s)
  tab = open_page()
  tab.click("Pause")
  tab.type(sentence_box, "Xu ".repeat(20))
  tab.click("Plough it")
  before = census(tab)
  tab.resize(1200, 760)
  wait(1s)
  expect census(tab) == before

  tab.resize(360, 740)
  wait(1s)
  expect news(tab).ends_with("has laid a new sheet.") and census(tab)[2] < 5
  expect not tab.overflows_horizontally(css("html"))
  tab.click("Go on")
  wait(14s)
  expect census(tab)[2] + census(tab)[3] >= 20
}

test "a typed word that's ploughed, but not yet up, still comes up after a big resize" {
  set_time_limit(120s)
  tab = open_page()
  tab.type(sentence_box, "Z".repeat(20))
  tab.click("Plough it")
  wait(2s)
  tab.resize(360, 740)
  wait(1s)
  expect news(tab).ends_with("has laid a new sheet.")
  expect becomes_true(12s, () => tab.has_text(css(".caption"), "z".repeat(20)))
}

test "a mirrored word still comes up backward after a big resize" {
  set_time_limit(120s)
  tab = open_page()
  tab.type(sentence_box, "Z".repeat(10))
  tab.click("Mirror it")
  tab.resize(360, 740)
  wait(1s)
  expect news(tab).ends_with("has laid a new sheet.")
  expect becomes_true(12s, () => tab.has_text(css(".caption"), "z".repeat(10)))
  expect caption(tab)[0] == "A shroud, living backward"
}

test "the page survives whatever is done to it" {
  tab = open_page(width: 390, height: 800, frame_rate: 2, does_wait: false)
  tab.run_random_steps(30)
}
