import random
import test_tabs { BrowserTab, TestColor, becomes_true, css, wait }
import ./helpers/replica { KnownSeed }
import ./helpers/tabs {
  caption, census, detail_color, field_canvas, name_and_origin, news, open_page, sentence_box,
  steer_from_corner,
}

with test_tabs

// Where a cell meets the ground on a page of the usual size, until the sheet rolls. Furrows are
// numbered from 1.
fn pixel(furrow: Int, column: Int) -> (F64, F64) { (F64(39 + 10 * column), F64(8 + 38 * furrow)) }

fn click_cell(tab: BrowserTab, furrow: Int, column: Int) {
  (x, y) = pixel(furrow, column)
  tab.point_at(field_canvas, x, y)
  tab.pointer_down()
  tab.pointer_up()
}

fn has_stone(tab: BrowserTab, furrow: Int, column: Int) -> Bool {
  (x, y) = pixel(furrow, column)
  tab.color_at(field_canvas, x - 5.0, y - 3.0) == TestColor { r: 0x79, g: 0xae, b: 0xe6, a: 255 }
}

test "the page opens on a village, and the ox turns at the end of its furrow" {
  set_time_limit(120s)
  tab = open_page()
  expect tab.name_of(field_canvas) == "A white ox ploughs furrow 9, left to right."
  expect census(tab)[0] > 30 and census(tab)[1] > 30
  expect tab.texts(css(".legend .shrouded")) == ["{census(tab)[2]} shrouded in all"]
  wait(16s)
  expect tab.name_of(field_canvas) == "A white ox ploughs furrow 10, right to left."
}

test "a mirrored furrow adds only to those who live backward" {
  set_time_limit(120s)
  tab = open_page()
  tab.click("Hurry")
  wait(4s)
  before = census(tab)
  wait(3s)
  after = census(tab)
  expect tab.name_of(field_canvas) == "A white ox ploughs furrow 10, right to left."

  pairs_lain = (after[3] - before[3]) / 2
  expect after[0] == before[0] - pairs_lain and after[1] > before[1] - pairs_lain
}

test "Pause stops the ox, and Hurry starts it again at four times the pace" {
  set_time_limit(120s)
  tab = open_page()
  tab.click("Pause")
  before = census(tab)
  wait(5s)
  expect census(tab) == before and tab.is_visible("Go on")
  tab.click("Hurry")
  wait(3s)
  expect tab.name_of(field_canvas).contains("furrow 9,") and tab.is_visible("Pause")
  wait(1s)
  expect tab.name_of(field_canvas).contains("furrow 10,")
}

test "someone who wants less motion gets a still field" {
  tab = open_page(has_reduced_motion: true, does_wait: false)
  expect tab.is_visible("Go on")
}

test "a click drops a stone, and the ox turns there" {
  set_time_limit(120s)
  tab = open_page()
  expect not has_stone(tab, 9, 50)
  click_cell(tab, 9, 50)
  expect news(tab).starts_with("The ox will turn early in furrow 9, and ")
  wait(2s)
  expect has_stone(tab, 9, 50) and tab.name_of(field_canvas).contains("furrow 9,")
  wait(3s)
  expect tab.name_of(field_canvas).contains("furrow 10,")
}

fn wait_for_furrow(tab: BrowserTab, furrow: Int) {
  expect becomes_true(30s, () => tab.name_of(field_canvas).contains("furrow {furrow},"))
}

test "the page says that the ox will turn until it gets to the stone, and then that it did" {
  set_time_limit(120s)
  tab = open_page()
  click_cell(tab, 10, 64)
  tab.click("Pause")

  // That's longer than the ox would have taken.
  wait(30s)
  expect news(tab).starts_with("The ox will turn early in furrow 10,")
  tab.click("Hurry")
  wait_for_furrow(tab, 10)

  // It's now within 12 columns of the stone.
  wait(1750ms)
  expect news(tab).starts_with("The ox will turn early in furrow 10,")
  wait_for_furrow(tab, 11)
  expect news(tab) == "The ox turned early in furrow 10."
}

test "newer news stays when the ox turns at a stone" {
  set_time_limit(120s)
  tab = open_page()
  click_cell(tab, 10, 64)
  tab.type(sentence_box, "nine geese")
  tab.click("Plough it")
  tab.click("Hurry")
  wait_for_furrow(tab, 11)
  expect news(tab) == "The ox has your sentence. Up will come 9 geese."
}

test "the news of a second stone waits for the ox to turn at that one" {
  set_time_limit(120s)
  tab = open_page()
  click_cell(tab, 10, 64)
  click_cell(tab, 12, 64)
  tab.click("Hurry")
  wait_for_furrow(tab, 11)
  expect news(tab).starts_with("The ox will turn early in furrow 12,")
  wait_for_furrow(tab, 13)
  expect news(tab) == "The ox turned early in furrow 12."
}

// The furrow that a line names, if it begins with these words.
fn furrow_after(opening: Str, line: Str) -> Int? {
  (try line.strip_prefix(opening)).cut(',').0.to_int()
}

fn ox_furrow(tab: BrowserTab) -> Int {
  furrow_after("A white ox ploughs furrow ", tab.name_of(field_canvas))
    else panic("it names a furrow")
}

test "whatever a visitor does, the latest news stays, and promises no turn that's past" {
  set_time_limit(120s)
  var rng = random.new(each(0..4))
  tab = open_page(width: 390, height: 800)
  tab.click("Hurry")

  for _ in 0..8 {
    match rng.below(6) {
      0 => tab.click(if tab.is_visible("Pause") { "Pause" } else { "Go on" })
      1 => {
        tab.paste(sentence_box, "hen ".repeat(rng.below(2)))
        tab.click("Plough it")
      }
      2 => tab.click("Drop a stone")
      else => {
        tab.point_at(field_canvas, 389.0 * rng.float(), 479.0 * rng.float())
        tab.pointer_down()
        tab.pointer_up()
        expect not news(tab).contains("turned")
      }
    }

    said = news(tab)
    promised = furrow_after("The ox will turn early in furrow ", said)
    for _ in 0..=rng.below(6) {
      wait(250ms)
      furrow = promised else {
        expect news(tab) == said
        continue
      }

      // The turn comes while the ox is in the stone's furrow.
      if news(tab) == said {
        expect ox_furrow(tab) <= furrow
      } else {
        expect news(tab) == "The ox turned early in furrow {furrow}." and ox_furrow(tab) >= furrow
      }
    }
  }
}

test "a stone on ploughed ground rolls down to the ox's path, even during a pause" {
  set_time_limit(120s)
  tab = open_page()
  tab.click("Pause")
  click_cell(tab, 3, 5)
  wait(1s)
  expect has_stone(tab, 10, 5) and news(tab).contains("furrow 10,")
}

test "more stones in one place roll on down, until one rolls off the sheet" {
  set_time_limit(120s)
  tab = open_page()
  for furrow in [13, 15] {
    click_cell(tab, 13, 60)
    expect news(tab).contains("furrow {furrow},")
  }

  click_cell(tab, 13, 60)
  expect news(tab) == "The ox won't pass that way, so the stone rolls off the sheet."
}

test "the button, or a key on the field, drops a stone just ahead of the ox" {
  set_time_limit(120s)
  tab = open_page()
  if each(true, false) { tab.click("Drop a stone") } else { tab.press_in(field_canvas, "enter") }
  wait(3s)
  expect tab.name_of(field_canvas).contains("furrow 10,")
}

// Moves the crosshair to a cell's letter.
fn steer_to(tab: BrowserTab, furrow: Int, column: Int) {
  steer_from_corner(tab, column, 2 * furrow - 1)
}

test "the arrow keys aim a stone" {
  set_time_limit(120s)
  tab = open_page()
  steer_to(tab, 13, 61)
  tab.press("enter")
  expect news(tab).starts_with("The ox will turn early in furrow 13,")
  wait(1s)
  expect has_stone(tab, 13, 61)
}

test "a typed sentence is ploughed next, and its unknown words rise in shrouds" {
  set_time_limit(120s)
  tab = open_page()
  tab.type(sentence_box, "and so on")
  tab.press_in(sentence_box, "enter")
  tab.type(sentence_box, "and so Xu Yi Zo met two cows and so on and so on")
  tab.click("Plough it")
  expect news(tab) == "The ox has your sentence. Up will come 2 cows and 3 shrouds."
  expect tab.value(sentence_box) == ""

  // By now the record's last word has sprouted, and none of the typed ones has.
  wait(3s)
  before = census(tab)
  wait(5s)
  after = census(tab)
  expect after[2] == before[2] + 3
  expect after[0] == before[0] + 5 - (after[3] - before[3]) / 2
}

test "the page says how many of each noun will come up, and the census gains that many" {
  set_time_limit(120s)
  tab = open_page()
  tab.type(
    sentence_box,
    "In 1789 the parson saw nine angry geese, one sleepy sheep and a few crows.",
  )
  tab.click("Plough it")
  expect news(tab)
    == "The ox has your sentence. Up will come 1 parson, 9 geese, 1 sheep, 3 crows and 2 shrouds."

  // These hold off the record until the crows have been counted.
  tab.type(sentence_box, "and so on and so on")
  tab.click("Plough it")
  wait(3s)
  before = census(tab)
  wait(10s)
  after = census(tab)
  expect after[2] == before[2] + 2
  expect after[0] == before[0] + 16 - (after[3] - before[3]) / 2
}

test "a sentence that's refused is explained, and left to be mended" {
  set_time_limit(120s)
  button = each("Plough it", "Mirror it")
  tab = open_page()
  tab.click(button)
  expect news(tab).starts_with("Type a few words first")
  tab.type(sentence_box, "a".repeat(29))
  tab.click(button)
  expect news(tab) == "The ox can't plough a word of more than 28 letters."
  expect tab.value(sentence_box) == "a".repeat(29)
}

test "Mirror it empties the box, and says what will live backward, if anything" {
  set_time_limit(120s)
  tab = open_page()
  tab.type(sentence_box, "the king chases the owl")
  tab.click("Mirror it")
  expect tab.value(sentence_box) == ""
  expect news(tab)
    == "The ox has your sentence. Up will come 2 shrouds, living backward. "
      + "“Chases” needs a known noun on each side."

  tab.type(sentence_box, "the")
  tab.press_in("Mirror it", "enter")
  expect tab.value(sentence_box) == ""
  expect news(tab) == "The ox has your sentence, but nothing in it will sprout. Try a noun."
}

test "a long sentence that's pasted in is taken whole" {
  set_time_limit(120s)
  tab = open_page()
  tab.paste(sentence_box, "{"and so on ".repeat(13)}to nine crows")
  tab.click("Plough it")
  expect news(tab) == "The ox has your sentence. Up will come 9 crows."
}

test "the box takes the longest sentence that the ox will, and keeps one that's a word longer" {
  set_time_limit(120s)
  tab = open_page()
  (button, manner) = each(("Plough it", ""), ("Mirror it", ", living backward"))
  longest = "{"Z".repeat(28)} ".repeat(100)
  tab.paste(sentence_box, "{longest}Z")
  tab.click(button)
  expect news(tab).starts_with("The ox can only remember 100 words.")
  expect tab.value(sentence_box) == "{longest}Z"

  tab.type(sentence_box, "")
  tab.paste(sentence_box, longest)
  tab.click(button)
  expect news(tab) == "The ox has your sentence. Up will come 100 shrouds{manner}."
}

// The detail turns to a typed word's creature by itself, so this gives pointing something to do.
fn look_away(tab: BrowserTab) {
  tab.click("Another")
  expect not caption(tab)[0].contains("shroud")
}

test "pointing at a word traces its creature, and lights the word in its furrow's ink" {
  set_time_limit(120s)
  tab = open_page()
  tab.type(sentence_box, "Z".repeat(28))
  tab.click("Plough it")
  wait(12s)
  expect caption(tab)[0] == "A shroud, living forward"
  look_away(tab)

  // The word begins within a dozen columns of the 22nd, so it covers this one.
  (x, y) = pixel(9, 45)
  tab.point_at(field_canvas, x, y + 10.0)
  wait(500ms)
  expect name_and_origin(tab)
    == ["A shroud, living forward", "From “{"z".repeat(28)}” in furrow 9, ploughed left to right."]
  expect tab.color_at(field_canvas, x, y + 1.0) == TestColor { r: 0xdc, g: 0xef, b: 0xff, a: 255 }
}

test "after a stone, the same word is mirrored and its creature lives backward" {
  set_time_limit(120s)
  tab = open_page()
  click_cell(tab, 9, 45)
  tab.type(sentence_box, "Z".repeat(28))
  tab.click("Plough it")
  wait(14s)
  look_away(tab)

  (x, y) = pixel(10, 40)

  // A mirrored Z's diagonal starts at the top left of its column.
  expect tab.color_at(field_canvas, x - 2.0, y + 5.0).a
    > tab.color_at(field_canvas, x + 1.0, y + 5.0).a + 80
  tab.point_at(field_canvas, x, y + 10.0)
  wait(500ms)
  expect name_and_origin(tab) == [
    "A shroud, living backward",
    "From “{"z".repeat(28)}” in furrow 10, ploughed right to left.",
  ]
  expect tab.is_visible("following the ox, with its back turned")
  expect tab.color_at(field_canvas, x, y + 1.0) == TestColor { r: 0xff, g: 0xb7, b: 0x84, a: 255 }

  // The label's dark letters are mirrored too.
  expect tab.color_at(field_canvas, x - 2.0, y + 5.0).r + 100
    < tab.color_at(field_canvas, x + 1.0, y + 5.0).r
}

test "Another moves on to someone who lives the other way" {
  set_time_limit(120s)
  tab = open_page()
  was_forward = caption(tab)[0].ends_with("forward")
  tab.click("Another")
  expect caption(tab)[0].ends_with(if was_forward { "backward" } else { "forward" })
}

test "during a pause, Another goes on to new creatures" {
  set_time_limit(120s)
  tab = open_page()
  tab.click("Pause")
  var shown = Set<List<Text>>()
  for _ in 0..8 {
    tab.click("Another")
    shown.add(name_and_origin(tab))
  }

  // Those of one brood have the same caption.
  expect shown.size >= 5
}

test "the keyboard traces what the mouse does, and reaches every side of the sheet" {
  set_time_limit(5m)
  tab = open_page()
  tab.click("Pause")

  // Each of these is on a noun whose creatures haven't all lain down.
  for (furrow, column) in [(1, 50), (2, 23)] {
    (x, y) = pixel(furrow, column)
    tab.point_at(field_canvas, x, y + 7.0)
    pointed = name_and_origin(tab)
    tab.click("Another")
    expect name_and_origin(tab) != pointed
    steer_to(tab, furrow, column)
    expect name_and_origin(tab) == pointed
  }

  // The crosshair stops at the last furrow and the last column.
  for (furrow, column) in [(9, 140), (20, 0)] {
    steer_to(tab, furrow, column)
    tab.press("space")
    wait(1s)
    expect has_stone(tab, min(furrow, 16), min(column, 128))
  }

  tab.press("escape")
  tab.press("enter")
  expect news(tab).starts_with("The ox will turn early in furrow 9,")
}

test "a finger traces a word, and drops a stone on bare ground" {
  set_time_limit(120s)
  tab = open_page()
  tab.type(sentence_box, "Z".repeat(28))
  tab.click("Plough it")
  wait(9s)
  look_away(tab)

  (x, y) = pixel(9, 45)
  tab.finger_down(field_canvas, x, y + 10.0)
  tab.finger_up()
  expect caption(tab)[0] == "A shroud, living forward" and not news(tab).contains("turn early")
  tab.finger_down(field_canvas, x, pixel(13, 45).1)
  tab.finger_up()
  expect news(tab).contains("turn early in furrow 13")
}

test "a small resize keeps the sheet, and a phone's gets a new one with the typed words on it" {
  set_time_limit(120s)
  tab = open_page()
  tab.click("Pause")
  tab.type(sentence_box, "Xu ".repeat(20))
  tab.click("Plough it")
  before = census(tab)
  tab.resize(1200, 760)
  wait(1s)
  expect census(tab) == before

  tab.resize(360, 740)
  wait(1s)
  expect news(tab).ends_with("has laid a new sheet.") and census(tab)[2] < 5
  expect not tab.overflows_horizontally(css("html"))
  tab.click("Go on")
  wait(14s)
  expect census(tab)[2] + census(tab)[3] >= 20
}

test "a typed word that's ploughed, but not yet up, still comes up after a big resize" {
  set_time_limit(120s)
  tab = open_page()
  tab.type(sentence_box, "Z".repeat(20))
  tab.click("Plough it")
  wait(2s)
  tab.resize(360, 740)
  wait(1s)
  expect news(tab).ends_with("has laid a new sheet.")
  expect becomes_true(12s, () => tab.has_text(css(".caption"), "z".repeat(20)))
}

test "a mirrored word still comes up backward after a big resize" {
  set_time_limit(120s)
  tab = open_page()
  tab.type(sentence_box, "Z".repeat(10))
  tab.click("Mirror it")
  tab.resize(360, 740)
  wait(1s)
  expect news(tab).ends_with("has laid a new sheet.")
  expect becomes_true(12s, () => tab.has_text(css(".caption"), "z".repeat(10)))
  expect caption(tab)[0] == "A shroud, living backward"
}

test "the page survives whatever is done to it" {
  tab = open_page(width: 390, height: 800, frame_rate: 2, does_wait: false)
  tab.run_random_steps(30)
}

test "stones hurry the ox to the bottom, the sheet rolls, and clicks land on the new furrows" {
  set_time_limit(120s)
  tab = open_page()
  for (furrow, column) in [(9, 40), (11, 2), (13, 2), (15, 2)] { click_cell(tab, furrow, column) }
  tab.click("Hurry")
  wait(6s)
  expect tab.name_of(field_canvas).contains("furrow 17,")

  // Three fallow rows are kept below the ox, so the sheet has rolled by four.
  click_cell(tab, 14, 70)
  wait(1s)
  expect news(tab).contains("furrow 18,") and has_stone(tab, 14, 70)
}

// The detail draws its subject at full strength and dims the rest, so this finds how far the
// subject reaches to one side of the middle, at the height of a shroud's hem.
fn reach(tab: BrowserTab, side: F64) -> Int {
  for pixels in reverse 0..30 {
    if detail_color(tab, side * F64(pixels), 18.0).r > 150 { return pixels }
  }

  0
}

test "as the ox goes right, a backward shroud is drawn following it with its train in front" {
  set_time_limit(120s)
  tab = open_page()
  click_cell(tab, 9, 45)
  tab.type(sentence_box, "Z".repeat(28))
  tab.click("Plough it")
  wait(24s)
  expect tab.name_of(field_canvas).ends_with("left to right.")
  expect caption(tab)[0] == "A shroud, living backward"
  expect reach(tab, 1.0) > reach(tab, -1.0) + 3
}

// Whether a lit lantern is beside the creature in the detail.
fn is_by_a_flame(tab: BrowserTab) -> Bool {
  [-32.0, 32.0].any(across => {
    color = detail_color(tab, across, -26.0)
    color.r > 230 and color.g > 215 and color.b < 180
  })
}

// On some sheets he finds no room for a lamp, or meets his twin first, so this one is known.
test "a typed lamplighter is seen to light a lamp" with Seeds = KnownSeed {} {
  set_time_limit(120s)
  tab = open_page()
  tab.type(sentence_box, "a lamplighter")
  tab.click("Plough it")
  wait(5s)
  expect caption(tab)[0] == "A lamplighter, living forward" and not is_by_a_flame(tab)
  expect becomes_true(22s, () => is_by_a_flame(tab))
  expect tab.is_visible("lighting a lamp")
}
