// Dropping stones on the page, and what it says of them.
import random
import test_tabs { BrowserTab, becomes_true, wait }
import ./helpers/cells { click_cell, has_stone, steer_to }
import ./helpers/replica { KnownSeed }
import ./helpers/tabs { field_canvas, news, open_page, sentence_box }
import ./parish { Seeds }

with test_tabs

test "a click drops a stone, and the ox turns there" {
  set_time_limit(120s)
  tab = open_page()
  expect not has_stone(tab, 9, 50)
  click_cell(tab, 9, 50)
  expect news(tab).starts_with("The ox will turn early in furrow 9, and ")
  wait(2s)
  expect has_stone(tab, 9, 50) and tab.name_of(field_canvas).contains("furrow 9,")
  wait(3s)
  expect tab.name_of(field_canvas).contains("furrow 10,")
}

test "a stone on ploughed ground rolls down to the ox's path, even during a pause" {
  set_time_limit(120s)
  tab = open_page()
  tab.click("Pause")
  click_cell(tab, 3, 5)
  wait(1s)
  expect has_stone(tab, 10, 5) and news(tab).contains("furrow 10,")
}

test "more stones in one place roll on down, until one rolls off the sheet" {
  set_time_limit(120s)
  tab = open_page()
  for furrow in [13, 15] {
    click_cell(tab, 13, 60)
    expect news(tab).contains("furrow {furrow},")
  }

  click_cell(tab, 13, 60)
  expect news(tab) == "The ox won't pass that way, so the stone rolls off the sheet."
}

test "the button, or a key on the field, drops a stone just ahead of the ox" {
  set_time_limit(120s)
  tab = open_page()
  if each(true, false) { tab.click("Drop a stone") } else { tab.press_in(field_canvas, "enter") }
  wait(3s)
  expect tab.name_of(field_canvas).contains("furrow 10,")
}

test "the arrow keys aim a stone" {
  set_time_limit(120s)
  tab = open_page()
  steer_to(tab, 13, 61)
  tab.press("enter")
  expect news(tab).starts_with("The ox will turn early in furrow 13,")
  wait(1s)
  expect has_stone(tab, 13, 61)
}

test "the crosshair starts ahead of the ox, and arrows do nothing with Ctrl or Alt"
    with Seeds = KnownSeed {} {
  set_time_limit(120s)
  (key, furrow) = each(("down", 11), ("ctrl+down", 9), ("alt+down", 9))
  tab = open_page(has_reduced_motion: true)
  tab.focus(field_canvas)
  for _ in 0..4 { tab.press(key) }
  tab.press("enter")
  expect news(tab).starts_with("The ox will turn early in furrow {furrow},")
}

test "stones hurry the ox to the bottom, the sheet rolls, and clicks land on the new furrows" {
  set_time_limit(120s)
  tab = open_page()
  for (furrow, column) in [(9, 40), (11, 2), (13, 2), (15, 2)] { click_cell(tab, furrow, column) }
  tab.click("Hurry")
  wait(6s)
  expect tab.name_of(field_canvas).contains("furrow 17,")

  // Three fallow rows are kept below the ox, so the sheet has rolled by four.
  click_cell(tab, 14, 70)
  wait(1s)
  expect news(tab).contains("furrow 18,") and has_stone(tab, 14, 70)
}

fn wait_for_furrow(tab: BrowserTab, furrow: Int) {
  expect becomes_true(30s, () => tab.name_of(field_canvas).contains("furrow {furrow},"))
}

test "the page says that the ox will turn until it gets to the stone, and then that it did" {
  set_time_limit(120s)
  tab = open_page()
  click_cell(tab, 10, 64)
  tab.click("Pause")

  // That's longer than the ox would have taken.
  wait(30s)
  expect news(tab).starts_with("The ox will turn early in furrow 10,")
  tab.click("Hurry")
  wait_for_furrow(tab, 10)

  // It's now within 12 columns of the stone.
  wait(1750ms)
  expect news(tab).starts_with("The ox will turn early in furrow 10,")
  wait_for_furrow(tab, 11)
  expect news(tab) == "The ox turned early in furrow 10."
}

test "newer news stays when the ox turns at a stone" {
  set_time_limit(120s)
  tab = open_page()
  click_cell(tab, 10, 64)
  tab.type(sentence_box, "nine geese")
  tab.click("Plough it")
  tab.click("Hurry")
  wait_for_furrow(tab, 11)
  expect news(tab) == "The ox has your sentence. Up will come 9 geese."
}

test "the news of a second stone waits for the ox to turn at that one" {
  set_time_limit(120s)
  tab = open_page()
  click_cell(tab, 10, 64)
  click_cell(tab, 12, 64)
  tab.click("Hurry")
  wait_for_furrow(tab, 11)
  expect news(tab).starts_with("The ox will turn early in furrow 12,")
  wait_for_furrow(tab, 13)
  expect news(tab) == "The ox turned early in furrow 12."
}

// The furrow that a line names, if it begins with these words.
fn furrow_after(opening: Str, line: Str) -> Int? {
  (try line.strip_prefix(opening)).cut(',').0.to_int()
}

fn ox_furrow(tab: BrowserTab) -> Int {
  furrow_after("A white ox ploughs furrow ", tab.name_of(field_canvas))
    else panic("it names a furrow")
}

test "whatever a visitor does, the latest news stays, and promises no turn that's past" {
  set_time_limit(120s)
  var rng = random.new(each(0..4))
  tab = open_page(width: 390, height: 800)
  tab.click("Hurry")

  for _ in 0..8 {
    match rng.below(6) {
      0 => tab.click(if tab.is_visible("Pause") { "Pause" } else { "Go on" })
      1 => {
        tab.paste(sentence_box, "hen ".repeat(rng.below(2)))
        tab.click("Plough it")
      }
      2 => tab.click("Drop a stone")
      else => {
        tab.point_at(field_canvas, 389.0 * rng.float(), 479.0 * rng.float())
        tab.pointer_down()
        tab.pointer_up()
        expect not news(tab).contains("turned")
      }
    }

    said = news(tab)
    promised = furrow_after("The ox will turn early in furrow ", said)
    for _ in 0..=rng.below(6) {
      wait(250ms)
      furrow = promised else {
        expect news(tab) == said
        continue
      }

      // The turn comes while the ox is in the stone's furrow.
      if news(tab) == said {
        expect ox_furrow(tab) <= furrow
      } else {
        expect news(tab) == "The ox turned early in furrow {furrow}." and ox_furrow(tab) >= furrow
      }
    }
  }
}
