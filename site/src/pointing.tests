// Pointing, by mouse, finger and arrow keys. Random visits check it against what the painter draws,
// and the tests after those try it on the page.
import random
import test_tabs { BrowserTab, TestColor, wait }
import ./art/sketch { Sketch }
import ./helpers/cells { click_cell, has_stone, pixel, steer_to }
import ./helpers/fields { heart_in, phone_sheet }
import ./helpers/pixels { ink_of, is_like, is_mostly }
import ./helpers/places { have_yet_to_lie_down, middle_of, standing, standing_middle }
import ./helpers/replica { KnownSeed, Replica }
import ./helpers/tabs {
  caption, field_canvas, name_and_doing, name_and_origin, news, open_page, sentence_box,
  steer_from_corner,
}
import ./paint/drawings { half_lain, half_risen, in_place }
import ./parish { Seeds }
import ./rules/creature { Creature }
import ./rules/crosshair { Crosshair }
import ./rules/field { Field }
import ./rules/meeting { Meeting }
import ./rules/pose { Pose }
import ./rules/sheet { Point }
import ./rules/sighting { creature_at, standing_hearts }
import ./rules/twins_shown { stances }

// What the painter draws for a creature. `feet` is none while it's half word and half drawing.
data Drawn { creature: Creature, drawing: Sketch, feet: Point? }

fn whole(creature: Creature, pose: Pose) -> Drawn {
  Drawn { creature, drawing: in_place(creature, pose), feet: pose.feet() }
}

fn everyone_drawn(field: Field) -> List<Drawn> {
  var all = List<Drawn>()
  for creature in field.village.creatures {
    if creature.is_up() {
      all.push(whole(creature, creature.pose()))
    } else if creature.risen >= 0 {
      all.push(Drawn { creature, drawing: half_risen(creature), feet: none })
    }
  }

  now = field.village.now
  for pair in field.village.meetings {
    for (twin, pose) in stances(pair, now) {
      if have_yet_to_lie_down(pair, now) {
        all.push(whole(twin, pose))
      } else {
        all.push(Drawn {
          creature: twin,
          drawing: half_lain(in_place(twin, pose), pair, field.sheet, now),
          feet: none,
        })
      }
    }
  }

  all
}

// The top left and bottom right corners of the box round a drawing.
fn corners_of(drawing: Sketch) -> (Point, Point) {
  points = drawing.strokes.flat_map(stroke => stroke.points)
  var first = points[0], last = points[0]
  for point in points {
    first = Point(min(first.x, point.x), min(first.y, point.y))
    last = Point(max(last.x, point.x), max(last.y, point.y))
  }

  (first, last)
}

const names: List<Str> = ["Xu", "Zoya", "antidisestablishmentarianism", "Юля", "李明", "Zoë"]

// Looks at a phone's field now and then, as it gets stones, rides and names that have twins.
fn visit(seed: u32, look: fn(Field)) {
  var rng = random.new(seed), field = Field(phone_sheet, seed)
  for _ in 0..4 {
    name = names[rng.below(names.size)]
    sentence = if rng.below(3) == 0 { "{name} hens carry twelve cows" } else { name }
    for is_mirrored in [false, true] { field.dictate(sentence, is_mirrored: is_mirrored) }
    for _ in 0..12 {
      if rng.below(12) == 0 { _ = field.drop_stone(field.cell_ahead()) }
      for _ in 0..rng.below(200) { field.tick() }
      look(field)
    }
  }
}

test "whoever is drawn has the ring on the drawing, and is found by pointing there" (seed: u32) {
  set_time_limit(120s)
  visit(seed, field => {
    for drawn in everyone_drawn(field) {
      heart = heart_in(field, drawn.creature) else panic("whoever is drawn can be traced")
      expect not drawn.drawing.strokes.is_empty()
      (first, last) = corners_of(drawn.drawing)

      // A hen is a little below the ring's centre, and a crow can fly above it. One that's half a
      // word has no exact middle, since its strokes set off one after another.
      (across, down) = if drawn.feet is none { (10.0, 10.0) } else { (5.0, 7.0) }
      expect first.x - across <= heart.x <= last.x + across
      expect first.y - down <= heart.y <= last.y + down
      if drawn.feet is some(feet) {
        expect heart.distance(feet.moved(0.0, -12.0)) < 0.001
        expect creature_at(field.village, field.sheet, first.toward(last, 0.5)) is not none
      }

      // Two can be at the very same spot.
      expect heart_in(field, creature_at(field.village, field.sheet, heart)) == heart
    }
  })
}

// The middles of those who are traced as the crosshair goes along a line of stops, a key at a time.
fn traced_along(field: Field, half_row: Int, step: Int) -> List<Point> {
  var crosshair = Crosshair(field).moved(-99 * step, -99, field).moved(0, half_row, field)
  var traced = List<Point>()
  for _ in 0..=field.sheet.columns + 2 * field.village.meetings.size {
    found = creature_at(field.village, field.sheet, crosshair.target(field))
    if heart_in(field, found) is some(heart) { traced.push(heart) }
    crosshair = crosshair.moved(step, 0, field)
  }

  traced
}

test "the arrow keys trace every standing twin as they pass its middle, from either side" (
  seed: u32,
) {
  set_time_limit(120s)
  visit(seed, field => {
    now = field.village.now
    for pair in field.village.meetings.filter(twins => have_yet_to_lie_down(twins, now)) {
      for (_, pose) in stances(pair, now) {
        middle = middle_of(pose)
        if middle.y < field.scroll() { continue }
        half_row = ((middle.y - field.scroll() - 12.0) / 19.0).round_half_ceiling().to_int_clamped()
        for step in [1, -1] { expect traced_along(field, half_row, step).has(middle) }
      }
    }
  })
}

// The detail turns to a typed word's creature by itself, so this gives pointing something to do.
fn look_away(tab: BrowserTab) {
  tab.click("Another")
  expect not caption(tab)[0].contains("shroud")
}

test "pointing at a word traces its creature, and lights the word in its furrow's ink"
    with test_tabs {
  set_time_limit(120s)
  tab = open_page()
  tab.type(sentence_box, "Z".repeat(28))
  tab.click("Plough it")
  wait(12s)
  expect caption(tab)[0] == "A shroud, living forward"
  look_away(tab)

  // The word begins within a dozen columns of the 22nd, so it covers this one.
  (x, y) = pixel(9, 45)
  tab.point_at(field_canvas, x, y + 10.0)
  wait(500ms)
  expect name_and_origin(tab)
    == ["A shroud, living forward", "From “{"z".repeat(28)}” in furrow 9, ploughed left to right."]
  expect tab.color_at(field_canvas, x, y + 1.0) == TestColor { r: 0xdc, g: 0xef, b: 0xff, a: 255 }
}

test "after a stone, the same word is mirrored and its creature lives backward" with test_tabs {
  set_time_limit(120s)
  tab = open_page()
  click_cell(tab, 9, 45)
  tab.type(sentence_box, "Z".repeat(28))
  tab.click("Plough it")
  wait(14s)
  look_away(tab)

  (x, y) = pixel(10, 40)

  // A mirrored Z's diagonal starts at the top left of its column.
  expect tab.color_at(field_canvas, x - 2.0, y + 5.0).a
    > tab.color_at(field_canvas, x + 1.0, y + 5.0).a + 80
  tab.point_at(field_canvas, x, y + 10.0)
  wait(500ms)
  expect name_and_origin(tab) == [
    "A shroud, living backward",
    "From “{"z".repeat(28)}” in furrow 10, ploughed right to left.",
  ]
  expect tab.is_visible("following the ox, with its back turned")
  expect tab.color_at(field_canvas, x, y + 1.0) == TestColor { r: 0xff, g: 0xb7, b: 0x84, a: 255 }

  // The label's dark letters are mirrored too.
  expect tab.color_at(field_canvas, x - 2.0, y + 5.0).r + 100
    < tab.color_at(field_canvas, x + 1.0, y + 5.0).r
}

test "the keyboard traces what the mouse does, and reaches every side of the sheet" with test_tabs {
  set_time_limit(5m)
  tab = open_page()
  tab.click("Pause")

  // Each of these is on a noun whose creatures haven't all lain down.
  for (furrow, column) in [(1, 50), (2, 23)] {
    (x, y) = pixel(furrow, column)
    tab.point_at(field_canvas, x, y + 7.0)
    pointed = name_and_origin(tab)
    tab.click("Another")
    expect name_and_origin(tab) != pointed
    steer_to(tab, furrow, column)
    expect name_and_origin(tab) == pointed
  }

  // The crosshair stops at the last furrow and the last column.
  for (furrow, column) in [(9, 140), (20, 0)] {
    steer_to(tab, furrow, column)
    tab.press("space")
    wait(1s)
    expect has_stone(tab, min(furrow, 16), min(column, 128))
  }

  tab.press("escape")
  tab.press("enter")
  expect news(tab).starts_with("The ox will turn early in furrow 9,")
}

test "a finger traces a word, and drops a stone on bare ground" with test_tabs {
  set_time_limit(120s)
  tab = open_page()
  tab.type(sentence_box, "Z".repeat(28))
  tab.click("Plough it")
  wait(9s)
  look_away(tab)

  (x, y) = pixel(9, 45)
  tab.finger_down(field_canvas, x, y + 10.0)
  tab.finger_up()
  expect caption(tab)[0] == "A shroud, living forward" and not news(tab).contains("turn early")
  tab.finger_down(field_canvas, x, pixel(13, 45).1)
  tab.finger_up()
  expect news(tab).contains("turn early in furrow 13")
}

// Has a crowd of hens live both ways on a phone, and pauses once some twins who pass a test have
// stepped apart.
fn paused_at_twins(will_do: fn(Replica, Meeting) -> Bool) -> (Replica, Meeting) {
  var page = Replica.open(390, 800)
  for is_mirrored in [false, true] { _ = page.dictate("twelve hens", is_mirrored: is_mirrored) }
  page.tab.click("Hurry")
  loop {
    page.next_frame()
    village = page.field.village
    standing = village.meetings.filter(pair => 25 <= village.now - pair.met_at <= 150)
    pair = standing.first_where(twins => will_do(page, twins)) else continue
    page.tab.click("Pause")
    return (page, pair)
  }
}

// Whether a standing twin has the ring round it, and is in the middle of the detail.
fn is_singled_out(page: Replica, twin: Creature, pair: Meeting) -> Bool {
  middle = standing_middle(twin, pair)
  var ring = Sketch {}
  ring.ring((middle.x, middle.y), 21.0)
  is_mostly(ring, point => page.color_at(point), color => color.r > 150)
    and is_mostly(
      standing(twin, pair),
      point => page.detail_color_at(point, middle),
      color => is_like(color, ink_of(twin)),
    )
}

fn expect_traced(page: Replica, twin: Creature, pair: Meeting) {
  wait(250ms)
  expect name_and_doing(page.tab)[0].ends_with("living {twin.way().name}")
  expect name_and_doing(page.tab)[1] == "regarding its twin, and lying down"
  expect is_singled_out(page, twin, pair)
}

test "a tap on either of two twins who met one above the other traces it, and drops no stone"
    with test_tabs, Seeds = KnownSeed {} {
  set_time_limit(5m)
  (page, pair) = paused_at_twins(
    (_, twins) => (twins.one.pose().place.x - twins.other.pose().place.x).abs() < 4.0
  )
  said = news(page.tab)
  for twin in [pair.one, pair.other] {
    page.tap(standing_middle(twin, pair))
    expect news(page.tab) == said
    expect_traced(page, twin, pair)
  }
}

// Someone who's within a letter's width of the first twin, and has nobody else in the same pixel.
fn passer_by(page: Replica, pair: Meeting) -> Creature? {
  crowd = page.field.village.creatures
  crowd.first_where(creature => {
    creature.is_up()
      and 3.0 < middle_of(creature.pose()).distance(standing_middle(pair.one, pair)) < 10.0
      and crowd.count(other => middle_of(other.pose()).distance(middle_of(creature.pose())) < 3.0)
        == 1
  })
}

test "a twin and a passer-by are told apart, and the mouse, a finger and the keys all find the twin"
    with test_tabs, Seeds = KnownSeed {} {
  set_time_limit(5m)
  (page, pair) = paused_at_twins((replica, twins) => passer_by(replica, twins) is not none)
  passer = passer_by(page, pair) else panic("someone is passing")
  middle = standing_middle(pair.one, pair)
  (pixel, depth) = (page.pixel(middle), middle.y - page.field.scroll())
  for means in ["mouse", "finger", "keys"] {
    page.tap(middle_of(passer.pose()))
    expect name_and_doing(page.tab)[0]
      .ends_with("{passer.kind()?.one else "shroud"}, living {passer.way().name}")
    expect name_and_doing(page.tab)[1] != "regarding its twin, and lying down"
    match means {
      "mouse" => page.tab.point_at(field_canvas, pixel.x, pixel.y)
      "finger" => page.tap(middle)
      else => {
        column = (middle.x / 10.0).floor()
        half_row = ((depth - 12.0) / 19.0).round()
        steer_from_corner(page.tab, column.to_int_clamped(), half_row.to_int_clamped())

        // Any twins to its left at the same stop come first.
        for other in standing_hearts(page.field.village) {
          if 10.0 * column <= other.x < middle.x - 0.001 and (other.y - middle.y).abs() < 9.5 {
            page.tab.press("right")
          }
        }
      }
    }

    expect_traced(page, pair.one, pair)
  }
}
