// The detail: what it enlarges, and its tour.
import test_tabs { BrowserTab, becomes_true, wait }
import ./art/sketch { Sketch }
import ./helpers/cells { click_cell }
import ./helpers/fields { everyone, heart_in }
import ./helpers/pixels { is_mostly }
import ./helpers/replica { KnownSeed, Replica }
import ./helpers/tabs {
  caption, census, detail_color, field_canvas, name_and_origin, open_page, sentence_box,
}
import ./paint/drawings { half_risen }
import ./parish { Seeds }
import ./rules/captions

with test_tabs

test "Another moves on to someone who lives the other way" {
  set_time_limit(120s)
  tab = open_page()
  was_forward = caption(tab)[0].ends_with("forward")
  tab.click("Another")
  expect caption(tab)[0].ends_with(if was_forward { "backward" } else { "forward" })
}

test "during a pause, Another goes on to new creatures" {
  set_time_limit(120s)
  tab = open_page()
  tab.click("Pause")
  var shown = Set<List<Text>>()
  for _ in 0..8 {
    tab.click("Another")
    shown.add(name_and_origin(tab))
  }

  // Those of one brood have the same caption.
  expect shown.size >= 5
}

test "the detail says when nobody is about, and turns to the next noun by itself"
    with Seeds = KnownSeed {} {
  set_time_limit(120s)
  var page = Replica.open(320, 640)
  _ = page.dictate("nothing ".repeat(60))
  page.tab.click("Hurry")
  while not everyone(page.field).is_empty() { page.next_frame() }

  expect census(page.tab) == [0, 0, 0, 0]
  expect caption(page.tab) == ["Nobody is about", "The next noun will put that right."]
  page.tab.click("Another")
  expect caption(page.tab) == ["Nobody is about", "The next noun will put that right."]

  while everyone(page.field).is_empty() { page.next_frame() }
  newborn = everyone(page.field)[0]
  expect newborn.kind() is not none and not newborn.origin.word.is_typed
  expect name_and_origin(page.tab) == [captions.name(newborn), captions.origin(newborn)]
}

// The detail draws its subject at full strength and dims the rest, so this finds how far the
// subject reaches to one side of the middle, at the height of a shroud's hem.
fn reach(tab: BrowserTab, side: F64) -> Int {
  for pixels in reverse 0..30 {
    if detail_color(tab, side * F64(pixels), 18.0).r > 150 { return pixels }
  }

  0
}

test "as the ox goes right, a backward shroud is drawn following it with its train in front" {
  set_time_limit(120s)
  tab = open_page()
  click_cell(tab, 9, 45)
  tab.type(sentence_box, "Z".repeat(28))
  tab.click("Plough it")
  wait(24s)
  expect tab.name_of(field_canvas).ends_with("left to right.")
  expect caption(tab)[0] == "A shroud, living backward"
  expect reach(tab, 1.0) > reach(tab, -1.0) + 3
}

// Whether a lit lantern is beside the creature in the detail.
fn is_by_a_flame(tab: BrowserTab) -> Bool {
  [-32.0, 32.0].any(across => {
    color = detail_color(tab, across, -26.0)
    color.r > 230 and color.g > 215 and color.b < 180
  })
}

// On some sheets he finds no room for a lamp, or meets his twin first, so this one is known.
test "a typed lamplighter is seen to light a lamp" with Seeds = KnownSeed {} {
  set_time_limit(120s)
  tab = open_page()
  tab.type(sentence_box, "a lamplighter")
  tab.click("Plough it")
  wait(5s)
  expect caption(tab)[0] == "A lamplighter, living forward" and not is_by_a_flame(tab)
  expect becomes_true(22s, () => is_by_a_flame(tab))
  expect tab.is_visible("lighting a lamp")
}

test "the detail follows a shroud that sinks into a word far above it" with Seeds = KnownSeed {} {
  set_time_limit(5m)
  var page = Replica.open(390, 800)
  _ = page.dictate("Zoya")
  page.tab.click("Hurry")
  page.run_until_up("ZOYA")
  while page.typed_brood("ZOYA")[0].is_up() { page.next_frame() }
  page.tab.click("Hurry")
  while page.typed_brood("ZOYA")[0].risen > 35 { page.next_frame() }
  page.tab.click("Pause")

  shroud = page.typed_brood("ZOYA")[0]
  heart = heart_in(page.field, shroud) else panic("it can be traced")
  page.tap(heart)
  wait(250ms)
  expect heart.distance(shroud.pose().feet()) > 150.0
  in_view = half_risen(shroud).strokes
    .filter(stroke => stroke.points.all(point => point.distance(heart) < 30.0))

  // Only the detail's subject is drawn this bright.
  expect is_mostly(
    Sketch { strokes: in_view },
    point => page.detail_color_at(point, heart),
    color => color.r > 150,
  )
}
