import test_tabs { BoundingBox, BrowserTab, css }
import ./helpers/fields { everyone }
import ./helpers/replica { KnownSeed, Replica }
import ./helpers/tabs {
  caption, field_canvas, name_and_doing, name_and_doing_lines, news, sentence_box,
}
import ./parish { Seeds }
import ./rules/creature { Creature }
import ./rules/sighting { Sighting, find_creature }

with test_tabs, Seeds = KnownSeed {}

fn is_inside(inner: BoundingBox, outer: BoundingBox) -> Bool {
  outer.x <= inner.x <= outer.x + outer.width - inner.width
    and outer.y <= inner.y <= outer.y + outer.height - inner.height
}

fn window_of(width: Int, height: Int) -> BoundingBox {
  BoundingBox { x: 0.0, y: 0.0, width: F64(width), height: F64(height) }
}

fn expect_field_and_controls(tab: BrowserTab, window: BoundingBox) {
  controls = tab.bounding_box(css(".controls"))
  expect is_inside(tab.bounding_box(field_canvas), window) and is_inside(controls, window)
  for target in [sentence_box, "Plough it", "Mirror it", "Drop a stone", "Pause", "Hurry"] {
    expect is_inside(tab.bounding_box(target), controls)
  }

  expect is_inside(tab.bounding_box(css("#news")), controls)
}

fn is_reaping(creature: Creature) -> Bool {
  creature.kind() == :reaper and creature.pose().act == :working
}

test "a phone shows the field, the controls and what a tapped reaper is doing, all at once" {
  set_time_limit(120s)
  (width, height, least_scale) = each((390, 800, 0.911), (360, 640, 0.9), (430, 930, 0.9))
  var page = Replica.open(width, height)
  (tab, window) = (page.tab, window_of(width, height))
  tab.click("Go on")
  expect_field_and_controls(tab, window)
  expect page.lens.scale() >= least_scale

  while not page.field.village.creatures.any(is_reaping) { page.next_frame() }
  reaper = page.field.village.creatures.first_where(is_reaping) else panic("one is at work")
  tab.click("Pause")
  page.tap(Sighting(reaper).heart)

  expect name_and_doing(tab) == match reaper.way() {
    :forward => ["A reaper, living forward", "cutting the wheat"]
    :backward => ["A reaper, living backward", "standing the wheat up again"]
  }

  for target in [field_canvas, css(".controls"), css(".caption")] {
    expect is_inside(tab.bounding_box(target), window)
  }

  box = tab.bounding_box(css(".caption"))
  expect tab.bounding_boxes(name_and_doing_lines).all(line => is_inside(line, box))
}

test "a phone on its side shows the whole field and the controls" {
  set_time_limit(120s)
  (width, height) = each((800, 380), (667, 380), (932, 430))
  page = Replica.open(width, height)
  (tab, window) = (page.tab, window_of(width, height))
  tab.click("Go on")
  expect_field_and_controls(tab, window)
  expect page.lens.scale() >= 0.9 and not tab.overflows_horizontally(css("html"))
}

test "a phone has both buttons side by side, and room in the box for a few words" {
  set_time_limit(120s)
  (width, height) = each((390, 800), (800, 380), (320, 640), (576, 380))
  tab = Replica.open(width, height).tab
  tab.click("Go on")
  tab.type(sentence_box, "nine geese")
  expect_field_and_controls(tab, window_of(width, height))

  (box, plough, mirror) =
    (tab.bounding_box(css("input")), tab.bounding_box("Plough it"), tab.bounding_box("Mirror it"))
  expect plough.y == mirror.y and not plough.overlaps(mirror) and not box.overlaps(plough)

  // Those words and the box's padding take about 90 pixels, and some fonts are wider.
  expect box.width >= 120.0 and not tab.overflows_horizontally(css("input"))
}

test "a phone shows the field, the forecast and what a tapped dog is doing, all at once" {
  set_time_limit(120s)
  var page = Replica.open(390, 800)
  (tab, window) = (page.tab, window_of(390, 800))
  forecast = "The ox has your sentence. Up will come 12 dogs and 12 hares. Watch for a chase."
  expect page.dictate("twelve dogs chase twelve hares") == forecast
  tab.click("Hurry")
  page.run_until_playing("DOGS")

  dog = page.typed_brood("DOGS")[0]
  manner = if dog.way() == :forward { "" } else { ", in reverse" }
  expect page.caption_of("DOGS") == ["A dog, living {dog.way().name}", "chasing the hares{manner}"]
  expect news(tab) == forecast
  expect_field_and_controls(tab, window)
  box = tab.bounding_box(css(".caption"))
  expect is_inside(box, window)
  expect tab.bounding_boxes(name_and_doing_lines).all(line => is_inside(line, box))
}

// No line of the caption is cut off, scrolled out of sight or covered.
fn expect_whole_caption(tab: BrowserTab) {
  holders = tab.bounding_boxes(css(".caption, .detail"))
  neighbors = tab.bounding_boxes(css("canvas, .controls, .prompt, .legend"))
  lines = tab.bounding_boxes(css(".caption > *"))
  expect lines.size == 3 and not tab.overflows_horizontally(css("html, .caption"))
  for line in lines {
    expect holders.all(holder => is_inside(line, holder))
    expect not neighbors.any(neighbor => neighbor.overlaps(line))
  }
}

fn expect_name_and_doing_in_view(tab: BrowserTab, window: BoundingBox) {
  expect_field_and_controls(tab, window)
  expect tab.bounding_boxes(name_and_doing_lines).all(line => is_inside(line, window))
}

// Goes on until there's someone who passes a test, taps them, and returns their caption.
fn tap_when_found(edit page: Replica, is_wanted: fn(Sighting) -> Bool) -> List<Text> {
  for _ in 0..90 {
    (village, sheet) = (page.field.village, page.field.sheet)
    sightings =
      everyone(page.field).filter_map(creature => find_creature(village, sheet, creature.id))
    found = sightings.first_where(seen => {
      is_wanted(seen)
        and seen.creature.is_up()
        and sightings.count(other => other.heart.distance(seen.heart) < 3.0) == 1
    })

    if found is some(seen) {
      page.tap(seen.heart)
      return caption(page.tab)
    }

    page.next_frame()
  }

  panic("nobody of that sort came")
}

test "the narrowest phone has all of a backward reaper's caption" {
  set_time_limit(120s)
  var page = Replica.open(320, 640)
  page.tab.click("Hurry")
  [name, doing, origin] = tap_when_found(edit page, seen => {
    is_reaping(seen.creature) and seen.creature.way() == :backward and not seen.has_met_twin
  }) else panic("a caption has three lines")

  expect name == "A reaper, living backward" and doing == "standing the wheat up again"
  expect origin.starts_with("From “reapers” in furrow ")
  expect_name_and_doing_in_view(page.tab, window_of(320, 640))
  expect_whole_caption(page.tab)
}

test "a phone has all of a twin's caption and a long word's, and nothing else moves for them" {
  set_time_limit(5m)
  (width, height) = each((320, 640), (390, 800))
  var page = Replica.open(width, height)
  page.tab.click("Hurry")
  _ = tap_when_found(edit page, seen => seen.creature.kind() == :crow)
  fixtures = page.tab.bounding_boxes(css("#field, .controls"))

  // These fill furrows that run both ways.
  _ = page.dictate("twelve lamplighters ".repeat(4))
  twin =
    tap_when_found(edit page, seen => seen.has_met_twin and seen.creature.kind() == :lamplighter)
  expect twin[0].starts_with("A lamplighter") and twin[1] == "regarding its twin, and lying down"
  expect_whole_caption(page.tab)
  expect page.tab.bounding_boxes(css("#field, .controls")) == fixtures

  _ = page.dictate("antidisestablishmentarianism", is_mirrored: true)
  shroud = tap_when_found(edit page, seen => seen.creature.origin.word.width == 28)
  expect shroud[0] == "A shroud, living backward"
  expect shroud[2].starts_with("From “antidisestablishmentarianism”")
  expect_whole_caption(page.tab)
  expect page.tab.bounding_boxes(css("#field, .controls")) == fixtures
}

const upright_phones = [
  (320, 640), (360, 640), (390, 800), (430, 930), (575, 900), (576, 900), (735, 1000),
]

test "on any upright phone, every caption is whole, and moves nothing even at the page's foot" {
  set_time_limit(5m)
  var page = Replica.open(320, 640)
  tab = page.tab
  widest = "{"W".repeat(28)} {"李".repeat(28)}"
  _ = page.dictate("a lamplighter is jumped by woodcutters {widest}", is_mirrored: true)
  tab.click("Hurry")
  page.run_until_up("李".repeat(28))
  tab.click("Pause")

  // No frame passes, so the sheet stays the same at every size, and the tour shows everyone on it.
  for (width, height) in upright_phones {
    tab.resize(width, height)
    tab.scroll_by(css(".caption"), 0.0, 2000.0)
    fixtures = tab.bounding_boxes(css("#field, .controls, .prompt button"))
    var shown = Set<List<Text>>()
    for _ in page.field.village.creatures {
      tab.click("Another")
      shown.add(caption(tab))
      expect_whole_caption(tab)
      expect tab.bounding_boxes(css("#field, .controls, .prompt button")) == fixtures

      // The lines that name a creature and say what it's doing are on the first screen.
      doing = tab.bounding_box(css(".doing"))
      expect doing.y + doing.height - fixtures[0].y <= F64(height)
    }

    expect shown.count(lines => lines[2].contains("www") or lines[2].contains("李")) == 2
  }
}
