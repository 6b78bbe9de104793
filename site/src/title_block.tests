import test_tabs { BoundingBox, BrowserTab, css }
import ./parish { Seeds }
import ./replica { KnownSeed, Replica }
import ./rules/creature { Creature }
import ./rules/sighting { Sighting }

with test_tabs, Seeds = KnownSeed {}

const field = css("#field")

fn is_inside(inner: BoundingBox, outer: BoundingBox) -> Bool {
  outer.x <= inner.x <= outer.x + outer.width - inner.width
    and outer.y <= inner.y <= outer.y + outer.height - inner.height
}

fn window_of(width: Int, height: Int) -> BoundingBox {
  BoundingBox { x: 0.0, y: 0.0, width: F64(width), height: F64(height) }
}

fn expect_field_and_controls(tab: BrowserTab, window: BoundingBox) {
  controls = tab.bounding_box(css(".controls"))
  expect is_inside(tab.bounding_box(field), window) and is_inside(controls, window)
  for target in [
    "A sentence for the ox",
    "Plough it",
    "Mirror it",
    "Drop a stone",
    "Pause",
    "Hurry",
  ] {
    expect is_inside(tab.bounding_box(target), controls)
  }

  expect is_inside(tab.bounding_box(css("#news")), controls)
}

fn is_reaping(creature: Creature) -> Bool {
  creature.kind() == :reaper and creature.pose().act == :working
}

test "a phone shows the field, the controls and what a tapped reaper is doing, all at once" {
  set_time_limit(120s)
  (width, height, least_scale) = each((390, 800, 0.911), (360, 640, 0.9), (430, 930, 0.9))
  var page = Replica.open(width, height)
  (tab, window) = (page.tab, window_of(width, height))
  tab.click("Go on")
  expect_field_and_controls(tab, window)
  expect page.lens.scale() >= least_scale

  while not page.field.village.creatures.any(is_reaping) { page.next_frame() }
  reaper = page.field.village.creatures.first_where(is_reaping) else panic("one is at work")
  tab.click("Pause")
  pixel = page.pixel(Sighting(reaper).heart)
  tab.finger_down(field, pixel.x, pixel.y)
  tab.finger_up()

  lines = css(".caption h2, .caption .doing")
  expect tab.texts(lines) == match reaper.way() {
    :forward => ["A reaper, living forward", "cutting the wheat"]
    :backward => ["A reaper, living backward", "standing the wheat up again"]
  }

  for target in [field, css(".controls"), css(".caption")] {
    expect is_inside(tab.bounding_box(target), window)
  }

  expect tab.bounding_boxes(lines).all(line => is_inside(line, tab.bounding_box(css(".caption"))))
}

test "a phone on its side shows the whole field and the controls" {
  set_time_limit(120s)
  (width, height) = each((800, 380), (667, 380), (932, 430))
  page = Replica.open(width, height)
  (tab, window) = (page.tab, window_of(width, height))
  tab.click("Go on")
  expect_field_and_controls(tab, window)
  expect page.lens.scale() >= 0.9 and not tab.overflows_horizontally(css("html"))
}

test "a phone has both buttons side by side, and room in the box for a few words" {
  set_time_limit(120s)
  (width, height) = each((390, 800), (800, 380), (320, 640), (576, 380))
  tab = Replica.open(width, height).tab
  tab.click("Go on")
  tab.type("A sentence for the ox", "nine geese")
  expect_field_and_controls(tab, window_of(width, height))

  (box, plough, mirror) =
    (tab.bounding_box(css("input")), tab.bounding_box("Plough it"), tab.bounding_box("Mirror it"))
  expect plough.y == mirror.y and not plough.overlaps(mirror) and not box.overlaps(plough)

  // Those words and the box's padding take about 90 pixels, and some fonts are wider.
  expect box.width >= 120.0 and not tab.overflows_horizontally(css("input"))
}

test "a phone shows the field, the forecast and what a tapped dog is doing, all at once" {
  set_time_limit(120s)
  var page = Replica.open(390, 800)
  (tab, window) = (page.tab, window_of(390, 800))
  forecast = "The ox has your sentence. Up will come 12 dogs and 12 hares. Watch for a chase."
  expect page.dictate("twelve dogs chase twelve hares") == forecast
  tab.click("Hurry")
  while page.born_of("DOGS").first()?.part_in_play() is none { page.next_frame() }

  dog = page.born_of("DOGS")[0]
  manner = if dog.way() == :forward { "" } else { ", in reverse" }
  expect page.caption_of("DOGS") == ["A dog, living {dog.way().name}", "chasing the hares{manner}"]
  expect tab.texts(css("#news")) == [forecast]
  expect_field_and_controls(tab, window)
  caption = tab.bounding_box(css(".caption"))
  expect is_inside(caption, window)
  expect tab.bounding_boxes(css(".caption h2, .caption .doing"))
    .all(line => is_inside(line, caption))
}
