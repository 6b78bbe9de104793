// Scenes as they're seen on the page. rules/playhouse.tests has who plays, and when.
import test_tabs
import ./art/lettering { lettered }
import ./helpers/pixels { chalk, copper, shows, straw }
import ./helpers/places { middle_of }
import ./helpers/replica { KnownSeed, Replica }
import ./helpers/tabs { caption }
import ./paint/drawings { in_place }
import ./paint/furrows { word_corner }
import ./parish { Seeds }
import ./rules/ox { Sown }
import ./rules/pose { Pose }
import ./rules/sheet { Cell, Point, ground }

with test_tabs, Seeds = KnownSeed {}

fn typed_word(page: Replica, text: Str) -> Sown {
  words = page.field.village.words + page.field.plan()
  words.first_where(sown => sown.word.is_typed and sown.word.text == text)
    else panic("it was typed")
}

fn is_seen_lit(page: Replica, text: Str) -> Bool {
  sown = typed_word(page, text)
  shows(page, lettered(text).scaled(F64(sown.way().sign), 1.0).moved_to(word_corner(sown)), straw)
}

test "nine geese are seen to chase the parson, and CHASE is lit three times" {
  set_time_limit(5m)
  var page = Replica.open(1358, 790)
  expect page.dictate("nine geese chase the parson")
    == "The ox has your sentence. Up will come 9 geese and 1 parson. Watch for a chase."
  since = page.field.village.now
  page.tab.click("Hurry")

  for playing in 0..3 {
    page.run_until_playing("PARSON")
    expect is_seen_lit(page, "CHASE") and not is_seen_lit(page, "THE")
    expect page.caption_of("GEESE") == ["A goose, living forward", "chasing the parson"]
    expect page.caption_of("PARSON") == ["A parson, living forward", "chased by the geese"]
    if playing == 0 {
      players = page.typed_brood("GEESE") + page.typed_brood("PARSON")
      expect page.field.village.now - since < 20 * 60 and players.size == 10
      expect players.all(one => one.pose().act == :running and Cell.at(one.pose().place).row == 8)
      expect shows(page, in_place(players[9], players[9].pose()), chalk)
    }

    while page.is_playing("PARSON") { page.next_frame() }
    expect not is_seen_lit(page, "CHASE")
    if playing < 2 { expect page.caption_of("PARSON")[1] == "taking its place" }
  }

  page.next_frame()
  expect page.caption_of("GEESE")[1] is "cropping the grass" | "strolling"
  expect page.caption_of("PARSON")[1] is "praying while a candle burns down" | "strolling"
}

test "a backward hen is seen to bear twelve cows tail first" {
  set_time_limit(5m)
  var page = Replica.open(1358, 790)
  page.tab.click("Hurry")
  while page.field.ox.plough.row < 9 { page.next_frame() }
  expect page.dictate("a hen is carrying twelve cows")
    == "The ox has your sentence. Up will come 1 hen and 12 cows. Watch for a ride."

  page.run_until_playing("HEN")
  start = page.typed_brood("HEN")[0].pose().place
  for _ in 0..2 { page.next_frame() }
  (hen, cows) = (page.typed_brood("HEN")[0].pose(), page.typed_brood("COWS"))
  expect is_seen_lit(page, "CARRYING") and hen.facing == :right and hen.place.x < start.x
  expect page.caption_of("HEN") == ["A hen, living backward", "carrying the cows, in reverse"]

  // The cow at the top of the heap is drawn there, and can be tapped there.
  (top, pose) = (cows[11], cows[11].pose())
  drawing = in_place(top, Pose { ..pose, height: 0.0 }).moved_to(Point(0.0, -pose.height))
  expect pose.height > 60.0 and shows(page, drawing, copper)
  page.tap(middle_of(pose))
  expect page.tab.is_visible("carried by the hen, in reverse")
}

test "a stone on the pencilled PARSON has him run backward toward the geese" {
  set_time_limit(5m)
  var page = Replica.open(1358, 790)
  _ = page.dictate("nine geese chase the parson")
  middle = typed_word(page, "PARSON").middle().moved(0.0, 8.0)
  page.tap(middle)
  _ = page.field.drop_stone(Cell.at(middle))
  expect ["GEESE", "CHASE", "PARSON"].map(text => typed_word(page, text).start.row) == [8, 8, 9]

  page.tab.click("Hurry")
  page.run_until_playing("PARSON")
  before = ["GEESE", "PARSON"].map(text => page.typed_brood(text)[0].pose().place)
  page.next_frame()
  after = ["GEESE", "PARSON"].map(text => page.typed_brood(text)[0].pose().place)
  expect before[0].x < after[0].x < after[1].x < before[1].x
  expect after.all(place => place.y == ground(8))
  expect page.caption_of("GEESE") == ["A goose, living forward", "chasing the parson"]
  expect page.caption_of("PARSON")
    == ["A parson, living backward", "chased by the geese, in reverse"]
}

test "a chase that waits behind a mirrored clock is played in reverse, and drops the parson's “'s”" {
  set_time_limit(120s)
  var page = Replica.open(390, 800)
  _ = page.dictate("an oak")
  _ = page.dictate("a clock", is_mirrored: true)
  expect page.dictate("the dog chases the parson's hen")
    == "The ox has your sentence. Up will come 1 dog, 1 parson and 1 hen. Watch for a chase."

  page.tab.click("Go on")
  page.run_until_playing("DOG")
  expect page.caption_of("DOG")[1] == "chasing the parson, in reverse"
  expect page.caption_of("PARSON'S")[1] == "chased by the dog, in reverse"
  expect caption(page.tab)[2] == "From “parson” in furrow 8, ploughed right to left."
}
