// "Mirror it" on the page. At 1358 by 790, that opens with the ox in furrow 9.
import test_tabs { wait }
import ./helpers/pixels { is_in_copper, is_pencilled }
import ./helpers/replica { KnownSeed, Replica }
import ./helpers/tabs { caption, news, sentence_box }
import ./helpers/words { texts }
import ./parish { Seeds }
import ./rules/ox { Sown }
import ./rules/sheet { Cell }
import ./rules/way { Way }

with test_tabs, Seeds = KnownSeed {}

// Furrows are numbered from 1.
fn in_furrow(words: [Sown], furrow: Int) -> List<Sown> {
  words.filter(sown => sown.start.row == furrow - 1)
}

// The words that are to come in a furrow, once the canvas has been seen to have them in pencil.
fn pencilled(page: Replica, furrow: Int) -> List<Sown> {
  wait(250ms)
  words = in_furrow(page.field.plan(), furrow)
  for sown in words { expect is_pencilled(page, sown) }
  words
}

// Goes on until a typed word's creatures are all up, and returns the way that each lives.
fn ways_of(edit page: Replica, text: Str) -> List<Way> {
  page.run_until_up(text)
  page.typed_brood(text).map(creature => creature.way())
}

test "nine mirrored geese wait for furrow 10, rise in copper, and chase the parson in reverse" {
  set_time_limit(5m)
  var page = Replica.open(1358, 790)
  before = pencilled(page, 9)
  expect page.dictate("nine geese chase the parson", is_mirrored: true)
    == "The ox has your sentence. Up will come 9 geese and 1 parson, living backward. "
      + "Watch for a chase."
  expect page.tab.value(sentence_box) == ""
  expect pencilled(page, 9) == before
  expect texts(pencilled(page, 10)).starts_with("NINE GEESE CHASE THE PARSON ")

  page.tab.click("Hurry")
  page.run_until_playing("PARSON")
  players = page.typed_brood("GEESE") + page.typed_brood("PARSON")
  expect players.map(player => player.way()) == List.filled(10, Way.backward)
  for player in players { expect is_in_copper(page, player) }
  expect page.caption_of("GEESE") == ["A goose, living backward", "chasing the parson, in reverse"]
  expect caption(page.tab)[2] == "From “geese” in furrow 10, ploughed right to left."
}

test "three crows that are mirrored as furrow 10 begins are the ox's next words" {
  set_time_limit(5m)
  var page = Replica.open(1358, 790)
  page.tab.click("Hurry")
  while page.field.ox.plough.row < 9 { page.next_frame() }
  begun = page.field.ox.sown_count
  _ = page.dictate("three crows", is_mirrored: true)

  expect ways_of(edit page, "CROWS") == List.filled(3, Way.backward)
  next = page.field.village.words.filter(sown => begun < sown.serial <= begun + 2)
  expect texts(in_furrow(next, 10)) == "THREE CROWS"
  expect page.caption_of("CROWS")[0] == "A crow, living backward"
}

test "two hens that are entered after a mirrored fox wait behind it" {
  set_time_limit(120s)
  var page = Replica.open(1358, 790)
  before = pencilled(page, 9)
  _ = page.dictate("a fox", is_mirrored: true)
  page.tab.type(sentence_box, "two hens")
  page.tab.press_in(sentence_box, "enter")
  page.field.dictate("two hens")

  expect news(page.tab) == "The ox has your sentence. Up will come 2 hens."
  expect pencilled(page, 9) == before
  expect texts(pencilled(page, 10)).starts_with("A FOX TWO HENS ")
}

test "two hens that are typed before a mirrored fox come at once, and live forward" {
  set_time_limit(5m)
  var page = Replica.open(1358, 790)
  record = texts(page.field.plan())
  _ = page.dictate("two hens")
  _ = page.dictate("a fox", is_mirrored: true)

  ninth = pencilled(page, 9)
  expect texts(ninth[..2]) == "TWO HENS" and record.starts_with(texts(ninth[2..]))
  expect ninth[ninth.size - 1].start.column > 110
  expect texts(pencilled(page, 10)).starts_with("A FOX ")

  page.tab.click("Hurry")
  expect ways_of(edit page, "HENS") == [Way.forward, Way.forward]
}

test "a stone brings a mirrored fox forward, and each word slides from its own place" {
  set_time_limit(5m)
  var page = Replica.open(1358, 790)
  _ = page.dictate("a fox", is_mirrored: true)
  before = pencilled(page, 9) + pencilled(page, 10)
  stone = Cell { row: 8, column: 64 }
  page.tap(stone.middle())
  expect page.field.drop_stone(stone) == stone

  // The words have yet to move. The stone is falling in front of those beside it.
  wait(250ms)
  for sown in before.filter(word => word.middle().distance(stone.middle()) > 80.0) {
    expect is_pencilled(page, sown)
  }

  wait(2s)
  tenth = pencilled(page, 10)
  expect texts(tenth[..2]) == "A FOX" and tenth[0].start.column == 63

  page.tab.click("Hurry")
  expect ways_of(edit page, "FOX") == [Way.backward]
  expect news(page.tab) == "The ox turned early in furrow 9."
  expect page.caption_of("FOX")[0] == "A fox, living backward"
}

test "on a phone, a ploughed oak lives forward and a mirrored clock backward" {
  set_time_limit(120s)
  var page = Replica.open(390, 800)
  _ = page.dictate("an oak")
  _ = page.dictate("a clock", is_mirrored: true)
  page.tab.click("Go on")

  page.run_until_up("OAK")
  expect page.caption_of("OAK") == ["An oak, living forward", "dropping its leaves"]
  expect caption(page.tab)[2] == "From “oak” in furrow 7, ploughed left to right."

  page.run_until_up("CLOCK")
  expect page.caption_of("CLOCK") == ["A clock, living backward", "taking back the time"]
  expect caption(page.tab)[2] == "From “clock” in furrow 8, ploughed right to left."
}
