// How twins and their words are drawn, and then how they're seen on the page. rules/meeting.tests
// has who meets whom.
import random
import test_tabs { TestColor }
import unicode
import ./art/lettering { lettered }
import ./art/morph { morph }
import ./art/sketch { Sketch }
import ./helpers/fields { heart_in, phone_sheet }
import ./helpers/pixels { green, ink_of, is_like, is_mostly, shows }
import ./helpers/places { have_yet_to_lie_down, standing }
import ./helpers/replica { KnownSeed, Replica }
import ./paint/drawings { half_lain, in_place }
import ./paint/lens { margin }
import ./parish { Seeds }
import ./rules/creature { Creature }
import ./rules/field { Field, ticks_a_stride }
import ./rules/meeting { Meeting, lying_ticks, regarding_ticks }
import ./rules/ox { Sown }
import ./rules/pose { Pose }
import ./rules/reading { read_sentence }
import ./rules/sheet { Cell, Point, Sheet, ground }
import ./rules/twins_shown { lain_corner, share_lain, stances }

const narrowest = Sheet { columns: 30, rows: 8 }

// The twins who lie down on a phone's sheet, after a name has been typed three times.
fn lain_after(strides: Int, name: Str) -> List<Meeting> {
  var phone = Field(phone_sheet, 1)
  for _ in 0..strides * ticks_a_stride { phone.tick() }
  phone.dictate("{name} {name} {name} {"nothing ".repeat(30)}")
  for _ in 0..220 * ticks_a_stride { phone.tick() }
  phone.village.lain.filter(pair => pair.word() == name)
}

test "long-named twins who meet at the edge lie down where all their word can be read" {
  [pair] = lain_after(1, "antidisestablishmentarianism") else panic("one pair should have met")
  expect -margin <= lain_corner(pair, phone_sheet).x <= 360.0 + margin - 28.0 * 6.6
}

fn twins_at(x: F64, letters: Int, line: Int = 1) -> Meeting {
  twins_named("z".repeat(letters), x, line: line)
}

fn twins_named(name: Str, x: F64, line: Int = 1) -> Meeting {
  word = read_sentence(name)[0]
  pose = Pose { place: Point(x, ground(line)), facing: :right, act: :walking }
  twins = [0, 1].map(row => {
    origin = Sown { serial: row, word, start: Cell { row, column: 0 }, begun_at: 0 }
    Creature(row, origin, :following(pose))
  })

  Meeting { one: twins[0], other: twins[1], met_at: 0 }
}

test "wherever twins meet, their word is on the sheet, and clear of any that it leaves" (
  seed: u32,
) {
  var rng = random.new(seed)
  pairs = List.filled_by(10, _ => twins_at(300.0 * rng.float(), 1 + rng.below(28)))
  for pair in pairs {
    left = lain_corner(pair, narrowest).x
    right = left + 6.6 * F64(pair.word().size)
    expect -0.001 <= left and right <= 300.001
    for other in pairs {
      if left <= lain_corner(other, narrowest).x <= right {
        expect pair.covers(other, narrowest) and other.covers(pair, narrowest)
      }
    }
  }
}

test "a lain word only covers one on its own line that it all but touches" (seed: u32) {
  var rng = random.new(seed)
  pairs =
    List.filled_by(10, _ => twins_at(300.0 * rng.float(), 1 + rng.below(28), line: rng.below(2)))
  for pair in pairs {
    for other in pairs.filter(earlier => pair.covers(earlier, narrowest)) {
      (corner, other_corner) = (lain_corner(pair, narrowest), lain_corner(other, narrowest))
      letters_apart = (other_corner.x - corner.x) / 6.6
      expect corner.y == other_corner.y
      expect -F64(other.word().size + 1) < letters_apart < F64(pair.word().size + 1)
    }
  }
}

test "whatever their name's script, twins are always drawn, and go to every letter of it" (
  seed: u32,
) {
  var rng = random.new(seed)
  letters = ["z", "7", "-", "ë", "ю", "李", "ש", "ب", "क", "🦊"]
  name = "ω{List.filled_by(rng.below(28), _ => letters[rng.below(letters.size)]).join("")}"
  pair = twins_named(name, 300.0 * rng.float())
  twin = standing(pair.one, pair)
  for now in regarding_ticks..regarding_ticks + lying_ticks by 10 {
    expect half_lain(twin, pair, narrowest, now).strokes.size >= twin.strokes.size
  }

  left = lain_corner(pair, narrowest).x
  lain = half_lain(twin, pair, narrowest, regarding_ticks + lying_ticks)
  reached =
    Set.of(lain.strokes.map(stroke => ((stroke.points[0].x - left) / 6.6).floor().to_int_clamped()))
  expect reached.keys().sorted()
    == List.filled_by(unicode.grapheme_count(pair.word()), letter => letter)
}

fn lain_word(pair: Meeting, sheet: Sheet) -> Sketch {
  lettered(pair.word().upper_ascii()).scaled(0.66, 0.66).moved_to(lain_corner(pair, sheet))
}

fn has_green_glow(page: Replica, pair: Meeting) -> Bool {
  [(0.0, -30.0), (-8.0, -26.0), (8.0, -26.0), (0.0, -18.0)].any(((across, down)) => {
    color = page.color_at(pair.place().moved(across, down))
    color.a > 20 and color.g > color.r + 50 and color.g > color.b + 20
  })
}

test "twins are seen to stand in a green glow, to lie down, and to be a green word"
    with test_tabs, Seeds = KnownSeed {} {
  set_time_limit(120s)
  var page = Replica.open(390, 800)
  page.tab.click("Go on")
  since = page.field.village.now
  while not page.field.village.meetings.any(pair => pair.met_at > since) { page.next_frame() }
  pair = page.field.village.meetings.last() else panic("twins have just met")
  word = lain_word(pair, page.field.sheet)

  // They take two frames to settle.
  for _ in 0..2 { page.next_frame() }
  while page.field.village.meetings.has(pair) {
    lying = F64(page.field.village.now - pair.met_at - regarding_ticks) / F64(lying_ticks)
    if have_yet_to_lie_down(pair, page.field.village.now) {
      expect has_green_glow(page, pair) and not shows(page, word, green)
    }

    for twin in [pair.one, pair.other] {
      ink = if lying > 0.6 { green } else { ink_of(twin) }
      expect shows(page, morph(standing(twin, pair), word, lying), ink)
    }

    page.next_frame()
  }

  expect shows(page, word, green) and not has_green_glow(page, pair)
}

fn color_in(page: Replica, is_detail: Bool, point: Point, heart: Point) -> TestColor {
  if is_detail { page.detail_color_at(point, heart) } else { page.color_at(point) }
}

// Whether each letter of the twins' word has green ink in its top or bottom, which stands out from
// their glow. With no font for a letter, the browser draws a box in hairlines.
fn is_spelled_out(pair: Meeting, sheet: Sheet, color_at: fn(Point) -> TestColor) -> Bool {
  corner = lain_corner(pair, sheet)
  List.filled_by(unicode.grapheme_count(pair.word()), letter => 6.6 * F64(letter)).all(left => {
    colors = List.filled_by(24, spot => {
      color_at(corner.moved(left + 0.25 * F64(spot), if spot % 2 == 0 { 1.5 } else { 4.5 }))
    })

    darkest = colors.map(color => color.g * color.a).min() else panic("there are 24")
    colors.any(
      color => color.g * color.a > darkest + 40 * 255 and color.g > max(color.r + 40, color.b + 10)
    )
  })
}

test "in every frame, twins or their word can be seen, on the field and in the detail"
    with test_tabs, Seeds = KnownSeed {} {
  set_time_limit(5m)
  name = each("Юля", "李明", "Zoya")
  var page = Replica.open(390, 800)
  for is_mirrored in [false, true] { _ = page.dictate(name, is_mirrored: is_mirrored) }
  page.tab.click("Go on")
  while not page.field.village.meetings.any(pair => pair.one.kind() is none) { page.next_frame() }
  pair = page.field.village.meetings.last() else panic("twins have just met")
  sheet = page.field.sheet
  page.tap(heart_in(page.field, pair.one) else panic("a twin can be traced"))
  page.next_frame()

  while heart_in(page.field, pair.one) is some(heart) {
    (now, lying) = (page.field.village.now, share_lain(pair, page.field.village.now))
    for is_detail in [false, true] {
      // A phone's detail has room for just the one who's traced.
      twins = stances(pair, now).filter(((twin, _)) => not is_detail or twin.id == pair.one.id)

      // Only twins with Latin letters to bend into may be seen as no more than a tangle. The ox
      // goes by, and its glow tints them.
      are_twins_seen = (lying < 0.5 or name == "Zoya") and twins.all(((twin, pose)) => {
        ink = if lying > 0.6 { green } else { ink_of(twin) }
        is_mostly(
          half_lain(in_place(twin, pose), pair, sheet, now),
          point => color_in(page, is_detail, point, heart),
          color => is_like(color, ink, within: 80),
        )
      })

      expect are_twins_seen
        or (name != "Zoya"
          and is_spelled_out(pair, sheet, point => color_in(page, is_detail, point, heart)))
    }

    page.next_frame()
  }

  expect is_spelled_out(pair, sheet, point => page.color_at(point))
}

test "the green words are still seen after each of three rolls"
    with test_tabs, Seeds = KnownSeed {} {
  set_time_limit(120s)
  var page = Replica.open(390, 800)
  page.tab.click("Hurry")
  var rolls_seen = 0
  while rolls_seen < 3 {
    expect page.field.village.top < 6
    before = copy page.field.village
    page.next_frame()
    (village, sheet) = (page.field.village, page.field.sheet)
    if village.top == before.top { continue }

    // A word may have been covered by now, or have someone standing in front of it.
    newer = before.meetings + village.meetings
    in_the_open = before.lain.filter(pair => {
      Cell.at(pair.place()).row >= village.top
        and not newer.any(later => later.covers(pair, sheet))
        and not village.creatures.any(
          creature => creature.pose().place.distance(pair.place()) < 20.0
        )
    })

    if not in_the_open.is_empty() { rolls_seen += 1 }

    // An old word has faded, and lamplight tints it, so this goes by its hue.
    for pair in in_the_open {
      expect is_mostly(
        lain_word(pair, sheet),
        point => page.color_at(point),
        color => color.g > max(color.r, color.b) + 15,
      )
    }
  }
}
