import random
import test_tabs { TestColor, wait }
import ../art/lettering { lettered }
import ../art/morph { morph }
import ../art/sketch { Sketch }
import ../helpers/pixels { chalk, copper, green, ink_of, is_like, is_mostly, shows, straw }
import ../helpers/places { have_yet_to_lie_down, middle_of, standing, standing_middle }
import ../helpers/replica { KnownSeed, Replica }
import ../parish { Seeds }
import ../rules/crosshair { Crosshair }
import ../rules/field { Field, ticks_a_stride }
import ../rules/meeting { lying_ticks, regarding_ticks }
import ../rules/ox { Sown }
import ../rules/reading { read_sentence }
import ../rules/sheet { Cell, Point, ground }
import ../rules/sighting { creature_at, find_creature }
import ./furrows { word_corner }
import ./lens { margin }

const phone_sheet = Sheet { columns: 36, rows: 13 }
const narrowest = Sheet { columns: 30, rows: 8 }

// The twins who lie down on a phone's sheet, after a name has been typed three times.
fn lain_after(strides: Int, name: Str) -> List<Meeting> {
  var phone = Field(phone_sheet, 1)
  for _ in 0..strides * ticks_a_stride { phone.tick() }
  phone.dictate("{name} {name} {name} {"nothing ".repeat(30)}")
  for _ in 0..220 * ticks_a_stride { phone.tick() }
  phone.village.lain.filter(pair => pair.word() == name)
}

test "long-named twins who meet at the edge lie down where all their word can be read" {
  [pair] = lain_after(1, "antidisestablishmentarianism") else panic("one pair should have met")
  expect -margin <= lain_corner(pair, phone_sheet).x <= 360.0 + margin - 28.0 * 6.6
}

fn twins_at(x: F64, letters: Int, line: Int = 1) -> Meeting {
  twins_named("z".repeat(letters), x, line: line)
}

fn twins_named(name: Str, x: F64, line: Int = 1) -> Meeting {
  word = read_sentence(name)[0]
  pose = Pose { place: Point(x, ground(line)), facing: :right, act: :walking }
  twins = [0, 1].map(row => {
    origin = Sown { serial: row, word, start: Cell { row, column: 0 }, begun_at: 0 }
    Creature(row, origin, :following(pose))
  })

  Meeting { one: twins[0], other: twins[1], met_at: 0 }
}

test "wherever twins meet, their word is on the sheet, and clear of any that it leaves" (
  seed: u32,
) {
  var rng = random.new(seed)
  pairs = List.filled_by(10, _ => twins_at(300.0 * rng.float(), 1 + rng.below(28)))
  for pair in pairs {
    left = lain_corner(pair, narrowest).x
    right = left + 6.6 * F64(pair.word().size)
    expect -0.001 <= left and right <= 300.001
    for other in pairs {
      if left <= lain_corner(other, narrowest).x <= right {
        expect pair.covers(other, narrowest) and other.covers(pair, narrowest)
      }
    }
  }
}

test "a lain word only covers one on its own line that it all but touches" (seed: u32) {
  var rng = random.new(seed)
  pairs =
    List.filled_by(10, _ => twins_at(300.0 * rng.float(), 1 + rng.below(28), line: rng.below(2)))
  for pair in pairs {
    for other in pairs.filter(earlier => pair.covers(earlier, narrowest)) {
      (corner, other_corner) = (lain_corner(pair, narrowest), lain_corner(other, narrowest))
      letters_apart = (other_corner.x - corner.x) / 6.6
      expect corner.y == other_corner.y
      expect -F64(other.word().size + 1) < letters_apart < F64(pair.word().size + 1)
    }
  }
}

// What the painter draws for a creature. `feet` is none while it's half word and half drawing.
data Drawn { creature: Creature, drawing: Sketch, feet: Point? }

fn whole(creature: Creature, pose: Pose) -> Drawn {
  Drawn { creature, drawing: in_place(creature, pose), feet: pose.feet() }
}

fn everyone_drawn(field: Field) -> List<Drawn> {
  var all = List<Drawn>()
  for creature in field.village.creatures {
    if creature.is_up() {
      all.push(whole(creature, creature.pose()))
    } else if creature.risen >= 0 {
      all.push(Drawn { creature, drawing: half_risen(creature), feet: none })
    }
  }

  now = field.village.now
  for pair in field.village.meetings {
    for (twin, pose) in pair.stances(now) {
      if have_yet_to_lie_down(pair, now) {
        all.push(whole(twin, pose))
      } else {
        all.push(Drawn {
          creature: twin,
          drawing: half_lain(in_place(twin, pose), pair, field.sheet, now),
          feet: none,
        })
      }
    }
  }

  all
}

// The top left and bottom right corners of the box round a drawing.
fn corners_of(drawing: Sketch) -> (Point, Point) {
  points = drawing.strokes.flat_map(stroke => stroke.points)
  var first = points[0], last = points[0]
  for point in points {
    first = Point(min(first.x, point.x), min(first.y, point.y))
    last = Point(max(last.x, point.x), max(last.y, point.y))
  }

  (first, last)
}

const names: List<Str> = ["Xu", "Zoya", "antidisestablishmentarianism", "Юля", "李明", "Zoë"]

// Looks at a phone's field now and then, as it gets stones, rides and names that have twins.
fn visit(seed: u32, look: fn(Field)) {
  var rng = random.new(seed), field = Field(phone_sheet, seed)
  for _ in 0..4 {
    name = names[rng.below(names.size)]
    sentence = if rng.below(3) == 0 { "{name} hens carry twelve cows" } else { name }
    for is_mirrored in [false, true] { field.dictate(sentence, is_mirrored: is_mirrored) }
    for _ in 0..12 {
      if rng.below(12) == 0 { _ = field.drop_stone(field.cell_ahead()) }
      for _ in 0..rng.below(200) { field.tick() }
      look(field)
    }
  }
}

fn heart_in(field: Field, creature: Creature?) -> Point? {
  find_creature(field.village, field.sheet, try creature?.id)?.heart
}

test "whoever is drawn has the ring on the drawing, and is found by pointing there" (seed: u32) {
  set_time_limit(120s)
  visit(seed, field => {
    for drawn in everyone_drawn(field) {
      heart = heart_in(field, drawn.creature) else panic("whoever is drawn can be traced")
      expect not drawn.drawing.strokes.is_empty()
      (first, last) = corners_of(drawn.drawing)

      // A hen is a little below the ring's centre, and a crow can fly above it. One that's half a
      // word has no exact middle, since its strokes set off one after another.
      (across, down) = if drawn.feet is none { (10.0, 10.0) } else { (5.0, 7.0) }
      expect first.x - across <= heart.x <= last.x + across
      expect first.y - down <= heart.y <= last.y + down
      if drawn.feet is some(feet) {
        expect heart.distance(feet.moved(0.0, -12.0)) < 0.001
        expect creature_at(field.village, field.sheet, first.toward(last, 0.5)) is not none
      }

      // Two can be at the very same spot.
      expect heart_in(field, creature_at(field.village, field.sheet, heart)) == heart
    }
  })
}

test "whatever their name's script, twins are always drawn, and go to every letter of it" (
  seed: u32,
) {
  var rng = random.new(seed)
  letters = ["z", "7", "-", "ë", "ю", "李", "ש", "ب", "क", "🦊"]
  name = "ω{List.filled_by(rng.below(28), _ => letters[rng.below(letters.size)]).join("")}"
  pair = twins_named(name, 300.0 * rng.float())
  twin = standing(pair.one, pair)
  for now in regarding_ticks..regarding_ticks + lying_ticks by 10 {
    expect half_lain(twin, pair, narrowest, now).strokes.size >= twin.strokes.size
  }

  left = lain_corner(pair, narrowest).x
  lain = half_lain(twin, pair, narrowest, regarding_ticks + lying_ticks)
  reached =
    Set.of(lain.strokes.map(stroke => ((stroke.points[0].x - left) / 6.6).floor().to_int_clamped()))
  expect reached.keys().sorted()
    == List.filled_by(unicode.grapheme_count(pair.word()), letter => letter)
}

// The middles of those who are traced as the crosshair goes along a line of stops, a key at a time.
fn traced_along(field: Field, half_row: Int, step: Int) -> List<Point> {
  var crosshair = Crosshair(field).moved(-99 * step, -99, field).moved(0, half_row, field)
  var traced = List<Point>()
  for _ in 0..=field.sheet.columns + 2 * field.village.meetings.size {
    found = creature_at(field.village, field.sheet, crosshair.target(field))
    if heart_in(field, found) is some(heart) { traced.push(heart) }
    crosshair = crosshair.moved(step, 0, field)
  }

  traced
}

test "the arrow keys trace every standing twin as they pass its middle, from either side" (
  seed: u32,
) {
  set_time_limit(120s)
  visit(seed, field => {
    now = field.village.now
    for pair in field.village.meetings.filter(twins => have_yet_to_lie_down(twins, now)) {
      for (_, pose) in pair.stances(now) {
        middle = middle_of(pose)
        if middle.y < field.scroll() { continue }
        half_row = ((middle.y - field.scroll() - 12.0) / 19.0).round_half_ceiling().to_int_clamped()
        for step in [1, -1] { expect traced_along(field, half_row, step).has(middle) }
      }
    }
  })
}

fn has_green_glow(page: Replica, pair: Meeting) -> Bool {
  [(0.0, -30.0), (-8.0, -26.0), (8.0, -26.0), (0.0, -18.0)].any(((across, down)) => {
    color = page.color_at(pair.place().moved(across, down))
    color.a > 20 and color.g > color.r + 50 and color.g > color.b + 20
  })
}

fn lain_word(pair: Meeting, sheet: Sheet) -> Sketch {
  lettered(pair.word().upper_ascii()).scaled(0.66, 0.66).moved_to(lain_corner(pair, sheet))
}

// Whether a standing twin has the ring round it, and is in the middle of the detail.
pub fn is_singled_out(page: Replica, twin: Creature, pair: Meeting) -> Bool {
  middle = standing_middle(twin, pair)
  var ring = Sketch {}
  ring.ring((middle.x, middle.y), 21.0)
  is_mostly(ring, point => page.color_at(point), color => color.r > 150)
    and is_mostly(
      standing(twin, pair),
      point => page.detail_color_at(point, middle),
      color => is_like(color, ink_of(twin)),
    )
}

test "twins are seen to stand in a green glow, to lie down, and to be a green word"
    with test_tabs, Seeds = KnownSeed {} {
  set_time_limit(120s)
  var page = Replica.open(390, 800)
  page.tab.click("Go on")
  since = page.field.village.now
  while not page.field.village.meetings.any(pair => pair.met_at > since) { page.next_frame() }
  pair = page.field.village.meetings.last() else panic("twins have just met")
  word = lain_word(pair, page.field.sheet)

  // They take two frames to settle.
  for _ in 0..2 { page.next_frame() }
  while page.field.village.meetings.has(pair) {
    lying = F64(page.field.village.now - pair.met_at - regarding_ticks) / F64(lying_ticks)
    if have_yet_to_lie_down(pair, page.field.village.now) {
      expect has_green_glow(page, pair) and not shows(page, word, green)
    }

    for twin in [pair.one, pair.other] {
      ink = if lying > 0.6 { green } else { ink_of(twin) }
      expect shows(page, morph(standing(twin, pair), word, lying), ink)
    }

    page.next_frame()
  }

  expect shows(page, word, green) and not has_green_glow(page, pair)
}

fn color_in(page: Replica, is_detail: Bool, point: Point, heart: Point) -> TestColor {
  if is_detail { page.detail_color_at(point, heart) } else { page.color_at(point) }
}

// Whether each letter of the twins' word has green ink in its top or bottom, which stands out from
// their glow. With no font for a letter, the browser draws a box in hairlines.
fn is_spelled_out(pair: Meeting, sheet: Sheet, color_at: fn(Point) -> TestColor) -> Bool {
  corner = lain_corner(pair, sheet)
  List.filled_by(unicode.grapheme_count(pair.word()), letter => 6.6 * F64(letter)).all(left => {
    colors = List.filled_by(24, spot => {
      color_at(corner.moved(left + 0.25 * F64(spot), if spot % 2 == 0 { 1.5 } else { 4.5 }))
    })

    darkest = colors.map(color => color.g * color.a).min() else panic("there are 24")
    colors.any(
      color => color.g * color.a > darkest + 40 * 255 and color.g > max(color.r + 40, color.b + 10)
    )
  })
}

test "in every frame, twins or their word can be seen, on the field and in the detail"
    with test_tabs, Seeds = KnownSeed {} {
  set_time_limit(5m)
  name = each("Юля", "李明", "Zoya")
  var page = Replica.open(390, 800)
  for is_mirrored in [false, true] { _ = page.dictate(name, is_mirrored: is_mirrored) }
  page.tab.click("Go on")
  while not page.field.village.meetings.any(pair => pair.one.kind() is none) { page.next_frame() }
  pair = page.field.village.meetings.last() else panic("twins have just met")
  sheet = page.field.sheet
  page.tap(heart_in(page.field, pair.one) else panic("a twin can be traced"))
  page.next_frame()

  while heart_in(page.field, pair.one) is some(heart) {
    (now, lying) = (page.field.village.now, pair.lying(page.field.village.now))
    for is_detail in [false, true] {
      // A phone's detail has room for just the one who's traced.
      twins = pair.stances(now).filter(((twin, _)) => not is_detail or twin.id == pair.one.id)

      // Only twins with Latin letters to bend into may be seen as no more than a tangle. The ox
      // goes by, and its glow tints them.
      are_twins_seen = (lying < 0.5 or name == "Zoya") and twins.all(((twin, pose)) => {
        ink = if lying > 0.6 { green } else { ink_of(twin) }
        is_mostly(
          half_lain(in_place(twin, pose), pair, sheet, now),
          point => color_in(page, is_detail, point, heart),
          color => is_like(color, ink, within: 80),
        )
      })

      expect are_twins_seen
        or (name != "Zoya"
          and is_spelled_out(pair, sheet, point => color_in(page, is_detail, point, heart)))
    }

    page.next_frame()
  }

  expect is_spelled_out(pair, sheet, point => page.color_at(point))
}

test "the detail follows a shroud that sinks into a word far above it"
    with test_tabs, Seeds = KnownSeed {} {
  set_time_limit(5m)
  var page = Replica.open(390, 800)
  _ = page.dictate("Zoya")
  page.tab.click("Hurry")
  page.run_until_up("ZOYA")
  while page.typed_brood("ZOYA")[0].is_up() { page.next_frame() }
  page.tab.click("Hurry")
  while page.typed_brood("ZOYA")[0].risen > 35 { page.next_frame() }
  page.tab.click("Pause")

  shroud = page.typed_brood("ZOYA")[0]
  heart = heart_in(page.field, shroud) else panic("it can be traced")
  page.tap(heart)
  wait(250ms)
  expect heart.distance(shroud.pose().feet()) > 150.0
  in_view = half_risen(shroud).strokes
    .filter(stroke => stroke.points.all(point => point.distance(heart) < 30.0))

  // Only the detail's subject is drawn this bright.
  expect is_mostly(
    Sketch { strokes: in_view },
    point => page.detail_color_at(point, heart),
    color => color.r > 150,
  )
}

test "the green words are still seen after each of three rolls"
    with test_tabs, Seeds = KnownSeed {} {
  set_time_limit(120s)
  var page = Replica.open(390, 800)
  page.tab.click("Hurry")
  var rolls_seen = 0
  while rolls_seen < 3 {
    expect page.field.village.top < 6
    before = copy page.field.village
    page.next_frame()
    (village, sheet) = (page.field.village, page.field.sheet)
    if village.top == before.top { continue }

    // A word may have been covered by now, or have someone standing in front of it.
    newer = before.meetings + village.meetings
    in_the_open = before.lain.filter(pair => {
      Cell.at(pair.place()).row >= village.top
        and not newer.any(later => later.covers(pair, sheet))
        and not village.creatures.any(
          creature => creature.pose().place.distance(pair.place()) < 20.0
        )
    })

    if not in_the_open.is_empty() { rolls_seen += 1 }

    // An old word has faded, and lamplight tints it, so this goes by its hue.
    for pair in in_the_open {
      expect is_mostly(
        lain_word(pair, sheet),
        point => page.color_at(point),
        color => color.g > max(color.r, color.b) + 15,
      )
    }
  }
}

fn typed_word(page: Replica, text: Str) -> Sown {
  words = page.field.village.words + page.field.plan()
  words.first_where(sown => sown.word.is_typed and sown.word.text == text)
    else panic("it was typed")
}

fn is_seen_lit(page: Replica, text: Str) -> Bool {
  sown = typed_word(page, text)
  shows(page, lettered(text).scaled(F64(sown.way().sign), 1.0).moved_to(word_corner(sown)), straw)
}

test "nine geese are seen to chase the parson, and CHASE is lit three times"
    with test_tabs, Seeds = KnownSeed {} {
  set_time_limit(5m)
  var page = Replica.open(1358, 790)
  expect page.dictate("nine geese chase the parson")
    == "The ox has your sentence. Up will come 9 geese and 1 parson. Watch for a chase."
  since = page.field.village.now
  page.tab.click("Hurry")

  for playing in 0..3 {
    page.run_until_playing("PARSON")
    expect is_seen_lit(page, "CHASE") and not is_seen_lit(page, "THE")
    expect page.caption_of("GEESE") == ["A goose, living forward", "chasing the parson"]
    expect page.caption_of("PARSON") == ["A parson, living forward", "chased by the geese"]
    if playing == 0 {
      players = page.typed_brood("GEESE") + page.typed_brood("PARSON")
      expect page.field.village.now - since < 20 * 60 and players.size == 10
      expect players.all(one => one.pose().act == :running and Cell.at(one.pose().place).row == 8)
      expect shows(page, in_place(players[9], players[9].pose()), chalk)
    }

    while page.is_playing("PARSON") { page.next_frame() }
    expect not is_seen_lit(page, "CHASE")
    if playing < 2 { expect page.caption_of("PARSON")[1] == "taking its place" }
  }

  page.next_frame()
  expect page.caption_of("GEESE")[1] is "cropping the grass" | "strolling"
  expect page.caption_of("PARSON")[1] is "praying while a candle burns down" | "strolling"
}

test "a backward hen is seen to bear twelve cows tail first" with test_tabs, Seeds = KnownSeed {} {
  set_time_limit(5m)
  var page = Replica.open(1358, 790)
  page.tab.click("Hurry")
  while page.field.ox.plough.row < 9 { page.next_frame() }
  expect page.dictate("a hen is carrying twelve cows")
    == "The ox has your sentence. Up will come 1 hen and 12 cows. Watch for a ride."

  page.run_until_playing("HEN")
  start = page.typed_brood("HEN")[0].pose().place
  for _ in 0..2 { page.next_frame() }
  (hen, cows) = (page.typed_brood("HEN")[0].pose(), page.typed_brood("COWS"))
  expect is_seen_lit(page, "CARRYING") and hen.facing == :right and hen.place.x < start.x
  expect page.caption_of("HEN") == ["A hen, living backward", "carrying the cows, in reverse"]

  // The cow at the top of the heap is drawn there, and can be tapped there.
  (top, pose) = (cows[11], cows[11].pose())
  drawing = in_place(top, Pose { ..pose, height: 0.0 }).moved_to(Point(0.0, -pose.height))
  expect pose.height > 60.0 and shows(page, drawing, copper)
  page.tap(middle_of(pose))
  expect page.tab.is_visible("carried by the hen, in reverse")
}

test "a stone on the pencilled PARSON has him run backward toward the geese"
    with test_tabs, Seeds = KnownSeed {} {
  set_time_limit(5m)
  var page = Replica.open(1358, 790)
  _ = page.dictate("nine geese chase the parson")
  middle = typed_word(page, "PARSON").middle().moved(0.0, 8.0)
  page.tap(middle)
  _ = page.field.drop_stone(Cell.at(middle))
  expect ["GEESE", "CHASE", "PARSON"].map(text => typed_word(page, text).start.row) == [8, 8, 9]

  page.tab.click("Hurry")
  page.run_until_playing("PARSON")
  before = ["GEESE", "PARSON"].map(text => page.typed_brood(text)[0].pose().place)
  page.next_frame()
  after = ["GEESE", "PARSON"].map(text => page.typed_brood(text)[0].pose().place)
  expect before[0].x < after[0].x < after[1].x < before[1].x
  expect after.all(place => place.y == ground(8))
  expect page.caption_of("GEESE") == ["A goose, living forward", "chasing the parson"]
  expect page.caption_of("PARSON")
    == ["A parson, living backward", "chased by the geese, in reverse"]
}
