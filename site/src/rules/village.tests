import ../helpers/fields { born_of, doings, field_of }
import ./errand { Errand, Route }
import ./sighting

const narrow_sheet = Sheet { columns: 40, rows: 24 }
const pasture = Pasture { first_row: 2, last_row: 3, first_column: 2, last_column: 37 }

// The village this many ticks into its first playing. `twin` is ploughed in the second furrow.
fn in_play(sentence: Str, twin: Str, ticks: Int) -> Village {
  var field = field_of("{sentence}. nothing nothing {twin}", columns: 40)
  while not is_playing(field.village) { field.tick() }
  for _ in 0..ticks { field.tick() }
  field.village
}

fn is_playing(village: Village) -> Bool { village.words.any(sown => village.is_lit(sown)) }

fn run(edit village: Village, ticks: Int, kept_row: Int = 0) {
  for _ in 0..ticks {
    village.tick(kept_row, pasture, _ => Point(0.0, 0.0))
    village.hold_meetings(narrow_sheet)
  }
}

// Has the backward creature come by, just ahead of the first of a word's players.
fn bring_twin(edit village: Village, text: Str) {
  here = born_of(village.creatures, text)[0].pose().place.moved(30.0, 0.0)
  for edit twin in village.creatures {
    if twin.way() == :backward {
      twin.begin(Errand(:backward, Route { here, site: here, onward: here }, none, 1.0))
    }
  }
}

test "a goose stops for its twin, and eight chase on" {
  var village = in_play("nine geese chase the parson", "goose", 110)
  bring_twin(edit village, "GEESE")
  run(edit village, 1)
  [pair] = copy village.meetings else panic("one pair should have met")

  for _ in 0..170 {
    expect is_playing(village) and born_of(village.creatures, "GEESE").size == 8
    expect doings(village.creatures, "GEESE") == ["chasing the parson"]
    run(edit village, 1)
  }

  run(edit village, 90)
  expect village.lain == [pair]
}

test "the hen stops for her twin in the middle of a ride, and the cow comes down there" {
  var village = in_play("a hen carries a cow", "pullet", 240)
  bring_twin(edit village, "HEN")
  run(edit village, 1)
  var last = born_of(village.creatures, "COW.")[0].pose()
  expect village.meetings.size == 1 and last.height > 0.0

  while last.height > 0.0 {
    run(edit village, 1)
    next = born_of(village.creatures, "COW.")[0].pose()
    expect not is_playing(village)
      and next.place == last.place
      and 0.0 < last.height - next.height < 1.0
    if next.height > 0.0 { expect doings(village.creatures, "COW.") == ["coming down"] }
    last = next
  }

  run(edit village, 300)
  expect doings(village.creatures, "COW.")[0] is "cropping the grass" | "strolling"
  expect born_of(village.creatures, "COW.")[0].pose().place != last.place
  expect village.lain_count == 1 and not is_playing(village)
}

test "a rider stops for its twin too, and is pointed at where it has come down" {
  var village = in_play("a hen carries twelve cows", "bull", 240)
  bring_twin(edit village, "COWS.")
  run(edit village, 1)
  cow = village.meetings[0].one
  expect cow.pose().height > 0.0 and is_playing(village)
  expect sighting.find_creature(village, narrow_sheet, cow.id)?.heart
    == cow.pose().feet().moved(0.0, -12.0)

  run(edit village, 30)
  heart = village.meetings[0].place().moved(-17.0, -12.0)
  expect sighting.find_creature(village, narrow_sheet, cow.id)?.heart == heart
  expect sighting.creature_at(village, narrow_sheet, heart)?.id == cow.id
}

test "when the bearer's row sinks, the riders from the next row come down" {
  var field = field_of("a hen carries nothing nothing nothing twelve cows", columns: 40)
  while not field.village.creatures.any(creature => creature.pose().height > 60.0) { field.tick() }
  var village = copy field.village
  run(edit village, 1, kept_row: 1)
  expect not is_playing(village) and doings(village.creatures, "COWS").has("coming down")

  run(edit village, 101, kept_row: 1)
  expect village.creatures.size == 12
  expect village.creatures.all(cow => cow.course is :errand(_) and cow.pose().height == 0.0)
}
