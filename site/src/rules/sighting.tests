import ./captions
import ./field { Field }
import ./sheet { Cell }

const narrowest = Sheet { columns: 30, rows: 12 }

// The sheep are in the second furrow, on columns 19 to 24.
fn young_village(ticks: Int) -> Village {
  var field = Field(narrowest, 1)
  for _ in 0..ticks { field.tick() }
  field.village
}

test "pointing at a creature finds it, and pointing at bare ground finds nobody" {
  village = young_village(1200)
  for creature in village.creatures {
    found = creature_at(village, narrowest, Sighting(creature).heart) else panic("someone is there")
    expect Sighting(found).heart == Sighting(creature).heart
    expect find_creature(village, narrowest, creature.id)?.creature == creature
  }

  expect creature_at(village, narrowest, Cell { row: 11, column: 5 }.middle()) is none
}

test "pointing at a mirrored word finds one of its brood, and the caption says where it's from" {
  village = young_village(480)
  sheep = creature_at(village, narrowest, Cell { row: 1, column: 19 }.middle().moved(0.0, 10.0))
    else panic("the word has sprouted")
  sighting = Sighting(sheep)
  expect captions.name(sheep) == "A sheep, living backward"
  expect captions.origin(sheep) == "From “sheep” in furrow 2, ploughed right to left."
  expect captions.doing(sighting) == "half word and half drawing"
}

test "the next to be watched lives the other way" {
  village = young_village(1200)
  var tour = Tour()
  first = tour.next(village, none) else panic("the village has creatures")
  expect tour.next(village, first)?.way() == first.way().opposite()
}

test "a tour of a still village shows everyone once, and then goes round again" (moment: u8) {
  village = young_village(400 + 8 * Int(moment))
  ids = village.creatures.map(creature => creature.id)
  var tour = Tour(), last: Creature? = none
  for _ in 0..2 {
    var shown = List<Int>()
    for _ in ids {
      last = tour.next(village, last)
      shown.push(last?.id else panic("the village has creatures"))
    }

    expect shown.sorted() == ids
  }
}

test "a caption says what a worker does, in the direction that it does it" {
  var field = Field(Sheet { columns: 30, rows: 24 }, 1), said = Set<Text>()
  field.dictate("{"and ".repeat(6)}crow a sheep {"nothing ".repeat(20)}")
  for _ in 0..640 { field.tick() }
  for creature in field.village.creatures { said.add(captions.doing(Sighting(creature))) }

  expect said.has("pulling seeds from the ground") and said.has("giving the grass back")
  expect not said.has("putting seeds into the ground") and not said.has("cropping the grass")
}
