// Pointing at twins on a phone, among a crowd of hens who live both ways.
import test_tabs { wait }
import ./helpers/places { middle_of, standing_middle }
import ./helpers/replica { KnownSeed, Replica }
import ./helpers/tabs { field_canvas, name_and_doing, news, steer_from_corner }
import ./paint/folk { is_singled_out }
import ./parish { Seeds }
import ./rules/creature { Creature }
import ./rules/meeting { Meeting }
import ./rules/sighting { standing_hearts }

with test_tabs, Seeds = KnownSeed {}

// Pauses once some twins who pass a test have stepped apart.
fn paused_at_twins(will_do: fn(Replica, Meeting) -> Bool) -> (Replica, Meeting) {
  var page = Replica.open(390, 800)
  for is_mirrored in [false, true] { _ = page.dictate("twelve hens", is_mirrored: is_mirrored) }
  page.tab.click("Hurry")
  loop {
    page.next_frame()
    village = page.field.village
    standing = village.meetings.filter(pair => 25 <= village.now - pair.met_at <= 150)
    pair = standing.first_where(twins => will_do(page, twins)) else continue
    page.tab.click("Pause")
    return (page, pair)
  }
}

fn expect_traced(page: Replica, twin: Creature, pair: Meeting) {
  wait(250ms)
  expect name_and_doing(page.tab)[0].ends_with("living {twin.way().name}")
  expect name_and_doing(page.tab)[1] == "regarding its twin, and lying down"
  expect is_singled_out(page, twin, pair)
}

test "a tap on either of two twins who met one above the other traces it, and drops no stone" {
  set_time_limit(5m)
  (page, pair) = paused_at_twins(
    (_, twins) => (twins.one.pose().place.x - twins.other.pose().place.x).abs() < 4.0
  )
  said = news(page.tab)
  for twin in [pair.one, pair.other] {
    page.tap(standing_middle(twin, pair))
    expect news(page.tab) == said
    expect_traced(page, twin, pair)
  }
}

// Someone who's within a letter's width of the first twin, and has nobody else in the same pixel.
fn passer_by(page: Replica, pair: Meeting) -> Creature? {
  crowd = page.field.village.creatures
  crowd.first_where(creature => {
    creature.is_up()
      and 3.0 < middle_of(creature.pose()).distance(standing_middle(pair.one, pair)) < 10.0
      and crowd.count(other => middle_of(other.pose()).distance(middle_of(creature.pose())) < 3.0)
        == 1
  })
}

test "a twin and a passer-by are told apart, and the mouse, a finger and the keys all find the twin" {
  set_time_limit(5m)
  (page, pair) = paused_at_twins((replica, twins) => passer_by(replica, twins) is not none)
  passer = passer_by(page, pair) else panic("someone is passing")
  middle = standing_middle(pair.one, pair)
  (pixel, depth) = (page.pixel(middle), middle.y - page.field.scroll())
  for means in ["mouse", "finger", "keys"] {
    page.tap(middle_of(passer.pose()))
    expect name_and_doing(page.tab)[0]
      .ends_with("{passer.kind()?.one else "shroud"}, living {passer.way().name}")
    expect name_and_doing(page.tab)[1] != "regarding its twin, and lying down"
    match means {
      "mouse" => page.tab.point_at(field_canvas, pixel.x, pixel.y)
      "finger" => page.tap(middle)
      else => {
        column = (middle.x / 10.0).floor()
        half_row = ((depth - 12.0) / 19.0).round()
        steer_from_corner(page.tab, column.to_int_clamped(), half_row.to_int_clamped())

        // Any twins to its left at the same stop come first.
        for other in standing_hearts(page.field.village) {
          if 10.0 * column <= other.x < middle.x - 0.001 and (other.y - middle.y).abs() < 9.5 {
            page.tab.press("right")
          }
        }
      }
    }

    expect_traced(page, pair.one, pair)
  }
}
