// The detail: what it enlarges, and its tour.
import test_tabs { wait }
import ./art/sketch { Sketch }
import ./helpers/fields { heart_in }
import ./helpers/pixels { is_mostly }
import ./helpers/replica { KnownSeed, Replica }
import ./paint/drawings { half_risen }
import ./parish { Seeds }

with test_tabs

test "the detail follows a shroud that sinks into a word far above it" with Seeds = KnownSeed {} {
  set_time_limit(5m)
  var page = Replica.open(390, 800)
  _ = page.dictate("Zoya")
  page.tab.click("Hurry")
  page.run_until_up("ZOYA")
  while page.typed_brood("ZOYA")[0].is_up() { page.next_frame() }
  page.tab.click("Hurry")
  while page.typed_brood("ZOYA")[0].risen > 35 { page.next_frame() }
  page.tab.click("Pause")

  shroud = page.typed_brood("ZOYA")[0]
  heart = heart_in(page.field, shroud) else panic("it can be traced")
  page.tap(heart)
  wait(250ms)
  expect heart.distance(shroud.pose().feet()) > 150.0
  in_view = half_risen(shroud).strokes
    .filter(stroke => stroke.points.all(point => point.distance(heart) < 30.0))

  // Only the detail's subject is drawn this bright.
  expect is_mostly(
    Sketch { strokes: in_view },
    point => page.detail_color_at(point, heart),
    color => color.r > 150,
  )
}
