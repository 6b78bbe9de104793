// Picking one creature out of the crowd.
import ./creature { Creature }
import ./errand { work_frames }
import ./meeting { Meeting }
import ./sheet { Point, column_width }
import ./village { Village }

const pointing_reach = 15.0

// A twin keeps the pose that it was stopped in, and has since come down by `descent` if it was
// aloft.
pub data Sighting { creature: Creature, has_met_twin: Bool, descent: F64 = 0.0 }

pub fn Sighting.heart(self) -> Point { heart_of(@creature).moved(0.0, @descent) }

fn twin_sighting(twin: Creature, pair: Meeting, now: Int) -> Sighting {
  Sighting { creature: twin, has_met_twin: true, descent: twin.pose().height * pair.settled(now) }
}

fn everyone(village: Village) -> List<Sighting> {
  village.creatures.map(creature => Sighting { creature, has_met_twin: false })
    + village.meetings.flat_map(
      pair => [pair.one, pair.other].map(twin => twin_sighting(twin, pair, village.now))
    )
}

pub fn find_creature(village: Village, id: Int) -> Sighting? {
  if village.creatures.first_where(other => other.id == id) is some(creature) {
    return Sighting { creature, has_met_twin: false }
  }

  pair = try village.meetings.first_where(twins => twins.has(id))
  twin_sighting(if pair.one.id == id { pair.one } else { pair.other }, pair, village.now)
}

pub fn heart_of(creature: Creature) -> Point { creature.pose().feet().moved(0.0, -12.0) }

// The creature that's at this point, or else one that rose from the word that's there.
pub fn creature_at(village: Village, point: Point) -> Creature? {
  crowd = everyone(village)
  nearest = try crowd.min_by(seen => seen.heart().distance(point))
  if nearest.heart().distance(point) <= pointing_reach { return nearest.creature }

  crowd.first_where(seen => {
    middle = seen.creature.origin.middle()
    (point.x - middle.x).abs() <= F64(seen.creature.origin.word.width) * column_width / 2.0
      and 0.0 <= point.y - middle.y <= 14.0
  })?.creature
}

// The ids of those who have been shown and are still about, with the latest last.
pub type Tour { shown: List<Int> = [] }

pub fn Tour.new() -> Tour { Tour {} }

// Everyone is shown before anyone is shown again. Of those left, it picks someone who's about to
// start work, and if possible is of another kind than the last one, and lives the other way.
pub fn Tour.next(edit self, village: Village, last: Creature?) -> Creature? {
  chosen = try village.creatures.min_by(creature => {
    shown_at = @shown.find(creature.id) else -1
    is_alike =
      last is some(seen) and (seen.way() == creature.way() or seen.kind() == creature.kind())
    (creature.id == last?.id, shown_at, is_alike, (frames_until_work(creature) - 130).abs())
  })

  @shown.retain(id => id != chosen.id and village.creatures.any(creature => creature.id == id))
  @shown.push(chosen.id)
  chosen
}

fn frames_until_work(creature: Creature) -> Int {
  never_works = 100_000
  :errand(errand) = creature.course else return never_works
  if errand.film.plot is none { return never_works }

  match creature.way() {
    :forward => errand.film.coming - errand.frame
    :backward => errand.frame - errand.film.coming - work_frames
  }
}
