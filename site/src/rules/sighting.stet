// Picking one creature out of the crowd.
import ./creature { Creature, rising_ticks }
import ./easing { ramp }
import ./errand { work_frames }
import ./meeting { Meeting }
import ./pose { Pose }
import ./sheet { Point, Sheet, column_width, soil_depth }
import ./twins_shown { are_standing, lain_middle, share_lain, stances }
import ./village { Village }

const pointing_reach = 15.0

// `heart` is the middle of the creature, where it's drawn. Pointing, the ring and the detail all go
// by it.
pub data Sighting { creature: Creature, heart: Point, has_met_twin: Bool = false }

pub fn Sighting.new(creature: Creature) -> Sighting {
  Sighting { creature, heart: heart_of(creature) }
}

// One who's rising or sinking is part of the way from the letters of its word.
pub fn heart_of(creature: Creature) -> Point {
  heart = heart_in_pose(creature.pose())
  if creature.is_up() { return heart }

  creature.origin.letters_middle().toward(heart, ramp(F64(creature.risen), 0.0, F64(rising_ticks)))
}

fn heart_in_pose(pose: Pose) -> Point { pose.feet().moved(0.0, -12.0) }

// Twins who are lying down are part of the way to the letters of their word.
fn sight_twins(pair: Meeting, sheet: Sheet, now: Int) -> List<Sighting> {
  stances(pair, now).map(((twin, pose)) => Sighting {
    creature: twin,
    heart: heart_in_pose(pose)
      .toward(lain_middle(pair, sheet), ramp(share_lain(pair, now), 0.0, 1.0)),
    has_met_twin: true,
  })
}

// The hearts of the twins who have yet to start lying down.
pub fn standing_hearts(village: Village) -> List<Point> {
  standing = village.meetings.filter(pair => are_standing(pair, village.now))
  standing.flat_map(pair => stances(pair, village.now).map(((_, pose)) => heart_in_pose(pose)))
}

pub fn find_creature(village: Village, sheet: Sheet, id: Int) -> Sighting? {
  if village.creatures.first_where(other => other.id == id) is some(creature) {
    return Sighting(creature)
  }

  pair = try village.meetings.first_where(twins => twins.has(id))
  sight_twins(pair, sheet, village.now).first_where(seen => seen.creature.id == id)
}

// The creature that's at this point, or else one that rose from the word that's there.
pub fn creature_at(village: Village, sheet: Sheet, point: Point) -> Creature? {
  crowd = village.creatures.map(creature => Sighting(creature))
    + village.meetings.flat_map(pair => sight_twins(pair, sheet, village.now))
  nearest = try crowd.min_by(seen => seen.heart.distance(point))
  if nearest.heart.distance(point) <= pointing_reach { return nearest.creature }

  crowd.first_where(seen => {
    middle = seen.creature.origin.middle()
    (point.x - middle.x).abs() <= F64(seen.creature.origin.word.width) * column_width / 2.0
      and 0.0 <= point.y - middle.y <= soil_depth
  })?.creature
}

// The ids of those who have been shown and are still about, with the latest last.
pub type Tour { shown: List<Int> = [] }

pub fn Tour.new() -> Tour { Tour {} }

// Someone who's this many frames from work is best to watch. There's time to see the plot before it
// changes, and all of the work still fits in the detail's stay.
const ideal_wait = 130

// Everyone is shown before anyone is shown again. Of those left, it picks someone who's about to
// start work, and if possible is of another kind than the last one, and lives the other way.
pub fn Tour.next(edit self, village: Village, last: Creature?) -> Creature? {
  chosen = try village.creatures.min_by(creature => {
    shown_at = @shown.find(creature.id) else -1
    is_alike =
      last is some(seen) and (seen.way() == creature.way() or seen.kind() == creature.kind())
    (creature.id == last?.id, shown_at, is_alike, (frames_until_work(creature) - ideal_wait).abs())
  })

  @shown.retain(id => id != chosen.id and village.creatures.any(creature => creature.id == id))
  @shown.push(chosen.id)
  chosen
}

fn frames_until_work(creature: Creature) -> Int {
  never_works = 100_000
  :errand(errand) = creature.course else return never_works
  if errand.film.plot is none { return never_works }

  match creature.way() {
    :forward => errand.film.coming - errand.frame
    :backward => errand.frame - errand.film.coming - work_frames
  }
}
