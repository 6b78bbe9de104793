// Something that has risen from a word.
import ./errand { Errand, is_wound_for }
import ./ox { Sown }
import ./pose { Pose, Side, cycle }
import ./sheet { Point }
import ./staging { Part }
import ./stint { Script, Stint }
import ./vocabulary { Kind }
import ./way { Way }

// How many ticks it takes to rise from a word, or to sink back into it.
pub const rising_ticks = 100

// How many ticks it takes to grow old, or young.
pub const lifetime = 5400

const shroud_speed = 2.2

pub type Course = errand(Errand) | acting(Stint) | following(Pose)

// A creature has no direction of its own. It has only its word, whose furrow has one.
pub type Creature {
  pub readonly id: Int,
  pub readonly origin: Sown,
  pub readonly course: Course,
  pub readonly age: Int,
  // This is negative while the creature waits its turn to rise.
  pub readonly risen: Int,
}
  claim suits(@course, @origin)

// A noun's creatures run errands or act, an unknown word's follows the ox, and no other word has
// any.
pub spec fn suits(course: Course, origin: Sown) -> Bool {
  match origin.word.sense {
    :noun(_, _) =>
      course is :errand(_) or (course is :acting(stint) and is_cast_for(stint.script, origin))
    :unknown => course is :following(_)
    :quiet => false
  }
}

// Only a noun of a scene has players, and any part that they're given is that very word's.
pub spec fn is_cast_for(script: Script, origin: Sown) -> Bool {
  (origin.word.role is :opens | :closes)
    and if script is :play(playing) { playing.part.troupe().noun == origin.serial } else { true }
}

// Those from mirrored furrows are born old.
pub fn Creature.new(id: Int, origin: Sown, course: Course, delay: u16 = 0) -> Creature {
  proved require suits(course, origin)
  proved require if course is :errand(errand) { is_wound_for(errand, origin.way()) }

  age = if origin.way() == :forward { 0 } else { lifetime }
  Creature { id, origin, course, age, risen: -Int(delay) }
}

pub fn Creature.way(self) -> Way { @origin.way() }

// A shroud has no kind.
pub fn Creature.kind(self) -> Kind? {
  if @origin.word.sense is :noun(kind, _) { kind } else { none }
}

pub fn Creature.pose(self) -> Pose {
  match @course {
    :errand(errand) => errand.pose()
    :acting(stint) => stint.pose()
    :following(pose) => pose
  }
}

pub fn Creature.part_in_play(self) -> Part? {
  if @is_up() and @course is :acting(stint) { stint.part_in_play() } else { none }
}

pub fn Creature.is_up(self) -> Bool { @risen >= rising_ticks }

pub fn Creature.rise(edit self) { @risen += 1 }

pub fn Creature.sink(edit self) { @risen -= 1 }

pub fn Creature.begin(edit self, errand: Errand) {
  proved require @kind() is not none and is_wound_for(errand, @way())

  @course = :errand(errand)
}

pub fn Creature.act(edit self, script: Script) {
  proved require is_cast_for(script, @origin) and script.starts_from(@pose(), @way())

  :acting(last) = @course else panic("only a player is given a script")
  @course = :acting(Stint(last.scene, script, @way()))
}

// Whether a creature has lived for exactly one tick, in the direction of its furrow. If its errand
// was over, it's one frame into the next. A player only ever takes up a script or an errand that
// starts where it stands, and nobody comes to a scene from an errand or from another scene.
pub spec fn has_lived_once(before: Creature, after: Creature) -> Bool {
  step = if before.origin.start.row.floor_mod(2) == 0 { 1 } else { -1 }
  after.age == (before.age + step).clamp(0, lifetime) and match (before.course, after.course) {
    (:errand(last), :errand(next)) => if 0 <= last.frame + step <= last.film.length() {
      identical(next.film, last.film) and next.frame == last.frame + step
    } else {
      next.frame == if step == 1 { 1 } else { next.film.length() - 1 }
    }
    (:acting(last), :acting(next)) => next.scene == last.scene
      and ((identical(next.script, last.script) and next.frame == last.frame + step)
        or (next.script.starts_from(last.pose(), before.origin.way())
          and next.frame == if step == 1 { 1 } else { next.script.length() - 1 }))
    (:acting(last), :errand(next)) => last.pose().height == 0.0
      and identical(last.pose().place, if step == 1 { next.film.start } else { next.film.end })
      and next.frame == if step == 1 { 1 } else { next.film.length() - 1 }
    (:following(last), :following(next)) => next.beat == (last.beat + step).floor_mod(cycle)
    else => false
  }
}

// Lives for one tick. A shroud makes for `station`, which is its place in the ox's procession.
pub fn Creature.live(edit self, station: Point) {
  spec is_mirrored = (old @origin.start.row).floor_mod(2) == 1

  // The furrow decides which way the film runs, and whether the creature ages or grows young.
  claim identical(@origin, old @origin)
  claim if old @course is :errand(errand) {
    identical(@course, :errand(errand.played(if is_mirrored { :backward } else { :forward })))
  }

  claim if old @course is :acting(stint) {
    identical(@course, :acting(stint.played(if is_mirrored { :backward } else { :forward })))
  }

  claim if old @course is :following(pose) {
    @course is :following(next) and identical(next.place, step_toward(pose.place, station))
  }

  claim @age == (old @age + (if is_mirrored { -1 } else { 1 })).clamp(0, lifetime)

  way = @way()
  @age = (@age + way.sign).clamp(0, lifetime)
  @course = match @course {
    :errand(errand) => :errand(errand.played(way))
    :acting(stint) => :acting(stint.played(way))
    :following(pose) => :following(follow(pose, station, way))
  }
}

fn follow(pose: Pose, station: Point, way: Way) -> Pose {
  place = step_toward(pose.place, station)
  across = (place.x - pose.place.x) * F64(way.sign)
  Pose {
    place,
    facing: if across == 0.0 { pose.facing } else { Side.of(across) },
    act: :walking,
    beat: (pose.beat + way.sign).floor_mod(cycle),
  }
}

// Where a shroud is a tick later.
pub fn step_toward(place: Point, station: Point) -> Point {
  // It always gains on its station, and never overshoots.
  claim if are_on_one_sheet(place, station) { closes_in(place.x, result.x, station.x) }
  claim if are_on_one_sheet(place, station) { closes_in(place.y, result.y, station.y) }

  gap = place.distance(station)
  share = min(0.06, shroud_speed / max(gap, 1.0))
  prove if are_on_one_sheet(place, station) { 0.0 <= gap <= 2050.0 }
  prove if are_on_one_sheet(place, station) { 0.00105 <= share <= 0.06 }
  place.toward(station, share)
}

// The largest sheet is 1,400 units by 912. Rounding is only followed for two million furrows.
spec fn are_on_one_sheet(one: Point, other: Point) -> Bool {
  one.x.abs() <= 1e8
    and one.y.abs() <= 1e8
    and other.x.abs() <= 1e8
    and other.y.abs() <= 1e8
    and (one.x - other.x).abs() <= 1500.0
    and (one.y - other.y).abs() <= 1300.0
}

// The small amounts allow for rounding.
spec fn closes_in(from: F64, to: F64, goal: F64) -> Bool {
  (goal - to).abs() <= 0.999 * (goal - from).abs() + 1e-6
    and (to - from).abs() <= 0.1 * (goal - from).abs() + 1e-6
}
