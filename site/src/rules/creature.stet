// Something that has risen from a word.
import ./errand { Errand, Pose, Side, cycle, is_wound_for }
import ./ox { Sown }
import ./sheet { Point }
import ./vocabulary { Kind }
import ./way { Way }

// How many ticks it takes to rise from a word, or to sink back into it.
pub const rising_ticks = 100

// How many ticks it takes to grow old, or young.
pub const lifetime = 5400

const shroud_speed = 2.2

pub type Course = errand(Errand) | following(Pose)

// A creature has no direction of its own. It has only its word, whose furrow has one.
pub type Creature {
  pub readonly id: Int,
  pub readonly origin: Sown,
  pub readonly course: Course,
  pub readonly age: Int,
  // This is negative while the creature waits its turn to rise.
  pub readonly risen: Int,
}
  claim suits(@course, @origin)

// A noun's creatures run errands, an unknown word's follows the ox, and no other word has any.
pub spec fn suits(course: Course, origin: Sown) -> Bool {
  match origin.word.sense {
    :noun(_, _) => course is :errand(_)
    :unknown => course is :following(_)
    :quiet => false
  }
}

// Those from mirrored furrows are born old.
pub fn Creature.new(id: Int, origin: Sown, course: Course, delay: u16 = 0) -> Creature {
  proved require suits(course, origin)
  proved require if course is :errand(errand) { is_wound_for(errand, origin.way()) }

  age = if origin.way() == :forward { 0 } else { lifetime }
  Creature { id, origin, course, age, risen: -Int(delay) }
}

pub fn Creature.way(self) -> Way { @origin.way() }

// A shroud has no kind.
pub fn Creature.kind(self) -> Kind? {
  if @origin.word.sense is :noun(kind, _) { kind } else { none }
}

pub fn Creature.pose(self) -> Pose {
  match @course {
    :errand(errand) => errand.pose()
    :following(pose) => pose
  }
}

pub fn Creature.is_up(self) -> Bool { @risen >= rising_ticks }

pub fn Creature.rise(edit self) { @risen += 1 }

pub fn Creature.sink(edit self) { @risen -= 1 }

pub fn Creature.begin(edit self, errand: Errand) {
  proved require @kind() is not none and is_wound_for(errand, @way())

  @course = :errand(errand)
}

// Whether a creature has lived for exactly one tick, in the direction of its furrow. If its errand
// was over, it's one frame into the next.
pub spec fn has_lived_once(before: Creature, after: Creature) -> Bool {
  step = if before.origin.start.row.floor_mod(2) == 0 { 1 } else { -1 }
  after.age == (before.age + step).clamp(0, lifetime) and match (before.course, after.course) {
    (:errand(last), :errand(next)) => if 0 <= last.frame + step <= last.film.length() {
      identical(next.film, last.film) and next.frame == last.frame + step
    } else {
      next.frame == if step == 1 { 1 } else { next.film.length() - 1 }
    }
    (:following(last), :following(next)) => next.beat == (last.beat + step).floor_mod(cycle)
    else => false
  }
}

// Lives for one tick. A shroud makes for `station`, which is its place in the ox's procession.
pub fn Creature.live(edit self, station: Point) {
  spec is_mirrored = (old @origin.start.row).floor_mod(2) == 1

  // The furrow decides which way the film runs, and whether the creature ages or grows young.
  claim identical(@origin, old @origin)
  claim if old @course is :errand(errand) {
    identical(@course, :errand(errand.played(if is_mirrored { :backward } else { :forward })))
  }

  claim @age == (old @age + (if is_mirrored { -1 } else { 1 })).clamp(0, lifetime)

  way = @way()
  @age = (@age + way.sign).clamp(0, lifetime)
  @course = match @course {
    :errand(errand) => :errand(errand.played(way))
    :following(pose) => :following(follow(pose, station, way))
  }
}

fn follow(pose: Pose, station: Point, way: Way) -> Pose {
  gap = pose.place.distance(station)
  place = pose.place.toward(station, min(0.06, shroud_speed / max(gap, 1.0)))
  across = (place.x - pose.place.x) * F64(way.sign)
  Pose {
    place,
    facing: if across == 0.0 { pose.facing } else { Side.of(across) },
    act: :walking,
    beat: (pose.beat + way.sign).floor_mod(cycle),
  }
}
