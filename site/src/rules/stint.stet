// What a player does in place of an errand. A stint is a film too, and a backward player is given
// its frames from the last to the first.
import ./pose { Pose, Side, cycle }
import ./sheet { Cell, Point, ground }
import ./staging { Part }
import ./way { Way }

const alighting_frames = cycle / 2

// A part, and the walk that joins it to the spot where its player stood. That walk is before the
// part in a forward player's film, and after it in a backward player's, so both live it first.
pub data Playing { spot: Pose, coming: u16, part: Part, going: u16 }

// A player alights if its scene ends while it's aloft, or off the ground line.
pub type Script = wait(Pose) | play(Playing) | alight(from: Pose, to: Pose)

pub fn Script.length(self) -> Int {
  match self {
    :wait(_) => cycle
    :play(playing) => Int(playing.coming) + playing.part.staging.length() + playing.going
    :alight(_, _) => alighting_frames
  }
}

fn Script.pose(self, frame: Int) -> Pose {
  claim every here: Pose {
    if (frame == 0 and @starts_from(here, :forward))
        or (frame == @length() and @starts_from(here, :backward)) {
      is_at(result, here)
    }
  }

  // A part's frames are in the film in order, so whoever plays it backward has them in reverse.
  claim if self is :play(playing) and playing.coming <= frame <= @length() - playing.going {
    identical(result, playing.part.pose(frame - playing.coming))
  }

  match self {
    :wait(pose) => Pose { ..pose, beat: frame % cycle }
    :play(playing) => playing.pose(frame)
    :alight(from, to) => walk(from, to, frame, alighting_frames)
  }
}

fn Playing.pose(self, frame: Int) -> Pose {
  if frame < @coming { return walk(@spot, @part.pose(0), frame, @coming) }

  (played, length) = (frame - @coming, @part.staging.length())
  if played <= length { return @part.pose(played) }
  walk(@part.pose(length), @spot, played - length, @going)
}

// The two ends are given outright, so that rounding can't move them.
fn walk(from: Pose, to: Pose, frame: Int, frames: Int) -> Pose {
  if frame == 0 { return from }
  if frame == frames { return to }

  (share, across) = (F64(frame) / F64(frames), to.place.x - from.place.x)
  Pose {
    place: from.place.toward(to.place, share),
    facing: if across.abs() < 1.0 { from.facing } else { Side.of(across) },
    act: if from.place.distance(to.place) < 1.0 { :standing } else { :walking },
    beat: 2 * frame % cycle,
    height: from.height + (to.height - from.height) * share,
  }
}

// `scene` is the serial number of the noun that opens the player's scene.
pub data Stint { scene: Int, script: Script, frame: Int } where 0 <= frame <= script.length()

pub fn Stint.new(scene: Int, script: Script, way: Way) -> Stint {
  Stint { scene, script, frame: if way == :forward { 0 } else { script.length() } }
}

// Whether the first frame for someone who lives this way has them just where they are.
pub spec fn Script.starts_from(self, here: Pose, way: Way) -> Bool {
  match self {
    :wait(pose) => is_at(pose, here)
    :play(playing) => is_at(playing.spot, here)
      and (if way == :forward { playing.coming } else { playing.going }) > 0
    :alight(from, to) => is_at(if way == :forward { from } else { to }, here)
  }
}

spec fn is_at(one: Pose, other: Pose) -> Bool {
  identical(one.place, other.place) and identical(one.height, other.height)
}

pub fn Script.waiting_at(here: Pose) -> Script { :wait(Pose { ..here, act: :standing }) }

// The player takes `walking` frames to get from here to whichever end of its part it starts at.
pub fn Script.playing(part: Part, way: Way, here: Pose, walking: u16) -> Script {
  (coming, going) = if way == :forward { (walking, u16(0)) } else { (u16(0), walking) }
  :play(Playing { spot: here, coming, part, going })
}

pub fn Script.alighting(way: Way, here: Pose) -> Script {
  below = Pose { place: ground_below(here), facing: here.facing, act: :standing }
  if way == :forward { :alight(here, below) } else { :alight(below, here) }
}

fn ground_below(pose: Pose) -> Point { Point(pose.place.x, ground(Cell.at(pose.place).row)) }

// An errand can only start from a ground line.
pub fn is_grounded(pose: Pose) -> Bool { pose.height == 0.0 and pose.place == ground_below(pose) }

pub fn Stint.pose(self) -> Pose { @script.pose(@frame) }

pub fn Stint.is_over(self, way: Way) -> Bool { not (0 <= @frame + way.sign <= @script.length()) }

// The stint a frame later, for someone who lives this way.
pub fn Stint.played(self, way: Way) -> Stint {
  if @is_over(way) { self } else { Stint { ..self, frame: @frame + way.sign } }
}

// The part that's being played at this frame, if any.
pub fn Stint.part_in_play(self) -> Part? {
  :play(playing) = @script else return none
  if playing.coming <= @frame <= @script.length() - playing.going { playing.part } else { none }
}
