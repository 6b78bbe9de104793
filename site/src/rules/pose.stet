// Where a creature is at one moment, and how it holds itself. Errands, scenes, shrouds and twins
// all make poses, and the art draws them.
import ./sheet { Point }

// Every gait repeats after this many frames, and every walk is a whole number of repeats.
pub const cycle = 96

pub table Side | sign: F64 {
  left         | -1.0
  right        | 1.0
}

pub fn Side.of(across: F64) -> Side {
  if across < 0.0 { :left } else { :right }
}

pub type Act = walking | working | carrying | standing | running

// `beat` counts the frames of the work, or else of the gait. `lift` goes from 0 at either end of a
// walk to 1 in the middle, for those that fly. One who leaps or is carried is `height` above
// `place`.
pub data Pose {
  place: Point,
  facing: Side,
  act: Act,
  beat: Int = 0,
  lift: F64 = 0.0,
  height: F64 = 0.0,
}

pub fn Pose.feet(self) -> Point { @place.moved(0.0, -@height) }
