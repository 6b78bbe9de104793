// What a drawing needs to know about a pose. Nothing in this folder knows which way time runs.
import ../rules/easing { ramp }
import ../rules/errand { work_frames }
import ../rules/pose { Act, Pose, cycle }
import ./sketch { wave }

// `phase` goes from 0 to 1 through the gait, or through the work.
pub data Motion { act: Act, phase: F64, lift: F64 }

pub fn Motion.of(pose: Pose) -> Motion {
  frames = if pose.act == :working { work_frames } else { cycle }
  Motion { act: pose.act, phase: F64(pose.beat) / F64(frames), lift: pose.lift }
}

pub fn Motion.is_moving(self) -> Bool { @act is :walking | :carrying | :running }

// Where a leg is in its swing, from -1 to 1.
pub fn Motion.swing(self, offset: F64 = 0.0) -> F64 {
  if @is_moving() { wave(2.0 * @phase + offset) } else { 0.0 }
}

// How far the figure has bent to its work, from 0 to 1 and back.
pub fn Motion.effort(self) -> F64 {
  if @act == :working { ramp(@phase, 0.0, 0.15) - ramp(@phase, 0.85, 1.0) } else { 0.0 }
}

// A movement that's repeated this many times during the work.
pub fn Motion.strokes(self, count: F64) -> F64 { @effort() * wave(count * @phase) }

// Whether it's holding what it came for.
pub fn Motion.has_prize(self) -> Bool { @act == :carrying or (@act == :working and @phase >= 0.85) }
