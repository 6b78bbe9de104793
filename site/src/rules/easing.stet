// How movements start and stop gently, both in the art and where pointing has to follow it.

// Rises smoothly from 0 to 1 as the value goes from one mark to the other.
pub fn ramp(value: F64, from: F64, to: F64) -> F64 {
  share = ((value - from) / (to - from)).clamp(0.0, 1.0)
  share * share * (3.0 - 2.0 * share)
}
