// The figures in the title block.
import ./village { Village }

// Shrouds are counted under their way too.
pub data Census { forward: Int, backward: Int, shrouded: Int, pairs_lain: Int }

pub fn Census.of(village: Village) -> Census {
  // Everyone is counted, and nobody twice.
  claim result.forward + result.backward == village.headcount()

  forward = village.creatures.count(creature => creature.way() == :forward)
  pairs = village.meetings.size
  Census {
    forward: forward + pairs,
    backward: village.creatures.size - forward + pairs,
    shrouded: village.creatures.count(creature => creature.kind() is none)
      + 2 * village.meetings.count(pair => pair.one.kind() is none),
    pairs_lain: village.lain_count,
  }
}
