// The figures in the title block.
import ./ox { Sown }
import ./village { Village }

// Shrouds are counted under their way too.
pub data Census { forward: Int, backward: Int, shrouded: Int, pairs_lain: Int }

pub fn Census.of(village: Village) -> Census {
  // Everyone is counted, and nobody twice.
  claim result.forward + result.backward == village.headcount()

  // Each is counted by its own word, even while it stands with its twin.
  claim result.backward == count_from(village, sown => sown.start.row.floor_mod(2) == 1)
  claim result.shrouded == count_from(village, sown => sown.word.sense == :unknown)

  forward = village.creatures.count(creature => creature.way() == :forward)
  pairs = village.meetings.size
  Census {
    forward: forward + pairs,
    backward: village.creatures.size - forward + pairs,
    shrouded: village.creatures.count(creature => creature.kind() is none)
      + 2 * village.meetings.count(pair => pair.one.kind() is none),
    pairs_lain: village.lain_count,
  }
}

spec fn count_from(village: Village, is_counted: fn(Sown) -> Bool) -> Int {
  village.creatures.count(creature => is_counted(creature.origin))
    + village.meetings.count(pair => is_counted(pair.one.origin))
    + village.meetings.count(pair => is_counted(pair.other.origin))
}
