part of village

// Dropping those who have sunk away leaves the rest paired with their former selves.
proof fn survivors_pair_up(before: [Creature], after: [Creature], kept_row: Int) {
  require after.size == before.size
  require every index in 0..before.size { is_a_tick_on(before[index], after[index], kept_row) }
  claim are_a_tick_on(
    before,
    after.filter(creature => creature.risen >= 0 or creature.origin.start.row >= kept_row),
    kept_row,
  )

  if before.size > 0 {
    survivors_pair_up(before[..before.size - 1], after[..after.size - 1], kept_row)
  }
}
