import ./field { Field, ticks_a_stride }
import ./sheet { Sheet }

test "the census follows twins until they lie down" {
  var field = Field(Sheet { columns: 30, rows: 24 }, 1)

  // The first furrow has 12 hens and a shroud, the second has 9 hens, and then nothing sprouts.
  field.dictate("twelve hens and poor old Obed nine hens {"nothing ".repeat(60)}")
  for _ in 0..60 * ticks_a_stride { field.tick() }
  for _ in 0..400 * ticks_a_stride {
    field.tick()
    lain = field.village.lain_count
    expect Census.of(field.village)
      == Census { forward: 13 - lain, backward: 9 - lain, shrouded: 1, pairs_lain: lain }
  }

  expect field.village.lain_count > 0
}
