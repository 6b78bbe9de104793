import ../rules/field { Field, ticks_a_stride }
import ../rules/sheet { Sheet }
import ./lens { margin }

// The twins who lie down on a phone's sheet, after a name has been typed three times.
fn lain_after(strides: Int, name: Str) -> List<Meeting> {
  var phone = Field(Sheet { columns: 36, rows: 13 }, 1)
  for _ in 0..strides * ticks_a_stride { phone.tick() }
  phone.dictate("{name} {name} {name} {"nothing ".repeat(30)}")
  for _ in 0..220 * ticks_a_stride { phone.tick() }
  phone.village.lain.filter(pair => pair.word() == name)
}

test "long-named twins who meet at the edge lie down where all their word can be read" {
  [pair] = lain_after(1, "antidisestablishmentarianism") else panic("one pair should have met")
  expect -margin <= lain_corner(pair).x <= 360.0 + margin - 28.0 * 6.6
}
