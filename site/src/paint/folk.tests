import random
import ../rules/field { Field, ticks_a_stride }
import ../rules/ox { Sown }
import ../rules/reading { read_sentence }
import ./lens { margin }

const phone_sheet = Sheet { columns: 36, rows: 13 }
const narrowest = Sheet { columns: 30, rows: 8 }

// The twins who lie down on a phone's sheet, after a name has been typed three times.
fn lain_after(strides: Int, name: Str) -> List<Meeting> {
  var phone = Field(phone_sheet, 1)
  for _ in 0..strides * ticks_a_stride { phone.tick() }
  phone.dictate("{name} {name} {name} {"nothing ".repeat(30)}")
  for _ in 0..220 * ticks_a_stride { phone.tick() }
  phone.village.lain.filter(pair => pair.word() == name)
}

test "long-named twins who meet at the edge lie down where all their word can be read" {
  [pair] = lain_after(1, "antidisestablishmentarianism") else panic("one pair should have met")
  expect -margin <= lain_corner(pair, phone_sheet).x <= 360.0 + margin - 28.0 * 6.6
}

fn twins_at(x: F64, letters: Int) -> Meeting {
  word = read_sentence("z".repeat(letters))[0]
  pose = Pose { place: Point(x, ground(1)), facing: :right, act: :walking }
  twins = [0, 1].map(row => {
    origin = Sown { serial: row, word, start: Cell { row, column: 0 }, begun_at: 0 }
    Creature(row, origin, :following(pose))
  })

  Meeting { one: twins[0], other: twins[1], met_at: 0 }
}

test "wherever twins meet, their word is on the sheet, and clear of any that it leaves" (
  seed: u32,
) {
  var rng = random.new(seed)
  pairs = List.filled_by(10, _ => twins_at(300.0 * rng.float(), 1 + rng.below(28)))
  for pair in pairs {
    left = lain_corner(pair, narrowest).x
    right = left + 6.6 * F64(pair.word().size)
    expect -0.001 <= left and right <= 300.001
    for other in pairs {
      if left <= lain_corner(other, narrowest).x <= right {
        expect pair.covers(other, narrowest) and other.covers(pair, narrowest)
      }
    }
  }
}
