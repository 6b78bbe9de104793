import ./reading { bare, read_sentence }
import ./vocabulary

test "every entry has a noun, and only its names are unknown" {
  var record = Record(1)
  names = fillings("N").lower_ascii()
  for _ in 0..400 {
    words = read_sentence(record.next_entry())
    expect words.any(word => word.sense is :noun(_, _))
    for word in words {
      expect (word.sense == :unknown) == names.words().list().has(bare(word.text))
    }
  }
}

test "each noun in the record raises the number just before it, or else one" {
  var record = Record(1)
  for entry in List.filled_by(400, _ => record.next_entry()) + [opening] {
    var expected = 1
    for word in read_sentence(entry) {
      if word.sense is :noun(_, count) { expect count == expected }
      expected = vocabulary.count_of(bare(word.text)) else 1
    }
  }
}

expect read_sentence(opening).all(word => word.sense != :unknown)
