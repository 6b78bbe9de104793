import ./reading { bare, read_sentence }

test "every entry has a noun, and only its names are unknown" {
  var record = Record(1)
  names = fillings("N").lower_ascii()
  for _ in 0..400 {
    words = read_sentence(record.next_entry())
    expect words.any(word => word.sense is :noun(_, _))
    for word in words {
      expect (word.sense == :unknown) == names.words().list().has(bare(word.text))
    }
  }
}

expect read_sentence(opening).all(word => word.sense != :unknown)
