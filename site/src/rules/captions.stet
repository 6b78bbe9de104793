// What the page says about the field.
import ./ox { Refusal, most_words_waiting }
import ./reading { Word, longest_word }
import ./vocabulary { Kind }

// What will come of a typed sentence.
pub fn forecast(words: [Word]) -> Text {
  var counts = Map<Kind, Int>()
  for word in words {
    if word.sense is :noun(kind, count) { counts.get_or_insert(kind, 0) += count }
  }

  var parts = counts.map((kind, count) => count.with_noun(kind.one, kind.many))
  shrouds = words.count(word => word.sense == :unknown)
  if shrouds > 0 { parts.push(shrouds.with_noun("shroud", "shrouds")) }

  last =
    parts.pop() else return "The ox has your sentence, but nothing in it will sprout. Try a noun."
  listed = if parts.is_empty() { last } else { "{parts.join(", ")} and {last}" }
  "The ox has your sentence. Up will come {listed}."
}

pub fn refused(refusal: Refusal) -> Text {
  match refusal {
    :blank => "Type a few words first, such as “nine geese chase the parson”."
    :long_word => "The ox can't plough a word of more than {longest_word} letters."
    :too_many_waiting => "The ox can only remember {most_words_waiting} words. Let it catch up."
  }
}
