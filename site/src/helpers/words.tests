// For comparing words and forecasts with plain text.
import ../rules/captions { forecast }
import ../rules/ox { Sown }
import ../rules/reading { read_sentence }

pub fn texts(words: [Sown]) -> Text { words.map(sown => sown.word.text).join(" ") }

// The forecast for a sentence, without the words that most forecasts begin with.
pub fn said_of(sentence: Str) -> Text {
  forecast(read_sentence(sentence)).replace("The ox has your sentence. Up will come ", "")
}
