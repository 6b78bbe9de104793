// Typing sentences on the page, and what it says of them. mirroring.tests has more on "Mirror it".
import test_tabs { wait }
import ./helpers/tabs { census, news, open_page, sentence_box }

with test_tabs

test "a typed sentence is ploughed next, and its unknown words rise in shrouds" {
  set_time_limit(120s)
  tab = open_page()
  tab.type(sentence_box, "and so on")
  tab.press_in(sentence_box, "enter")
  tab.type(sentence_box, "and so Xu Yi Zo met two cows and so on and so on")
  tab.click("Plough it")
  expect news(tab) == "The ox has your sentence. Up will come 2 cows and 3 shrouds."
  expect tab.value(sentence_box) == ""

  // By now the record's last word has sprouted, and none of the typed ones has.
  wait(3s)
  before = census(tab)
  wait(5s)
  after = census(tab)
  expect after[2] == before[2] + 3
  expect after[0] == before[0] + 5 - (after[3] - before[3]) / 2
}

test "the page says how many of each noun will come up, and the census gains that many" {
  set_time_limit(120s)
  tab = open_page()
  tab.type(
    sentence_box,
    "In 1789 the parson saw nine angry geese, one sleepy sheep and a few crows.",
  )
  tab.click("Plough it")
  expect news(tab)
    == "The ox has your sentence. Up will come 1 parson, 9 geese, 1 sheep, 3 crows and 2 shrouds."

  // These hold off the record until the crows have been counted.
  tab.type(sentence_box, "and so on and so on")
  tab.click("Plough it")
  wait(3s)
  before = census(tab)
  wait(10s)
  after = census(tab)
  expect after[2] == before[2] + 2
  expect after[0] == before[0] + 16 - (after[3] - before[3]) / 2
}

test "a sentence that's refused is explained, and left to be mended" {
  set_time_limit(120s)
  button = each("Plough it", "Mirror it")
  tab = open_page()
  tab.click(button)
  expect news(tab).starts_with("Type a few words first")
  tab.type(sentence_box, "a".repeat(29))
  tab.click(button)
  expect news(tab) == "The ox can't plough a word of more than 28 letters."
  expect tab.value(sentence_box) == "a".repeat(29)
}

test "a full stop counts toward a word's 28 letters" {
  set_time_limit(120s)
  tab = open_page()
  tab.type(sentence_box, "antidisestablishmentarianism.")
  tab.click("Plough it")
  expect news(tab) == "The ox can't plough a word of more than 28 letters."
  expect tab.value(sentence_box) == "antidisestablishmentarianism."

  tab.type(sentence_box, "antidisestablishmentarianism")
  tab.click("Plough it")
  expect news(tab) == "The ox has your sentence. Up will come 1 shroud."
}

test "Mirror it empties the box, and says what will live backward, if anything" {
  set_time_limit(120s)
  tab = open_page()
  tab.type(sentence_box, "the king chases the owl")
  tab.click("Mirror it")
  expect tab.value(sentence_box) == ""
  expect news(tab)
    == "The ox has your sentence. Up will come 2 shrouds, living backward. "
      + "“Chases” needs a known noun on each side."

  tab.type(sentence_box, "the")
  tab.press_in("Mirror it", "enter")
  expect tab.value(sentence_box) == ""
  expect news(tab) == "The ox has your sentence, but nothing in it will sprout. Try a noun."
}

test "a long sentence that's pasted in is taken whole" {
  set_time_limit(120s)
  tab = open_page()
  tab.paste(sentence_box, "{"and so on ".repeat(13)}to nine crows")
  tab.click("Plough it")
  expect news(tab) == "The ox has your sentence. Up will come 9 crows."
}

test "the box takes the longest sentence that the ox will, and keeps one that's a word longer" {
  set_time_limit(120s)
  tab = open_page()
  (button, manner) = each(("Plough it", ""), ("Mirror it", ", living backward"))
  longest = "{"Z".repeat(28)} ".repeat(100)
  tab.paste(sentence_box, "{longest}Z")
  tab.click(button)
  expect news(tab).starts_with("The ox can only remember 100 words.")
  expect tab.value(sentence_box) == "{longest}Z"

  tab.type(sentence_box, "")
  tab.paste(sentence_box, longest)
  tab.click(button)
  expect news(tab) == "The ox has your sentence. Up will come 100 shrouds{manner}."
}
