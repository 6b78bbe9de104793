// What the page says about the field.
import ./creature { Creature }
import ./habits
import ./ox { Refusal, most_words_waiting }
import ./plough { Plough }
import ./reading { Word, bare, longest_word }
import ./sighting { Sighting }
import ./staging { Part }
import ./vocabulary { Kind }

// A stone's news is worded afresh from where the ox is, so that it can't go stale.
pub type News = said(Text) | stone(row: Int, reversed: Int)

pub fn News.line(self, plough: Plough) -> Text {
  match self {
    :said(text) => text
    :stone(row, _) if plough.has_turned_in(row) => "The ox turned early in furrow {row + 1}."
    :stone(row, reversed) => early_turn(row, reversed)
  }
}

// What will come of a typed sentence.
pub fn forecast(words: [Word]) -> Text {
  var counts = Map<Kind, Int>()
  for word in words {
    if word.sense is :noun(kind, count) { counts.get_or_insert(kind, 0) += count }
  }

  var parts = counts.map((kind, count) => count.with_noun(kind.one, kind.many))
  shrouds = words.count(word => word.sense == :unknown)
  if shrouds > 0 { parts.push(shrouds.with_noun("shroud", "shrouds")) }

  broods =
    listed(parts) else return "The ox has your sentence, but nothing in it will sprout. Try a noun."
  manner = if words.all(word => word.is_mirrored) { ", living backward" } else { "" }
  "The ox has your sentence. Up will come {broods}{manner}.{playbill(words)}"
}

// The sentence that a forecast adds about verbs, if any, with a space before it.
fn playbill(words: [Word]) -> Text {
  var scenes = List<Text>()
  for word in words {
    if word.role is :cues(verb, _) and not scenes.has(verb.scene) { scenes.push(verb.scene) }
  }

  if listed(scenes) is some(bill) { return " Watch for {bill}." }
  idle = words.first_where(word => word.role is :idle_verb(_)) else return ""
  name = bare(idle.text)
  " “{name[..1].upper_ascii()}{name[1..]}” needs a known noun on each side."
}

fn listed(take parts: List<Text>) -> Text? {
  last = try parts.pop()
  if parts.is_empty() { last } else { "{parts.join(", ")} and {last}" }
}

fn early_turn(row: Int, reversed: Int) -> Text {
  words = if reversed == 0 { "but no word" } else { "and {reversed.with_noun("word", "words")}" }
  "The ox will turn early in furrow {row + 1}, {words} on this sheet will now sprout the other way."
}

pub fn refused(refusal: Refusal) -> Text {
  match refusal {
    :blank => "Type a few words first, such as “nine geese chase the parson”."
    :long_word => "The ox can't plough a word of more than {longest_word} letters."
    :too_many_waiting =>
      "The ox can only remember {most_words_waiting} words. Give it fewer, or let it catch up."
  }
}

pub fn name(creature: Creature) -> Text {
  noun = creature.kind()?.one else "shroud"
  article = if "aeiou".has(noun[0]) { "An" } else { "A" }
  "{article} {noun}, living {creature.way().name}"
}

pub fn origin(creature: Creature) -> Text {
  sown = creature.origin
  "From “{bare(sown.word.text)}” in furrow {sown.start.row + 1}, ploughed {sown.way().heading}."
}

pub fn doing(sighting: Sighting) -> Text {
  creature = sighting.creature
  if sighting.has_met_twin { return "regarding its twin, and lying down" }
  if not creature.is_up() { return "half word and half drawing" }

  if creature.part_in_play() is some(part) {
    return if creature.way() == :forward { playing(part) } else { "{playing(part)}, in reverse" }
  }

  if creature.course is :acting(stint) {
    if stint.script is not :alight(_, _) { return "taking its place" }
    if stint.pose().height > 0.0 { return "coming down" }
  }

  (forward, backward) = wordings(creature)
  if creature.way() == :forward { forward } else { backward }
}

fn playing(part: Part) -> Text {
  staging = part.staging
  match part.party {
    :doers => "{staging.verb.doing} the {staging.others.name}"
    :others => "{staging.verb.done_to} the {staging.doers.name}"
  }
}

fn wordings(creature: Creature) -> (Str, Str) {
  kind = creature.kind() else return ("following the ox", "following the ox, with its back turned")
  if creature.course is :errand(errand) and errand.film.plot is some(plot) {
    return (plot.chore.doing, plot.chore.undoing)
  }

  habits.pastime(kind)
}
