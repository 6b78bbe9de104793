// The words that the parish knows.

// Each noun that sprouts. The other names for it are separated by spaces, and an irregular plural
// follows its singular after a slash. A name with two plurals is listed twice.
pub table Kind | one: Str      | many: Str      | others: Str {
  reaper       | "reaper"      | "reapers"      | "mower harvester farmer man/men scythe"
  lamplighter  | "lamplighter" | "lamplighters" | "watchman/watchmen"
  mourner      | "mourner"     | "mourners"     | "widow widower orphan"
  woodcutter   | "woodcutter"  | "woodcutters"  | "woodman/woodmen forester axe"
  mason        | "mason"       | "masons"       | "builder bricklayer"
  laundress    | "laundress"   | "laundresses"  | "woman/women wife/wives maid mother"
  child        | "child"       | "children"     | "boy girl son daughter baby/babies"
  shepherd     | "shepherd"    | "shepherds"    | "drover pilgrim father"
  parson       | "parson"      | "parsons"      | "priest vicar curate monk bishop"
  sheep        | "sheep"       | "sheep"        | "ewe lamb ram"
  cow          | "cow"         | "cows"         | "ox/oxen bull calf/calves heifer heifer/cattle"
  horse        | "horse"       | "horses"       | "mare foal pony/ponies donkey"
  pig          | "pig"         | "pigs"         | "hog boar boar/swine piglet"
  dog          | "dog"         | "dogs"         | "hound puppy/puppies"
  fox          | "fox"         | "foxes"        | "vixen wolf/wolves"
  cat          | "cat"         | "cats"         | "kitten"
  hare         | "hare"        | "hares"        | "rabbit"
  crow         | "crow"        | "crows"        | "rook raven jackdaw magpie bird"
  bee          | "bee"         | "bees"         | "wasp"
  goose        | "goose"       | "geese"        | "gander swan duck"
  hen          | "hen"         | "hens"         | "chicken pullet"
  church       | "church"      | "churches"     | "chapel steeple"
  cottage      | "cottage"     | "cottages"     | "house inn"
  mill         | "mill"        | "mills"        | "windmill"
  bell         | "bell"        | "bells"        | ""
  clock        | "clock"       | "clocks"       | "time hour"
  moon         | "moon"        | "moons"        | "night"
  oak          | "oak"         | "oaks"         | "tree elm"
  cloud        | "cloud"       | "clouds"       | "rain storm"
  sheaf        | "sheaf"       | "sheaves"      | "wheat corn barley seed"
  lantern      | "lantern"     | "lanterns"     | "lamp candle"
}

// Each verb that's acted out, with what the page calls its scene and says of its two sides.
pub table Verb | scene: Str     | doing: Str     | done_to: Str     | forms: Str {
  chase        | "a chase"      | "chasing"      | "chased by"      | "chases chased chasing"
  follow       | "a procession" | "following"    | "followed by"    | "follows followed following"
  jump         | "a leap"       | "jumping over" | "jumped over by" | "jumps jumped jumping"
  carry        | "a ride"       | "carrying"     | "carried by"     | "carries carried carrying"
}

// What a word does once it's in the ground.
pub type Sense = quiet | noun(kind: Kind, count: Brood) | unknown

// A dozen is as high as the parish clerk can count.
pub const largest_brood = 12

pub type Brood = Int where 1 <= it <= largest_brood

// How many rise from a plural that has no number before it.
const several = 3

const numbers: List<Text> = [
  "one", "two", "three", "four", "five", "six", "seven", "eight", "nine", "ten", "eleven", "twelve",
]

// These all count as the largest brood.
const large_numbers: List<Text> = [
  "dozen", "thirteen", "fourteen", "fifteen", "sixteen", "seventeen", "eighteen", "nineteen",
  "twenty", "thirty", "forty", "fifty", "sixty", "seventy", "eighty", "ninety", "hundred",
  "thousand",
]

// The other words that are known but aren't nouns, and so stay in the ground as the verbs do.
const quiet_words = """
  a an the and or but nor so yet if as than then that this these those there here when where while
  who whom whose which what why how not no yes nothing none all any some each every both other
  another many much more most few several such same own very too also only again still never always
  once twice now soon ever just together apart away home back backward forward
  i me my you your he him his she her it its we us our they them their
  at by for from in into of off on onto out over to up down with without under upon about above
  across after against along among around before behind below beneath beside between beyond near
  past round through till until toward
  am is are was were be been being has have had do does did will would shall should can could may
  might must
  go goes went gone come comes came walk walks walked run runs ran fly flies flew flown rise rises
  rose risen fall falls fell stand stands stood sit sits sat lie lies lay sleep sleeps slept wake
  wakes woke see sees saw seen hear hears heard meet meets met eat eats ate sing sings sang weep
  weeps wept love loves loved like likes dance dances danced wait waits waited watch watches watched
  take takes took taken give gives gave given make makes made say says said die dies died live lives
  lived keep keeps kept bring brings brought know knows knew plough ploughs ploughed
  born baptised married buried paid owed lost found sold lent left strayed counted fined forgiven
  blessed mistaken frightened woken rang passed attended bequeathed led called quarrelled returned
  old young new good poor little small big great white black grey red brown green blue pale dark
  lame late early quick slow lazy quiet idle honest hungry happy sad thin fat wet cold stray
  """

const verbs: Map<Text, Verb> = list_verbs()

fn list_verbs() -> Map<Text, Verb> {
  var found = Map<Text, Verb>()
  for verb in Verb.all {
    for form in "{verb.name} {verb.forms}".words() { found[form] = verb }
  }

  found
}

pub fn verb_of(word: Str) -> Verb? { verbs.get(word) }

const senses: Map<Text, Sense> = list_senses()

fn list_senses() -> Map<Text, Sense> {
  var found = Map<Text, Sense>()
  for word in quiet_words.words() { found[word] = :quiet }
  for form, _ in verbs { found[form] = :quiet }
  for kind in Kind.all {
    for name in "{kind.one}/{kind.many} {kind.others}".words() {
      (singular, plural) = name.cut('/')
      found[singular] = :noun(kind, 1)
      found[plural else "{singular}s"] = :noun(kind, several)
    }
  }

  found
}

pub fn is_figure(word: Str) -> Bool {
  not word.is_empty() and word.bytes.all(byte => byte.is_digit() or byte == ',')
}

// The number that a word in lower case stands for.
pub fn count_of(word: Str) -> Brood? {
  if word == "a" or word == "an" { return 1 }
  if large_numbers.any(number => number == word) { return largest_brood }
  if numbers.find_where(number => number == word) is some(index) { return Brood.of(index + 1) }
  Brood.of(min(try word.replace(",", "").parse_size_clamped(), largest_brood))
}

// The sense of a word in lower case, with no punctuation round it.
pub fn sense_of(word: Str) -> Sense {
  if word.is_empty() or is_figure(word) or count_of(word) is not none { return :quiet }
  senses.get(word) else :unknown
}
