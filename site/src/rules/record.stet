// The parish record, which is made up as it's needed and never ends.
import random { Rng }

// Each capital letter by itself is a blank, for `filled` to fill. A passive verb needs its "by"
// straight after it, or its scene is acted the wrong way round.
const entries = """
  Buried N, with # mourners, # crows and a bell.
  Baptised N, child of a P, before # B.
  Married, a P and a laundress; # geese attended.
  Paid to # reapers, # B and a hen.
  Strayed, # sheep, # B and the T.
  # lamplighters went out under the moon.
  # crows followed # reapers home.
  Found in the H, # B and a P.
  Died, old N; # mourners wept, and a dog.
  The shepherd counted # sheep, then # crows.
  Lent to the P, # B, never returned.
  # W and # lamplighters saw the T walk.
  A fox among # hens; # W woken.
  N bequeathed # sheep to # children.
  # reapers slept beneath the oak with # B.
  The parson blessed # B, # bees and a cat.
  A cloud over the H, and # crows.
  # mourners came early for N.
  A P, mistaken for the T by # lamplighters.
  # masons and # woodcutters quarrelled over a pig.
  # dogs chased # hares out of the H.
  A P was chased by # geese.
  # children followed the T.
  # lambs jumped over a P.
  A cow was seen jumping over the moon.
  # masons carried the T away.
  # B were carried by a P.
  """

pub const opening = "Here are counted seven crows, five sheep, three reapers and two lamplighters."

// The parish has forgotten what its names mean, so they rise in shrouds.
table fillings(blank: Str) -> Str {
  "#"  => "two three four five six seven eight nine ten twelve"
  "N"  => "Agnes Tobias Hester Jethro Mercy Silas Tabitha Enoch Dorcas Abel Keziah Obed"
  "P"  => "reaper lamplighter woodcutter mason shepherd parson widow"
  "W"  => "reapers woodcutters masons laundresses children shepherds"
  "B"  => "sheep lambs cows horses pigs dogs cats hares geese hens rooks foxes"
  "T"  => "church cottage mill clock moon oak bell sheaf lantern"
  "H"  => "church cottage mill"
  else => ""
}

pub type Record { rng: Rng, unused: List<Text> = [] }

pub fn Record.new(seed: Int) -> Record { Record { rng: random.new(seed) } }

// Every form of entry is used once before any is used again.
pub fn Record.next_entry(edit self) -> Text {
  if @unused.is_empty() {
    for line in entries.lines() { @unused.push(line) }
    @rng.shuffle(edit @unused)
  }

  form = @unused.pop() else panic("the record has no entries")
  var pieces = List<Text>()
  for piece in form.words() { pieces.push(filled(piece, edit @rng)) }
  pieces.join(" ")
}

fn filled(piece: Str, edit rng: Rng) -> Text {
  (blank, rest) = (piece[..1], piece[1..])
  if rest.bytes.any(byte => byte is 'a'..='z') { return piece }
  choice = rng.choice(fillings(blank).words().list()) else return piece
  "{choice}{rest}"
}
