// What each kind of creature does with its time.
import ./vocabulary { Kind }

// Work that changes a plot of ground. The second wording only describes the first played backward.
pub table Chore | doing: Str                          | undoing: Str {
  reap          | "cutting the wheat"                 | "standing the wheat up again"
  light         | "lighting a lamp"                   | "taking the flame back from a lamp"
  mourn         | "mourning someone who has died"     | "mourning before anyone has died"
  fell          | "felling a fir"                     | "raising a fir onto its stump"
  build         | "building a wall"                   | "taking a wall back, stone by stone"
  hang          | "hanging out linen"                 | "taking in linen, wet"
  blow          | "blowing a dandelion"               | "breathing a dandelion whole"
  fence         | "setting up a hurdle"               | "drawing a hurdle out of the ground"
  pray          | "praying while a candle burns down" | "praying while a candle grows tall"
  graze         | "cropping the grass"                | "giving the grass back"
  root          | "rooting up a turnip"               | "planting a full-grown turnip"
  dig           | "digging up a bone"                 | "burying a bone"
  spill         | "spilling the milk"                 | "calling the milk back into the jug"
  peck          | "pulling seeds from the ground"     | "putting seeds into the ground"
  open          | "opening a flower"                  | "closing a flower into a bud"
  lay           | "laying an egg"                     | "taking back an egg"
}

pub table chore_of(kind: Kind) -> Chore? {
  :reaper                            => :reap
  :lamplighter                       => :light
  :mourner                           => :mourn
  :woodcutter                        => :fell
  :mason                             => :build
  :laundress                         => :hang
  :child                             => :blow
  :shepherd                          => :fence
  :parson                            => :pray
  :sheep or :cow or :horse or :goose => :graze
  :pig or :hare                      => :root
  :dog or :fox                       => :dig
  :cat                               => :spill
  :crow                              => :peck
  :bee                               => :open
  :hen                               => :lay
  else                               => none
}

// What a kind does when it has no chore, living forward and living backward.
pub table pastime(kind: Kind) -> (Str, Str) {
  :crow or :bee => ("flying about", "flying about tail first")
  :church       => ("letting out its swifts", "calling in its swifts")
  :cottage      => ("smoking from its chimney", "drawing smoke down its chimney")
  :mill         => ("turning its sails", "unwinding its sails")
  :bell         => ("ringing", "swallowing its peals")
  :clock        => ("telling the time", "taking back the time")
  :moon         => ("shedding stars", "gathering its stars")
  :oak          => ("dropping its leaves", "picking up its leaves")
  :cloud        => ("raining", "raining upward")
  :sheaf        => ("spilling its grain", "unspilling its grain")
  :lantern      => ("throwing sparks", "catching its sparks")
  else          => ("strolling", "strolling backward")
}

// The farthest that a kind goes in a frame.
pub table speed(kind: Kind) -> F64 {
  :crow => 1.1
  :bee or :hare or :fox or :dog or :horse or :child => 0.7
  :church or :cottage or :mill or :oak or :cloud => 0.25
  else  => 0.45
}

// About how high a kind's back is, or its head or its roof, for a rider to sit on.
pub table stature(kind: Kind) -> F64 {
  :fox or :cat or :hare or :crow or :goose or :hen => 8.0
  :sheep or :pig or :dog                     => 11.0
  :cow or :horse or :child or :bee or :sheaf => 16.0
  :church or :cottage or :bell or :lantern   => 19.0
  :clock or :moon or :oak or :cloud          => 26.0
  else                                       => 23.0
}
