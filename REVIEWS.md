# Reviews

## 2027-01-08, after "Mirror it"

**No bug found.**

### What was tried

- **In Chromium:** a mirrored sentence at 19 window sizes, from 320 by 568 to 1920 by 1080; pressing "Mirror it" twice; mirrored and plain sentences with a stone, and then two big resizes; a paste of 30,000 words; 100 mirrored words of 28 letters on a phone; and 20 mirrored chases with 480 players. Nothing panicked.
- **On the rules, without the page:** 60 random visits that mixed both buttons with stones, half of them on phone-width sheets. Every typed word was ploughed once, in order, and where the plan had it. Every promised creature came up, every mirrored one lived backward, and nobody left the sheet's sides.
- **Scenes:** four sentences, plain and mirrored, each typed at 40 moments on up to five sizes of sheet, with the playings counted.
- **Odd text:** curly quotes, brackets, markup, huge figures, other scripts, stray accents, and verbs without nouns.

Speed on a real phone wasn't measured.

### For the owner to decide

README.md allows the first three, but each could disappoint a visitor.

1. **On a small phone, a long mirrored sentence promises a scene that never comes.** At 375 by 553, mirror "the dog ran out across the wet green meadow and chased the poor little old hen". The page says "Watch for a chase", but the dog rises from furrow 6 and the hen from furrow 10, and the dog sinks before they can play. With no stones, the chase began in 0 of 40 tries when mirrored, and in 40 of 40 with "Plough it". Even "nine geese chase the parson", mirrored, never got its third playing on that sheet. You accepted that a roll can end a scene, but mirroring takes twice as many furrows. Should the ox wait for such a scene, or the forecast leave it out?
2. **One long mirrored sentence holds up everything typed later, and the page doesn't say so.** At 390 by 800, 100 words of 28 letters take one word to every second furrow, which comes to about 18 minutes unhurried. "A hen", typed behind them, still gets "Up will come 1 hen." Should the forecast say that it has to wait?
3. **A big resize, such as turning a phone, ploughs a mirrored sentence again** if it's still on the sheet. Your ticket says "once", and README.md reads that as once on each sheet. Is that what you meant?
4. **A double click on "Mirror it" looks like a refusal.** The sentence is taken, but the second click replaces its forecast with "Type a few words first…". "Plough it" shares that code.
5. **"ﬁve crows", with the joined "ﬁ" that a PDF can paste, raises three crows and a shroud,** though the shroud's caption says "From “five”". It's not counted as a bug, since you've said that counting goes no further.

## 2027-01-08, a second look

**Four bugs found.** The first shows on most visits, and the others are small. All were seen on the page in Chromium. "Seed 11" is the one that `Replica.open` gives the page.

### Bugs, worst first

1. **One of the record's own sentences is acted the wrong way round.**
   - Input: open the page and type nothing. One of the record's 27 entries is of the form "Five dogs were carried home by a lamplighter." With seed 11 at 1358 by 790, those very words are in furrow 15.
   - Right: the lamplighter carries the dogs, as the sentence says. README.md owns up to misreading a late "by", and the owner wants no more grammar. But the page wrote this sentence itself, and no visitor is to blame for it.
   - Seen: under a lit CARRIED, the five dogs carry the lamplighter. Their caption is "carrying the lamplighter", and his is "carried by the dogs". The record's seven other scenes are read rightly.
2. **A tap on a standing twin can miss it, and drop a stone.**
   - Input: tap one of two twins who were almost one above the other as they met, and have since stepped apart. With seed 11 at 390 by 800, pause at tick 40,616, with the ox in furrow 124, and tap the copper sheep at (269, 133).
   - Right: the sheep is traced and enlarged. README.md says "Point at a creature… On a touch screen, tap it."
   - Seen: the sheep isn't traced, a stone falls, and the line says "The ox will turn early in furrow 125". A tap on the gap between the two does trace one. On the rules, pointing at the middle of a standing twin found nobody for 193 of 4,952 twins, or about 1 in 25.
3. **Twins whose name has no Latin letters vanish before they've lain down.**
   - Input: with seed 11 at 390 by 800, plough "Юля", mirror "Юля", and watch the two shrouds meet.
   - Right: they're seen until they're a word, as two "Zoya"s are. README.md says "Twins are seen until they lie down", and neither of its exceptions applies.
   - Seen: they never bend. They stand, and then for nearly a second there's neither twin nor word, on the field or in the detail. Meanwhile the caption still says "regarding its twin, and lying down".
4. **A word of 28 letters is refused if it has punctuation round it.**
   - Input: "Nine geese chase antidisestablishmentarianism."
   - Right: it's taken, as that word is without the full stop, or else the refusal gives the real limit. README.md allows 28 letters, and says "Punctuation round a word doesn't change it".
   - Seen: "The ox can't plough a word of more than 28 letters." Quotes round the word do the same.

### For the owner to decide

1. **With a light high-contrast theme, the forward furrows can't be read.** With Chromium's forced colors on, the blueprint turns white, but the ink stays pale blue. Should the field keep its own background there?
2. **The margin's numbers start again at furrow 1,000,** and go 999, 0, 1, while the page's text goes on counting. So furrow 1005 is marked "5". A phone gets there in about an hour and a half. README.md doesn't mention it.
3. **Enter drops no stone while Shift is down,** though Shift is what speeds the arrow keys up. Nothing says why.

### What was tried

- **The record:** every one of its 27 entries, against what it says in English.
- **Long visits, on the rules:** 2,800 furrows and 29,000 creatures with no visitor, on five sizes of sheet. Nothing panicked, nobody left the sides, and nobody was above the top edge for more than about 4.5 seconds. With "12 crows" typed without a break, 73 pairs of twins stood at once, and the ox never had to wait.
- **The built page, in real time:** 1,005 furrows, with about ten clicks a second for most of them. There was no error, and the heap went from 4 to 7 MB. A typed crowd of 900 drew at about 11 frames a second, and the opening village at 49, both without a GPU.
- **Also:** real key presses, pastes with line breaks, names in other scripts, and six more window sizes, from 320 by 256 to 3440 by 1440, none of which scrolled sideways.

No real phone, screen reader or other browser was tried.
