# Reviews

## 2027-01-08, after "Mirror it"

**No bug found.**

### What was tried

- **In Chromium:** a mirrored sentence at 19 window sizes, from 320 by 568 to 1920 by 1080; pressing "Mirror it" twice; mirrored and plain sentences with a stone, and then two big resizes; a paste of 30,000 words; 100 mirrored words of 28 letters on a phone; and 20 mirrored chases with 480 players. Nothing panicked.
- **On the rules, without the page:** 60 random visits that mixed both buttons with stones, half of them on phone-width sheets. Every typed word was ploughed once, in order, and where the plan had it. Every promised creature came up, every mirrored one lived backward, and nobody left the sheet's sides.
- **Scenes:** four sentences, plain and mirrored, each typed at 40 moments on up to five sizes of sheet, with the playings counted.
- **Odd text:** curly quotes, brackets, markup, huge figures, other scripts, stray accents, and verbs without nouns.

Speed on a real phone wasn't measured.

### For the owner to decide

README.md allows the first three, but each could disappoint a visitor.

1. **On a small phone, a long mirrored sentence promises a scene that never comes.** At 375 by 553, mirror "the dog ran out across the wet green meadow and chased the poor little old hen". The page says "Watch for a chase", but the dog rises from furrow 6 and the hen from furrow 10, and the dog sinks before they can play. With no stones, the chase began in 0 of 40 tries when mirrored, and in 40 of 40 with "Plough it". Even "nine geese chase the parson", mirrored, never got its third playing on that sheet. You accepted that a roll can end a scene, but mirroring takes twice as many furrows. Should the ox wait for such a scene, or the forecast leave it out?
2. **One long mirrored sentence holds up everything typed later, and the page doesn't say so.** At 390 by 800, 100 words of 28 letters take one word to every second furrow, which comes to about 18 minutes unhurried. "A hen", typed behind them, still gets "Up will come 1 hen." Should the forecast say that it has to wait?
3. **A big resize, such as turning a phone, ploughs a mirrored sentence again** if it's still on the sheet. Your ticket says "once", and README.md reads that as once on each sheet. Is that what you meant?
4. **A double click on "Mirror it" looks like a refusal.** The sentence is taken, but the second click replaces its forecast with "Type a few words first…". "Plough it" shares that code.
5. **"ﬁve crows", with the joined "ﬁ" that a PDF can paste, raises three crows and a shroud,** though the shroud's caption says "From “five”". It's not counted as a bug, since you've said that counting goes no further.
