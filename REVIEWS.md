# Reviews

## 2027-01-09: an independent review

I read the code and its claims, and checked all 2,500 puzzles with a solver of my own. On the page I
tried double clicks, the keyboard, odd addresses, small screens, full storage, and saves that were
damaged, edited or had duplicates. In Chromium I ran the released site from a subfolder, with two
tabs, with a tab that was frozen or left and come back to, and with a 1.9 MB journal of every
collection, where no click took over 0.2 s. I broke none of the proved rules.

### Bugs, both since fixed

1. **A second answer fits the notes, and is refused.** In Cabinet 451, swap the heads P and H to get
   BOOT, HIP and PEEL. Every note is true of those, including "The middle EE belonged to a plant, or
   part of one", so they should win or another note should rule them out: SPEC.md says that only one
   grouping fits. The page gives that note a cross. So it does for BILL as a part of the body in
   Cabinet 168, and for a SLING as something to wear in Great Hall 8. By my reading of the words,
   137 collections have a second answer.
2. **A tab that missed a save erases that game.** Make two swaps and take a hint in Cabinet 1, in a
   way that a second tab there doesn't hear, and press Hint in that tab. The saved swaps and hint
   should stay, since README.md says that at most one move is lost. All three were erased. I saw
   this in the test browser, with `is_heard: false`. Chromium's own tabs caught up in time.

The fix for the first bug changed no start or answer, but 1,595 collections have other notes now.
Which senses of a word are everyday ones is my judgment, so a player may yet find one that's
missing.

The other gaps that README.md names did no harm. A journal that lists a creature twice shows two
pens, and nothing but a win restored a collection.
