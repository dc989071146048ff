# Reviews

## 2027-01-09: an independent review

I read the code and its claims, and checked all 2,500 puzzles with a solver of my own. On the page I
tried double clicks, the keyboard, odd addresses, small screens, full storage, and saves that were
damaged, edited or had duplicates. In Chromium I ran the released site from a subfolder, with two
tabs, with a tab that was frozen or left and come back to, and with a 1.9 MB journal of every
collection, where no click took over 0.2 s. I broke none of the proved rules.

### Bugs, both since fixed

1. **A second answer fits the notes, and is refused.** In Cabinet 451, swap the heads P and H to get
   BOOT, HIP and PEEL. Every note is true of those, including "The middle EE belonged to a plant, or
   part of one", so they should win or another note should rule them out: SPEC.md says that only one
   grouping fits. The page gives that note a cross. So it does for BILL as a part of the body in
   Cabinet 168, and for a SLING as something to wear in Great Hall 8. By my reading of the words,
   137 collections have a second answer.
2. **A tab that missed a save erases that game.** Make two swaps and take a hint in Cabinet 1, in a
   way that a second tab there doesn't hear, and press Hint in that tab. The saved swaps and hint
   should stay, since README.md says that at most one move is lost. All three were erased. I saw
   this in the test browser, with `is_heard: false`. Chromium's own tabs caught up in time.

The fix for the first bug changed no start or answer, but 1,595 collections have other notes now.
Which senses of a word are everyday ones is my judgment, so a player may yet find one that's
missing.

The other gaps that README.md names did no harm. A journal that lists a creature twice shows two
pens, and nothing but a win restored a collection.

## 2027-01-09: a second review, after the worksheet and the change to Hint

I played all 2,500 rooms to a win on the released site in Chromium, with random circles, hints and
swaps. Every note, telegram and report matched a model of my own, and by the catalog each room has
one answer. In 100 rooms I followed the steps from tampered saves, and none made a wrong mark. I
also tried keys during a drag and in a dialog, touch, double clicks, Back, a win and Play again in
another tab, two tabs marking at once, full and blocked storage, a save cut short, and nine sizes
of phone or tablet. I broke none of the proved rules.

### A bug

1. **On a small phone held sideways, a step's reason hides the whole worksheet.** In a window of
   640 by 280, open Cabinet 1, and press Catalog and then Explain a step. The words should still be
   there to read and mark, since README.md says that every word can be marked by touch on a phone.
   The list shrinks from 127 pixels to 35, which its heading fills, so no word can be seen or
   tapped, however it's scrolled. Closing the catalog and opening it again doesn't help. At 568 by
   320 the list has 11 pixels, and at 667 by 331 it has one row. Nothing is lost, and the words come
   back after a swap, a hint or a reload. Upright phones were fine.

### For the owner to decide

1. **Should the catalog know more senses and words?** A few rooms still refuse a fair second answer.
   In Cabinet 492, HUG, MOLE and SLIP get a cross for "At least one of the finds was a part of the
   body". In Gallery 101, POOL, WEED, RING and STAR get one for "The head R belonged to something
   musical". In Vaults 237, BACKER, BUDGET, LOLLY and PADDLE tick every note, but BUDGET is "not in
   the catalog". The placard shows why each time. Adding a trait moves no bones, but a word may.
2. **Should Hint ever be spent on a circled word?** The ticket says to pass over its pairs, with no
   exception, and README.md makes one for when circles hold every pair that's left. In Cabinet 7,
   circle GULL, HAT and MOP, and press Hint. It joins U and LL, and costs the flawless win. The same
   press with the right circles in Cabinet 1 is free. The difference is whether a note joins two
   bones that are apart, and 518 rooms have no note that joins any.
3. **Should the rude list be longer?** One swap can still put a slur or an insult on a placard. In
   the list's ROT13, swapping the tails LL and CK in Cabinet 307 spells ZVPX, which 58 rooms can
   spell. Great Hall 25 spells OVAG (17 rooms), and Vaults 102 spells ZVATRE (7 rooms). Banning a
   word replaces the puzzles of its rooms.
4. **Should Clear marks ask first?** It's beside Explain a step, it drops all of a room's marks at
   one press, and Undo doesn't bring them back. The steps that made them stay counted.
5. **Does a tab from before the worksheet still matter?** With that build open in one tab, I circled
   a word and took a step in Cabinet 1 in another. A hint in the old tab's Gallery 2 erased both,
   with no message, and Cabinet 1 was then won as "flawless". README.md names this gap.
