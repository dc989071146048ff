# Reviews

## 2027-01-09: an independent review

I read the code and its claims, and checked all 2,500 puzzles with a solver of my own. On the page I
tried double clicks, the keyboard, odd addresses, small screens, full storage, and saves that were
damaged, edited or had duplicates. In Chromium I ran the released site from a subfolder, with two
tabs, with a tab that was frozen or left and come back to, and with a 1.9 MB journal of every
collection, where no click took over 0.2 s. I broke none of the proved rules.

### Bugs, both since fixed

1. **A second answer fits the notes, and is refused.** In Cabinet 451, swap the heads P and H to get
   BOOT, HIP and PEEL. Every note is true of those, including "The middle EE belonged to a plant, or
   part of one", so they should win or another note should rule them out: SPEC.md says that only one
   grouping fits. The page gives that note a cross. So it does for BILL as a part of the body in
   Cabinet 168, and for a SLING as something to wear in Great Hall 8. By my reading of the words,
   137 collections have a second answer.
2. **A tab that missed a save erases that game.** Make two swaps and take a hint in Cabinet 1, in a
   way that a second tab there doesn't hear, and press Hint in that tab. The saved swaps and hint
   should stay, since README.md says that at most one move is lost. All three were erased. I saw
   this in the test browser, with `is_heard: false`. Chromium's own tabs caught up in time.

The fix for the first bug changed no start or answer, but 1,595 collections have other notes now.
Which senses of a word are everyday ones is my judgment, so a player may yet find one that's
missing.

The other gaps that README.md names did no harm. A journal that lists a creature twice shows two
pens, and nothing but a win restored a collection.

## 2027-01-09: a second review, after the worksheet and the change to Hint

I played all 2,500 rooms to a win on the released site in Chromium, with random circles, hints and
swaps. Every note, telegram and report matched a model of my own, and by the catalog each room has
one answer. In 100 rooms I followed the steps from tampered saves, and none made a wrong mark. I
also tried keys during a drag and in a dialog, touch, double clicks, Back, a win and Play again in
another tab, two tabs marking at once, full and blocked storage, a save cut short, and nine sizes
of phone or tablet. I broke none of the proved rules.

### A bug, since fixed

1. **On a small phone held sideways, a step's reason hides the whole worksheet.** In a window of
   640 by 280, open Cabinet 1, and press Catalog and then Explain a step. The words should still be
   there to read and mark, since README.md says that every word can be marked by touch on a phone.
   The list shrinks from 127 pixels to 35, which its heading fills, so no word can be seen or
   tapped, however it's scrolled. Closing the catalog and opening it again doesn't help. At 568 by
   320 the list has 11 pixels, and at 667 by 331 it has one row. Nothing is lost, and the words come
   back after a swap, a hint or a reload. Upright phones were fine.

### Questions, which the owner has since settled

1. **Should the catalog know more senses and words?** A few rooms still refuse a fair second answer.
   In Cabinet 492, HUG, MOLE and SLIP get a cross for "At least one of the finds was a part of the
   body". In Gallery 101, POOL, WEED, RING and STAR get one for "The head R belonged to something
   musical". In Vaults 237, BACKER, BUDGET, LOLLY and PADDLE tick every note, but BUDGET is "not in
   the catalog". The placard shows why each time. Adding a trait moves no bones, but a word may.
2. **Should Hint ever be spent on a circled word?** The ticket says to pass over its pairs, with no
   exception, and README.md makes one for when circles hold every pair that's left. In Cabinet 7,
   circle GULL, HAT and MOP, and press Hint. It joins U and LL, and costs the flawless win. The same
   press with the right circles in Cabinet 1 is free. The difference is whether a note joins two
   bones that are apart, and 518 rooms have no note that joins any.
3. **Should the rude list be longer?** One swap can still put a slur or an insult on a placard. In
   the list's ROT13, swapping the tails LL and CK in Cabinet 307 spells ZVPX, which 58 rooms can
   spell. Great Hall 25 spells OVAG (17 rooms), and Vaults 102 spells ZVATRE (7 rooms). Banning a
   word replaces the puzzles of its rooms.
4. **Should Clear marks ask first?** It's beside Explain a step, it drops all of a room's marks at
   one press, and Undo doesn't bring them back. The steps that made them stay counted.
5. **Does a tab from before the worksheet still matter?** With that build open in one tab, I circled
   a word and took a step in Cabinet 1 in another. A hint in the old tab's Gallery 2 erased both,
   with no message, and Cabinet 1 was then won as "flawless". README.md names this gap.

## 2027-01-09: a third review, of what the second didn't try

On the released site in Chromium I tried slow taps, clicks that slip, two fingers, and scrolling or
going Back during a drag. I tried high contrast, a doubled font, a game by keyboard alone, held keys,
and the bones' labels at ten sizes of screen. I filled the storage and freed it, cleared it from
another tab, damaged a save twice and killed the browser. I opened a menagerie of all 376 originals,
and read their names and every trait that a note gives them. In 120 rooms I loaded saves with
impossible swaps or another puzzle's moves, and then checked Undo, the win, Play again, and Next
collection in a wing that was all but finished. I broke none of the proved rules, and saw no wrong
verdict. The code hasn't changed since the second review, so its bug and questions still stand.

### Bugs, all since fixed

1. **A slow tap doesn't choose a bone, and drops the one that was chosen.** On a touch screen of 390
   by 844, open Cabinet 1 and tap the head CL. Then rest a finger on the head D for 0.3 s, and lift
   it without moving. The plinths should read DUB, CROCK and CLAWN, since the page says "Choose
   another head to swap with CL", and Hint, Catalog and the marks all take such a tap. Nothing is
   swapped, and CL is put down. A first tap that slow leaves nothing chosen either. A tap of 0.22 s
   works and one of 0.25 s doesn't, so someone who always presses that long can only drag. A mouse
   that slips 5 pixels during the second click loses the swap in the same way.
2. **In high contrast, every word on the worksheet looks circled.** Turn on forced colors, as a
   Windows contrast theme does, and press Catalog in Cabinet 1. No word has a mark, so none should
   have a ring. All 15 have the ring that means a circle, in both a light and a dark theme. Circling
   DUCK doesn't change its ring, and only its pressed button shows the mark. I emulated the setting
   in Chromium.
3. **A bone that's dropped just after a scroll goes to the wrong skeleton.** In a window of 800 by
   600, open Cabinet 1 and drag the head CL over CROCK's head. Turn the wheel to the foot of the
   page, which brings DAWN under the pointer, and let go without moving the mouse. CL should trade
   with D, since the bone is dropped on DAWN. The bone and the highlight scroll away with CROCK, and
   the plinths read CRUB, CLOCK and DAWN. Undo takes it back.

### Questions, which the owner has since settled

1. **Should a step say "Try a hint" when there's none?** In Gallery 225, swap the head M with R, then
   B, then P, to get ROOR, BAT, PEAK and MOLE. Press Hint once, which disables it, and then Explain a
   step nine times. It says "There's no simple step from here. Try a hint." The player isn't stuck,
   since the telegram names the last swap.
2. **Should a win outlast a crash?** I won Cabinet 1 and killed the browser a second later, and the
   room opened at its start, with no message. After 12 seconds the win was kept. `stet doc
   PAGES.Saving` says that up to a minute can be lost, and README.md doesn't name this gap.
3. **Should it be proved that a step uses only what the player can see?** README.md lists that as
   proved: "It's chosen without seeing the originals." In a scratch copy I had `take_step` add every
   true note about the originals to its notebook, and `stet prove` still passed. The tests caught
   it, and the committed code doesn't do it, so the rule holds but that part is only tested.
