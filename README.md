# The Wrong Head

A word puzzle in a museum. Every skeleton spells a real word, but the heads, middles and tails have
been mixed up, and only the field notes can sort them out. Get it right, and the creatures are drawn
with their proper bodies.

    stet run --watch     # serves the page at http://127.0.0.1:8080
    stet test            # needs Node 22.15 or later, and Chromium
    stet test --scripts  # also tries high contrast, which needs Python 3.10 or later
    stet release         # writes a static site to site/dist

It's HTML and SVG, written in Stet. Stet's pages are experimental, and this one has only been tried
in Chromium.

## Playing

Choose two heads, two middles or two tails to swap them, or drag a bone to another skeleton. Each
note has a tick while the exhibits agree with it. You win when every skeleton is a word in the
museum's catalog and every note has its tick. The words may stand in any order.

- A press that stays in its bone's place, label included, is a tap, however long it lasts. Once it
  has left that place it's a drag, even if it comes back. A finger may always roll 15 pixels. One
  that slides further without resting first is a swipe, and chooses nothing, even if the page has
  nowhere to scroll.
- A dragged bone stays with the pointer while the page scrolls, and trades with the skeleton that's
  under the pointer when you let go.
- **Catalog** opens a worksheet of every word that the bones can spell, and **Hint** names two bones
  that belong together. A win with no hints in the fewest swaps is flawless. A swap that's undone
  isn't counted.
- There are five wings of 500 collections, with three to six skeletons each. The address names the
  collection, so a friend who follows your link gets the same puzzle. No two collections have the
  same answer, and none can spell a word on the game's list of slurs and obscenities.
- A creature's body shows its word's traits, so that a PEAR is green, with a cherry because it's
  edible and a shoot because it's a plant. The shapes of the bones are no clue.
- Your progress, and a menagerie of the creatures that you've restored, are kept in the browser.
  While that save can't be read, a message above the exhibits says so. The next move that's saved
  sets the unread text aside, under "the-wrong-head.unread". A tab that was already open shows the
  message too, but keeps its progress and saves that.
- 563 rooms have had their first puzzle replaced, because it could spell a listed word or repeated a
  lower number's answer. Such a room ignores the swaps and hints that were saved for the old puzzle,
  and keeps its seal and its creatures. A replacement follows its wing's rules, except that in the
  Vaults its bones may make words in as few as three ways, where the others need five.

### The worksheet

It shows each word's chunks and traits, with the notes and telegrams beside them, or above them on a
phone. Each word has a button to cross it out and one to circle it, and pressing the same one again
clears the mark. A circle dims the other words that share a bone with it. They keep their own marks,
and can't be circled. A word is *left* if it's neither crossed out nor dimmed, and each head counts
its words that are left. Until the win, a placard shows its word's mark. Marks move no bones, never
stop a swap or a win, and count as neither swaps nor hints. In any theme, including high contrast, a
circled word has a ring, a crossed one has a line through it and a dimmed one has dashes.

**Explain a step** does the first of these that applies, and says which words it changed and why.

1. It clears the alphabetically first mistake, which is a cross on an original or a circle on any
   other word. Nothing else tells you whether a mark is right, except for what you can infer from a
   free press of Hint (below).
2. It quotes the topmost note or telegram that rules out words that are left, and crosses them out.
   Such a word has a bone that the note names, and on a plinth it would make the note disagree.
3. It finds the first *need* that just one word left can meet, and circles that word, unless it's
   circled already. Each bone needs a word, and so does each "At least one" note. The order is
   heads, middles and tails, each alphabetically, and then those notes from the top.
4. It finds the first need for which some words that are left can't meet it, and share a bone with
   every word left that can. It crosses those out.

Otherwise it changes nothing, and says that every word is circled, or that there's no simple step.

- A step that changes a mark counts as one hint in the report, and adds no telegram. Its reason
  stays on show until the next move, or a reload. It's under the words, or under the notes in a low
  window, such as a phone held sideways.
- Undo takes back only swaps, and Start over keeps the marks and the count of steps. **Clear marks**
  keeps the count. Only Play again forgets it, and that clears the marks too.
- After a win the worksheet can still be read, but its marks can't change and it takes no steps.
- Marks and the count are saved for each room. Changing a mark is a move, so it's refused in a tab
  that's behind. A step that's refused explains nothing, unless the other tab took that very step.
- A step that changes nothing is free, so it costs no hint to learn that a full set of circles is
  right.
- A saved mark is ignored if its word isn't on the worksheet, or if it's a circle that an earlier
  circle dims. A word that's saved with both marks has the circle, if it can.

### Hints

**Hint**, or the H key, goes through the originals' pairs of bones in a fixed order, each word's
head and middle and then its middle and tail, and sends a telegram that joins the first one. It
passes over a pair that's together on a plinth, that a note or a telegram already joins, or whose
two bones are both in one circled word.

- It doesn't matter who circled the word, or whether the circle is right. Crosses and dimming change
  nothing. Once a circle is cleared, its pairs are back in their old place in the order.
- A hint changes no mark and counts as one in the report. A pair that's passed over counts for
  nothing. Telegrams stay as they are, whatever is marked later.
- Circles never leave you stuck. If they hold every pair that Hint could still give, and no note or
  telegram joins two bones that are apart, Hint gives the first of those pairs after all.
- If they hold every such pair, and a note or a telegram does join two bones that are apart, Hint
  says so and counts for nothing. It doesn't judge a mark, but you can infer from it that every pair
  is on a plinth, in the notebook or in a circled word.
- Each such press leaves one notice on show for five seconds. It goes sooner if you dismiss it or
  leave the room, or at the room's next move in any tab.
- Marks never disable the button, since that would show whether they're right as they were made.

## The rules, and how they're kept

### Proved

These hold for every puzzle that the code can make, and for any swaps and marks, even in a save that
has been tampered with. The *originals* are the right answer. A *grouping* is any way to put all the
bones together, and the *notebook* is the field notes and the telegrams. The claims are in
site/src/rules, mostly on `Puzzle`, `Game`, `Worksheet`, `take_step` and `Journal`.

**The puzzle**

- Every bone is used exactly once, and keeps its role. A swap trades two bones and moves no others.
- The exhibits start as catalog words with the originals' bones, and not one of them is right.
- Whatever you swap, no skeleton spells a word on the rude list.
- Every note and telegram is true of the originals. A note that names a bone is about the one
  skeleton that has that bone.
- Going by the catalog's words and traits, only one grouping fits the notes. Each note rules out a
  grouping that fitted the notes before it.
- You win exactly when the skeletons are the originals, so a game never starts out won.
- The skeletons show your swaps, made in order, and each one is counted. A swap that's impossible,
  or that comes after the win, is skipped and isn't counted.
- Until you've won, Undo takes back just the last swap. It keeps the hints, the marks and the count
  of steps.

**Hints**

- A hint joins two bones that are apart on the plinths, and that the notebook doesn't join yet.
- It's the first such pair that isn't in one circled word.
- A pair in a circled word is a last resort. It's only given when there's no other, and the bones
  that the notebook joins are all together already.
- If there's no hint for you before the win, the notebook already joins two bones that are apart.

**The worksheet**

- It lists each catalog word that the bones can spell, once, and nothing else.
- No two circled words share a bone, and only a listed word has a mark.
- Marking one word changes no other's mark. The worksheet accepts any mark but a circle on a dimmed
  word.
- A step never crosses out an original, or circles any other word.
- It calls a mark a mistake only if it is one, and does nothing else while there is one.
- Any other step follows from the notebook and your marks. It's chosen without seeing the originals,
  from nothing but the worksheet and the notebook.
- A step makes the marks that it reports and no others, and reports a change only if it made one. If
  it says that every word is circled, every original is.

**Saving**

- A move in one room leaves the other rooms' games alone.
- A move is kept if the saved game is still the one that you were looking at, and is refused if
  another tab has changed it.
- Moves that were saved before a room's puzzle was replaced are never used in the new puzzle. A room
  that has never had a replacement gets back the moves that were saved for it.
- Reading a save gives a word no mark that wasn't saved for it.
- No move forgets a restored room, changes or removes a creature, or adds either one twice.
- Next collection leads to the next room in the wing that hasn't been restored, going from the last
  room round to the first.

### Where the proofs stop

- **The page** is only tested. The proofs cover the rules' functions, and not that the page calls
  the right one or shows its answer in the right words. So these are only tested too: a room is
  restored only on a win, the marks freeze then, the report's count of hints is right, only Play
  again resets that count, Hint is told of your circles, and hints and marks leave each other alone.
- **Marks,** including a step's, reach the page by being saved and read back. That each comes back
  as it was made is only tested.
- **Steps** are proved never to make a wrong mark. That one is found, which one comes first, and
  that its reason is the right one are only tested.
- **Each room's puzzle** is checked as it's made: its originals are catalog words, with no bone
  repeated and nothing rude to spell. It's proved that no puzzle gets past that check. That a puzzle
  is found is only tested, and so is that it's the same one each time, which links and saved games
  rely on.
- **The data** is taken as given. Reading the catalog, the rude list and the replacements from their
  files is only tested. So is the meaning of "at least one of the finds", and that no word can be
  split into bones in two ways, which would give it two pens in the menagerie.
- **The browser's storage** is outside the proofs. If it's full or blocked, a notice says that your
  moves weren't saved. If any of a save is damaged, none of it is used, not even the restored rooms
  or the creatures, though a mark on an unknown word is just ignored. A save that was edited to list
  something twice is shown as it is.

### Only tested

In site/src/rules, model.tests and worksheet_model.tests are plain models of the game and the
worksheet, which call none of the program's functions. These are tried for all 2,500 collections:

- A puzzle is found, and it's the one that was recorded, down to the order of its plinths and notes.
- By the model's meaning of the notes, they leave just the originals.
- The fewest swaps are those that a search of every position finds.
- The bones can't spell anything on the rude list, as the model reads it.
- No two have the same originals, in any order.
- A room has a replacement just if its first puzzle was rude or a repeat. Every other room has the
  start, the answer and the notes that it had before there were replacements.
- From a blank worksheet, each step and its reason are the model's. Steps alone circle the originals
  in all but Gallery 225, Great Hall 122 and 454, and Rotunda 474.
- Through a game with no circles, one with random marks and one with every original circled, each
  hint is the model's.

And these are tried on samples, except where it says "every":

- A reader who has only the page's sentences finds the originals, for every trait and every wing.
- The ticks, the placards and the counts agree with the model through long games in two tabs, and so
  does the catalog's page in twenty collections.
- Every word that can be an original wears the costume of each of its traits. Each plinth and each
  pen draws its own creature.
- Following the hints solves a puzzle, and a game that was saved earlier opens as it was left.
- A room with a replacement opens at its new start, with its seal, and is then saved as usual.
- A damaged save is announced until a move has been saved, and a first visit has no message.
- A tab whose move is refused shows the newer game, and a refused step shows no reason.
- The steps are the model's among telegrams and a player's own marks. The marks, the counts of words
  left, the telegrams and the report's hints agree with it in two tabs, and only a step comments on
  a mark.
- The H key gives the hint that the button does, and circles don't disable the button.
- A free press of Hint leaves one notice, which goes at each kind of move.
- With the most words, 101, the notes stay in view on a laptop, and every word can be marked by
  touch on a phone. A step's reason is in view on both. After a step, each word, each note and the
  reason can be scrolled into view in nine shapes of window, down to 640 by 280 and 568 by 320.
- In forced colors, light and dark, each state of a word looks different, and the skeleton under a
  dragged bone is outlined. test/high_contrast.py emulates them, which a page test can't.
- Words of one family, such as bark, peel and rind, share their trait.
- Presses by a finger or a mouse, of up to 3 seconds, are the taps and drags that a model says.
  A drop goes to the skeleton under the pointer, after a scroll or a change of the window's size.
- Dragging, touch, keys, saving and a phone's width.

### Neither

The catalog's 3,900 or so words and their traits were written by hand, and no test can tell that a
pear really is edible, or that its drawing looks like a cherry. If you know a word or a sense that
the catalog lacks, you may find a second answer, which is refused. The placard shows what the
catalog knows of each word, or says "not in the catalog".

The rude list, site/src/rules/data/rude.txt, is the limit: the bones can still spell a rude
word that it lacks. It's in ROT13, and leaves out everyday words such as COOT, NIP and DIKE.

A browser that crashes can lose its latest moves, even a win, since it may take up to a minute to
write them to disk.

A browser has no lock on its storage, so if two tabs save within a few milliseconds, one tab's move
can be lost. A tab that's still running the page from before the replacements doesn't know of them,
so when it saves, the rooms that have one go back to their starts. Seals and creatures stay. In the
same way, a tab from before the worksheet drops every room's marks and count of steps when it saves.

The worksheet's labels and announcements are tested as markup, and not with a real screen reader.
Touch and high contrast are emulated, and haven't been tried on a real device.

### Changing the puzzles

A change to site/src/rules/data/traits.txt rewrites some notes, but moves no bones, so it's safe for
links and saved games. The catalog's words, the specimens, the showpieces, avoided.txt, the table of
wings and the search all decide which skeletons have which number. After a change to those, old
links and unfinished games could refer to other puzzles. So site/src/rules/dig.tests keeps digests
of each wing, with the notes and without, and fails if any has changed.

To ban another word, add it to rude.txt and not to avoided.txt. The rooms that can spell it
then have no puzzle, and the tests fail, until each has a new line in replacements.txt. This
proposes the lines for one wing, and after adding them you'll need to renew that wing's digests:

    stet eval site/src/rules/proposals.stet -v 'lines_to_add(:gallery)'

## The code

| In site/src | What it has |
|-|-|
| rules/ | The words, the notes, the search for a puzzle, the game, the worksheet and its steps, and what's saved. It has no vars or views |
| art/ | The geometry of the bones, the bodies and the costumes |
| curator.stet, hand.stet, keys.stet | The state: the open collection, the bone in hand and the shortcuts |
| views/ | The markup, with a style sheet beside each file |

It uses Stet's look, icons, dialog, shortcuts, toasts and extra/sortable/dragging. It leaves out
extra/sortable's lists, which move a row between others where this game trades two bones, and
extra/undo, since the saved list of swaps is already a history. The wings are links and not
widgets/tabs, because each collection has an address. The worksheet is a list for each head and not
an extra/data_table, since its order is fixed and words side by side aren't a row. It leaves out
extra/panes too, since the notes need only a fixed width, and move above the words on a phone.
