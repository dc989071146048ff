# The Wrong Head

This is a word puzzle for one player, set in a museum. Every skeleton spells a real word, but the
heads, middles and tails have been mixed up, and only the field notes can sort them out. Get it
right, and the creatures are drawn with their proper bodies.

It's a web page of HTML and SVG, written in Stet. To start it, run this, and open
http://127.0.0.1:8080. You'll need Node 22.15 or later.

    stet run --watch

## How to play

Each room of the museum has one collection of skeletons, and each skeleton has three *bones*: a
head, a middle and a tail. Choose two heads, two middles or two tails to swap them, or drag a bone
to another skeleton. Each note has a tick while the skeletons agree with it. You win when every
skeleton is a word in the museum's catalog and every note has its tick. Those words are the
*originals*, and they may stand in any order.

### An example

A first visit opens Cabinet 1, whose skeletons are CL-U-B, CR-O-CK and D-A-WN. It has three notes.

1. The head CR and the middle A were found together.
2. The head CR belonged to something edible.
3. The head D belonged to an animal.

By the first note, CR begins CRAB or CRACK, and by the second it must be CRAB. With the bones that
remain, D can begin DOCK, DOWN or DUCK, and the third note picks DUCK. That leaves CLOWN.

| Choose | And then | The skeletons read | The notes with a tick |
|-|-|-|-|
| the middle O | the middle A | CLUB, CRACK, DOWN | 1 |
| the tail B | the tail CK | CLUCK, CRAB, DOWN | 1 and 2 |
| the head CL | the head D | DUCK, CRAB, CLOWN | 1, 2 and 3 |

The creatures get their bodies, and the report says "A flawless restoration! With no hints, it took
you 3 swaps. It can't be done in fewer."

### The museum

- There are five wings of 500 rooms, with three to six skeletons each. The address names the room,
  so a friend who follows your link gets the same puzzle. No two rooms have the same answer.
- A placard shows what the catalog knows of its word, or says "not in the catalog".
- A win restores the room, which gets a seal, and its creatures move into your menagerie. A win with
  no hints in the fewest swaps is flawless. A swap that's undone isn't counted.
- **Undo** takes back a swap and **Start over** takes back all of them, and both keep the rest. Only
  **Play again** forgets the hints and the count of steps, and it clears the marks too.
- A creature's body shows its word's traits, so that a PEAR is green, with a cherry because it's
  edible and a shoot because it's a plant. The shapes of the bones are no clue.

### The worksheet

**Catalog** opens a worksheet of every word that the bones can spell, with each word's bones and
traits. The notes, and any telegrams from Hint, are beside the words, or above them on a phone.

- Each word has a button to cross it out and one to circle it, and pressing the same one again
  clears the mark. **Clear marks** clears them all.
- A circle dims the other words that share a bone with it. They keep their own marks, and can't be
  circled. A word is *left* if it's neither crossed out nor dimmed, and each head counts its words
  that are left.
- In any theme, including high contrast, a circled word has a ring, a crossed one has a line through
  it and a dimmed one has dashes. Until the win, a placard shows its word's mark too.
- Marks move no bones, never stop a swap or a win, and count as neither swaps nor hints.
- After a win the worksheet can still be read, but its marks can't change and it takes no steps.

**Explain a step** does the first of these that applies, and says which words it changed and why.

1. It clears the alphabetically first mistake, which is a cross on an original or a circle on any
   other word. Nothing else tells you whether a mark is right, except for what you can infer from a
   free press of Hint.
2. It quotes the topmost note or telegram that rules out words that are left, and crosses them out.
   Such a word has a bone that the note names, and on a plinth it would make the note disagree.
3. It finds the first *need* that just one word left can meet, and circles that word, unless it's
   circled already. Each bone needs a word, and so does each "At least one" note. The order is
   heads, middles and tails, each alphabetically, and then those notes from the top.
4. It finds the first need for which some words that are left can't meet it, and share a bone with
   every word left that can. It crosses those out.

A step that changes a mark counts as one hint in the report, and adds no telegram. If none of those
applies, it says that every word is circled, or that there's no simple step. That's free, so it
costs no hint to learn that a full set of circles is right. A step's reason stays on show until the
next move, or a reload. It's under the words, or under the notes in a low window, such as a phone
held sideways.

### Hints

**Hint**, or the H key, sends a *telegram* that joins two bones of one original. The *notebook* is
the telegrams, with the newest on top, and then the field notes. A hint counts as one in the report
and changes no mark, and its telegram stays as it is, whatever is marked later.

Hint goes through the originals' pairs of bones in a fixed order, each word's head and middle and
then its middle and tail, and gives the first that it doesn't pass over. At no cost, it passes over
a pair that's together on a plinth, that the notebook already joins, or whose two bones are both in
one circled word. It doesn't matter who circled the word, or whether the circle is right, and
crosses and dimming change nothing. Once a circle is cleared, its pairs are back in their old place.

Marks never disable the button, since that would show whether they're right as they were made. If
circles hold every pair that Hint could still give, one of two things happens.

- If the bones that the notebook joins are all together, Hint gives the first of those pairs after
  all, so circles never leave you stuck.
- Otherwise the press is free, and leaves one notice that the notebook joins two bones that are
  apart. It doesn't judge a mark, but you can infer that every pair is on a plinth, in the notebook
  or in a circled word. The notice goes after five seconds, or sooner if you dismiss it or leave the
  room, or at the room's next move in any tab.

### Taps and drags

- A press that stays in its bone's place, label included, is a tap, however long it lasts. Once it
  has left that place it's a drag, even if it comes back.
- A finger may always roll 15 pixels. One that slides further without resting first is a swipe, and
  chooses nothing, even if the page has nowhere to scroll.
- A dragged bone stays with the pointer while the page scrolls, and trades with the skeleton that's
  under the pointer when you let go.

### Saving

- The browser keeps each room's swaps, hints, marks and count of steps, along with the seals and the
  menagerie. If its storage is full or blocked, a notice says that your moves weren't saved.
- A tab is *behind* if another has changed the room's saved game without its knowing. Its move is
  then refused, and it shows the newer game. Changing a mark is a move too. A step that's refused
  explains nothing, unless the other tab took that very step.
- If any of a save is damaged, none of it is used, not even the seals or the creatures, and a
  message above the exhibits says so. The next move that's saved sets the unread text aside, under
  "the-wrong-head.unread". A tab that was already open shows the message too, but keeps its progress
  and saves that.
- A saved mark is just ignored if its word isn't on the worksheet, or if it's a circle that an
  earlier circle dims. A word that's saved with both marks has the circle, if it can. A save that
  was edited to list something twice is shown as it is.

## What you can rely on

### Proved

These hold for every puzzle that the code can make, and for any swaps and marks, even in a save that
has been tampered with. They're claims on the functions in site/src/rules, and not on the page that
calls those. A *grouping* is any way to put all the bones together.

**The puzzle**

- Every bone is used exactly once, and keeps its role. A swap trades two bones and moves no others.
- The originals are catalog words. The skeletons start as catalog words with the same bones, and not
  one of them is right.
- Whatever you swap, no skeleton spells a word on the *rude list* of slurs and obscenities.
- Every note and telegram is true of the originals. A note that names a bone is about the one
  skeleton that has that bone.
- Going by the catalog's words and traits, only one grouping fits the notes. Each note rules out a
  grouping that fitted the notes before it.
- You win exactly when the skeletons are the originals, so a game never starts out won.
- The skeletons show your swaps, made in order, and each one is counted. A swap that's impossible,
  or that comes after the win, is skipped and isn't counted.
- Until you've won, Undo takes back the last swap and changes nothing else.

**Hints and the worksheet**

- Given your circles, Hint picks its pair, or none, just as the rules above say. If there's no hint
  for you before the win, the notebook already joins two bones that are apart.
- The worksheet lists each catalog word that the bones can spell, once, and nothing else.
- It accepts any mark on a listed word but a circle on a dimmed one, so no two circled words share a
  bone. Only a listed word has a mark, and marking one word changes no other's.
- A step never crosses out an original, or circles any other word. It calls a mark a mistake only if
  it is one, and does nothing else while there is one.
- Any other step follows from the notebook and your marks, and is chosen from nothing but the
  worksheet and the notebook, without seeing the originals.
- A step makes the marks that it reports and no others, and reports a change only if it made one. If
  it says that every word is circled, every original is.

**Saving**

- A move is kept just if the saved game is still the one that you were looking at, and it leaves the
  other rooms' games alone.
- If a room's puzzle has been [replaced](#changing-the-puzzles), moves that were saved for the old
  one are never used in the new. A room that has never had a replacement gets back its saved moves.
- Reading a save gives a word no mark that wasn't saved for it.
- No move forgets a restored room, changes or removes a creature, or adds either one twice.
- Next collection leads to the next room in the wing that hasn't been restored, going from the last
  room round to the first.

### Only tested

No other rule of the game is proved. Many of the tests compare the program with plain models of the
game and the worksheet, which call none of its functions. These are tested in all 2,500 rooms:

- A puzzle is found, and it's the one that was recorded, down to the order of its plinths and notes,
  which links and saved games rely on. The proofs only say that a puzzle that's found is sound.
- No two rooms have the same originals, and a room has a replacement just if it needs one.
- The fewest swaps are those that a search of every position finds.
- Each hint is the model's, and so are each step and its reason from a blank worksheet. Steps alone
  circle the originals in all but Gallery 225, Great Hall 122 and 454, and Rotunda 474.

These are tested on samples, except where it says "every":

- The page calls the right rule, and shows its answer in the right words. That includes restoring a
  room only on a win, freezing the marks then, counting the hints and telling Hint of your circles.
  It agrees with the models through long games in two tabs, with telegrams and a player's own marks.
- A reader who has only the page's sentences finds the originals, for every trait and every wing.
  Following the hints wins too.
- The catalog, the rude list and the replacements are read rightly from their files, which the
  proofs take as given, as they do the meaning of "at least one of the finds". Words of one family,
  such as bark, peel and rind, share their trait. No word can be split into bones in two ways, which
  would give it two pens in the menagerie.
- Each mark comes back from the browser's storage as it was made, and the page follows the rules
  above with a save that's old, damaged or shared by two tabs.
- Keys work, and presses of up to 3 seconds are the taps and drags that a model says.
- With the most words, 101, the notes stay in view on a laptop, every word can be marked by touch on
  a phone, and a step's reason is in view on both. After a step, each word, each note and the reason
  can be scrolled into view in nine shapes of window, down to 640 by 280 and 568 by 320.
- In forced colors, light and dark, each state of a word looks different, and the skeleton under a
  dragged bone is outlined.
- Every word that can be an original wears the costume of each of its traits, and each plinth and
  each pen draws its own creature.

### Neither

- The catalog's 3,900 or so words and their traits were written by hand, and no test can tell that a
  pear really is edible, or that its drawing looks like a cherry. If you know a word or a sense that
  the catalog lacks, you may find a second answer, which is refused.
- The bones can still spell a rude word that the rude list lacks. It leaves out everyday words such
  as COOT, NIP and DIKE.
- A browser that crashes can lose its latest moves, even a win, since it may take up to a minute to
  write them to disk. It has no lock on its storage, so if two tabs save within a few milliseconds,
  one tab's move can be lost.
- A tab that's still running an old version of the page drops what it doesn't know of when it saves.
  One from before the worksheet drops every room's marks and count of steps, and one from before the
  replacements sends the replaced rooms back to their starts. Seals and creatures stay.
- Stet's pages are experimental, and this one has only been tried in Chromium. Touch and high
  contrast are emulated, and the worksheet's labels and announcements are tested as markup, with no
  real device or screen reader.

## Working on the code

    stet prove           # proves the claims
    stet test            # needs Chromium
    stet test --scripts  # also tries high contrast, which needs Python 3.10 or later
    stet release         # writes a static site to site/dist

| In site/src | What it has |
|-|-|
| rules/ | The words, the notes, the search for a puzzle, the game, hints, the worksheet and its steps, and what's saved. It has no vars or views |
| art/ | The geometry of the bones, the bodies and the costumes |
| curator.stet, keys.stet | The open room and its moves, and the shortcuts |
| hand.stet, glides.stet, layout.stet | The bone in hand, the glide after a swap, and the measuring of the page |
| views/ | The markup, with a style sheet beside each file |

A file's tests are beside it, and the models are rules/model.tests and rules/worksheet_model.tests.
Page tests that span several files are named for their subject, as saving.tests, hints.tests and
long_game.tests are, and they share helpers.tests. A page test can't force colors, so
test/high_contrast.py drives Chromium itself.

The page uses Stet's look, icons, dialog, shortcuts, toasts and extra/sortable/dragging. It leaves
out extra/sortable's lists, which move a row between others where this game trades two bones, and
extra/undo, since the saved list of swaps is already a history. The wings are links and not
widgets/tabs, because each room has an address. The worksheet is a list for each head and not an
extra/data_table, since its order is fixed and words side by side aren't a row. It leaves out
extra/panes too, since the notes need only a fixed width, and move above the words on a phone.

### Changing the puzzles

The data is in site/src/rules/data. A change to traits.txt rewrites some notes, but moves no bones,
so it's safe for links and saved games. The catalog's words, the specimens, the showpieces,
avoided.txt, the table of wings and the search all decide which skeletons have which number. After a
change to those, old links and unfinished games could refer to other puzzles. So rules/dig.tests
keeps digests of each wing, with the notes and without, and fails if any has changed.

A room has a *replacement* if the search's puzzle for it could spell a word on the rude list, or
repeats a lower number's answer, and replacements.txt lists the 563 that do. Such a room keeps the
seal and the creatures of its old puzzle. A replacement follows its wing's rules, except that in the
Vaults its bones may make words in as few as three ways, where the others need five.

To ban another word, add it in ROT13 to the rude list, rude.txt, and not to avoided.txt. The rooms
that can spell it then have no puzzle, and the tests fail, until each has a new line in
replacements.txt. This proposes the lines for one wing, and after adding them you'll need to renew
that wing's digests:

    stet eval site/src/rules/proposals.stet -v --for 10m 'lines_to_add(:gallery)'
