# The Wrong Head

A word puzzle in a museum. Every skeleton spells a real word, but the heads, middles and tails have
been mixed up, and only the field notes can sort them out. Get it right, and the creatures are drawn
with their proper bodies.

    stet run --watch    # serves the page at http://127.0.0.1:8080
    stet test           # needs Node 22.15 or later, and Chromium
    stet release        # writes a static site to site/dist

It's HTML and SVG, written in Stet. Stet's pages are experimental, and this one has only been tried
in Chromium.

## Playing

Choose two heads, two middles or two tails to swap them, or drag a bone to another skeleton. Each
note has a tick while the exhibits agree with it. You win when every skeleton is a word in the
museum's catalog and every note has its tick. The words may stand in any order.

- **Catalog** lists every word that the bones can spell, and **Hint** names two bones that belong
  together. A win with no hints in the fewest swaps is flawless. A swap that's undone isn't counted.
- There are five wings of 500 collections, with three to six skeletons each. The address names the
  collection, so a friend who follows your link gets the same puzzle. About half of the Vaults'
  collections repeat an earlier one's words, and so do a few elsewhere.
- A creature's body shows its word's traits, so that a PEAR is green, with a cherry because it's
  edible and a shoot because it's a plant. The shapes of the bones are no clue.
- Your progress, and a menagerie of the creatures that you've restored, are kept in the browser.

## The rules, and how they're kept

### Proved

These hold for every puzzle that the code can make and any swaps, including saved ones that have
been tampered with. The claims are in site/src/rules, mostly on `Puzzle`, `Game` and `Journal`.

- Every chunk is used exactly once, and keeps its role. A swap trades two bones and moves no others.
- The exhibits start as built-in words with the originals' bones, and not one of them is right.
- Every note and every hint is true of the originals. A note that names a bone is about the one
  skeleton that has that bone.
- Going by the catalog's words and traits, only one grouping of the bones fits the notes. Notes stop
  being added then, and each rules out a grouping that fitted the notes before it.
- The skeletons are the start with your swaps made in order, and the count is of the swaps that were
  made. One that's impossible, or that comes after the win, is skipped and isn't counted.
- Until you've won, Undo takes back just the last swap that was made, and keeps the hints.
- The game is won exactly when the skeletons are the originals, and it never starts out won.
- A new hint is one that the skeletons disagree with, and that you haven't been given. If the hints
  run out before you've won, the notebook already joins two bones that are still apart.
- The catalog's list for a head has each word that it makes with the collection's bones, once, and
  has nothing else.
- Saving one collection's progress leaves the others' alone. A move is refused just when the saved
  game is no longer the one that you were looking at, because another tab has played on.
- No move forgets a restored collection, replaces or removes a creature, or adds either one twice.
- The next collection is the first one onward in its wing that hasn't been restored.

### Where the proofs stop

- That the originals are built-in words, with no bone repeated, is checked each time that a puzzle
  is made. It's proved that no puzzle gets past that check, but not that any puzzle is found.
- They take the catalog as given. Reading it from its files is only tested, and so is the meaning of
  "at least one of the finds".
- They cover the rules' functions. That the page calls the right one and draws its answer is only
  tested, and that includes restoring a collection only on a win.
- A creature is known by its three chunks. That no word can be chunked in two ways is only tested.
- They begin once the save has been read. If any of it is damaged, the museum opens empty without
  saying why. A save that was edited to list something twice is shown as it is.

### Only tested

site/src/rules/model.tests is a plain model of the game, which calls none of the program's
functions. These are tried for all 2,500 collections:

- A puzzle is found, and it's the one that was recorded, down to the order of its plinths and notes.
- By the model's meaning of the notes, they leave just the originals.
- The fewest swaps are those that a search of every position finds.
- The bones can't spell anything on a short list of rude words.

And these are tried on samples, except where it says "every":

- A reader who has only the page's sentences finds the originals, for every trait and every wing.
- The ticks, the placards and the counts agree with the model through long games in two tabs, and so
  does the catalog's page in twenty collections.
- Every word that can be an original wears the costume of each of its traits. Each plinth and each
  pen draws its own creature.
- Following the hints solves a puzzle, and a game that was saved earlier opens as it was left.
- A tab whose move is refused shows the newer game.
- Words of one family, such as bark, peel and rind, share their trait.
- Dragging, touch, keys, saving and a phone's width.

### Neither

The catalog's 3,900 or so words and their traits were written by hand, and no test can tell that a
pear really is edible, or that its drawing looks like a cherry. If you know a word or a sense that
the catalog lacks, you may find a second answer, which is refused. The placard shows what the
catalog knows of each word, or says "not in the catalog". The bones can also spell rude words that
the short list lacks.

A browser has no lock on its storage, so if two tabs save within a few milliseconds, one tab's move
can be lost.

### Changing the puzzles

A change to site/src/rules/data/traits.txt rewrites some notes, but moves no bones, so it's safe for
links and saved games. The other lists there, the table of wings and the search all decide which
skeletons have which number. After a change to those, old links and unfinished games could refer to
other puzzles. So site/src/rules/dig.tests keeps two digests of each wing, one with the notes and
one without, and fails if either has changed.

REVIEWS.md has the questions that are open for the owner.

## The code

| In site/src | What it has |
|-|-|
| rules/ | The words, the notes, the search for a puzzle, the game and what's saved. It has no vars or views |
| art/ | The geometry of the bones, the bodies and the costumes |
| curator.stet, hand.stet, keys.stet | The state: the open collection, the bone in hand and the shortcuts |
| views/ | The markup, with a style sheet beside each file |

It uses Stet's look, icons, dialog, shortcuts and extra/sortable/dragging. It leaves out
extra/sortable's lists, which move a row between others where this game trades two bones, and
extra/undo, since the saved list of swaps is already a history. The wings are links and not
widgets/tabs, because each collection has an address.
