# The Wrong Head

A word puzzle in a museum. Every skeleton spells a real word, but the heads, middles and tails have
been mixed up, and only the field notes can sort them out. Get it right, and the creatures are drawn
with their proper bodies.

    stet run --watch    # serves the page at http://127.0.0.1:8080
    stet test           # needs Node 22.15 or later, and Chromium
    stet release        # writes a static site to site/dist

It's HTML and SVG, written in Stet. Stet's pages are experimental, and this one has only been tried
in Chromium.

## Playing

Choose two heads, two middles or two tails to swap them, or drag a bone to another skeleton. Each
note has a tick while the exhibits agree with it. You win when every skeleton is a word in the
museum's catalog and every note has its tick. The words may stand in any order.

- **Catalog** lists every word that the bones can spell, and **Hint** names two bones that belong
  together. A win with no hints in the fewest swaps is flawless. A swap that's undone isn't counted.
- There are five wings of 500 collections, with three to six skeletons each. The address names the
  collection, so a friend who follows your link gets the same puzzle.
- A creature's body shows its word's traits, so that a PEAR is green, with a cherry because it's
  edible and a shoot because it's a plant. The shapes of the bones are no clue.
- Your progress, and a menagerie of the creatures that you've restored, are kept in the browser.

## The rules, and how they're kept

These are proved, for every puzzle that the code can make and any swaps, including saved ones that
have been tampered with. The claims are in site/src/rules, mostly on `Puzzle` and `Game`.

- Every chunk is used exactly once, and keeps its role. A swap trades two bones and moves no others.
- Every note and every hint is true of the originals.
- Only one grouping of the bones into built-in words fits the notes.
- The game is won exactly when the skeletons are the originals, and it never starts out won.

The originals are built-in words, and the exhibits start as other built-in words with the same bones.
That's checked each time that a puzzle is made, and it's proved that no puzzle gets past the check.

These are only tested:

- A puzzle is found at all. A test digs up all 2,500, and sees that none can spell anything on a
  short list of rude words.
- Notes stop being added as soon as one grouping is left. Some puzzles of each wing are compared
  with trying every grouping.
- What each kind of note means, and that its sentence on the page says the same.
- The count of the fewest swaps, and that following the hints solves a puzzle.
- The page: its figures and drawings, dragging, touch, keys, saving, several tabs and a phone's width.

The catalog's 3,900 or so words and their traits were written by hand, and no test can tell that a
pear really is edible. It lacks some real words, which count as wrong, and the placard then says
"not in the catalog". Changing the lists in site/src/rules/data changes the numbered collections, so
old links and unfinished games would then refer to other puzzles.

## The code

| In site/src | What it has |
|-|-|
| rules/ | The words, the notes, the search for a puzzle, the game and what's saved. It has no vars or views |
| art/ | The geometry of the bones, the bodies and the costumes |
| curator.stet, hand.stet, keys.stet | The state: the open collection, the bone in hand and the shortcuts |
| views/ | The markup, with a style sheet beside each file |

It uses Stet's look, icons, dialog, shortcuts and extra/sortable/dragging. It leaves out
extra/sortable's lists, which move a row between others where this game trades two bones, and
extra/undo, since the saved list of swaps is already a history. The wings are links and not
widgets/tabs, because each collection has an address.
