// What Hint says next. A hint is a pair of bones that belong together, which comes as a telegram.
import ./bones { Mount, is_regrouping, is_same_grouping }
import ./game { Game }
import ./notes { Note }

// The originals' pairs of bones, as notes that join each head to its middle, and each middle to its
// tail.
pub fn pairs_of(originals: [Mount]) -> List<Note> {
  claim every pair in result { pair is :together(_, _) and pair.is_true_of(originals) }

  // Saved hints are positions in this list, so its order can't change.
  claim result.size == 2 * originals.size
  claim every i, mount in originals {
    result[2 * i] == :together(mount.bone(:head), mount.bone(:middle))
      and result[2 * i + 1] == :together(mount.bone(:middle), mount.bone(:tail))
  }

  var found = List<Note>()
  for mount in originals {
    found.push(:together(mount.bone(:head), mount.bone(:middle)))
    found.push(:together(mount.bone(:middle), mount.bone(:tail)))
  }

  found
}

// The position of the first pair that's apart on the plinths, that isn't in the notebook, and that
// isn't in a circled word. A circled one is only given to a player who'd otherwise be stuck.
pub fn next_hint(game: Game, circled: [Mount]) -> Size? {
  spec pairs = pairs_of(game.puzzle.originals)

  // A hint always tells the player something that they need, and haven't been told.
  claim if result is some(position) {
    pairs.get(position) is some(hint)
      and not hint.is_true_of(game.mounts)
      and not game.notebook().has(hint)
  }

  // Nobody is left stuck. If the hints have run out, a pair in the notebook is still to be mended.
  claim if result is none and not game.is_solved() {
    game.notebook().any(note => note is :together(_, _) and not note.is_true_of(game.mounts))
  }

  // It's the first that's wanted and isn't circled, which with no circles is the first that's
  // wanted.
  spec first_wanted = pairs.find_where(pair => is_wanted(pair, game))
  spec first_uncircled =
    pairs.find_where(pair => is_wanted(pair, game) and not is_in(pair, circled))
  claim if first_uncircled is not none { result == first_uncircled }
  claim if circled.is_empty() { result == first_wanted }

  // No hint is spent on a circled word while the player has anything else to go on.
  claim if result is some(position) and pairs.get(position) is some(hint) and is_in(hint, circled) {
    result == first_wanted
      and pairs.all(pair => not is_wanted(pair, game) or is_in(pair, circled))
      and game.notebook().all(note => note is not :together(_, _) or note.is_true_of(game.mounts))
  }

  proof pairs_settle_it(game.mounts, game.puzzle.originals)
  (offered, notebook) = (pairs_of(game.puzzle.originals), game.notebook())
  prove every pair in offered {
    is_news(pair, notebook, game.mounts) == is_wanted(pair, game)
  }

  uncircled = offered.find_where(
    pair => is_news(pair, notebook, game.mounts) and not is_circled(pair, circled)
  )
  if uncircled is not none or has_a_pair_to_mend(notebook, game.mounts) { return uncircled }
  offered.find_where(pair => is_news(pair, notebook, game.mounts))
}

fn is_news(pair: Note, notebook: [Note], mounts: [Mount]) -> Bool {
  not (pair.is_true_of(mounts) or notebook.has(pair))
}

// One circled word has both bones. A pair that's split between two of them isn't circled.
fn is_circled(pair: Note, circled: [Mount]) -> Bool { circled.any(word => pair.describes(word)) }

fn has_a_pair_to_mend(notebook: [Note], mounts: [Mount]) -> Bool {
  notebook.any(note => note is :together(_, _) and not note.is_true_of(mounts))
}

// The two bones are on different plinths, and nothing in the notebook joins them. This and `is_in`
// call none of the helpers above, so that a slip in one of those can't be in the claims too.
spec fn is_wanted(pair: Note, game: Game) -> Bool {
  not is_in(pair, game.mounts) and not game.notebook().has(pair)
}

// One of these words has both bones.
spec fn is_in(pair: Note, words: [Mount]) -> Bool {
  pair is :together(first, second) and words.any(word => word.has(first) and word.has(second))
}

// Only the originals have every pair right.
proof fn pairs_settle_it(mounts: [Mount], originals: [Mount]) {
  require is_regrouping(mounts, originals)
  claim is_same_grouping(mounts, originals)
    or pairs_of(originals).any(pair => pair is :together(_, _) and not pair.is_true_of(mounts))

  offered = pairs_of(originals)
  if originals.find_where(original => not mounts.has(original)) is some(i) {
    // An original that's on no plinth has one of its two pairs broken.
    prove not offered[2 * i].is_true_of(mounts) or not offered[2 * i + 1].is_true_of(mounts)
  } else {
    prove is_same_grouping(mounts, originals)
  }
}
