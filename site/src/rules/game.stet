// A puzzle that's being played. Only the player's swaps are kept, and the skeletons are worked out
// from those, so nothing that's been saved can lose a bone or invent one.
import json { Json }
import ./bones { Mount, Swap, is_regrouping, is_same_grouping, swapped }
import ./hints { pairs_of }
import ./manners
import ./notes { Note, fits }
import ./puzzle { Puzzle }
import ./worksheet { Marks }

// What the player has done in one collection. Each of the `hints` is a position in `pairs_of` the
// originals, which a Game turns into a telegram. `steps` counts the steps that changed a mark.
pub data Progress {
  swaps: List<Swap> = [],
  hints: List<Size> = [],
  marks: Marks = Marks {},
  steps: Size = 0,
}

Progress is Json

pub type Game {
  pub readonly puzzle: Puzzle,
  pub readonly mounts: List<Mount>,
  pub readonly swap_count: Int,
  pub readonly telegrams: List<Note>,  // In the order that they were sent.
}
  // Every chunk is used exactly once, and keeps its role.
  claim is_regrouping(@mounts, @puzzle.originals)
  // Whatever has been swapped, no placard reads as a word on the rude list.
  claim every mount in @mounts { not manners.is_rude(mount) }
  claim every telegram in @telegrams { telegram.is_true_of(@puzzle.originals) }

// Replays the swaps, apart from any that are impossible or come after the puzzle was solved.
pub fn Game.new(take puzzle: Puzzle, progress: Progress) -> Game {
  claim result.puzzle == puzzle
  claim if progress.swaps.is_empty() { not result.is_solved() }
  claim result.mounts == mounts_after(progress.swaps, puzzle)
  claim result.swap_count == swaps_made(progress.swaps, puzzle)
  claim result.telegrams
    == progress.hints.filter_map(position => pairs_of(puzzle.originals).get(position))

  proof manners.no_skeleton_is_rude(puzzle.start, puzzle.originals)
  offered = pairs_of(puzzle.originals)
  telegrams = progress.hints.filter_map(position => offered.get(position))
  var game = Game { mounts: puzzle.start, puzzle, swap_count: 0, telegrams }
  for done, swap in progress.swaps {
    // So far, the game is what the earlier swaps make of the start.
    invariant game.mounts == mounts_after(progress.swaps[..done], game.puzzle)
      and game.swap_count == swaps_made(progress.swaps[..done], game.puzzle)

    game.make(swap)
  }

  game
}

// The start, with each swap that's allowed made in turn.
pub spec fn mounts_after(swaps: [Swap], puzzle: Puzzle) -> [Mount] {
  last = swaps.last() else return puzzle.start
  before = mounts_after(swaps[..swaps.size - 1], puzzle)
  if is_allowed(last, before, puzzle) { swapped(before, last) } else { before }
}

// How many of the swaps were allowed when their turn came.
pub spec fn swaps_made(swaps: [Swap], puzzle: Puzzle) -> Int {
  last = swaps.last() else return 0
  earlier = swaps[..swaps.size - 1]
  swaps_made(earlier, puzzle) + Int(is_allowed(last, mounts_after(earlier, puzzle), puzzle))
}

// A swap needs two different plinths, and a puzzle that isn't yet solved.
spec fn is_allowed(swap: Swap, mounts: [Mount], puzzle: Puzzle) -> Bool {
  swap.from != swap.to
    and max(swap.from, swap.to) < mounts.size
    and not is_same_grouping(mounts, puzzle.originals)
}

fn Game.make(edit self, swap: Swap) {
  claim @puzzle == old @puzzle and @telegrams == old @telegrams
  claim if is_allowed(swap, old @mounts, @puzzle) {
    @mounts == swapped(old @mounts, swap) and @swap_count == old @swap_count + 1
  } else {
    @mounts == old @mounts and @swap_count == old @swap_count
  }

  if @is_solved() or not swap.is_possible(@mounts.size) { return }
  @mounts = swapped(@mounts, swap)
  @swap_count += 1
  proof manners.no_skeleton_is_rude(@mounts, @puzzle.originals)
}

pub fn Game.is_solved(self) -> Bool {
  // Nobody wins with the wrong words, and nobody is refused who has the right ones.
  claim result == is_same_grouping(@mounts, @puzzle.originals)

  fits(@mounts, @puzzle.notes)
}

// All that the player has been told, from the top. That's the telegrams, with the newest first, and
// then the field notes.
pub fn Game.notebook(self) -> List<Note> {
  // The claims on hints and steps speak of the notebook, so they rely on its having nothing else.
  claim result == @telegrams.reversed() + @puzzle.notes

  var notebook = @telegrams.reversed()
  notebook.extend(@puzzle.notes)
  notebook
}

// The plinth that this bone is on.
pub fn Game.plinth_of(self, bone: bones.Bone) -> Size? {
  claim every plinth, mount in @mounts { (result == plinth) == mount.has(bone) }
  claim (result is none) == not @mounts.any(mount => mount.has(bone))

  @mounts.find_where(mount => mount.has(bone))
}
