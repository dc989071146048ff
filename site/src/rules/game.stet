// A puzzle that's being played. Only the player's swaps are kept, and the skeletons are worked out
// from those, so nothing that's been saved can lose a bone or invent one.
import json { Json }
import ./bones { Mount, Swap, is_regrouping, is_same_grouping, swapped }
import ./notes { Note, fits }
import ./puzzle { Puzzle }

// What the player has done in one collection.
pub data Progress { swaps: List<Swap> = [] }
Progress is Json

pub type Game {
  pub readonly puzzle: Puzzle,
  pub readonly mounts: List<Mount>,
  pub readonly swap_count: Int,
}
  // Every chunk is used exactly once, and keeps its role.
  claim is_regrouping(@mounts, @puzzle.originals)

// Replays the swaps, apart from any that are impossible or come after the puzzle was solved.
pub fn Game.new(take puzzle: Puzzle, progress: Progress) -> Game {
  var game = Game { mounts: puzzle.start, puzzle, swap_count: 0 }
  for swap in progress.swaps { game.make(swap) }
  game
}

fn Game.make(edit self, swap: Swap) {
  if @is_solved() or not swap.is_possible(@mounts.size) { return }
  @mounts = swapped(@mounts, swap)
  @swap_count += 1
}

pub fn Game.is_solved(self) -> Bool {
  // Nobody wins with the wrong words, and nobody is refused who has the right ones.
  claim result == is_same_grouping(@mounts, @puzzle.originals)

  fits(@mounts, @puzzle.notes)
}

// The plinth that this bone is on.
pub fn Game.plinth_of(self, bone: bones.Bone) -> Size? {
  @mounts.find_where(mount => mount.has(bone))
}
