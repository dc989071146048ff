// A puzzle that's being played. Only the player's swaps are kept, and the skeletons are worked out
// from those, so nothing that's been saved can lose a bone or invent one.
import json { Json }
import ./bones { Mount, Swap, is_regrouping, is_same_grouping, swapped }
import ./notes { Note, fits }
import ./puzzle { Puzzle }

// What the player has done in one collection. A hint is a position in the puzzle's `joints`.
pub data Progress { swaps: List<Swap> = [], hints: List<Size> = [] }
Progress is Json

pub type Game {
  pub readonly puzzle: Puzzle,
  pub readonly mounts: List<Mount>,
  pub readonly swap_count: Int,
  pub readonly hints: List<Note>,
}
  // Every chunk is used exactly once, and keeps its role.
  claim is_regrouping(@mounts, @puzzle.originals)
  claim every hint in @hints { hint.is_true_of(@puzzle.originals) }

// Replays the swaps, apart from any that are impossible or come after the puzzle was solved.
pub fn Game.new(take puzzle: Puzzle, progress: Progress) -> Game {
  claim result.puzzle == puzzle
  claim if progress.swaps.is_empty() { not result.is_solved() }

  offered = joints(puzzle.originals)
  hints = progress.hints.filter_map(position => offered.get(position))
  var game = Game { mounts: puzzle.start, puzzle, swap_count: 0, hints }
  for swap in progress.swaps { game.make(swap) }
  game
}

fn Game.make(edit self, swap: Swap) {
  claim @puzzle == old @puzzle
  claim if swap.is_possible(@mounts.size) and not old @is_solved() {
    @mounts == swapped(old @mounts, swap)
  } else {
    @mounts == old @mounts
  }

  if @is_solved() or not swap.is_possible(@mounts.size) { return }
  @mounts = swapped(@mounts, swap)
  @swap_count += 1
}

pub fn Game.is_solved(self) -> Bool {
  // Nobody wins with the wrong words, and nobody is refused who has the right ones.
  claim result == is_same_grouping(@mounts, @puzzle.originals)

  fits(@mounts, @puzzle.notes)
}

// The first joint that's wrong on the plinths, and that no note or hint has already given.
pub fn Game.next_hint(self) -> Size? {
  joints(@puzzle.originals).find_where(joint => {
    not (joint.is_true_of(@mounts) or @hints.has(joint) or @puzzle.notes.has(joint))
  })
}

// Notes that join each head to its middle, and each middle to its tail.
fn joints(originals: [Mount]) -> List<Note> {
  claim every joint in result { joint.is_true_of(originals) }

  var found = List<Note>()
  for mount in originals {
    found.push(:together(mount.bone(:head), mount.bone(:middle)))
    found.push(:together(mount.bone(:middle), mount.bone(:tail)))
  }

  found
}

// The plinth that this bone is on.
pub fn Game.plinth_of(self, bone: bones.Bone) -> Size? {
  @mounts.find_where(mount => mount.has(bone))
}
