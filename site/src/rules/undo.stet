// Undo. The saved swaps are already a history, so it only has to shorten them.
import ./bones { Swap, is_same_grouping }
import ./game { Progress, mounts_after, swaps_made }
import ./puzzle { Puzzle }

// Takes back the last swap that was made, along with any impossible ones that were saved after it.
pub fn undone(progress: Progress, puzzle: Puzzle) -> Progress {
  claim result == Progress { ..progress, swaps: result.swaps }
  claim result.swaps.size <= progress.swaps.size
    and result.swaps == progress.swaps[..result.swaps.size]
  claim if not is_same_grouping(mounts_after(progress.swaps, puzzle), puzzle.originals) {
    swaps_made(result.swaps, puzzle) == max(swaps_made(progress.swaps, puzzle) - 1, 0)
  }

  kept = progress.swaps.find_last_where(swap => swap.is_possible(puzzle.start.size)) else 0
  proof possible_swaps_count(progress.swaps, puzzle)
  proof possible_swaps_count(progress.swaps[..kept], puzzle)
  proof a_win_is_final(progress.swaps, kept, puzzle)
  Progress { ..progress, swaps: progress.swaps[..kept] }
}

// Until the puzzle is solved, every swap that's possible is made.
proof fn possible_swaps_count(swaps: [Swap], puzzle: Puzzle) {
  claim mounts_after(swaps, puzzle).size == puzzle.start.size
  claim is_same_grouping(mounts_after(swaps, puzzle), puzzle.originals)
    or swaps_made(swaps, puzzle) == swaps.count(swap => swap.is_possible(puzzle.start.size))

  if swaps.size > 0 { possible_swaps_count(swaps[..swaps.size - 1], puzzle) }
}

proof fn a_win_is_final(swaps: [Swap], done: Int, puzzle: Puzzle) {
  require 0 <= done <= swaps.size
  claim if is_same_grouping(mounts_after(swaps[..done], puzzle), puzzle.originals) {
    mounts_after(swaps, puzzle) == mounts_after(swaps[..done], puzzle)
  }

  if done < swaps.size { a_win_is_final(swaps[..swaps.size - 1], done, puzzle) }
}
