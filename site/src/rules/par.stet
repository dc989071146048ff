// The fewest swaps that can solve a puzzle.
import ./bones { Mount, Role }

// The words may end up on any plinths, so this tries each way of placing them.
pub fn fewest_swaps(start: [Mount], originals: [Mount]) -> Int {
  costs = orders(originals).map(goal => Role.all.sum(role => swaps_needed(start, goal, role)))
  costs.min() else panic("there's always at least one order")
}

fn orders(mounts: [Mount]) -> List<List<Mount>> {
  var found: List<List<Mount>> = [[]]
  for mount in mounts {
    found = found.flat_map(order => {
      List.filled_by(order.size + 1, at => order[..at] + [mount] + order[at..])
    })
  }

  found
}

// Within one role, nothing beats fetching the right bone for each plinth in turn.
fn swaps_needed(start: [Mount], goal: [Mount], role: Role) -> Int {
  var row = start.map(mount => mount.bone(role)), swaps = 0
  for plinth, wanted in goal {
    now_at = row.find(wanted.bone(role)) else panic("the goal has a bone that the start doesn't")
    if now_at != plinth {
      row.swap(plinth, now_at)
      swaps += 1
    }
  }

  swaps
}
