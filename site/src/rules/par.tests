import ./bones { Swap, is_same_grouping, swapped }
import ./dig { Collection, Wing }
import ./helpers { mounts }

expect fewest_swaps(mounts("b-ea-r g-oa-t"), mounts("g-oa-t b-ea-r")) == 0
expect fewest_swaps(mounts("g-ea-r b-oa-t"), mounts("g-oa-t b-ea-r")) == 1

// A slow model, which tries every swap from every position that it has reached.
fn search(start: [Mount], originals: [Mount]) -> Int {
  var reached = Set<List<Mount>>(), swaps = 0
  reached.add(start)
  while not reached.any(row => is_same_grouping(row, originals)) {
    for row in copy reached {
      for role in Role.all {
        for from in 0..row.size {
          for to in 0..from { reached.add(swapped(row, Swap { role, from, to })) }
        }
      }
    }

    swaps += 1
  }

  swaps
}

test "no shorter solution turns up by trying every swap" {
  found = Collection { wing: each(Wing.cabinet, :gallery), number: each(1, 2, 3, 4, 5) }.dig()
  expect fewest_swaps(found.start, found.originals) == search(found.start, found.originals)
}
