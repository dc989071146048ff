import ./bones { Swap, is_same_grouping, swapped }
import ./dig { Collection, Wing }
import ./helpers { mounts }
import ./model

expect fewest_swaps(mounts("b-ea-r g-oa-t"), mounts("g-oa-t b-ea-r")) == 0
expect fewest_swaps(mounts("g-ea-r b-oa-t"), mounts("g-oa-t b-ea-r")) == 1

// A slow model, which tries every swap from every position that it has reached.
fn search(start: [Mount], originals: [Mount]) -> Int {
  var reached = Set<List<Mount>>(), swaps = 0
  reached.add(start)
  while not reached.any(row => is_same_grouping(row, originals)) {
    for row in copy reached {
      for role in Role.all {
        for from in 0..row.size {
          for to in 0..from { reached.add(swapped(row, Swap { role, from, to })) }
        }
      }
    }

    swaps += 1
  }

  swaps
}

test "no shorter solution turns up by trying every swap" {
  found = Collection { wing: each(Wing.cabinet, :gallery), number: each(1, 2, 3, 4, 5) }.dig()
  expect fewest_swaps(found.start, found.originals) == search(found.start, found.originals)
}

// That search is too slow for five or six skeletons, so this one searches once for a whole wing.
// The plinths' order doesn't matter, so think of them as sorted by head. A position is then just an
// order of the middles and an order of the tails, and swapping two heads swaps both of those.
type Chart { orders: List<List<Int>>, distances: List<Int?> }

// Works outward from the solved position. A swap undoes itself, so the way back is just as long.
fn Chart.new(skeletons: Int) -> Chart {
  orders = model.permutations(skeletons).sorted()  // The first has every bone in its place.
  trades =
    orders.map(order => one_swap_from(order).map(next => orders.find(next) else panic("lost")))
  var distances: List<Int?> = List.filled(orders.size * orders.size, none)
  var frontier: List<(Int, Int)> = [(0, 0)], distance = 0
  distances[0] = 0
  while not frontier.is_empty() {
    distance += 1
    for (middles, tails) in replace(edit frontier, []) {
      for pair in 0..trades[0].size {
        (new_middles, new_tails) = (trades[middles][pair], trades[tails][pair])
        for next in [(new_middles, tails), (middles, new_tails), (new_middles, new_tails)] {
          if distances[next.0 * orders.size + next.1] is not none { continue }
          distances[next.0 * orders.size + next.1] = distance
          frontier.push(next)
        }
      }
    }
  }

  Chart { orders, distances }
}

fn one_swap_from(order: [Int]) -> List<List<Int>> {
  var found = List<List<Int>>()
  for from in 0..order.size {
    for to in 0..from {
      var next: List<Int> = order
      next.swap(from, to)
      found.push(next)
    }
  }

  found
}

fn Chart.distance(self, row: [Mount], originals: [Mount]) -> Int? {
  by_head = row.sorted_by(mount => model.column(originals, :head).find(mount.head) else -1)
  [middles, tails] = [Role.middle, :tail].map(role => {
    homes = model.column(originals, role)
    @orders.find(model.column(by_head, role).filter_map(letters => homes.find(letters)))
  }) else return none

  @distances[(try middles) * @orders.size + (try tails)]
}

test "in every collection, the fewest swaps are those that a search of every position finds" {
  set_time_limit(5m)
  wing = each(Wing.cabinet, :gallery, :hall, :rotunda, :vaults)
  chart = Chart(wing.skeletons)
  for number in 1..=dig.collections_per_wing {
    found = Collection { wing, number }.dig()
    expect chart.distance(found.start, found.originals)
      == fewest_swaps(found.start, found.originals)
  }
}
