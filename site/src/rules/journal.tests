import ./bones { Swap }
import ./helpers { mounts }

fn gallery(number: Number) -> Collection { Collection { wing: :gallery, number } }

test "each collection has its own progress, and the last one written is the latest" {
  var journal = Journal()
  swapped = Progress { swaps: [Swap { role: :tail, from: 0, to: 1 }] }
  expect journal.write(gallery(2), Progress {}, Progress { hints: [1] })
  expect journal.write(gallery(1), Progress {}, Progress { hints: [2] })
  expect journal.write(gallery(2), Progress { hints: [1] }, swapped)
  expect not journal.write(gallery(1), Progress {}, swapped)
  expect journal.progress_in(gallery(2)) == swapped and journal.latest() == gallery(2)
  expect journal.progress_in(gallery(1)).hints == [2]
  expect journal.progress_in(Collection { wing: :hall, number: 2 }) == Progress {}
}

test "the next collection skips those that are restored, and wraps around" {
  var journal = Journal()
  for number in [1, 3, 3, 500] { journal.mark_restored(gallery(Number(number))) }
  expect journal.restored_in(:gallery) == 3 and journal.restored_in(:hall) == 0
  expect journal.next_in(:gallery) == gallery(2)
  expect journal.next_in(:gallery, after: 2) == gallery(4)
  expect journal.next_in(:gallery, after: 499) == gallery(2)

  for number in 1..=dig.collections_per_wing { journal.mark_restored(gallery(number)) }
  expect journal.next_in(:gallery) is none
}

test "a word that's restored again with other bones' shapes keeps its first creature" {
  [goat, bear, pig] = creature.cast(mounts("g-oa-t b-ea-r p-i-g"), 1) else panic("there are three")
  other_goat = Creature { ..goat, skull: bear.skull }
  var journal = Journal()
  journal.adopt([goat, bear])
  journal.adopt([other_goat, pig, pig])
  expect other_goat != goat and journal.creatures == [goat, bear, pig]
}

test "a game is forgotten if it was played with other originals than the room has now" {
  (room, played) = (gallery(161), Progress { hints: [0] })
  now = replacements.originals_for(room) else panic("Gallery 161 was replaced")
  replacement = each(none, some(now.reversed()), some(now))
  journal = Journal { entries: [Entry { collection: room, progress: played, replacement }] }
  expect journal.progress_in(room) == if replacement == now { played } else { Progress {} }
}
