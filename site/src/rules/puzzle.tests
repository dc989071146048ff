import random
import ./helpers { mounts }

fn puzzle_of(originals: Str, seed: Int = 1) -> Puzzle? {
  var rng = random.new(seed)
  Puzzle.of(mounts(originals), edit rng)
}

test "a goat and a bear go on show as a boat and a gear" (seed: Int) {
  puzzle = puzzle_of("g-oa-t b-ea-r", seed) else panic("there's no puzzle")
  expect puzzle.start.map(mount => mount.spelling()).sorted() == ["boat", "gear"]

  // There's only one rival, so one note is enough.
  expect puzzle.notes.size == 1 and not fits(puzzle.start, puzzle.notes)
}

test "there's no puzzle unless the bones make other words" {
  expect puzzle_of("c-a-t d-o-g") is none
  expect puzzle_of("c-a-t") is none
  expect puzzle_of("") is none
}

test "there's no puzzle if one skeleton would have to start out right" {
  expect puzzle_of("g-oa-t b-ea-r sk-u-ll") is none
}

test "there's no puzzle with a repeated bone, or an original that isn't a word" {
  expect puzzle_of("b-a-t p-i-t") is none
  expect puzzle_of("c-o-g d-a-t") is none
}

test "there's no puzzle if the bones can spell something rude" {
  expect puzzle_of("cl-a-m b-i-ke m-u-g p-o-t") is none
}
