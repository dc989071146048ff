import random
import ./helpers { head, tail }

// Starts as BOAT and GEAR, in one order or the other.
fn goat_and_bear(swaps: [Swap]) -> Game {
  var rng = random.new(1)
  found = Puzzle.of(helpers.mounts("g-oa-t b-ea-r"), edit rng) else panic("there's no puzzle")
  Game(found, Progress { swaps })
}

fn Game.words(self) -> List<Text> { @mounts.map(mount => mount.spelling()).sorted() }

const heads = Swap { role: :head, from: 0, to: 1 }
const middles = Swap { ..heads, role: :middle }
const tails = Swap { ..heads, role: :tail }

expect not goat_and_bear([]).is_solved()
expect goat_and_bear([heads]).is_solved()
expect goat_and_bear([middles]).words() == ["beat", "goar"]

test "the words may end up on any plinths" {
  game = goat_and_bear([middles, tails])
  expect game.is_solved() and game.swap_count == 2
  expect game.mounts == goat_and_bear([heads]).mounts.reversed()
}

test "a solved game stays solved" {
  game = goat_and_bear([heads, tails])
  expect game.words() == ["bear", "goat"] and game.swap_count == 1
}

test "an impossible swap is skipped" {
  game = goat_and_bear([Swap { ..heads, to: 2 }, Swap { ..heads, to: 0 }])
  expect game.words() == ["boat", "gear"] and game.swap_count == 0
}

test "a bone is found on its plinth" {
  game = goat_and_bear([])
  expect game.plinth_of(head("b")) == game.words_in_order().find("boat")
  expect game.plinth_of(tail("b")) is none
}

fn Game.words_in_order(self) -> List<Text> { @mounts.map(mount => mount.spelling()) }

test "a saved hint that doesn't exist is skipped" {
  expect Game(goat_and_bear([]).puzzle, Progress { hints: [4, 0] }).telegrams
    == [:together(head("g"), helpers.middle("oa"))]
}

test "the notebook has the newest telegram on top, and the field notes last" {
  game = Game(goat_and_bear([]).puzzle, Progress { hints: [2, 0] })
  newest = Note.together(head("g"), helpers.middle("oa"))
  expect game.notebook() == [newest, :together(head("b"), helpers.middle("ea"))] + game.puzzle.notes
}
