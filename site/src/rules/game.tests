import random
import ./bones { Bone }
import ./dig
import ./helpers { head, tail }
import ./worksheet { Mark }
import ./worksheet_model { Paper }

// Starts as BOAT and GEAR, in one order or the other.
fn goat_and_bear(swaps: [Swap]) -> Game {
  var rng = random.new(1)
  found = Puzzle.of(helpers.mounts("g-oa-t b-ea-r"), edit rng) else panic("there's no puzzle")
  Game(found, Progress { swaps })
}

fn Game.words(self) -> List<Text> { @mounts.map(mount => mount.spelling()).sorted() }

const heads = Swap { role: :head, from: 0, to: 1 }
const middles = Swap { ..heads, role: :middle }
const tails = Swap { ..heads, role: :tail }

expect not goat_and_bear([]).is_solved()
expect goat_and_bear([heads]).is_solved()
expect goat_and_bear([middles]).words() == ["beat", "goar"]

test "the words may end up on any plinths" {
  game = goat_and_bear([middles, tails])
  expect game.is_solved() and game.swap_count == 2
  expect game.mounts == goat_and_bear([heads]).mounts.reversed()
}

test "a solved game stays solved" {
  game = goat_and_bear([heads, tails])
  expect game.words() == ["bear", "goat"] and game.swap_count == 1
}

test "an impossible swap is skipped" {
  game = goat_and_bear([Swap { ..heads, to: 2 }, Swap { ..heads, to: 0 }])
  expect game.words() == ["boat", "gear"] and game.swap_count == 0
}

test "a bone is found on its plinth" {
  game = goat_and_bear([])
  expect game.plinth_of(head("b")) == game.words_in_order().find("boat")
  expect game.plinth_of(tail("b")) is none
}

fn Game.words_in_order(self) -> List<Text> { @mounts.map(mount => mount.spelling()) }

// The first two bones that a telegram or a note joins, and that are apart on the plinths.
fn broken_pair(game: Game) -> (Bone, Bone)? {
  for note in game.notebook() {
    if note is :together(first, second) and not note.is_true_of(game.mounts) {
      return (first, second)
    }
  }

  none
}

// The swap that puts the bone on its partner's plinth.
fn swap_bringing(bone: Bone, partner: Bone, game: Game) -> Swap {
  from = game.plinth_of(bone) else panic("the bone isn't on show")
  to = game.plinth_of(partner) else panic("its partner isn't on show")
  Swap { role: bone.role, from, to }
}

test "following the hints, one at a time, solves any collection" {
  found = dig.Collection { wing: each(dig.Wing.cabinet, :rotunda, :vaults), number: 7 }.dig()
  var progress = Progress {}
  while Game(found, progress).next_hint([]) is some(position) { progress.hints.push(position) }
  telegrams = Game(found, progress).telegrams
  expect telegrams.size > 0 and telegrams.all(it => not it.is_true_of(found.start))
  expect Set.of(progress.hints).size == telegrams.size

  // Mending one joint may break another, which then gets a hint of its own.
  for _ in 0..100 {
    game = Game(found, progress)
    if game.next_hint([]) is some(position) {
      progress.hints.push(position)
    } else if broken_pair(game) is some((first, second)) {
      progress.swaps.push(swap_bringing(second, first, game))
    }
  }

  expect Game(found, progress).is_solved()
}

type Circles = no_words | any_words | originals

test "in every room the hints are the model's, and no circles leave the player stuck" {
  set_time_limit(10m)
  wing = each(dig.Wing.cabinet, :gallery, :hall, :rotunda, :vaults)
  var rng = random.new(Int(wing))
  for number in 1..=dig.collections_per_wing {
    found = dig.Collection { wing, number }.dig()
    for circles in Circles.all { follow_hints(found, circles, edit rng) }
  }
}

// Takes hints and mends what they name until the game is won, checking each against the model.
fn follow_hints(found: Puzzle, circles: Circles, edit rng: random.Rng) {
  var progress = Progress {}, paper = Paper(found.originals, found.notes)
  if circles == :originals { paper.circled = found.originals }
  for _ in 0..200 {
    if circles == :any_words {
      words = if rng.below(2) == 0 { found.originals } else { paper.words }
      paper.put(words[rng.below(words.size)], [some(Mark.circle), some(:cross), none][rng.below(3)])
    }

    game = Game(found, progress)
    hint = game.next_hint(paper.circled)
    if hint is some(position) { progress.hints.push(position) }
    expect Game(found, progress).telegrams[game.telegrams.size..].first()
      == paper.take_hint(game.mounts)
    if game.is_solved() { return }
    if hint is not none { continue }

    // Circles hold some telegrams back, and without them, bringing one bone to the other could
    // break one pair to mend another forever. So each bone goes to its own head.
    (first, second) = broken_pair(game) else panic("the player is stuck")
    original = found.originals.first_where(mount => mount.has(first)) else panic("a bone is lost")
    home = original.bone(:head)
    stray = if game.plinth_of(first) == game.plinth_of(home) { second } else { first }
    progress.swaps.push(swap_bringing(stray, home, game))
  }

  panic("the game wasn't won")
}

test "a saved hint that doesn't exist is skipped" {
  expect Game(goat_and_bear([]).puzzle, Progress { hints: [4, 0] }).telegrams
    == [:together(head("g"), helpers.middle("oa"))]
}

test "the notebook has the newest telegram on top, and the field notes last" {
  game = Game(goat_and_bear([]).puzzle, Progress { hints: [2, 0] })
  newest = Note.together(head("g"), helpers.middle("oa"))
  expect game.notebook() == [newest, :together(head("b"), helpers.middle("ea"))] + game.puzzle.notes
}
