import random
import ./bones { Bone, Swap }
import ./dig
import ./game { Progress }
import ./puzzle { Puzzle }
import ./worksheet { Mark }
import ./worksheet_model { Paper }

// The first two bones that a telegram or a note joins, and that are apart on the plinths.
fn broken_pair(game: Game) -> (Bone, Bone)? {
  for note in game.notebook() {
    if note is :together(first, second) and not note.is_true_of(game.mounts) {
      return (first, second)
    }
  }

  none
}

// The swap that puts the bone on its partner's plinth.
fn swap_bringing(bone: Bone, partner: Bone, game: Game) -> Swap {
  from = game.plinth_of(bone) else panic("the bone isn't on show")
  to = game.plinth_of(partner) else panic("its partner isn't on show")
  Swap { role: bone.role, from, to }
}

test "following the hints, one at a time, solves any collection" {
  found = dig.Collection { wing: each(dig.Wing.cabinet, :rotunda, :vaults), number: 7 }.dig()
  var progress = Progress {}
  while next_hint(Game(found, progress), []) is some(position) { progress.hints.push(position) }
  telegrams = Game(found, progress).telegrams
  expect telegrams.size > 0 and telegrams.all(it => not it.is_true_of(found.start))
  expect Set.of(progress.hints).size == telegrams.size

  // Mending one pair may break another, which then gets a hint of its own.
  for _ in 0..100 {
    game = Game(found, progress)
    if next_hint(game, []) is some(position) {
      progress.hints.push(position)
    } else if broken_pair(game) is some((first, second)) {
      progress.swaps.push(swap_bringing(second, first, game))
    }
  }

  expect Game(found, progress).is_solved()
}

type Circles = no_words | any_words | originals

test "in every room the hints are the model's, and no circles leave the player stuck" {
  set_time_limit(10m)
  wing = each(dig.Wing.cabinet, :gallery, :hall, :rotunda, :vaults)
  var rng = random.new(Int(wing))
  for number in 1..=dig.collections_per_wing {
    found = dig.Collection { wing, number }.dig()
    for circles in Circles.all { follow_hints(found, circles, edit rng) }
  }
}

// Takes hints and mends what they name until the game is won, checking each against the model.
fn follow_hints(found: Puzzle, circles: Circles, edit rng: random.Rng) {
  var progress = Progress {}, paper = Paper(found.originals, found.notes)
  if circles == :originals { paper.circled = found.originals }
  for _ in 0..200 {
    if circles == :any_words {
      words = if rng.below(2) == 0 { found.originals } else { paper.words }
      paper.put(words[rng.below(words.size)], [some(Mark.circle), some(:cross), none][rng.below(3)])
    }

    game = Game(found, progress)
    hint = next_hint(game, paper.circled)
    if hint is some(position) { progress.hints.push(position) }
    expect Game(found, progress).telegrams[game.telegrams.size..].first()
      == paper.take_hint(game.mounts)
    if game.is_solved() { return }
    if hint is not none { continue }

    // Circles hold some telegrams back, and without them, bringing one bone to the other could
    // break one pair to mend another forever. So each bone goes to its own head.
    (first, second) = broken_pair(game) else panic("the player is stuck")
    original = found.originals.first_where(mount => mount.has(first)) else panic("a bone is lost")
    home = original.bone(:head)
    stray = if game.plinth_of(first) == game.plinth_of(home) { second } else { first }
    progress.swaps.push(swap_bringing(stray, home, game))
  }

  panic("the game wasn't won")
}
