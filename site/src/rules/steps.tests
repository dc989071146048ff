import random
import ./dig { Collection, Wing }
import ./game { Progress }
import ./hints
import ./worksheet { Marks }
import ./worksheet_model { Paper }

// Takes a step on both, and expects the same reason and the same marks.
fn step_both(edit sheet: Worksheet, edit paper: Paper, game: Game) -> Step {
  step = take_step(edit sheet, game)
  expect step == paper.take_step()
  expect sheet.words_with(:cross) == paper.words.filter(word => paper.crossed.has(word))
  expect sheet.words_with(:circle) == paper.words.filter(word => paper.circled.has(word))
  step
}

table rooms_that_get_stuck(wing: Wing) -> List<Int> {
  :gallery => [225]
  :hall    => [122, 454]
  :rotunda => [474]
  else     => []
}

test "in every room the steps are the model's, and they finish all but four rooms" {
  set_time_limit(10m)
  wing = each(Wing.cabinet, :gallery, :hall, :rotunda, :vaults)
  var stuck = List<Int>()
  for number in 1..=dig.collections_per_wing {
    found = Collection { wing, number }.dig()
    game = Game(found, Progress {})
    var sheet = Worksheet(found.start, Marks {}), paper = Paper(found.originals, found.notes)
    expect sheet.words == paper.words
    while step_both(edit sheet, edit paper, game).changes_a_mark() {}
    expect Worksheet(found.start, sheet.saved()).saved() == sheet.saved()
    if Set.of(sheet.words_with(:circle)) != Set.of(found.originals) { stuck.push(number) }
  }

  expect stuck == rooms_that_get_stuck(wing)
}

test "the steps are the model's among telegrams and a player's own marks, right and wrong" {
  set_time_limit(5m)
  wing = each(Wing.cabinet, :gallery, :hall, :rotunda, :vaults)
  var rng = random.new(Int(wing))
  for number in 1..=40 {
    found = Collection { wing, number }.dig()
    var progress = Progress {}
    var sheet = Worksheet(found.start, Marks {}), paper = Paper(found.originals, found.notes)
    for turn in 0..30 {
      if rng.below(6) == 0 and hints.next_hint(Game(found, progress), []) is some(position) {
        progress.hints.push(position)
        paper.notebook.insert(0, Game(found, progress).telegrams[progress.hints.size - 1])
      }

      for _ in 0..(if turn % 10 == 0 { rng.below(6) } else { 0 }) {
        word = paper.words[rng.below(paper.words.size)]
        mark = [some(Mark.cross), some(:circle), none][rng.below(3)]
        sheet.put(word, mark)
        paper.put(word, mark)
      }

      _ = step_both(edit sheet, edit paper, Game(found, progress))
      expect sheet.words_left() == paper.left()
    }
  }
}
