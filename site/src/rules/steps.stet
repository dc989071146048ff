// The next thing that can be worked out on a worksheet, and the reason for it.
import ./bones { Bone, Mount, Role, is_regrouping }
import ./catalog { Trait }
import ./game { Game }
import ./notes { Note, fits }
import ./worksheet { Mark, Worksheet }

// Each bone needs a word, and so does each note that says "at least one of the finds".
pub type Need = bone(Bone) | find(Trait)

pub type Step =
  | mistake(Mount, Mark)
  | ruled_out(List<Mount>, Note)
  | only_word(Mount, Need)
  | crowded_out(List<Mount>, Need, candidates: List<Mount>)
  | all_circled
  | stuck

pub fn Step.changes_a_mark(self) -> Bool { self is not :all_circled | :stuck }

// Clears the first mistake, or if there's none, takes the first step that follows from the page.
pub fn take_step(edit sheet: Worksheet, game: Game) -> Step {
  require sheet.skeletons == game.puzzle.start

  // A step never crosses out an original, or circles any other word.
  claim every word: Mount {
    sheet.mark_on(word) == old sheet.mark_on(word)
      or not is_wrong(word, sheet, game.puzzle.originals)
  }

  // It calls a mark a mistake only if it is one, and does nothing else while there is one.
  claim if result is :mistake(word, _) {
    is_wrong(word, old sheet, game.puzzle.originals)
  } else {
    agrees_with(old sheet, game.puzzle.originals)
  }

  // It changes just the words that it names, and is counted just when it changes one.
  claim every word: Mount { sheet.mark_on(word) == mark_after(result, word, old sheet) }
  claim result.changes_a_mark()
    == any word: Mount { sheet.mark_on(word) != old sheet.mark_on(word) }

  // The newest telegram is the topmost.
  notebook = game.hints.reversed() + game.puzzle.notes
  step = first_mistake(sheet, game.puzzle.originals) else deduce(sheet, notebook)
  match step {
    :mistake(word, _) => sheet.put(word, none)
    :only_word(word, _) => sheet.put(word, :circle)
    :ruled_out(words, _) | :crowded_out(words, _, _) => for word in words {
      sheet.put(word, :cross)
    }
    :all_circled | :stuck => {}
  }

  step
}

spec fn mark_after(step: Step, word: Mount, sheet: Worksheet) -> Mark? {
  match step {
    :mistake(named, _) if named == word => none
    :only_word(named, _) if named == word => :circle
    :ruled_out(named, _) | :crowded_out(named, _, _) if named.has(word) => :cross
    else => sheet.mark_on(word)
  }
}

spec fn is_wrong(word: Mount, sheet: Worksheet, answer: [Mount]) -> Bool {
  (sheet.mark_on(word) == :cross and answer.has(word))
    or (sheet.mark_on(word) == :circle and not answer.has(word))
}

spec fn agrees_with(sheet: Worksheet, answer: [Mount]) -> Bool {
  every word: Mount { not is_wrong(word, sheet, answer) }
}

fn first_mistake(sheet: Worksheet, originals: [Mount]) -> Step? {
  for word in sheet.words {
    mark = sheet.mark_on(word) else continue
    if (mark == :cross) == originals.has(word) { return :mistake(word, mark) }
  }

  none
}

// This isn't given the originals, so it can only go by what the player can see.
fn deduce(sheet: Worksheet, notebook: [Note]) -> Step {
  // The step holds for every grouping that fits the notes, the telegrams and the marks.
  claim every answer: List<Mount> {
    if is_regrouping(answer, sheet.skeletons)
        and fits(answer, notebook)
        and agrees_with(sheet, answer) {
      holds_for(result, answer)
    }
  }

  left = sheet.words_left()
  for note in notebook {
    words = left.filter(word => note.rules_out(word))
    if not words.is_empty() { return :ruled_out(words, note) }
  }

  needs = needs_of(sheet.skeletons, notebook)
  for need in needs {
    if left.filter(word => need.is_met_by(word)) is [word] and sheet.mark_on(word) != :circle {
      return :only_word(word, need)
    }
  }

  for need in needs {
    candidates = left.filter(word => need.is_met_by(word))
    words =
      left.filter(word => not need.is_met_by(word) and candidates.all(it => it.shares_a_bone(word)))
    if not words.is_empty() { return :crowded_out(words, need, candidates) }
  }

  if sheet.words_with(:circle).size == sheet.skeletons.size { :all_circled } else { :stuck }
}

spec fn holds_for(step: Step, answer: [Mount]) -> Bool {
  match step {
    :mistake(_, _) => false
    :only_word(word, _) => answer.has(word)
    :ruled_out(words, _) | :crowded_out(words, _, _) => words.all(word => not answer.has(word))
    :all_circled | :stuck => true
  }
}

// The heads, the middles and the tails, each alphabetically, and then the notes from the top.
fn needs_of(skeletons: [Mount], notebook: [Note]) -> List<Need> {
  var needs = List<Need>()
  for role in Role.all {
    for skeleton in skeletons.sorted_by(it => "{it.letters(role)}") {
      needs.push(:bone(skeleton.bone(role)))
    }
  }

  for note in notebook {
    if note is :present(kind) { needs.push(:find(kind)) }
  }

  needs
}

fn Need.is_met_by(self, word: Mount) -> Bool {
  match self {
    :bone(bone) => word.has(bone)
    :find(kind) => word.traits().has(kind)
  }
}
