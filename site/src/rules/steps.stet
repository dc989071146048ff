// The next thing that can be worked out on a worksheet, and the reason for it.
import ./bones { Bone, Mount, Role, is_regrouping }
import ./catalog { Trait }
import ./game { Game }
import ./notes { Note, fits }
import ./worksheet { Mark, Worksheet }

// Each bone needs a word, and so does each note that says "at least one of the finds".
pub type Need = bone(Bone) | find(Trait)

pub type Step =
  | mistake(Mount, Mark)
  | ruled_out(List<Mount>, Note)
  | only_word(Mount, Need)
  | crowded_out(List<Mount>, Need, candidates: List<Mount>)
  | all_circled
  | stuck

pub fn Step.changes_a_mark(self) -> Bool { self is not :all_circled | :stuck }

// Clears the first mistake, or if there's none, takes the first step that follows from the page.
pub fn take_step(edit sheet: Worksheet, game: Game) -> Step {
  require sheet.skeletons == game.puzzle.start

  // A step never crosses out an original, or circles any other word.
  claim every word: Mount {
    sheet.mark_on(word) == old sheet.mark_on(word)
      or not is_wrong(word, sheet, game.puzzle.originals)
  }

  // It calls a mark a mistake only if it is one, and does nothing else while there is one.
  claim if result is :mistake(word, _) {
    is_wrong(word, old sheet, game.puzzle.originals)
  } else {
    agrees_with(old sheet, game.puzzle.originals)
  }

  // Any other step depends on nothing but the worksheet and the notebook.
  claim result is :mistake(_, _) or result == deduce(old sheet, game.notebook())

  // If it says that every word is circled, then every original is.
  claim if result is :all_circled {
    game.puzzle.originals.all(word => sheet.mark_on(word) == :circle)
  }

  // It changes just the words that it names, and reports a change just when it made one.
  claim every word: Mount { sheet.mark_on(word) == mark_after(result, word, old sheet) }
  claim result.changes_a_mark()
    == any word: Mount { sheet.mark_on(word) != old sheet.mark_on(word) }

  notebook = game.notebook()
  prove fits(game.puzzle.originals, notebook)
    and is_regrouping(game.puzzle.originals, sheet.skeletons)
  step = first_mistake(sheet, game.puzzle.originals) else deduce(sheet, notebook)
  proof if step is :all_circled { no_original_is_spare(sheet, game.puzzle.originals) }
  carry_out(step, edit sheet)
  step
}

// With a circle for each skeleton and no mistakes, each original has one.
proof fn no_original_is_spare(sheet: Worksheet, originals: [Mount]) {
  require agrees_with(sheet, originals) and sheet.words_with(:circle).size == originals.size
  claim originals.all(word => sheet.mark_on(word) == :circle)

  pigeonhole(sheet.words_with(:circle), word => word, originals)
}

fn carry_out(step: Step, edit sheet: Worksheet) {
  proved require is_open(step, sheet)
  claim every word: Mount { sheet.mark_on(word) == mark_after(step, word, old sheet) }
  claim step.changes_a_mark() == any word: Mount { sheet.mark_on(word) != old sheet.mark_on(word) }

  match step {
    :mistake(word, _) => sheet.put(word, none)
    :only_word(word, _) => sheet.put(word, :circle)
    :ruled_out(words, _) | :crowded_out(words, _, _) => {
      for word in words { sheet.put(word, :cross) }
    }
    :all_circled | :stuck => {}
  }
}

// The step hasn't been taken yet, and nothing stands in its way.
spec fn is_open(step: Step, sheet: Worksheet) -> Bool {
  match step {
    :mistake(word, mark) => sheet.mark_on(word) == mark
    :only_word(word, _) =>
      sheet.words.has(word) and sheet.is_left(word) and sheet.mark_on(word) != :circle
    :ruled_out(words, _) | :crowded_out(words, _, _) =>
      words.size > 0 and words.all(word => sheet.words.has(word) and sheet.is_left(word))
    :all_circled | :stuck => true
  }
}

spec fn mark_after(step: Step, word: Mount, sheet: Worksheet) -> Mark? {
  match step {
    :mistake(named, _) if named == word => none
    :only_word(named, _) if named == word => :circle
    :ruled_out(named, _) | :crowded_out(named, _, _) if named.has(word) => :cross
    else => sheet.mark_on(word)
  }
}

spec fn is_wrong(word: Mount, sheet: Worksheet, answer: [Mount]) -> Bool {
  (sheet.mark_on(word) == :cross and answer.has(word))
    or (sheet.mark_on(word) == :circle and not answer.has(word))
}

spec fn agrees_with(sheet: Worksheet, answer: [Mount]) -> Bool {
  every word: Mount { not is_wrong(word, sheet, answer) }
}

fn first_mistake(sheet: Worksheet, originals: [Mount]) -> Step? {
  claim if result is some(step) {
    step is :mistake(word, mark)
      and sheet.mark_on(word) == mark
      and is_wrong(word, sheet, originals)
  } else {
    agrees_with(sheet, originals)
  }

  for word in sheet.words {
    is_original = originals.has(word)
    mark = sheet.mark_on(word) else continue
    if (mark == :cross) == is_original { return :mistake(word, mark) }
  }

  none
}

// This isn't given the originals, so it can only go by what the player can see.
fn deduce(sheet: Worksheet, notebook: [Note]) -> Step {
  claim every answer: List<Mount> {
    if could_be(answer, sheet, notebook) { holds_for(result, answer) }
  }

  claim is_open(result, sheet)
  claim if result is :all_circled { sheet.words_with(:circle).size == sheet.skeletons.size }

  left = sheet.words_left()
  for note in notebook {
    words = left.filter(word => note.rules_out(word))
    if not words.is_empty() { return :ruled_out(words, note) }
  }

  needs = needs_of(sheet.skeletons, notebook)
  for need in needs {
    if left.filter(word => need.is_met_by(word)) is [word] and sheet.mark_on(word) != :circle {
      prove every answer: List<Mount> {
        if could_be(answer, sheet, notebook) { answer.has(word) }
      } by {
        needs_are_met(answer, sheet, notebook, need)
      }

      return :only_word(word, need)
    }
  }

  for need in needs {
    candidates = left.filter(word => need.is_met_by(word))
    words =
      left.filter(word => not need.is_met_by(word) and candidates.all(it => it.shares_a_bone(word)))
    prove every answer: List<Mount> {
      if could_be(answer, sheet, notebook) { words.all(word => not answer.has(word)) }
    } by {
      needs_are_met(answer, sheet, notebook, need)
    }

    if not words.is_empty() { return :crowded_out(words, need, candidates) }
  }

  if sheet.words_with(:circle).size == sheet.skeletons.size { :all_circled } else { :stuck }
}

// A grouping that fits the notes, the telegrams and the marks.
spec fn could_be(answer: [Mount], sheet: Worksheet, notebook: [Note]) -> Bool {
  is_regrouping(answer, sheet.skeletons) and fits(answer, notebook) and agrees_with(sheet, answer)
}

// Any such grouping is made of words that are left, and one of them meets each need.
proof fn needs_are_met(answer: [Mount], sheet: Worksheet, notebook: [Note], need: Need) {
  require could_be(answer, sheet, notebook) and is_called_for(need, sheet.skeletons, notebook)
  claim answer.any(word => need.is_met_by(word) and sheet.words_left().has(word))

  prove every word in answer { sheet.words.has(word) }
  prove every word in answer { not sheet.is_dimmed(word) }
  prove every word in answer { sheet.words_left().has(word) }
  prove answer.any(word => need.is_met_by(word))
}

spec fn holds_for(step: Step, answer: [Mount]) -> Bool {
  match step {
    :mistake(_, _) => false
    :only_word(word, _) => answer.has(word)
    :ruled_out(words, _) | :crowded_out(words, _, _) => words.all(word => not answer.has(word))
    :all_circled | :stuck => true
  }
}

// The heads, the middles and the tails, each alphabetically, and then the notes from the top.
fn needs_of(skeletons: [Mount], notebook: [Note]) -> List<Need> {
  claim every need in result { is_called_for(need, skeletons, notebook) }

  var needs = List<Need>()
  for role in Role.all {
    for skeleton in skeletons.sorted_by(it => "{it.letters(role)}") {
      needs.push(:bone(skeleton.bone(role)))
    }
  }

  for note in notebook {
    if note is :present(kind) { needs.push(:find(kind)) }
  }

  needs
}

spec fn is_called_for(need: Need, skeletons: [Mount], notebook: [Note]) -> Bool {
  match need {
    :bone(bone) => skeletons.any(skeleton => skeleton.has(bone))
    :find(kind) => notebook.has(:present(kind))
  }
}

fn Need.is_met_by(self, word: Mount) -> Bool {
  match self {
    :bone(bone) => word.has(bone)
    :find(kind) => word.traits().has(kind)
  }
}
