// The catalog's words for one collection, and the marks that the player has put on them. It's made
// from the bones on show, and knows nothing of the originals.
import json { Json }
import ./bones { Mount, are_bones_in, has_no_repeats }
import ./groupings

pub type Mark = cross | circle

// The marks as they're saved. Each is just a spelling, so that a bad one can't spoil the save.
pub data Marks { crossed: List<Text> = [], circled: List<Text> = [] }
Marks is Json

pub type Worksheet {
  pub readonly skeletons: List<Mount>,
  pub readonly words: List<Mount>,
  marks: Map<Mount, Mark>,
}
  // It has each word that the bones can spell, once, and has nothing else.
  claim every word: Mount {
    @words.has(word) == (word.is_word() and are_bones_in([word], @skeletons))
  }
  claim @words.all_distinct(word => word)
  claim every word, _ in @marks { @words.has(word) }
  // No two circled words share a bone.
  claim every word, mark in @marks {
    every other, other_mark in @marks {
      word == other or mark == :cross or other_mark == :cross or not word.shares_a_bone(other)
    }
  }

// Makes each saved mark again, apart from any that couldn't have been made.
pub fn Worksheet.new(skeletons: [Mount], saved: Marks) -> Worksheet {
  require has_no_repeats(skeletons)
  claim result.skeletons == skeletons

  // A word only has a mark that was saved for it.
  claim every word, mark in result.marks {
    if mark == :cross {
      saved.crossed.has(word.spelling())
    } else {
      saved.circled.has(word.spelling())
    }
  }

  var sheet = Worksheet { skeletons, words: words_from(skeletons), marks: Map() }
  for spelling in saved.crossed { sheet.mark_spelled(spelling, :cross) }
  for spelling in saved.circled { sheet.mark_spelled(spelling, :circle) }
  sheet
}

// The order is alphabetical, so that it's no clue.
fn words_from(skeletons: [Mount]) -> List<Mount> {
  require has_no_repeats(skeletons)
  claim every word: Mount {
    result.has(word) == (word.is_word() and are_bones_in([word], skeletons))
  }

  claim result.all_distinct(word => word)

  var words = List<Mount>()
  for done, skeleton in skeletons {
    invariant every word: Mount {
      words.has(word)
        == (word.is_word()
          and are_bones_in([word], skeletons)
          and skeletons[..done].any(it => it.head == word.head))
    }

    words.extend(groupings.words_headed(skeleton.head, skeletons))
  }

  words.sorted_by(word => word.spelling())
}

fn Worksheet.mark_spelled(edit self, spelling: Str, mark: Mark) {
  if @words.first_where(word => word.spelling() == spelling) is some(word) { @put(word, mark) }
}

pub fn Worksheet.saved(self) -> Marks {
  Marks {
    crossed: @words_with(:cross).map(word => word.spelling()),
    circled: @words_with(:circle).map(word => word.spelling()),
  }
}

pub fn Worksheet.mark_on(self, word: Mount) -> Mark? { @marks.get(word) }

pub fn Worksheet.words_with(self, mark: Mark) -> List<Mount> {
  @words.filter(word => @mark_on(word) == mark)
}

pub fn Worksheet.is_dimmed(self, word: Mount) -> Bool {
  @marks.any((other, mark) => mark == :circle and other != word and other.shares_a_bone(word))
}

pub fn Worksheet.is_left(self, word: Mount) -> Bool {
  @mark_on(word) != :cross and not @is_dimmed(word)
}

pub fn Worksheet.words_left(self) -> List<Mount> { @words.filter(word => @is_left(word)) }

// Gives a word this mark, or with none, clears its mark. A dimmed word can't be circled.
pub fn Worksheet.put(edit self, word: Mount, mark: Mark?) {
  spec is_allowed = old @words.has(word) and not (mark == :circle and old @is_dimmed(word))
  claim if is_allowed { @mark_on(word) == mark } else { identical(self, old self) }
  claim every other: Mount { other == word or @mark_on(other) == old @mark_on(other) }
  claim @skeletons == old @skeletons and @words == old @words

  if not @words.has(word) or (mark == :circle and @is_dimmed(word)) { return }
  if mark is some(made) { @marks[word] = made } else { _ = @marks.swap_remove(word) }
}
