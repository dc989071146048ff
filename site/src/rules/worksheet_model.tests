// A slow, plain model of the worksheet, written from its ticket. Like model.tests, it uses the
// program's types and calls none of its functions.
import ./bones { Bone, Mount, Role }
import ./model
import ./notes { Note }
import ./steps { Need, Step }
import ./worksheet { Mark }

// `notebook` is the telegrams and the notes, from the top.
pub data Paper {
  originals: List<Mount>,
  notebook: List<Note>,
  words: List<Mount>,
  crossed: List<Mount> = [],
  circled: List<Mount> = [],
}

pub fn Paper.new(originals: [Mount], notebook: [Note]) -> Paper {
  Paper { originals, notebook, words: model.spellable(originals).sorted_by(it => model.word(it)) }
}

fn has_bone(word: Mount, bone: Bone) -> Bool { model.column([word], bone.role)[0] == bone.letters }

fn overlap(one: Mount, other: Mount) -> Bool {
  one.head == other.head or one.middle == other.middle or one.tail == other.tail
}

pub fn Paper.is_dimmed(self, word: Mount) -> Bool {
  @circled.any(it => it != word and overlap(it, word))
}

pub fn Paper.left(self) -> List<Mount> {
  @words.filter(word => not @crossed.has(word) and not @is_dimmed(word))
}

pub fn Paper.put(edit self, word: Mount, mark: Mark?) {
  if mark == :circle and @is_dimmed(word) { return }
  @crossed.retain(it => it != word)
  @circled.retain(it => it != word)
  if mark == :cross { @crossed.push(word) }
  if mark == :circle { @circled.push(word) }
}

// Some row of skeletons that has this word on its first plinth.
fn Paper.row_with(self, word: Mount) -> List<Mount> {
  columns = Role.all.map(role => {
    own = model.column([word], role)
    own + model.column(@originals, role).filter(letters => letters != own[0])
  })

  List.filled_by(@originals.size, i => Mount {
    head: columns[0][i],
    middle: columns[1][i],
    tail: columns[2][i],
  })
}

fn Paper.is_ruled_out(self, word: Mount, note: Note) -> Bool {
  is_named = match note {
    :together(first, second) | :apart(first, second) =>
      has_bone(word, first) or has_bone(word, second)
    :belonged(bone, _) | :measured(bone, _) => has_bone(word, bone)
    :present(_) => false
  }

  is_named and not model.is_true(note, @row_with(word))
}

// Each need in turn, with the words left that can meet it.
fn Paper.needs(self, left: [Mount]) -> List<(Need, List<Mount>)> {
  var found = List<(Need, List<Mount>)>()
  for role in [Role.head, :middle, :tail] {
    for letters in model.column(@originals, role).sorted() {
      bone = Bone { role, letters }
      found.push((:bone(bone), left.filter(word => has_bone(word, bone))))
    }
  }

  for note in @notebook {
    :present(kind) = note else continue
    found.push((:find(kind), left.filter(word => model.has_trait(model.word(word), kind))))
  }

  found
}

pub fn Paper.take_step(edit self) -> Step {
  mistakes =
    @crossed.filter(it => @originals.has(it)) + @circled.filter(it => not @originals.has(it))
  if mistakes.min_by(it => model.word(it)) is some(word) {
    @put(word, none)
    return :mistake(word, if @originals.has(word) { :cross } else { :circle })
  }

  left = @left()
  if @notebook.find_where(note => left.any(word => @is_ruled_out(word, note))) is some(place) {
    words = left.filter(word => @is_ruled_out(word, @notebook[place]))
    @crossed.extend(words)
    return :ruled_out(words, @notebook[place])
  }

  needs = @needs(left)
  for (need, able) in needs {
    if able.size == 1 and not @circled.has(able[0]) {
      @put(able[0], :circle)
      return :only_word(able[0], need)
    }
  }

  for (need, able) in needs {
    words =
      left.filter(word => not able.has(word) and able.count(it => overlap(it, word)) == able.size)
    if words.size > 0 {
      @crossed.extend(words)
      return :crowded_out(words, need, able)
    }
  }

  if @circled.size == @originals.size { :all_circled } else { :stuck }
}

// Adds the next telegram to the notebook, if there is one.
pub fn Paper.take_hint(edit self, on_show: [Mount]) -> Note? {
  var wanted = List<Note>(), passed_over = List<Note>()
  for original in @originals {
    head = Bone { role: :head, letters: original.head }
    middle = Bone { role: :middle, letters: original.middle }
    tail = Bone { role: :tail, letters: original.tail }
    for (first, second) in [(head, middle), (middle, tail)] {
      pair = Note.together(first, second)
      if model.is_true(pair, on_show) or @notebook.has(pair) { continue }
      if @circled.any(word => has_bone(word, first) and has_bone(word, second)) {
        passed_over.push(pair)
      } else {
        wanted.push(pair)
      }
    }
  }

  joining = @notebook.filter(note => note is :together(_, _))
  if joining.all(note => model.is_true(note, on_show)) { wanted.extend(passed_over) }
  hint = try wanted.first()
  @notebook.insert(0, hint)
  hint
}
