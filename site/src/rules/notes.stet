// What the field notes can say, and whether a row of skeletons agrees with them.
import ./bones { Bone, Mount, Role }
import ./catalog { Trait }

pub type Note =
  | together(Bone, Bone)
  | apart(Bone, Bone)
  | belonged(Bone, Trait)
  | measured(Bone, letters: Int)
  | present(Trait)

// Whether this skeleton is the kind of thing that the note reports, or for `apart`, denies.
pub fn Note.describes(self, mount: Mount) -> Bool {
  match self {
    :together(first, second) | :apart(first, second) => mount.has(first) and mount.has(second)
    :belonged(bone, kind) => mount.has(bone) and mount.traits().has(kind)
    :measured(bone, letters) => mount.has(bone) and mount.spelling().size == letters
    :present(kind) => mount.traits().has(kind)
  }
}

pub fn Note.is_true_of(self, mounts: [Mount]) -> Bool {
  is_found = mounts.any(mount => @describes(mount))
  if self is :apart(_, _) { not is_found } else { is_found }
}

// What a note says about a bone is true of the one skeleton that has that bone.
pub proof fn is_about_its_skeleton(
  mounts: [Mount],
  owner: Mount,
  role: Role,
  other: Bone,
  kind: Trait,
  letters: Int,
) {
  require bones.has_no_repeats(mounts) and mounts.has(owner)

  spec bone = owner.bone(role)
  claim Note.together(bone, other).is_true_of(mounts) == owner.has(other)
  claim Note.apart(bone, other).is_true_of(mounts) == not owner.has(other)
  claim Note.belonged(bone, kind).is_true_of(mounts) == owner.traits().has(kind)
  claim Note.measured(bone, letters).is_true_of(mounts)
    == (owner.head.size + owner.middle.size + owner.tail.size == letters)
}

// No note depends on which plinth a skeleton stands on.
pub proof fn order_is_ignored(note: Note, mounts: [Mount], others: [Mount]) {
  require bones.is_same_grouping(mounts, others)
  claim note.is_true_of(mounts) == note.is_true_of(others)
}

// The bones that the note names.
pub fn Note.bones(self) -> List<Bone> {
  match self {
    :together(first, second) | :apart(first, second) => [first, second]
    :belonged(bone, _) | :measured(bone, _) => [bone]
    :present(_) => []
  }
}

// Whether the word has a bone that the note names, and on a plinth would make the note disagree.
pub fn Note.rules_out(self, word: Mount) -> Bool {
  @bones().any(bone => word.has(bone)) and not @is_true_of([word])
}

// That one plinth settles it, whatever stands on the others.
pub proof fn one_plinth_settles_it(note: Note, word: Mount, mounts: [Mount]) {
  require bones.has_no_repeats(mounts) and mounts.has(word)
  claim note.rules_out(word)
    == (note.bones().any(bone => word.has(bone)) and not note.is_true_of(mounts))
}

// The player's goal: every mount is a built-in word, and they agree with every note.
pub fn fits(mounts: [Mount], notes: [Note]) -> Bool {
  mounts.all(mount => mount.is_word()) and notes.all(note => note.is_true_of(mounts))
}

// Everything that the diggers might have written about these skeletons.
pub fn true_notes(originals: [Mount]) -> List<Note> {
  claim every note in result { note.is_true_of(originals) }

  originals
    .flat_map(mount => notes_about(mount, originals))
    .filter(note => note.is_true_of(originals))
}

fn notes_about(mount: Mount, originals: [Mount]) -> List<Note> {
  var found = List<Note>()
  for kind in mount.traits() { found.push(:present(kind)) }
  for role in bones.Role.all {
    bone = mount.bone(role)
    found.push(:measured(bone, mount.spelling().size))
    for kind in mount.traits() { found.push(:belonged(bone, kind)) }
    for other in originals {
      for later in bones.Role.all.filter(it => Int(it) > Int(role)) {
        partner = other.bone(later)
        found.push(if other == mount { :together(bone, partner) } else { :apart(bone, partner) })
      }
    }
  }

  found
}
