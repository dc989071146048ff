import ./helpers { head, middle, mounts, tail }
import ./model

const original = mounts("g-oa-t b-ea-r")
const mixed = mounts("b-oa-t g-ea-r")

fn tells_them_apart(note: Note) -> Bool { note.is_true_of(original) and not note.is_true_of(mixed) }

expect tells_them_apart(:together(head("g"), tail("t")))
expect tells_them_apart(:apart(head("g"), middle("ea")))
expect tells_them_apart(:belonged(middle("oa"), :animal))
expect tells_them_apart(:present(:animal))

// A vehicle is present, but this bone isn't in it.
expect not Note.belonged(head("g"), :vehicle).is_true_of(mixed)
expect Note.belonged(head("b"), :vehicle).is_true_of(mixed)

expect Note.measured(head("p"), 3).is_true_of(mounts("p-i-g b-ea-r"))
expect not Note.measured(head("p"), 4).is_true_of(mounts("p-i-g b-ea-r"))

test "skeletons fit only if they're all words, and agree with all of the notes" {
  notes: List<Note> = [:together(middle("oa"), tail("t")), :present(:animal)]
  expect fits(original, notes)
  expect fits(mixed, notes[..1]) and not fits(mixed, notes)
  expect not fits(mounts("g-oa-t z-ea-r"), notes)
}

test "every kind of note is on offer" {
  offered = true_notes(original)
  expect offered.has(:together(middle("ea"), tail("r")))
  expect offered.has(:apart(head("b"), tail("t")))
  expect offered.has(:belonged(tail("r"), :animal))
  expect offered.has(:measured(head("g"), 4))
  expect offered.has(:present(:animal))
  expect offered.count(note => note is :together(_, _)) == 6
}

// Every note that could be written about these bones, whether it's true or not.
fn possible_notes(collection: [Mount]) -> List<Note> {
  named = collection.flat_map(mount => bones.Role.all.map(role => mount.bone(role)))
  var found = Trait.all.map(kind => Note.present(kind))
  for bone in named {
    for other in named { found.extend([:together(bone, other), :apart(bone, other)]) }
    for kind in Trait.all { found.push(:belonged(bone, kind)) }
    for letters in 2..=7 { found.push(:measured(bone, letters)) }
  }

  found
}

// In the first of these, B and T are both heads and tails.
test "any note means what the model says, however the bones are grouped" {
  collection = mounts(each("b-a-t t-u-b dr-ea-m", "k-i-ng st-a-r b-oo-t", "ca-rr-ot ro-ck-et"))
  for grouping in model.every_grouping(collection) {
    for note in possible_notes(collection) {
      expect note.is_true_of(grouping) == model.is_true(note, grouping)
    }

    expect fits(grouping, []) == model.fits(grouping, [])
  }
}
