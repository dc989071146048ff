// Proposes lines for data/replacements.txt. It's a tool to run by hand, as README.md says, and the
// page doesn't use it. Once the lines have been added, dig.tests judges them.
import random
import ./bones { Mount }
import ./dig { Collection, Number, Wing, collections_per_wing }
import ./manners { can_spell_something_rude }
import ./replacements
import ./search

// A line for each room of the wing that needs one.
pub fn lines_to_add(wing: Wing) -> List<Text> {
  rooms = List.filled_by(collections_per_wing, i => Collection { wing, number: Number(i + 1) })
  lines_for(wing, rooms.map(room => replacements.originals_for(room) else room.first_originals()))
}

// `present` is each room's originals, from the first. A room needs others if it can spell something
// rude, or repeats a lower number's answer.
fn lines_for(wing: Wing, present: [List<Mount>]) -> List<Text> {
  var taken = Set.of(present.map(originals => answer(originals)))
  var lines = List<Text>(), rng = random.new(Int(wing))
  for i, originals in present {
    is_repeat = present[..i].any(earlier => answer(earlier) == answer(originals))
    if not (is_repeat or can_spell_something_rude(originals)) { continue }
    var proposed = copy originals
    while can_spell_something_rude(proposed) or taken.has(answer(proposed)) {
      proposed = search.find(wing.replacement_brief(), edit rng)
    }

    taken.add(answer(proposed))
    skeletons = proposed.map(it => "{it.head}-{it.middle}-{it.tail}")
    lines.push("{wing.name} {i + 1}: {skeletons.join(" ")}")
  }

  lines
}

// The words, whatever their order.
fn answer(originals: [Mount]) -> List<Text> { originals.map(mount => mount.spelling()).sorted() }
