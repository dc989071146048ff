// A collection that's ready to play. The claims on Puzzle are the rules of the game, and this is
// the only file that can make one.
import random { Rng }
import ./bones { Mount, has_no_repeats, is_regrouping, is_same_grouping }
import ./digger
import ./groupings { all_groupings, is_respectable }
import ./manners
import ./notes { Note, fits }

pub type Puzzle {
  pub readonly originals: List<Mount>,
  pub readonly start: List<Mount>,
  pub readonly notes: List<Note>,
}
  // The originals are words, and every note is true of them.
  claim has_no_repeats(@originals) and @originals.all(mount => mount.is_word())
  claim every note in @notes { note.is_true_of(@originals) }
  // No head, middle and tail of theirs spell a word on the rude list.
  claim not manners.can_spell_something_rude(@originals)
  // The exhibits start as words that are made of the same bones, and not one of them is right.
  claim @start.size > 0 and is_respectable(@start, @originals)
  claim every mount in @start { not @originals.has(mount) }
  // Only one grouping fits the notes.
  claim every mounts: List<Mount> {
    if is_regrouping(mounts, @originals) and fits(mounts, @notes) {
      is_same_grouping(mounts, @originals)
    }
  }

  // Notes are only added until then, so each rules out a grouping that fitted those before it.
  claim every i, note in @notes { is_needed(note, @notes[..i], @originals) }

spec fn is_needed(note: Note, earlier: [Note], originals: [Mount]) -> Bool {
  any mounts: List<Mount> {
    is_regrouping(mounts, originals) and fits(mounts, earlier) and not note.is_true_of(mounts)
  }
}

// Returns none unless these are words whose bones can be mixed up into entirely different words,
// and into nothing rude.
pub fn Puzzle.of(originals: [Mount], edit rng: Rng) -> Puzzle? {
  claim if result is some(puzzle) { puzzle.originals == originals }

  if originals.is_empty() or not has_no_repeats(originals) { return none }
  if not originals.all(mount => mount.is_word()) { return none }
  if manners.can_spell_something_rude(originals) { return none }

  var start = try best_start(all_groupings(originals), originals)
  spec unshuffled = start
  rng.shuffle(edit start)
  proof bones.any_order_will_do(start, unshuffled, originals)
  Puzzle { originals, start, notes: try write_notes(originals, edit rng) }
}

// Of the groupings in which no skeleton is right, the one that makes the best exhibition. Its words
// are showpieces, and few of them are nearly right.
pub fn best_start(groupings: [List<Mount>], originals: [Mount]) -> List<Mount>? {
  claim if result is some(start) {
    groupings.has(start) and start.all(mount => not originals.has(mount))
  } else {
    groupings.all(mounts => mounts.any(mount => originals.has(mount)))
  }

  groupings
    .filter(mounts => not mounts.any(mount => originals.has(mount)))
    .min_by(mounts => mounts.sum(mount => drawbacks(mount, originals)))
}

fn drawbacks(mount: Mount, originals: [Mount]) -> Int {
  obscurity = if mount.is_showpiece() { 0 } else { 2 }
  obscurity + originals.count(original => is_one_bone_off(mount, original))
}

fn is_one_bone_off(mount: Mount, original: Mount) -> Bool {
  bones.Role.all.count(role => mount.letters(role) != original.letters(role)) == 1
}

// Adds true notes until every rival grouping has been ruled out.
fn write_notes(originals: [Mount], edit rng: Rng) -> List<Note>? {
  require has_no_repeats(originals)
  claim if result is some(written) {
    written.all(note => note.is_true_of(originals)) and every mounts: List<Mount> {
      if is_regrouping(mounts, originals) and fits(mounts, written) {
        is_same_grouping(mounts, originals)
      }
    }
  }

  claim if result is some(written) {
    every i, note in written { is_needed(note, written[..i], originals) }
  }

  groupings = all_groupings(originals)
  offered = notes.true_notes(originals)
  var rivals = groupings.filter(mounts => not is_same_grouping(mounts, originals))
  var written = List<Note>()
  while not rivals.is_empty() {
    invariant every mounts in groupings {
      is_same_grouping(mounts, originals)
        or rivals.has(mounts)
        or written.any(note => not note.is_true_of(mounts))
    }

    invariant every mounts in rivals { is_regrouping(mounts, originals) and fits(mounts, written) }

    note = try digger.next_note(offered, rivals, written, edit rng)
    written.push(note)
    rivals.retain(mounts => note.is_true_of(mounts))
  }

  prove every mounts: List<Mount> {
    if is_regrouping(mounts, originals) and fits(mounts, written) {
      is_same_grouping(mounts, originals)
    }
  } by {
    no_rival_is_left(mounts, originals, groupings, written)
  }

  written
}

// The search lists each grouping in just one order, but ruling that out rules out every order.
proof fn no_rival_is_left(
  mounts: [Mount],
  originals: [Mount],
  groupings: [List<Mount>],
  written: [Note],
) {
  require groupings.any(found => is_same_grouping(found, mounts))
  require written.all(note => note.is_true_of(mounts))
  require every found in groupings {
    is_same_grouping(found, originals) or written.any(note => not note.is_true_of(found))
  }

  claim is_same_grouping(mounts, originals)
}
