// Chooses what the digger writes down next. This is a matter of taste, and the rules only rely on
// the note being one of those on offer.
import random { Rng }
import ./bones { Mount }
import ./notes { Note }

// The weights say how often each kind of note is chosen.
table Kind | weight: F64 {
  together | 4.0
  apart    | 2.0
  belonged | 6.0
  measured | 1.0
  present  | 1.5
}

table kind_of(note: Note) -> Kind {
  :together(_, _) => :together
  :apart(_, _)    => :apart
  :belonged(_, _) => :belonged
  :measured(_, _) => :measured
  :present(_)     => :present
}

// Picks a note that rules out at least one of the rivals, or returns none if no note does.
pub fn next_note(offered: [Note], rivals: [List<Mount>], written: [Note], edit rng: Rng) -> Note? {
  claim if result is some(note) {
    offered.has(note) and rivals.any(mounts => not note.is_true_of(mounts))
  }

  useful = offered.filter(note => rivals.any(mounts => not note.is_true_of(mounts)))
  counts = Kind.all.map(kind => useful.count(note => kind_of(note) == kind))
  weights = useful.map(note => appeal(note, rivals, written) / F64(counts[Int(kind_of(note))]))
  useful.get(try rng.weighted(weights))
}

// A notebook is better to read if its notes vary, and if no one of them gives the game away.
fn appeal(note: Note, rivals: [List<Mount>], written: [Note]) -> F64 {
  kind = kind_of(note)
  same_kind = written.count(earlier => kind_of(earlier) == kind)
  same_bone = written.count(earlier => earlier.bones().any(bone => note.bones().has(bone)))
  share_left = F64(rivals.count(mounts => note.is_true_of(mounts))) / F64(rivals.size)
  kind.weight * (0.02 + min(share_left, 0.4)) / F64((1 + same_kind) * (1 + 4 * same_bone))
}
