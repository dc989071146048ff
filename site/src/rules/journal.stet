// All that the browser remembers about the curator's work.
import json { Json }
import ./bones { Mount }
import ./creature { Creature }
import ./dig { Collection, Number, Wing }
import ./game { Progress }
import ./replacements

// `replacement` is the originals that the game was played with, or none for the room's first
// puzzle.
data Entry {
  collection: Collection,
  progress: Progress = Progress {},
  replacement: List<Mount>? = none,
}

Entry is Json

pub type Journal {
  entries: List<Entry> = [],
  restored: List<Collection> = [],
  pub readonly creatures: List<Creature> = [],
}
  // These are about changes and not about the value, since a saved journal that broke a claim about
  // its value would be thrown away whole.
  claim every method { loses_nothing(old self, self) }
  claim every method {
    if repeats_nothing(old self) { repeats_nothing(self) }
  }

pub Journal is Json

// A collection stays restored, and a creature stays in its pen and looks as it did.
spec fn loses_nothing(was: Journal, now: Journal) -> Bool {
  was.restored.all(it => now.restored.has(it))
    and was.creatures.size <= now.creatures.size
    and now.creatures[..was.creatures.size] == was.creatures
}

// No collection is counted twice, and no word has two pens.
spec fn repeats_nothing(journal: Journal) -> Bool {
  journal.restored.all_distinct(it => it) and journal.creatures.all_distinct(it => it.mount)
}

pub fn Journal.new() -> Journal {
  claim repeats_nothing(result)

  Journal {}
}

pub fn Journal.progress_in(self, collection: Collection) -> Progress {
  // Moves that were made in one puzzle never turn up in another.
  claim result == Progress {} or @entries.has(Entry {
    collection,
    progress: result,
    replacement: replacements.originals_for(collection),
  })

  // A room that still has its first puzzle opens as it was left, in a save of any age.
  claim if replacements.originals_for(collection) is none
      and @entries.first_where(entry => entry.collection == collection) is some(saved) {
    saved.replacement is not none or result == saved.progress
  }

  entry = @entries.first_where(it => it.collection == collection) else return Progress {}
  if entry.replacement == replacements.originals_for(collection) {
    entry.progress
  } else {
    Progress {}
  }
}

// The collection that was worked on last.
pub fn Journal.latest(self) -> Collection {
  @entries.last()?.collection else Collection { wing: :cabinet, number: 1 }
}

// Replaces the collection's entry, and moves it to the end. `seen` is the progress that the player
// was looking at, and if another tab has played on since then, this returns false.
pub fn Journal.write(
  edit self,
  collection: Collection,
  seen: Progress,
  take progress: Progress,
) -> Bool {
  // Nobody replaces a game that they haven't seen, and nobody who has seen it is refused.
  claim result == (old @progress_in(collection) == seen)
  claim if result {
    @progress_in(collection) == progress and @latest() == collection
  } else {
    identical(self, old self)
  }

  claim every other: Collection {
    other == collection or @progress_in(other) == old @progress_in(other)
  }

  claim @restored == old @restored and @creatures == old @creatures

  if @progress_in(collection) != seen { return false }
  @entries.retain(entry => entry.collection != collection)
  @entries.push(Entry { collection, progress, replacement: replacements.originals_for(collection) })
  true
}

// A collection stays restored, even if it's played again.
pub fn Journal.mark_restored(edit self, collection: Collection) {
  claim every other: Collection {
    @is_restored(other) == (other == collection or old @is_restored(other))
  }

  claim @entries == old @entries and @creatures == old @creatures

  if not @restored.has(collection) { @restored.push(collection) }
}

// The menagerie has room for one creature of each word, and keeps the first.
pub fn Journal.adopt(edit self, newcomers: [Creature]) {
  claim every newcomer in newcomers { @creatures.any(it => it.mount == newcomer.mount) }
  claim every resident in @creatures { (old @creatures).has(resident) or newcomers.has(resident) }
  claim @entries == old @entries and @restored == old @restored

  for newcomer in newcomers {
    if not @creatures.any(resident => resident.mount == newcomer.mount) {
      @creatures.push(newcomer)
    }
  }
}

pub fn Journal.is_restored(self, collection: Collection) -> Bool { @restored.has(collection) }

pub fn Journal.restored_in(self, wing: Wing) -> Int { @restored.count(it => it.wing == wing) }

// The wing's first collection that's still mixed up, counting on from `after` and wrapping around.
pub fn Journal.next_in(self, wing: Wing, after: Int = 0) -> Collection? {
  require 0 <= after <= dig.collections_per_wing
  claim if result is some(next) {
    next.wing == wing and not @is_restored(next) and every number: Number {
      steps_on(after, number) >= steps_on(after, next.number)
        or @is_restored(Collection { wing, number })
    }
  } else {
    every number: Number { @is_restored(Collection { wing, number }) }
  }

  for step in 0..dig.collections_per_wing {
    invariant every number: Number {
      steps_on(after, number) >= step or @is_restored(Collection { wing, number })
    }

    candidate = Collection { wing, number: Number((after + step) % dig.collections_per_wing + 1) }
    if not @is_restored(candidate) { return candidate }
  }

  none
}

// How many rooms lie between the two, going forward around the wing.
spec fn steps_on(after: Int, number: Int) -> Int {
  if number > after { number - after - 1 } else { number + dig.collections_per_wing - after - 1 }
}
