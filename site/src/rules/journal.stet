// All that the browser remembers about the curator's work.
import json { Json }
import ./creature { Creature }
import ./dig { Collection, Number, Wing }
import ./game { Progress }

data Entry { collection: Collection, progress: Progress = Progress {} }
Entry is Json

pub type Journal {
  entries: List<Entry> = [],
  restored: List<Collection> = [],
  pub readonly creatures: List<Creature> = [],
}

pub Journal is Json

pub fn Journal.new() -> Journal { Journal {} }

pub fn Journal.progress_in(self, collection: Collection) -> Progress {
  @entries.first_where(entry => entry.collection == collection)?.progress else Progress {}
}

// The collection that was worked on last.
pub fn Journal.latest(self) -> Collection {
  @entries.last()?.collection else Collection { wing: :cabinet, number: 1 }
}

// Replaces the collection's entry, and moves it to the end.
pub fn Journal.write(edit self, collection: Collection, take progress: Progress) {
  @entries.retain(entry => entry.collection != collection)
  @entries.push(Entry { collection, progress })
}

// A collection stays restored, even if it's played again.
pub fn Journal.mark_restored(edit self, collection: Collection) {
  if not @restored.has(collection) { @restored.push(collection) }
}

// The menagerie has room for one creature of each word, and keeps the first.
pub fn Journal.adopt(edit self, newcomers: [Creature]) {
  for newcomer in newcomers {
    if not @creatures.any(resident => resident.mount == newcomer.mount) {
      @creatures.push(newcomer)
    }
  }
}

pub fn Journal.is_restored(self, collection: Collection) -> Bool { @restored.has(collection) }

pub fn Journal.restored_in(self, wing: Wing) -> Int { @restored.count(it => it.wing == wing) }

// The wing's first collection that's still mixed up, counting on from `after` and wrapping around.
pub fn Journal.next_in(self, wing: Wing, after: Int = 0) -> Collection? {
  for step in 0..dig.collections_per_wing {
    candidate = Collection { wing, number: Number((after + step) % dig.collections_per_wing + 1) }
    if not @is_restored(candidate) { return candidate }
  }

  none
}
