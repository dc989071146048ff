// All that the browser remembers about the curator's work.
import json { Json }
import ./dig { Collection }
import ./game { Progress }

data Entry { collection: Collection, progress: Progress = Progress {} }
Entry is Json

pub type Journal { entries: List<Entry> = [] }
pub Journal is Json

pub fn Journal.new() -> Journal { Journal {} }

pub fn Journal.progress_in(self, collection: Collection) -> Progress {
  @entries.first_where(entry => entry.collection == collection)?.progress else Progress {}
}

// The collection that was worked on last.
pub fn Journal.latest(self) -> Collection {
  @entries.last()?.collection else Collection { wing: :cabinet, number: 1 }
}

// Replaces the collection's entry, and moves it to the end.
pub fn Journal.write(edit self, collection: Collection, take progress: Progress) {
  @entries.retain(entry => entry.collection != collection)
  @entries.push(Entry { collection, progress })
}
