// Finds every way to group a collection's bones into built-in words.
import ./bones { Chunk, Mount, has_no_repeats, is_regrouping, is_same_grouping }

// Each grouping has its heads in the order of `originals`, so that none is listed twice.
pub fn all_groupings(originals: [Mount]) -> List<List<Mount>> {
  require has_no_repeats(originals)
  claim every mounts: List<Mount> {
    if is_respectable(mounts, originals) { result.any(found => is_same_grouping(found, mounts)) }
  }

  var partials: List<List<Mount>> = [[]]
  for done, original in originals {
    invariant every mounts: List<Mount> {
      if is_respectable(mounts, originals) {
        partials.any(partial => is_start_of(partial, mounts, originals[..done]))
      }
    }

    longer = extended(partials, words_headed(original.head, originals))
    prove every mounts: List<Mount> {
      if is_respectable(mounts, originals) {
        longer.any(partial => is_start_of(partial, mounts, originals[..done + 1]))
      }
    } by {
      nothing_is_lost(partials, mounts, originals, done)
    }

    partials = longer
  }

  partials
}

// The same bones as `originals`, and every skeleton is a word.
pub spec fn is_respectable(mounts: [Mount], originals: [Mount]) -> Bool {
  is_regrouping(mounts, originals) and mounts.all(mount => mount.is_word())
}

// The words that this head makes with any middle and any tail of the collection.
pub fn words_headed(head: Chunk, originals: [Mount]) -> List<Mount> {
  claim every word in result { word.head == head and word.is_word() }
  claim every one in originals {
    every other in originals {
      word = Mount { head, middle: one.middle, tail: other.tail }
      result.has(word) == word.is_word()
    }
  }

  originals.flat_map(one => words_starting(head, one.middle, originals))
}

fn words_starting(head: Chunk, middle: Chunk, originals: [Mount]) -> List<Mount> {
  claim every word in result { word.head == head and word.is_word() }
  claim every other in originals {
    word = Mount { head, middle, tail: other.tail }
    result.has(word) == word.is_word()
  }

  originals.map(other => Mount { head, middle, tail: other.tail }).filter(word => word.is_word())
}

// Adds each word to each partial grouping that hasn't yet used any of its bones.
fn extended(partials: [List<Mount>], words: [Mount]) -> List<List<Mount>> {
  claim every partial in partials {
    every word in words {
      partial.any(mount => mount.shares_a_bone(word)) or result.has(partial + [word])
    }
  }

  partials.flat_map(
    partial => words
      .filter(word => not partial.any(mount => mount.shares_a_bone(word)))
      .map(word => partial + [word])
  )
}

// `partial` is the skeletons of `mounts` that have the heads of `leaders`.
spec fn is_start_of(partial: [Mount], mounts: [Mount], leaders: [Mount]) -> Bool {
  partial.size == leaders.size and every i in 0..partial.size {
    partial[i].head == leaders[i].head and mounts.has(partial[i])
  }
}

// If the search has found how a grouping starts, it also finds that grouping's next skeleton.
proof fn nothing_is_lost(partials: [List<Mount>], mounts: [Mount], originals: [Mount], done: Int) {
  require 0 <= done < originals.size and has_no_repeats(originals)
  require is_respectable(mounts, originals)
  require partials.any(partial => is_start_of(partial, mounts, originals[..done]))
  claim extended(partials, words_headed(originals[done].head, originals))
    .any(partial => is_start_of(partial, mounts, originals[..done + 1]))

  head = originals[done].head
  if partials.first_where(it => is_start_of(it, mounts, originals[..done])) is some(partial)
      and mounts.first_where(it => it.head == head) is some(next) {
    prove words_headed(head, originals).has(next)
    prove not partial.any(mount => mount.shares_a_bone(next))
    prove extended(partials, words_headed(head, originals)).has(partial + [next])

    // So this is the longer start that the claim asks for.
    prove is_start_of(partial + [next], mounts, originals[..done + 1])
  }
}
