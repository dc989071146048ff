// Finds every way to group a collection's bones into built-in words.
import ./bones { Chunk, Mount, are_bones_in, has_no_repeats, is_regrouping, is_same_grouping }

// Each grouping has its heads in the order of `originals`, so that none is listed twice.
pub fn all_groupings(originals: [Mount]) -> List<List<Mount>> {
  require has_no_repeats(originals)
  claim every mounts: List<Mount> {
    if is_respectable(mounts, originals) { result.any(found => is_same_grouping(found, mounts)) }
  }

  claim every found in result { is_respectable(found, originals) }

  var partials: List<List<Mount>> = [[]]
  for done, original in originals {
    invariant every partial in partials {
      partial.size == done and is_drawn_from(partial, originals)
    }

    invariant every mounts: List<Mount> {
      if is_respectable(mounts, originals) {
        partials.any(partial => is_start_of(partial, mounts, originals[..done]))
      }
    }

    longer = extended(partials, words_headed(original.head, originals))
    prove every mounts: List<Mount> {
      if is_respectable(mounts, originals) {
        longer.any(partial => is_start_of(partial, mounts, originals[..done + 1]))
      }
    } by {
      nothing_is_lost(partials, mounts, originals, done)
    }

    partials = longer
  }

  prove every found in partials { is_respectable(found, originals) } by {
    no_bone_is_spare(found, originals)
  }

  partials
}

// The same bones as `originals`, and every skeleton is a word.
pub spec fn is_respectable(mounts: [Mount], originals: [Mount]) -> Bool {
  is_regrouping(mounts, originals) and mounts.all(mount => mount.is_word())
}

// The words that this head makes with any middle and any tail of the collection.
pub fn words_headed(head: Chunk, originals: [Mount]) -> List<Mount> {
  claim every word in result { word.head == head and word.is_word() }
  claim every word in result {
    originals.any(it => it.middle == word.middle) and originals.any(it => it.tail == word.tail)
  }

  claim if has_no_repeats(originals) { result.all_distinct(word => word) }
  claim every one in originals {
    every other in originals {
      word = Mount { head, middle: one.middle, tail: other.tail }
      result.has(word) == word.is_word()
    }
  }

  proof each_word_comes_once(head, originals, originals)
  originals.flat_map(one => words_starting(head, one.middle, originals))
}

// Different middles make different words.
proof fn each_word_comes_once(head: Chunk, donors: [Mount], originals: [Mount]) {
  claim if has_no_repeats(donors) and has_no_repeats(originals) {
    donors.flat_map(one => words_starting(head, one.middle, originals)).all_distinct(word => word)
  }

  if donors.size > 0 {
    each_word_comes_once(head, donors[..donors.size - 1], originals)
  }
}

fn words_starting(head: Chunk, middle: Chunk, originals: [Mount]) -> List<Mount> {
  claim every word in result {
    word.head == head and word.middle == middle and word.is_word()
  }

  claim every word in result { originals.any(it => it.tail == word.tail) }
  claim if has_no_repeats(originals) { result.all_distinct(word => word) }
  claim every other in originals {
    word = Mount { head, middle, tail: other.tail }
    result.has(word) == word.is_word()
  }

  originals.map(other => Mount { head, middle, tail: other.tail }).filter(word => word.is_word())
}

// Adds each word to each partial grouping that hasn't yet used any of its bones.
fn extended(partials: [List<Mount>], words: [Mount]) -> List<List<Mount>> {
  claim every partial in partials {
    every word in words {
      partial.any(mount => mount.shares_a_bone(word)) or result.has(partial + [word])
    }
  }

  claim every longer in result {
    any partial in partials {
      any word in words {
        longer == partial + [word] and not partial.any(mount => mount.shares_a_bone(word))
      }
    }
  }

  partials.flat_map(
    partial => words
      .filter(word => not partial.any(mount => mount.shares_a_bone(word)))
      .map(word => partial + [word])
  )
}

// `partial` is the skeletons of `mounts` that have the heads of `leaders`.
spec fn is_start_of(partial: [Mount], mounts: [Mount], leaders: [Mount]) -> Bool {
  partial.size == leaders.size and every i in 0..partial.size {
    partial[i].head == leaders[i].head and mounts.has(partial[i])
  }
}

// If the search has found how a grouping starts, it also finds that grouping's next skeleton.
proof fn nothing_is_lost(partials: [List<Mount>], mounts: [Mount], originals: [Mount], done: Int) {
  require 0 <= done < originals.size and has_no_repeats(originals)
  require is_respectable(mounts, originals)
  require partials.any(partial => is_start_of(partial, mounts, originals[..done]))
  claim extended(partials, words_headed(originals[done].head, originals))
    .any(partial => is_start_of(partial, mounts, originals[..done + 1]))

  head = originals[done].head
  if partials.first_where(it => is_start_of(it, mounts, originals[..done])) is some(partial)
      and mounts.first_where(it => it.head == head) is some(next) {
    prove words_headed(head, originals).has(next)
    prove not partial.any(mount => mount.shares_a_bone(next))
    prove extended(partials, words_headed(head, originals)).has(partial + [next])

    // So this is the longer start that the claim asks for.
    prove is_start_of(partial + [next], mounts, originals[..done + 1])
  }
}

// Words that are made of the collection's bones, and use none of them twice.
spec fn is_drawn_from(partial: [Mount], originals: [Mount]) -> Bool {
  has_no_repeats(partial) and are_bones_in(partial, originals) and partial.all(it => it.is_word())
}

// With as many skeletons as the originals and no bone used twice, every bone has been used.
proof fn no_bone_is_spare(found: [Mount], originals: [Mount]) {
  require found.size == originals.size and is_drawn_from(found, originals)
  claim are_bones_in(originals, found)

  pigeonhole(found, it => it.head, originals.map(it => it.head))
  pigeonhole(found, it => it.middle, originals.map(it => it.middle))
  pigeonhole(found, it => it.tail, originals.map(it => it.tail))
}
