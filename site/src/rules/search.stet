// Finds a few specimens whose bones can be mixed up into other words. Any change to its course puts
// other puzzles in the rooms.
import random { Rng }
import ./bones { Mount, Role }
import ./groupings { all_groupings }
import ./manners
import ./puzzle { best_start }
import ./specimens

// What to look for. `groupings` is the fewest ways that the bones may make words, before any notes.
// `plain_words` is how many of the starting words may be ones that aren't showpieces, such as THUS.
pub data Brief { skeletons: Int, groupings: Int, plain_words: Int, has_long_words: Bool }

// A search that has stalled is better started afresh.
const steps_per_attempt = 150

pub fn find(brief: Brief, edit rng: Rng) -> List<Mount> {
  loop {
    if attempt(brief, edit rng) is some(originals) { return originals }
  }
}

// Few sets of specimens can be mixed up, so this replaces one at a time, and keeps what helps.
fn attempt(brief: Brief, edit rng: Rng) -> List<Mount>? {
  pool = if brief.has_long_words { specimens.long } else { specimens.short }
  var best = List<Mount>(), best_score = 0
  for _ in 0..steps_per_attempt {
    var tried = copy best
    if tried.size == brief.skeletons { _ = tried.remove(rng.below(tried.size)) }
    spare = pool.filter(specimen => not tried.any(mount => mount.shares_a_bone(specimen)))
    tried.push(try rng.choice(spare))
    if manners.is_avoided(tried) { continue }

    found = all_groupings(tried)
    if found.size >= brief.groupings and suits(brief, tried, found) { return tried }

    score = promise(found, tried)
    if score >= best_score or best.size < brief.skeletons { (best, best_score) = (tried, score) }
  }

  none
}

// Moving only heads, only middles or only tails mustn't be enough to mend the start.
fn suits(brief: Brief, originals: [Mount], found: [List<Mount>]) -> Bool {
  if originals.size < brief.skeletons { return false }
  start = best_start(found, originals) else return false
  start.count(mount => not mount.is_showpiece()) <= brief.plain_words
    and not Role.all.any(role => is_only_wrong_in(role, start, originals))
}

pub fn is_only_wrong_in(role: Role, mounts: [Mount], originals: [Mount]) -> Bool {
  kept = Role.all.filter(other => other != role)
  mounts.all(mount => originals.any(it => kept.all(other => it.has(mount.bone(other)))))
}

// A specimen that's in every grouping can't be mixed up, so freeing it counts for most.
fn promise(found: [List<Mount>], originals: [Mount]) -> Int {
  free = originals.count(mount => found.any(grouping => not grouping.has(mount)))
  100 * free + min(found.size, 99)
}
