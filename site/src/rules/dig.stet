// Digs up a collection: a few specimens whose bones can be mixed up into other words.
import json { Json }
import random { Rng }
import ./bones { Mount }
import ./groupings { all_groupings }
import ./manners
import ./puzzle { Puzzle, best_start }
import ./replacements
import ./specimens

// `groupings` is the fewest ways that a collection's bones may make words, before any notes. The
// long words have too few such sets to fill the Vaults, so a replacement there needs only three.
// `plain_words` is how many of the starting words may be ones that aren't showpieces, such as THUS.
pub table Wing | title: Str       | skeletons: Int | groupings: Int | plain_words: Int {
  cabinet      | "The Cabinet"    | 3              | 4              | 0
  gallery      | "The Gallery"    | 4              | 10             | 0
  hall         | "The Great Hall" | 5              | 24             | 1
  rotunda      | "The Rotunda"    | 6              | 60             | 1
  vaults       | "The Vaults"     | 4              | 5              | 1
}

Wing is Json

pub fn Wing.has_long_words(self) -> Bool { self == :vaults }

pub const collections_per_wing = 500

pub type Number = Int where 1 <= it <= collections_per_wing

pub data Collection { wing: Wing, number: Number }
Collection is Json

// The collection that's `step` further on in the wing, if there is one.
pub fn Collection.neighbor(self, step: Int) -> Collection? {
  Collection { ..self, number: try Number.of(@number + step) }
}

// Any seed would do, and this one makes a friendly first collection.
const seed = 2048

// A search that has stalled is better started afresh.
const steps_per_attempt = 150

// A collection has the same puzzle for everyone, so that a link to it can be shared.
pub fn Collection.dig(self) -> Puzzle {
  var rng = @rng()
  originals = replacements.originals_for(self) else find(@wing, @wing.groupings, edit rng)
  Puzzle.of(originals, edit rng) else panic("these originals make no puzzle")
}

fn Collection.rng(self) -> Rng {
  random.stream(seed, Int(@wing) * collections_per_wing + @number)
}

fn find(wing: Wing, groupings: Int, edit rng: Rng) -> List<Mount> {
  loop {
    if search(wing, groupings, edit rng) is some(originals) { return originals }
  }
}

// Few sets of specimens can be mixed up, so this replaces one at a time, and keeps what helps.
fn search(wing: Wing, groupings: Int, edit rng: Rng) -> List<Mount>? {
  pool = if wing.has_long_words() { specimens.long } else { specimens.short }
  var best = List<Mount>(), best_score = 0
  for _ in 0..steps_per_attempt {
    var tried = copy best
    if tried.size == wing.skeletons { _ = tried.remove(rng.below(tried.size)) }
    spare = pool.filter(specimen => not tried.any(mount => mount.shares_a_bone(specimen)))
    tried.push(try rng.choice(spare))
    if manners.is_avoided(tried) { continue }

    found = all_groupings(tried)
    if found.size >= groupings and suits(wing, tried, found) { return tried }

    score = promise(found, tried)
    if score >= best_score or best.size < wing.skeletons { (best, best_score) = (tried, score) }
  }

  none
}

// Moving only heads, only middles or only tails mustn't be enough to mend the start.
fn suits(wing: Wing, originals: [Mount], found: [List<Mount>]) -> Bool {
  if originals.size < wing.skeletons { return false }
  start = best_start(found, originals) else return false
  start.count(mount => not mount.is_showpiece()) <= wing.plain_words
    and not bones.Role.all.any(role => is_only_wrong_in(role, start, originals))
}

fn is_only_wrong_in(role: bones.Role, mounts: [Mount], originals: [Mount]) -> Bool {
  kept = bones.Role.all.filter(other => other != role)
  mounts.all(mount => originals.any(it => kept.all(other => it.has(mount.bone(other)))))
}

// A specimen that's in every grouping can't be mixed up, so freeing it counts for most.
fn promise(found: [List<Mount>], originals: [Mount]) -> Int {
  free = originals.count(mount => found.any(grouping => not grouping.has(mount)))
  100 * free + min(found.size, 99)
}
