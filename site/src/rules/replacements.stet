// The rooms whose first puzzle could spell something rude or repeated a lower number's, and what
// they have instead. They're listed, since finding a repeat means digging up the whole wing.
import ./bones { Mount }
import ./dig { Collection, Number, Wing }

const file: Str = embed "data/replacements.txt"
const listed: Map<Collection, List<Mount>> = read_replacements()

// Returns none for a room that still has its first puzzle.
pub fn originals_for(collection: Collection) -> List<Mount>? { listed.get(collection) }

fn read_replacements() -> Map<Collection, List<Mount>> {
  var found = Map<Collection, List<Mount>>()
  for line in file.lines() {
    (collection, originals) = read_line(line) else panic("{line} isn't a room and its originals")
    if found.has(collection) { panic("{line} is for a room that's already listed") }
    found[collection] = originals
  }

  found
}

// Reads a line such as "cabinet 7: g-oa-t b-ea-r p-i-g".
fn read_line(line: Str) -> (Collection, List<Mount>)? {
  (room, some(skeletons)) = line.cut(':') else return none
  [wing, number] = room.words().list() else return none
  var originals = List<Mount>()
  for chunks in skeletons.words() { originals.push(try Mount.parse(chunks)) }
  (
    Collection { wing: try Wing.from_name(wing), number: try Number.of(try number.to_int()) },
    originals,
  )
}
