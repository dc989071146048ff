// The words that can turn out to be originals. They're all familiar, so that nobody needs to know
// an odd word to win, though one may be on show at the start.
import ./bones { Mount }
import ./catalog

// The color of a creature's skin.
pub type Hue = red | orange | yellow | green | teal | blue | purple | pink | brown | gray | white

const short_file: Str = embed "data/short_specimens.txt"
const long_file: Str = embed "data/long_specimens.txt"
const short_hues: Map<Mount, Hue> = read_specimens(short_file)
const long_hues: Map<Mount, Hue> = read_specimens(long_file)

// Words of one syllable, such as g-oa-t.
pub const short: List<Mount> = short_hues.keys()

// Words of two syllables, such as ca-rr-ot.
pub const long: List<Mount> = long_hues.keys()

// Returns none for a skeleton that isn't a specimen.
pub fn hue_of(mount: Mount) -> Hue? {
  if short_hues.get(mount) is some(hue) { hue } else { long_hues.get(mount) }
}

fn read_specimens(file: Str) -> Map<Mount, Hue> {
  var found = Map<Mount, Hue>()
  for (label, chunks) in catalog.labeled_words(file) {
    mount = Mount.parse(chunks) else panic("{chunks} isn't three chunks")
    found[mount] = Hue.from_name(label) else panic("{label} isn't a hue")
  }

  found
}
