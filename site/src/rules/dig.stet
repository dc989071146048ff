// The museum's wings and rooms, and the puzzle that each room has.
import json { Json }
import random { Rng }
import ./bones { Mount }
import ./puzzle { Puzzle }
import ./replacements
import ./search { Brief }

// The numbers are those of each wing's Brief, which says what they mean.
pub table Wing | title: Str       | skeletons: Int | groupings: Int | plain_words: Int {
  cabinet      | "The Cabinet"    | 3              | 4              | 0
  gallery      | "The Gallery"    | 4              | 10             | 0
  hall         | "The Great Hall" | 5              | 24             | 1
  rotunda      | "The Rotunda"    | 6              | 60             | 1
  vaults       | "The Vaults"     | 4              | 5              | 1
}

Wing is Json

pub fn Wing.has_long_words(self) -> Bool { self == :vaults }

pub fn Wing.brief(self) -> Brief {
  Brief {
    skeletons: @skeletons,
    groupings: @groupings,
    plain_words: @plain_words,
    has_long_words: @has_long_words(),
  }
}

// The long words have too few sets with five groupings to fill the Vaults without a repeat.
pub fn Wing.replacement_brief(self) -> Brief {
  if self == :vaults { Brief { ..@brief(), groupings: 3 } } else { @brief() }
}

pub const collections_per_wing = 500

pub type Number = Int where 1 <= it <= collections_per_wing

pub data Collection { wing: Wing, number: Number }
Collection is Json

// The collection that's `step` further on in the wing, if there is one.
pub fn Collection.neighbor(self, step: Int) -> Collection? {
  Collection { ..self, number: try Number.of(@number + step) }
}

// Any seed would do, and this one makes a friendly first collection.
const seed = 2048

// A collection has the same puzzle for everyone, so that a link to it can be shared.
pub fn Collection.dig(self) -> Puzzle {
  var rng = @rng()
  originals = replacements.originals_for(self) else search.find(@wing.brief(), edit rng)
  Puzzle.of(originals, edit rng) else panic("these originals make no puzzle")
}

// What the search finds for the room, whether or not that has since been replaced.
pub fn Collection.first_originals(self) -> List<Mount> {
  var rng = @rng()
  search.find(@wing.brief(), edit rng)
}

fn Collection.rng(self) -> Rng {
  random.stream(seed, Int(@wing) * collections_per_wing + @number)
}
