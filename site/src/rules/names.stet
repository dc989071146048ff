// A restored creature's name in the museum's Latin, such as Crabodon edulis.
import ./catalog { Trait }
import ./creature { Creature, Skull }

pub fn latin_name(creature: Creature) -> Text {
  word = creature.mount.spelling()
  stem = word.strip_suffix("e") else word

  // A saved creature may have been edited by hand, so its first letter may not be a single byte.
  initial = stem.first_bytes(1)
  genus = initial.upper_ascii() + stem[initial.size..] + ending(creature.skull)
  if creature.mount.traits().first() is some(kind) { "{genus} {epithet(kind)}" } else { genus }
}

table ending(skull: Skull) -> Str {
  :tyrant   => "osaurus"
  :horned   => "oceratops"
  :lofty    => "odocus"
  :crested  => "olophus"
  :beaked   => "odactylus"
  :snapper  => "osuchus"
  :tusked   => "odon"
  :antlered => "otherium"
}

table epithet(kind: Trait) -> Str {
  :edible    => "edulis"
  :animal    => "ferox"
  :plant     => "viridis"
  :flier     => "volans"
  :water     => "natans"
  :worn      => "elegans"
  :tool      => "utilis"
  :container => "capax"
  :music     => "cantans"
  :vehicle   => "velox"
  :building  => "habitabilis"
  :land      => "terrestris"
  :body      => "corporalis"
  :sky       => "caelestis"
  :person    => "sapiens"
}
