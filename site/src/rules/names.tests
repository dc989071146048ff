import ./helpers { mounts }

fn name(chunks: Str, skull: Skull) -> Text {
  latin_name(Creature { mount: mounts(chunks)[0], skull, frame: :plated, tail: :whip })
}

expect name("cr-a-b", :tusked) == "Crabodon edulis"
expect name("k-i-te", :tyrant) == "Kitosaurus ferox"
expect name("th-u-s", :tyrant) == "Thusosaurus"
expect name("é-t-é", :tyrant) == "étéosaurus"

test "any creature that could have been saved has a name" (saved: Creature) {
  expect latin_name(saved).contains(ending(saved.skull))
}
