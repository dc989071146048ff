import ./helpers { mounts }

fn name(chunks: Str, skull: Skull) -> Text {
  latin_name(Creature { mount: mounts(chunks)[0], skull, frame: :plated, tail: :whip })
}

expect name("cr-a-b", :tusked) == "Crabodon edulis"
expect name("k-i-te", :tyrant) == "Kitosaurus ferox"
expect name("th-u-s", :tyrant) == "Thusosaurus"
