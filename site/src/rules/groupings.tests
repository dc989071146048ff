import ./helpers { mounts }

fn spellings(originals: Str) -> List<Text> {
  all_groupings(mounts(originals)).map(found => found.map(it => it.spelling()).join(" ")).sorted()
}

expect spellings("g-oa-t b-ea-r") == ["gear boat", "goat bear"]
expect spellings("c-a-t d-o-g") == ["cat dog"]
expect spellings("z-oa-x").is_empty()

expect spellings("b-a-t p-i-n") == ["ban pit", "bat pin", "bin pat", "bit pan"]

expect words_headed("b", mounts("g-oa-t b-ea-r")) == mounts("b-oa-t b-oa-r b-ea-t b-ea-r")
