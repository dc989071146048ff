import ./helpers { mounts }

expect can_spell_something_rude(mounts("sh-ee-p p-i-g c-a-t"))
expect not can_spell_something_rude(mounts("sh-ee-p d-o-g c-oa-t"))

test "whatever the search avoids is on the rude list" {
  for word in avoided { expect unprintable.has(word) }
}
