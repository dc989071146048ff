import ./helpers { mounts }

test "no two bones have the same shape, even in the largest wing" (seed: Int) {
  members = cast(mounts("m-o-ss d-i-sh h-ou-nd b-u-ll sh-ee-p c-a-n"), seed)
  expect Set.of(members.map(it => it.skull)).size == 6
  expect Set.of(members.map(it => it.frame)).size == 6
  expect Set.of(members.map(it => it.tail)).size == 6
}

test "a bone keeps its shape in another skeleton" {
  members = cast(mounts("g-oa-t b-ea-r p-i-g"), 1)
  built = assemble(mounts("p-ea-t")[0], members)
  expect built.skull == members[2].skull
  expect built.frame == members[1].frame
  expect built.tail == members[0].tail
}

test "the shapes are no clue, since they don't depend on the letters" (seed: Int) {
  (some_cast, other_cast) =
    (cast(mounts("g-oa-t b-ea-r p-i-g"), seed), cast(mounts("d-u-ck cr-a-b cl-o-wn"), seed))
  for i, member in some_cast {
    expect other_cast[i] == Creature { ..member, mount: other_cast[i].mount }
  }
}
