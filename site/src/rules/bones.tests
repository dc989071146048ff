import ./helpers { head, mounts, tail }

expect Mount.parse("g-oa-t") == Mount { head: "g", middle: "oa", tail: "t" }
expect Mount.parse("g-oat") is none

test "a bone is known by its role as well as its letters" {
  goat = mounts("g-oa-t")[0]
  expect goat.has(tail("t")) and not goat.has(head("t"))
}

test "a swap trades the bones of one role" {
  before = mounts("g-oa-t p-i-g b-ea-r")
  expect swapped(before, Swap { role: :head, from: 0, to: 2 }) == mounts("b-oa-t p-i-g g-ea-r")
  expect swapped(before, Swap { role: :middle, from: 1, to: 0 }) == mounts("g-i-t p-oa-g b-ea-r")
  expect swapped(before, Swap { role: :tail, from: 1, to: 2 }) == mounts("g-oa-t p-i-r b-ea-g")
}

test "a regrouping can't lose a bone, repeat one or change its role" {
  originals = mounts("g-oa-t b-ea-r")
  expect is_regrouping(mounts("b-oa-t g-ea-r"), originals)
  expect not is_regrouping(mounts("b-oa-t"), originals)
  expect not is_regrouping(mounts("b-oa-t b-ea-r"), originals)
  expect not is_regrouping(mounts("t-oa-g b-ea-r"), originals)
}

test "the order of the plinths makes no difference to a grouping" {
  expect is_same_grouping(mounts("g-oa-t b-ea-r"), mounts("b-ea-r g-oa-t"))
  expect not is_same_grouping(mounts("g-oa-t b-ea-r"), mounts("b-oa-t g-ea-r"))
}
