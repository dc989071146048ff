import test_tabs
import ../reader { mounts_on, open_collection }
import ../rules/dig { Collection, Wing }
import ../rules/model

with test_tabs

test "the rooms whose placards were rude can no longer spell those words" {
  (wing, number, skeletons, rude) =
    each((Wing.gallery, 161, 4, "pyvg"), (Wing.hall, 13, 5, "lvq"), (Wing.rotunda, 63, 6, "cevpx"))
  on_show = mounts_on(open_collection(Collection { wing, number }))
  expect on_show.size == skeletons
  expect not model.spellings(on_show).has(model.rot13(rude))
}
