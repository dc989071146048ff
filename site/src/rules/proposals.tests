import ./helpers { mounts }
import ./model

test "just a rude room and a repeat get a line, with an answer that's new and isn't rude" {
  present = [
    mounts("d-u-ck cl-o-wn cr-a-b"),
    mounts("sh-ee-p p-i-g c-a-t"),
    mounts("l-e-g b-a-t r-o-ll"),
    mounts("cr-a-b d-u-ck cl-o-wn"),
  ]
  lines = lines_for(:cabinet, present)
  expect lines.map(line => copy line.cut(':').0) == ["cabinet 2", "cabinet 4"]

  proposed = lines.map(line => mounts(line.cut(':').1 else ""))
  expect proposed.all(originals => originals.size == 3 and not model.can_be_rude(originals))
  answers = (present[..3] + proposed).map(originals => originals.map(it => model.word(it)).sorted())
  expect Set.of(answers).size == 5
}

test "a wing whose rooms are all sound needs no lines" {
  set_time_limit(2m)
  expect lines_to_add(:cabinet) == []
}

test "only in the Vaults does a replacement ask less than a first puzzle" {
  expect Wing.all.map(wing => wing.replacement_brief().groupings) == [4, 10, 24, 60, 3]
}
