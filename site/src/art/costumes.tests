import ../rules/creature { Frame, Skull }
import ../rules/helpers { mounts }
import ../rules/model
import ../rules/specimens

test "a pear has a cherry on its head, and a shoot on its rump" {
  pear = Creature { mount: mounts("p-ea-r")[0], skull: :lofty, frame: :runner, tail: :whip }
  [cream, stalk, cherry, leaves, stem] = costume_of(pear) else panic("that isn't five pieces")
  expect [cream, stalk, cherry, leaves, stem].map(it => it.ink)
    == [:white, :crease, :red, :green, :crease]
  expect cherry.origin.x < shoulder.x and 200.0 < leaves.origin.x < pen.hip.x
}

test "each trait has a costume, and shares no piece of it with another" {
  paths = Trait.all.flat_map(kind => pieces(kind).map(piece => piece.1))
  expect Set.of(paths).size == paths.size and not paths.has("")
  expect Trait.all.all(kind => not pieces(kind).is_empty())
}

test "every specimen wears the costume of each of its traits, and no other" {
  for mount in specimens.short + specimens.long {
    built = Creature { mount, skull: :horned, frame: :sailed, tail: :club }
    traits = Trait.all.filter(kind => model.has_trait(model.word(mount), kind))
    expect costume_of(built).map(it => (it.ink, it.path)) == traits.flat_map(kind => pieces(kind))
    expect (lift_of(built) > 0.0) == traits.has(:vehicle)
  }
}

test "a costume is pinned on the sheet, whatever the bones" (
  kind: Trait,
  skull: Skull,
  frame: Frame,
) {
  built = Creature { mount: mounts("c-a-rt")[0], skull, frame, tail: :whip }
  origin = position(anchor_of(kind), built)
  expect 0.0 <= origin.x <= 360.0 and 0.0 <= origin.y <= ground + lift_of(built)
}
