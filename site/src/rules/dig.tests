import ./notes { Note }

// A slow model, which shares no code with the search: every order of the middles and the tails.
fn every_grouping(originals: [Mount]) -> List<List<Mount>> {
  orders = permutations(originals.size)
  orders.flat_map(middles => orders.map(tails => List.filled_by(originals.size, i => Mount {
    head: originals[i].head,
    middle: originals[middles[i]].middle,
    tail: originals[tails[i]].tail,
  })))
}

fn permutations(size: Int) -> List<List<Int>> {
  if size == 0 { return [[]] }
  permutations(size - 1)
    .flat_map(order => List.filled_by(size, at => { order[..at] + [size - 1] + order[at..] }))
}

fn count_fitting(originals: [Mount], written: [Note]) -> Int {
  every_grouping(originals).count(mounts => notes.fits(mounts, written))
}

test "trying every grouping finds one that fits, and more without the last note" {
  for wing in Wing.all {
    for number in 1..=(if wing.skeletons > 5 { 1 } else { 6 }) {
      found = Collection { wing, number }.dig()
      expect count_fitting(found.originals, found.notes) == 1
      expect count_fitting(found.originals, found.notes[..found.notes.size - 1]) > 1
    }
  }
}

test "every collection in the museum can be dug up, and suits its wing" {
  set_time_limit(5m)
  wing = each(Wing.cabinet, :gallery, :hall, :rotunda, :vaults)
  for number in 1..=collections_per_wing {
    found = Collection { wing, number }.dig()
    expect found.originals.size == wing.skeletons
    expect 1 <= found.notes.size <= 14
    expect found.originals.all(mount => specimens.hue_of(mount) is not none)
    expect not found.start.any(
      it => found.originals.any(other => other.spelling() == it.spelling())
    )
    expect not manners.can_spell_something_rude(found.originals)
  }
}

test "a collection is the same each time, and differs from the next" {
  first = Collection { wing: :gallery, number: 1 }
  expect first.dig() == first.dig()
  expect first.dig().originals != Collection { ..first, number: 2 }.dig().originals
}
