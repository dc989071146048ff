import codec
import sha256
import ./bones { Bone }
import ./groupings { all_groupings }
import ./model
import ./notes { Note }
import ./search { is_only_wrong_in }
import ./specimens

test "trying every grouping finds one that fits, and more without the last note" {
  set_time_limit(2m)
  for wing in Wing.all {
    for number in 1..=(if wing.skeletons > 5 { 1 } else { 6 }) {
      found = Collection { wing, number }.dig()
      tried = model.every_grouping(found.originals).filter(mounts => model.fits(mounts, []))
      expect tried.count(mounts => model.fits(mounts, found.notes)) == 1
      expect tried.count(mounts => model.fits(mounts, found.notes[..found.notes.size - 1])) > 1

      // The next test relies on the model's quicker search.
      quick = model.word_groupings(found.originals)
      expect quick.size == tried.size and Set.of(quick) == Set.of(tried)
    }
  }
}

test "in every collection, the model's notes narrow the groupings down to the originals" {
  set_time_limit(5m)
  wing = each(Wing.cabinet, :gallery, :hall, :rotunda, :vaults)
  for number in 1..=collections_per_wing {
    found = Collection { wing, number }.dig()
    for role in bones.Role.all {
      chunks = model.column(found.originals, role)
      expect Set.of(chunks).size == wing.skeletons
      expect model.column(found.start, role).sorted() == chunks.sorted()
    }

    expect found.start.all(mount => model.is_word(mount))
    var left = model.word_groupings(found.originals)
    searched = all_groupings(found.originals)
    expect searched.size == left.size and Set.of(searched) == Set.of(left)
    is_replaced = replacements.originals_for(Collection { wing, number }) is not none
    expect left.size >= if is_replaced and wing == :vaults { 3 } else { wing.groupings }
    for mounts in left {
      expect notes.fits(mounts, found.notes) == (mounts == found.originals)
    }

    for note in found.notes {
      count_before = left.size
      left.retain(mounts => model.is_true(note, mounts))
      expect left.size < count_before
    }

    expect left == [found.originals]
  }
}

test "every collection in the museum can be dug up, and suits its wing" {
  set_time_limit(5m)
  wing = each(Wing.cabinet, :gallery, :hall, :rotunda, :vaults)
  pool = if wing == :vaults { specimens.long } else { specimens.short }
  for number in 1..=collections_per_wing {
    found = Collection { wing, number }.dig()
    expect found.originals.size == wing.skeletons
    expect 1 <= found.notes.size <= 14
    expect found.originals.all(mount => specimens.hue_of(mount) is not none)
    expect not found.start.any(
      it => found.originals.any(other => other.spelling() == it.spelling())
    )
    expect not model.can_be_rude(found.start)

    // A replacement is listed and not searched for, so nothing else holds it to these.
    expect found.originals.all(mount => pool.has(mount))
    expect found.start.count(mount => not mount.is_showpiece()) <= wing.plain_words
    expect not bones.Role.all.any(role => is_only_wrong_in(role, found.start, found.originals))
  }
}

test "a collection is the same each time, and differs from the next" {
  first = Collection { wing: :gallery, number: 1 }
  expect first.dig() == first.dig()
  expect first.dig().originals != Collection { ..first, number: 2 }.dig().originals
}

// All that a link or a saved game relies on. Saved swaps count plinths in the start, and saved
// hints count pairs in the originals, so the order of both matters.
fn skeletons_of(found: Puzzle) -> Text { "{row(found.start)} / {row(found.originals)}" }

fn written_out(found: Puzzle) -> Text {
  "{skeletons_of(found)} / {found.notes.map(note => brief(note)).join(", ")}"
}

fn row(mounts: [Mount]) -> Text {
  mounts.map(it => "{it.head}-{it.middle}-{it.tail}").join(" ")
}

fn brief(note: Note) -> Text {
  match note {
    :together(first, second) => "{label(first)} with {label(second)}"
    :apart(first, second) => "{label(first)} without {label(second)}"
    :belonged(bone, kind) => "{label(bone)} is {kind.name}"
    :measured(bone, letters) => "{label(bone)} has {letters}"
    :present(kind) => "some {kind.name}"
  }
}

fn label(bone: Bone) -> Text { "{bone.role.name} {bone.letters}" }

expect written_out(Collection { wing: :cabinet, number: 1 }.dig())
  == "cl-u-b cr-o-ck d-a-wn / d-u-ck cl-o-wn cr-a-b / "
    + "head cr with middle a, head cr is edible, head d is animal"

// These are digests of the skeletons that have been published. If one no longer matches, then links
// and saved games open other puzzles, so only replace it if that's what you mean to do.
table skeletons_digest(wing: Wing) -> Str {
  :cabinet => "6b40aaae9e833e07"
  :gallery => "8418b80f4daa49db"
  :hall    => "1bdbfcf5dc4a7aa3"
  :rotunda => "efda7bd1084d7dae"
  :vaults  => "5e61cadb045923fd"
}

// These take in the notes too. A change to a trait rewrites some notes, which spoils no saved game.
table puzzles_digest(wing: Wing) -> Str {
  :cabinet => "f2594be3f6c90a0a"
  :gallery => "e39646819913bd89"
  :hall    => "617c0a79a456b696"
  :rotunda => "7d3a3b45b7c41096"
  :vaults  => "b4297ca595cdc131"
}

fn digest(lines: [Text]) -> Text { codec.hex(sha256.sha256(lines.join("\n"))[..8]) }

test "every numbered collection is still the puzzle that was published" {
  set_time_limit(5m)
  wing = each(Wing.cabinet, :gallery, :hall, :rotunda, :vaults)
  puzzles = List.filled_by(500, i => Collection { wing, number: Number(i + 1) }.dig())
  expect digest(puzzles.map(found => skeletons_of(found))) == skeletons_digest(wing)
  expect digest(puzzles.map(found => written_out(found))) == puzzles_digest(wing)
}

// The words, whatever their order.
fn answer(originals: [Mount]) -> List<Text> { originals.map(mount => model.word(mount)).sorted() }

test "no two rooms in the museum have the same answer" {
  set_time_limit(5m)
  var answers = Set<List<Text>>()
  for wing in Wing.all {
    for number in 1..=collections_per_wing {
      answers.add(answer(Collection { wing, number }.dig().originals))
    }
  }

  expect answers.size == 2500
}

test "of two rooms that had one answer, the lower number keeps it" {
  (lower, higher) =
    (Collection { wing: :cabinet, number: 58 }, Collection { wing: :cabinet, number: 89 })
  expect skeletons_of(lower.dig()) == "b-e-ll r-a-t l-o-g / l-e-g b-a-t r-o-ll"
  expect answer(higher.first_originals()) == ["bat", "leg", "roll"]
  expect answer(higher.dig().originals) != ["bat", "leg", "roll"]
}

// These were taken before any puzzle was replaced, of just the rooms that had neither fault.
table sound_rooms_digest(wing: Wing) -> Str {
  :cabinet => "ddeb87c54f8362dd"
  :gallery => "9d4ce81a1c75da94"
  :hall    => "fd4c00da98ca86b4"
  :rotunda => "c9c042e82330aff0"
  :vaults  => "498353bfafc9647d"
}

test "a room keeps its first puzzle unless that could spell something rude, or was a repeat" {
  set_time_limit(5m)
  wing = each(Wing.cabinet, :gallery, :hall, :rotunda, :vaults)
  var earlier = Set<List<Text>>(), sound = List<Text>()
  for number in 1..=collections_per_wing {
    room = Collection { wing, number }
    first = room.first_originals()
    is_faulty = model.can_be_rude(first) or earlier.has(answer(first))
    earlier.add(answer(first))
    expect (replacements.originals_for(room) is not none) == is_faulty
    if not is_faulty { sound.push("{number}: {written_out(room.dig())}") }
  }

  expect digest(sound) == sound_rooms_digest(wing)
}
