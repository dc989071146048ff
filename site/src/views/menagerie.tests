import test_tabs { BrowserTab, css, open_tab }
import ../art/costumes
import ../art/flesh
import ../art/pen { Shape }
import ../art/skeleton
import ../helpers { solve_first_collection, swap, words }
import ../reader
import ../rules/bones
import ../rules/creature { Creature, Frame, Skull, Tail }
import ../rules/helpers as rule_helpers

with test_tabs

test "the menagerie is empty until a collection is restored" {
  tab = open_tab("/")
  swap(tab, "head CL", "head D")
  tab.click("Menagerie")
  expect tab.has_text(css("dialog"), "Nothing lives here yet.") and tab.count(css("dialog li")) == 0
}

test "restored creatures move in once each, look as they did, and stay after a reload" {
  tab = open_tab("/")
  solve_first_collection(tab)
  tab.click("Play again")
  solve_first_collection(tab)
  names = tab.texts(css(".placard small"))
  tab.click("Next collection")
  tab.reload()
  expect tab.texts(css("[aria-label=Menagerie] b")) == ["3"]

  tab.click("Menagerie")
  expect tab.texts(css("dialog strong")) == ["CLOWN", "CRAB", "DUCK"]
  expect tab.texts(css("dialog small")) == names.reversed()
  expect tab.texts(css("dialog p")) == ["You've brought back 3 creatures so far."]
}

// The outline of each path in an element, and where it's put.
fn paths_in(tab: BrowserTab, parent: Str) -> List<Text> {
  List.filled_by(tab.count(css("{parent} > path")), i => {
    path = css("{parent} > path:nth-of-type({i + 1})")
    "{tab.attribute(path, "transform") else ""} {tab.attribute(path, "d") else ""}"
  })
}

fn paths_of(shapes: [Shape]) -> List<Text> {
  shapes.filter(it => not it.path.is_empty()).map(it => "{it.transform()} {it.path}")
}

fn expect_beast(tab: BrowserTab, place: Str, expected: Creature, hue: Str) {
  expect tab.count(css("{place} .beast.skin-{hue}")) == 1
  expect tab.attribute(css("{place} .beast"), "aria-label") == names.latin_name(expected)
  expect paths_in(tab, "{place} .beast") == paths_of(flesh.body_of(expected))
  expect paths_in(tab, "{place} .costume") == paths_of(costumes.costume_of(expected))
}

fn beast(chunks: Str, skull: Skull, frame: Frame, tail: Tail) -> Creature {
  Creature { mount: rule_helpers.mounts(chunks)[0], skull, frame, tail }
}

test "each plinth and each pen draws its own creature, over the bones that the player moved" {
  set_time_limit(2m)
  restored = [
    (beast("d-u-ck", :horned, :shelled, :plume), "yellow"),
    (beast("cr-a-b", :snapper, :plated, :fluke), "red"),
    (beast("cl-o-wn", :lofty, :humped, :whip), "pink"),
  ]
  tab = open_tab("/")
  solve_first_collection(tab)
  for plinth, (expected, hue) in restored {
    expect_beast(tab, "#plinth-{plinth}", expected, hue)
    for role in bones.Role.all {
      expect paths_in(tab, "#plinth-{plinth} .bone.{role.name} .fossil")
        == paths_of(skeleton.bones_of(expected, role))
    }
  }

  tab.reload()
  tab.click("Menagerie")
  for place, (expected, hue) in restored.reversed() {
    expect_beast(tab, "dialog li:nth-child({place + 1})", expected, hue)
  }
}

test "a word that's restored in two collections moves in once, and keeps its first body" {
  set_time_limit(2m)
  tab = open_tab("/")
  solve_first_collection(tab)
  first_crab = paths_in(tab, "#plinth-1 .beast")
  tab.visit("/?wing=cabinet&number=9")
  reader.solve(tab)
  expect words(tab) == ["HUT", "CRAB", "COW"]
  expect paths_in(tab, "#plinth-1 .beast") != first_crab

  tab.click("Menagerie")
  expect tab.texts(css("dialog strong")) == ["COW", "HUT", "CLOWN", "CRAB", "DUCK"]
  expect paths_in(tab, "dialog li:nth-child(4) .beast") == first_crab
}
