import ./helpers { mounts }

fn cabinet_1(saved: Marks) -> Worksheet { Worksheet(mounts("cl-u-b cr-o-ck d-a-wn"), saved) }

fn spelled(words: [Mount]) -> Text { words.map(word => word.spelling()).join(" ") }

test "the words are in alphabetical order, whatever their heads" {
  expect spelled(Worksheet(mounts("c-o-t ch-a-p"), Marks {}).words)
    == "cap cat chap chat chop cop cot"
}

test "a circle dims the words that share a bone with it, which keep their own marks" {
  [club, crab, duck] = mounts("cl-u-b cr-a-b d-u-ck") else panic("there are three")
  var sheet = cabinet_1(Marks {})
  sheet.put(duck, :cross)
  sheet.put(club, :circle)
  sheet.put(crab, :circle)
  expect sheet.saved() == Marks { crossed: ["duck"], circled: ["club"] }
  expect spelled(sheet.words.filter(word => sheet.is_dimmed(word)))
    == "clack clock clown cluck crab dab dub duck"
  expect spelled(sheet.words_left()) == "club crack crock crown dawn dock down"

  sheet.put(club, none)
  expect sheet.words_left() == sheet.words.filter(word => word != duck)
}

test "a saved mark that couldn't have been made is ignored, and the others are kept" {
  sheet = cabinet_1(Marks {
    crossed: ["goat", "", "crab", "dock", "dock", "dawn"],
    circled: ["clawn", "club", "crab", "dub", "dawn", "club"],
  })

  expect sheet.saved() == Marks { crossed: ["crab", "dock"], circled: ["club", "dawn"] }
}

type Place = Int where 0 <= it < 15

test "any marks that can be made are read back as they were" (moves: List<(Place, Mark?)>) {
  var sheet = cabinet_1(Marks {})
  for (place, mark) in moves { sheet.put(copy sheet.words[place], mark) }
  expect cabinet_1(sheet.saved()) == sheet
}
