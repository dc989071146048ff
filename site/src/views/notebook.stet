// The telegrams and the field notes, each marked with whether the exhibits agree with it now.
import icons { Icon }
import ../curator
import ../rules/bones { Bone }
import ../rules/notes { Note }
import ./tag { Tag }

const places: List<Text> = [
  "the north trench",
  "below the chalk",
  "the old riverbed",
  "by lamplight",
  "in heavy rain",
  "the quarry floor",
  "after the landslip",
]

pub view Notebook(is_compact: Bool = false) {
  live entries = curator.game.notebook()
  live telegram_count = curator.game.telegrams.size

  <section class="notebook light" class.is-compact={is_compact} aria-label="Field notes">
    <h2>"Field notes"</h2>
    <ol
      class="notes"
      class.is-crowded={curator.game.puzzle.notes.size > 6}
      aria-live="polite"
      aria-relevant="additions"
    >
      // A telegram arrives on top, so a row is known by how far it is from the bottom.
      for row, note in @entries key @entries.size - row {
        if row < @telegram_count {
          <Entry note={note} dateline="Telegram from the dig" is_telegram/>
        } else {
          <Entry note={note} dateline={dateline(curator.collection.number, row - @telegram_count)}/>
        }
      }
    </ol>
  </section>
}

view Entry(note: Note, dateline: Str, is_telegram: Bool = false) {
  live agrees = note.is_true_of(curator.game.mounts)

  <li class="note" class.agrees={@agrees} class.telegram={is_telegram}>
    <small>{dateline}</small>
    <p><Wording note={note}/></p>
    <span class="verdict" role="img" aria-label={if @agrees { "Agrees" } else { "Disagrees" }}>
      <Icon name={if @agrees { icons.check } else { icons.x }}/>
    </span>
  </li>
}

pub view Wording(note: Note) {
  match note {
    :together(first, second) => {
      "The " <Mention bone={first}/> " and the " <Mention bone={second}/> " were found together."
    }
    :apart(first, second) => {
      "The " <Mention bone={first}/> " and the " <Mention bone={second}/> " came from "
      <em>"different creatures"</em> "."
    }
    :belonged(bone, kind) => {
      "The " <Mention bone={bone}/> " belonged to " <em>{kind.phrase}</em> "."
    }
    :measured(bone, letters) => {
      "The " <Mention bone={bone}/> " belonged to a word of " <em>"{letters} letters"</em> "."
    }
    :present(kind) => {
      "At least one of the finds was " <em>{kind.phrase}</em> "."
    }
  }
}

pub view Mention(bone: Bone) {
  <span class="mention">"{bone.role.name} " <Tag bone={bone}/></span>
}

// This is only decoration, and says nothing about the answer.
fn dateline(number: Int, index: Int) -> Text {
  day = 1 + 3 * index + (number + index) % 3
  "Day {day}, {places[(number + index) % places.size]}"
}
