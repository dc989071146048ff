// The room with the skeletons, and a line of advice above them.
import ../curator
import ../hand
import ../rules/bones { Bone }
import ../rules/game { Game }
import ./exhibit { Exhibit }
import ./navigation { RoomSign }

pub view Hall() {
  <section class="hall" aria-label="Exhibits">
    if curator.is_save_unreadable {
      <p class="alert warning" role="alert">
        "Your saved progress couldn't be read, so the museum has opened empty."
      </p>
    }
    <header>
      <RoomSign/>
      <p class="advice" role="status">{advice(curator.game, hand.held)}</p>
    </header>
    <ol
      class="exhibits of-{curator.creatures.size}"
      on.touchmove={if hand.lifted is not none { event.prevent_default() }}
    >
      for plinth, creature in curator.creatures key plinth {
        <Exhibit creature={creature} plinth={plinth}/>
      }
    </ol>
  </section>
}

fn advice(game: Game, held: Bone?) -> Text {
  if game.is_solved() { return "Every creature has its proper body again." }
  if held is some(bone) {
    return "Choose another {bone.role.name} to swap with {bone.letters.upper_ascii()}."
  }

  if game.swap_count == 0 {
    return "They look respectable, but every one is wrong. Choose a bone to swap, until the words fit the notes."
  }

  unknown = game.mounts.count(mount => not mount.is_word())
  broken = game.puzzle.notes.count(note => not note.is_true_of(game.mounts))
  match (unknown, broken) {
    (0, 1) => "They're all words, but 1 note disagrees."
    (0, _) => "They're all words, but {broken} notes disagree."
    (1, _) => "1 skeleton isn't a word in the catalog."
    else => "{unknown} skeletons aren't words in the catalog."
  }
}
