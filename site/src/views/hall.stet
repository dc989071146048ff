// The room with the skeletons, where bones are picked up and swapped.
import ../curator
import ../rules/bones { Bone, Role, Swap }
import ../rules/game { Game }
import ./drawing { Beast, Fossil }
import ./navigation { RoomSign }
import ./placard { Placard }

pub view Hall() {
  var held: Bone? = none
  live is_solved = curator.game.is_solved()

  // A bone of the same role trades places with the one in hand, and any other is picked up instead.
  fn choose(bone: Bone) {
    if @held == bone {
      @held = none
    } else if @held is some(first) and first.role == bone.role {
      trade(first, bone)
    } else {
      @held = bone
    }
  }

  fn trade(first: Bone, second: Bone) {
    from = curator.game.plinth_of(first) else return
    to = curator.game.plinth_of(second) else return
    curator.swap(Swap { role: first.role, from, to })
    @held = none
  }

  <section class="hall" aria-label="Exhibits" on.keydown.escape={@held = none}>
    <header>
      <RoomSign/>
      <p class="advice" role="status">{advice(curator.game, @held)}</p>
    </header>
    <ol class="exhibits of-{curator.game.mounts.size}">
      for plinth, creature in curator.creatures key plinth {
        <li class="exhibit" class.is-solved={@is_solved} style.--place={plinth}>
          <div class="skeleton-row">
            for role in Role.all {
              bone = creature.mount.bone(role)
              <button
                class="plain bone {role.name}"
                aria-label="{role.name} {bone.letters.upper_ascii()}"
                aria-pressed={@held == bone}
                class.is-offered={@held?.role == role and @held != bone}
                disabled={@is_solved}
                on.click={choose(bone)}
              >
                <Fossil creature={creature} role={role}/>
                <span class="tag {role.name}">{bone.letters.upper_ascii()}</span>
              </button>
            }
            if @is_solved { <div class="revived"><Beast creature={creature}/></div> }
          </div>
          <Placard creature={creature} is_restored={@is_solved}/>
        </li>
      }
    </ol>
  </section>
}

fn advice(game: Game, held: Bone?) -> Text {
  if game.is_solved() { return "Every creature has its proper body again." }
  if held is some(bone) {
    return "Choose another {bone.role.name} to swap with {bone.letters.upper_ascii()}."
  }

  if game.swap_count == 0 {
    return "They look respectable, but every one is wrong. Swap their bones to fit the notes."
  }

  unknown = game.mounts.count(mount => not mount.is_word())
  broken = game.puzzle.notes.count(note => not note.is_true_of(game.mounts))
  match (unknown, broken) {
    (0, 1) => "They're all words, but 1 note disagrees."
    (0, _) => "They're all words, but {broken} notes disagree."
    (1, _) => "1 skeleton isn't a word in the catalog."
    else => "{unknown} skeletons aren't words in the catalog."
  }
}
