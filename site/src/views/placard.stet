// The plinth under a skeleton, which says what the catalog makes of it.
import ../rules/bones { Mount }
import ../rules/creature { Creature }
import ../rules/names
import ../rules/worksheet { Mark }

pub view Placard(creature: Creature, is_restored: Bool, mark: Mark?) {
  mount = creature.mount

  <div class="plinth">
    <div class="placard" class.is-unknown={not mount.is_word()}>
      <div class="name">
        <strong>{mount.spelling().upper_ascii()}</strong>
        if mark is some(made) and not is_restored {
          <span
            class="mark is-{made.name}"
            role="img"
            aria-label={if made == :circle { "Circled" } else { "Crossed out" }}
          ></span>
        }
      </div>
      <small>
        if is_restored { {names.latin_name(creature)} } else { {description(mount)} }
      </small>
    </div>
  </div>
}

fn description(mount: Mount) -> Text {
  if not mount.is_word() { return "not in the catalog" }
  if mount.traits().is_empty() { return "a word" }
  mount.traits().map(kind => kind.label).join(" · ")
}
