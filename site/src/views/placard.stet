// The plinth under a skeleton, which says what the catalog makes of it.
import ../rules/bones { Mount }
import ../rules/creature { Creature }
import ../rules/names

pub view Placard(creature: Creature, is_restored: Bool) {
  mount = creature.mount

  <div class="plinth">
    <div class="placard" class.is-unknown={not mount.is_word()}>
      <strong>{mount.spelling().upper_ascii()}</strong>
      <small>
        if is_restored { {names.latin_name(creature)} } else { {description(mount)} }
      </small>
    </div>
  </div>
}

pub fn description(mount: Mount) -> Text {
  if not mount.is_word() { return "not in the catalog" }
  if mount.traits().is_empty() { return "a word" }
  mount.traits().map(kind => kind.label).join(" · ")
}
