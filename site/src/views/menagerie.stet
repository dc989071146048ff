// Every creature that the curator has restored, with the newest first.
import ../curator
import ../rules/names
import ./drawing { Beast }
import ./folio { Folio }

pub view Menagerie(on.close) {
  live creatures = curator.journal.creatures.reversed()

  <Folio
    title="The menagerie"
    extent={if @creatures.size > 6 { :wide } else { :narrow }}
    on.close={on.close()}
  >
    if @creatures.is_empty() {
      <p>"Nothing lives here yet. Restore a collection, and its creatures will move in."</p>
    } else {
      <p>"You've brought back {@creatures.size} creatures so far."</p>
    }
    <ul>
      for creature in @creatures key creature.mount {
        <li>
          <div class="pen"><Beast creature={creature}/></div>
          <strong>{creature.mount.spelling().upper_ascii()}</strong>
          <small>{names.latin_name(creature)}</small>
        </li>
      }
    </ul>
  </Folio>
}
