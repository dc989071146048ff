// The ways from one collection to another.
import icons { Icon }
import ../curator
import ../rules/dig { Collection, Wing }

// Each link leads to the first collection in its wing that's still mixed up.
pub view Wings() {
  <nav aria-label="Wings">
    for wing in Wing.all {
      restored = curator.journal.restored_in(wing)
      entrance = curator.journal.next_in(wing) else Collection { wing, number: 1 }
      <a
        href={curator.link_to(entrance)}
        aria-current={if wing == curator.collection.wing { "true" }}
      >
        <span>{wing.title.strip_prefix("The ") else wing.title}</span>
        <small>
          if wing.has_long_words() { "long words" } else { "{wing.skeletons} words" }
        </small>
        if restored > 0 { <b>"{restored}" <span class="sr-only">" restored"</span></b> }
      </a>
    }
  </nav>
}

pub view RoomSign() {
  here = curator.collection

  <div class="sign">
    <Arrow to={here.neighbor(-1)} label="Previous room"><Icon name={icons.chevron_left}/></Arrow>
    <h2>"{here.wing.title}, No. {here.number}"</h2>
    if curator.journal.is_restored(here) {
      <span class="seal" role="img" aria-label="Restored"><Icon name={icons.badge_check}/></span>
    }
    <Arrow to={here.neighbor(1)} label="Next room"><Icon name={icons.chevron_right}/></Arrow>
  </div>
}

// With nowhere to go, this leaves a gap of the same size, which keeps the title centered.
view Arrow(to: Collection?, label: Str, children: view()) {
  if to is some(collection) {
    <a class="arrow" href={curator.link_to(collection)} aria-label={label}>children()</a>
  } else {
    <span class="arrow"></span>
  }
}
