// One skeleton in its alcove, or the creature that it has become.
import ../curator
import ../glides
import ../hand
import ../rules/bones { Role }
import ../rules/creature { Creature }
import ./drawing { Beast, Fossil }
import ./placard { Placard }
import ./tag { Tag }

pub view Exhibit(creature: Creature, plinth: Int) {
  live is_solved = curator.game.is_solved()

  <li
    id="plinth-{plinth}"
    class="exhibit"
    class.is-solved={@is_solved}
    class.is-target={hand.target == plinth}
    style.--place={plinth}
  >
    <div class="skeleton-row">
      for role in Role.all {
        <BoneButton creature={creature} role={role} plinth={plinth}/>
      }
      if @is_solved { <div class="revived"><Beast creature={creature}/></div> }
    </div>
    <Placard
      creature={creature}
      is_restored={@is_solved}
      mark={curator.worksheet.mark_on(creature.mount)}
    />
  </li>
}

// The button stays on its plinth, and keeps the focus, while the pieces in it come and go.
view BoneButton(creature: Creature, role: Role, plinth: Int) {
  live bone = creature.mount.bone(role)
  live is_held = hand.held == @bone
  live is_carried = hand.lifted == @bone
  live glide = glides.offset_of(@bone, plinth)
  live offset = if @is_carried { some(hand.offset) } else { @glide }

  <button
    class="plain bone {role.name}"
    class.is-offered={hand.held?.role == role and not @is_held}
    aria-label="{role.name} {@bone.letters.upper_ascii()}"
    aria-pressed={@is_held}
    disabled={curator.game.is_solved()}
    on.click={hand.click(@bone, event)}
    on.pointerdown={if not curator.game.is_solved() { hand.press(@bone, event) }}
    on.touchend={if hand.end_touch() { event.prevent_default() }}
  >
    <span
      key={@bone}
      class="piece"
      class.is-carried={@is_carried}
      class.is-gliding={@glide is not none and not @is_carried}
      style.--x="{@offset?.x else 0.0}px"
      style.--y="{@offset?.y else 0.0}px"
    >
      <Fossil creature={creature} role={role}/>
      <Tag bone={@bone}/>
    </span>
  </button>
}
