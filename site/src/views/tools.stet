// The buttons under the notebook.
import icons { Icon }
import ../curator

pub view Tools() {
  <div class="tools" role="group" aria-label="Tools">
    <button disabled={not curator.can_undo} on.click={curator.undo()}>
      <Icon name={icons.undo_2}/>
      "Undo"
    </button>
    <button disabled={not curator.can_undo} on.click={curator.start_over()}>
      <Icon name={icons.rotate_ccw}/>
      "Start over"
    </button>
    <button disabled={curator.game.next_hint() is none} on.click={curator.ask_for_hint()}>
      <Icon name={icons.lightbulb}/>
      "Hint"
    </button>
  </div>
}
