// The buttons above the notebook.
import icons { Icon }
import ../curator
import ./worksheet { Worksheet }

pub view Tools() {
  var is_worksheet_open = false

  <div class="tools" role="group" aria-label="Tools">
    <button disabled={not curator.can_undo} on.click={curator.undo()}>
      <Icon name={icons.undo_2}/>
      "Undo"
    </button>
    <button disabled={not curator.can_undo} on.click={curator.start_over()}>
      <Icon name={icons.rotate_ccw}/>
      "Start over"
    </button>
    <button disabled={not curator.can_ask_for_hint} on.click={curator.ask_for_hint()}>
      <Icon name={icons.lightbulb}/>
      "Hint"
    </button>
    <button on.click={@is_worksheet_open = true}>
      <Icon name={icons.book_open}/>
      "Catalog"
    </button>
  </div>
  if @is_worksheet_open { <Worksheet on.close={@is_worksheet_open = false}/> }
}
