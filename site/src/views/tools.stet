// The buttons under the notebook.
import icons { Icon }
import ../curator
import ./word_list { WordList }

pub view Tools() {
  var is_catalog_open = false

  <div class="tools" role="group" aria-label="Tools">
    <button disabled={not curator.can_undo} on.click={curator.undo()}>
      <Icon name={icons.undo_2}/>
      "Undo"
    </button>
    <button disabled={not curator.can_undo} on.click={curator.start_over()}>
      <Icon name={icons.rotate_ccw}/>
      "Start over"
    </button>
    <button disabled={not curator.can_ask_for_hint} on.click={curator.ask_for_hint()}>
      <Icon name={icons.lightbulb}/>
      "Hint"
    </button>
    <button on.click={@is_catalog_open = true}>
      <Icon name={icons.book_open}/>
      "Catalog"
    </button>
  </div>
  if @is_catalog_open { <WordList on.close={@is_catalog_open = false}/> }
}
