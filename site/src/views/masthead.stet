// The bar along the top, and the dialogs that it opens.
import icons { Icon }
import ../curator
import ./guide { Guide }
import ./menagerie { Menagerie }
import ./navigation { Wings }

type Dialog = menagerie | guide

pub view Masthead() {
  var open: Dialog? = none
  live found = curator.journal.creatures.size

  <header>
    <h1>"The Wrong Head"</h1>
    <Wings/>
    <div class="buttons">
      <button class="ghost" aria-label="Menagerie" on.click={@open = :menagerie}>
        <Icon name={icons.paw_print}/>
        <span class="label">"Menagerie"</span>
        if @found > 0 { <b>"{@found}"</b> }
      </button>
      <button class="ghost" aria-label="How to play" on.click={@open = :guide}>
        <Icon name={icons.circle_question_mark}/>
        <span class="label">"How to play"</span>
      </button>
    </div>
  </header>
  if @open == :menagerie { <Menagerie on.close={@open = none}/> }
  if @open == :guide { <Guide on.close={@open = none}/> }
}
