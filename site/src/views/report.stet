// What's said once a collection has been restored.
import icons { Icon }
import ../curator
import ../rules/dig { Wing }
import ../rules/par
import ./worksheet { Worksheet }

pub view Report() {
  var is_worksheet_open = false
  live game = curator.game
  live fewest = par.fewest_swaps(@game.puzzle.start, @game.puzzle.originals)
  here = curator.collection

  <section class="report" aria-label="Result">
    <h2 tabindex="-1" autofocus>
      if @game.swap_count == @fewest and curator.help_count == 0 {
        <Icon name={icons.award}/>
        "A flawless restoration!"
      } else {
        "Restored!"
      }
    </h2>
    <p>{summary(@game.swap_count, curator.help_count, @fewest)}</p>
    if curator.journal.next_in(here.wing, after: here.number) is some(next) {
      <a class="button primary" href={curator.link_to(next)}>
        "Next collection"
        <Icon name={icons.arrow_right}/>
      </a>
    }
    <div class="row">
      if Wing.all.get(Int(here.wing) + 1) is some(wing)
          and curator.journal.next_in(wing) is some(next) {
        <a class="button" href={curator.link_to(next)}>"Try {wing.title}"</a>
      }
      <button on.click={curator.play_again()}>"Play again"</button>
      <button on.click={@is_worksheet_open = true}>"Catalog"</button>
    </div>
  </section>
  if @is_worksheet_open { <Worksheet on.close={@is_worksheet_open = false}/> }
}

fn summary(swaps: Int, hints: Int, fewest: Int) -> Text {
  help = if hints == 0 { "no hints" } else { hints.with_noun("hint", "hints") }
  verdict = if swaps == fewest {
    "It can't be done in fewer."
  } else {
    "It can be done in {fewest}."
  }

  "With {help}, it took you {swaps.with_noun("swap", "swaps")}. {verdict}"
}
