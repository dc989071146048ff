// The Wrong Head: a word puzzle in a museum whose skeletons have been put together wrongly.
import site
import ./curator
import ./views/hall { Hall }
import ./views/notebook { Notebook }
import ./views/report { Report }
import ./views/tools { Tools }

const config = site.Config { base: "./" }

view Page() {
  <div class="museum dark">
    <header class="masthead">
      <h1>"The Wrong Head"</h1>
    </header>
    <main key={curator.collection}>
      <Hall/>
      <aside class="desk">
        if curator.game.is_solved() { <Report/> }
        <Notebook/>
        if not curator.game.is_solved() { <Tools/> }
      </aside>
    </main>
  </div>
}
