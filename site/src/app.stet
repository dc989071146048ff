// The Wrong Head: a word puzzle in a museum whose skeletons have been put together wrongly.
import site
import widgets/toasts
import ./curator
import ./keys
import ./views/hall { Hall }
import ./views/masthead { Masthead }
import ./views/notebook { Notebook }
import ./views/report { Report }
import ./views/tools { Tools }

const config = site.Config { base: "./" }

view Page() {
  <title>"The Wrong Head: {curator.collection.wing.title}, No. {curator.collection.number}"</title>
  <div class="museum dark" on.keydown={keys.press(event)}>
    <Masthead/>
    <main key={curator.collection}>
      <Hall/>
      <aside class="desk">
        if curator.game.is_solved() { <Report/> } else { <Tools/> }
        <Notebook/>
      </aside>
    </main>
    <toasts.ToastList/>
  </div>
}
