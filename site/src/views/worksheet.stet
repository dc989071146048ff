// The worksheet, on which the catalog's words for this collection are marked. The page calls it the
// catalog, but in the code that's only the dictionary, rules/catalog.stet.
import icons { Icon }
import ../curator
import ../rules/bones { Bone, Chunk, Mount, Role }
import ../rules/worksheet { Mark }
import ./folio { Folio }
import ./notebook { Notebook }
import ./reason { Reason }
import ./tag { Tag }

pub view Worksheet(on.close) {
  // The order is alphabetical, since the order of the originals would give them away.
  live heads = curator.game.puzzle.start.map(mount => mount.head).sorted()

  <Folio title="The catalog" extent={:full} on.close={on.close()}>
    <div class="worksheet">
      <Actions/>
      <div class="evidence" role="group" aria-label="Notes and telegrams" tabindex="0">
        <Notebook is_compact/>
      </div>
      <div class="words">
        <p>
          "These are all the words that the museum knows for these bones. Press a mark again to clear it."
        </p>
        <div class="heads" class.has-long-words={curator.collection.wing.has_long_words()}>
          for head in @heads {
            <Column head={head}/>
          }
        </div>
      </div>
    </div>
  </Folio>
}

// These come before the words, so that the keyboard reaches them without passing every word.
view Actions() {
  // A reason is drawn afresh at each press, so that it's announced even if it's the same.
  var presses = 0

  fn explain() {
    @presses += 1
    curator.explain_a_step()
  }

  <div class="actions">
    <div class="buttons">
      <button disabled={curator.game.is_solved()} on.click={explain()}>
        <Icon name={icons.footprints}/>
        "Explain a step"
      </button>
      <button disabled={curator.game.is_solved()} on.click={curator.clear_marks()}>
        <Icon name={icons.eraser}/>
        "Clear marks"
      </button>
    </div>
    <div role="status">
      if curator.latest_step is some(step) { <Reason key={@presses} step={step}/> }
    </div>
  </div>
}

view Column(head: Chunk) {
  live words = curator.worksheet.words.filter(word => word.head == head)

  <section>
    <header>
      <h3><Tag bone={Bone { role: :head, letters: head }}/></h3>
      <span class="left">"{@words.count(word => curator.worksheet.is_left(word))} left"</span>
    </header>
    <ul>
      for word in @words key word {
        <Word word={word}/>
      }
    </ul>
  </section>
}

view Word(word: Mount) {
  live mark = curator.worksheet.mark_on(word)
  live is_dimmed = curator.worksheet.is_dimmed(word)

  <li
    class="word"
    class.is-crossed={@mark == :cross}
    class.is-circled={@mark == :circle}
    class.is-dimmed={@is_dimmed}
  >
    <strong class="sr-only">{word.spelling().upper_ascii()}</strong>
    <span class="chunks">
      for role in Role.all {
        <Tag bone={word.bone(role)}/>
      }
    </span>
    <small>{word.traits().map(kind => kind.label).join(", ")}</small>
    <span id="state-{word.spelling()}" class="state sr-only">{state(@mark, @is_dimmed)}</span>
    <div class="marks">
      <Toggle word={word} mark={:cross} verb="Cross out"><Icon name={icons.x}/></Toggle>
      <Toggle word={word} mark={:circle} verb="Circle" is_barred={@is_dimmed}>
        <Icon name={if @is_dimmed { icons.ban } else { icons.circle }}/>
      </Toggle>
    </div>
  </li>
}

// Pressing it again clears the mark. A player who scrolls the next word under their finger means
// that quick press too.
view Toggle(word: Mount, mark: Mark, verb: Str, children: view(), is_barred: Bool = false) {
  live is_on = curator.worksheet.mark_on(word) == mark

  <button
    class="plain"
    aria-label="{verb} {word.spelling().upper_ascii()}"
    aria-describedby="state-{word.spelling()}"
    aria-pressed={@is_on}
    data-allow-double-press=""
    disabled={is_barred or curator.game.is_solved()}
    on.click={curator.put_mark(word, if @is_on { none } else { mark })}
  >
    children()
  </button>
}

// What a screen reader is told. A word that's circled is never dimmed.
table state(mark: Mark?, is_dimmed: Bool) -> Str {
  some(:circle) | _     => "circled"
  some(:cross)  | false => "crossed out"
  some(:cross)  | true  => "crossed out and dimmed"
  none          | true  => "dimmed"
  none          | false => "left"
}
