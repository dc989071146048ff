// The catalog's entries for this collection, so that nobody has to guess which words count.
import ../curator
import ../rules/bones { Mount }
import ../rules/groupings
import ./folio { Folio }

pub view WordList(on.close) {
  // The order is alphabetical, since the order of the originals would give them away.
  live start = curator.game.puzzle.start
  live heads = @start.map(mount => mount.head).sorted()

  <Folio title="The catalog" is_wide={@start.size > 4} on.close={on.close()}>
    <p>"These are all the words that the museum knows for these bones."</p>
    <div class="heads">
      for head in @heads {
        <section>
          <h3><span class="tag head">{head.upper_ascii()}</span></h3>
          <ul>
            for word in groupings.words_headed(head, @start).sorted_by(it => it.spelling())
                key word {
              <Word word={word}/>
            }
          </ul>
        </section>
      }
    </div>
  </Folio>
}

view Word(word: Mount) {
  <li>
    <strong>{word.spelling().upper_ascii()}</strong>
    <small>{word.traits().map(kind => kind.label).join(", ")}</small>
  </li>
}
