// How to play.
import widgets/shortcuts
import ../keys
import ../rules/bones { Mount, Role }
import ./folio { Folio }
import ./tag { Tag }

const goat = Mount { head: "g", middle: "oa", tail: "t" }
const bear = Mount { head: "b", middle: "ea", tail: "r" }

pub view Guide(on.close) {
  <Folio title="How to play" on.close={on.close()}>
    <p>
      "You're the new curator, and you suspect that the exhibits were assembled from the wrong "
      "bones. Each skeleton is a word in three chunks: a head, a middle and a tail."
    </p>
    <figure>
      <div class="words">
        <Word mount={Mount { ..goat, head: bear.head }}/>
        <Word mount={Mount { ..bear, head: goat.head }}/>
      </div>
      <figcaption>"A note says that OA belonged to an animal. So swap the heads:"</figcaption>
      <div class="words"><Word mount={goat}/><Word mount={bear}/></div>
    </figure>
    <ul>
      <li>
        "Choose two heads, two middles or two tails to swap them, or drag a bone to another skeleton."
      </li>
      <li>
        "Every field note is true of the original words. A tick means that the exhibits agree."
      </li>
      <li>
        "You win when every skeleton is a word in the catalog, and every note has its tick. Only one "
        "set of words does that, and they may stand in any order."
      </li>
      <li>
        "The catalog is a worksheet of the words. Cross one out or circle it, and press again to "
        "clear the mark. A circle dims the words that share a bone with it. Marks are free, and move "
        "no bones."
      </li>
      <li>
        "If you're stuck, a hint names two bones that go together. Or press Explain a step in the "
        "catalog, which clears a mistake or makes the next marks, and says why. Each step that "
        "changes a mark counts as a hint."
      </li>
      <li>
        "A hint passes over two bones that are both in a word that's circled, unless you'd be left "
        "with nothing else to go on."
      </li>
    </ul>
    <shortcuts.Sheet commands={keys.commands} class="wide-only"/>
  </Folio>
}

view Word(mount: Mount) {
  <span class="word">
    for role in Role.all {
      <Tag bone={mount.bone(role)}/>
    }
  </span>
}
