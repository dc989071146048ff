// The page's state: which collection is open, and what has been done to it.
import router
import storage
import widgets/toasts
import ./rules/bones { Mount, Swap }
import ./rules/creature
import ./rules/dig { Collection, Number, Wing }
import ./rules/game { Game, Progress }
import ./rules/hints
import ./rules/journal { Journal }
import ./rules/steps
import ./rules/undo { undone }
import ./rules/worksheet { Mark, Marks, Worksheet }

live store = storage.slot("the-wrong-head", Journal())
pub live journal = @store.value
pub live is_save_unreadable = @store.is_unreadable

// This is only read as the page opens, so that play in another tab doesn't change this one's room.
var resumed = @journal.latest()

pub live collection = collection_in_address() else @resumed
live puzzle = @collection.dig()
live progress = @journal.progress_in(@collection)
pub live game = Game(@puzzle, @progress)
pub live worksheet = Worksheet(@puzzle.start, @progress.marks)
pub live help_count = @game.telegrams.size + @progress.steps
pub live can_undo = @game.swap_count > 0 and not @game.is_solved()

// This leaves out the circles, or the button would show whether they're right as they were made.
pub live can_ask_for_hint = hints.next_hint(@game, []) is not none

live cast = creature.cast(@puzzle.start, @collection.number * Wing.all.size + Int(@collection.wing))
pub live creatures = creatures_in(@game)

// A step's reason is only shown with the game that the step led to. So it goes once another tab has
// played on, and a step that was refused gives nothing away.
data Explained { step: steps.Step, collection: Collection, progress: Progress }

var explained: Explained? = none

pub live latest_step = if @explained is some(it)
    and it.collection == @collection
    and it.progress == @progress {
  some(it.step)
} else {
  none
}

fn creatures_in(played: Game) -> List<creature.Creature> {
  played.mounts.map(mount => creature.assemble(mount, @cast))
}

fn collection_in_address() -> Collection? {
  wing = try Wing.from_name(try router.query("wing"))
  Collection { wing, number: try Number.of(try router.query("number")?.to_int()) }
}

pub fn link_to(collection: Collection) -> Href {
  "?wing={collection.wing.name}&number={collection.number}"
}

// The address always names the collection, so that it can be sent to a friend.
task complete_address {
  run while collection_in_address() is none

  router.replace(link_to(@resumed))
}

pub fn swap(made: Swap) {
  if @game.is_solved() { return }
  var after = copy @progress
  after.swaps.push(made)
  save(after)
}

pub fn undo() {
  if @can_undo { save(undone(@progress, @puzzle)) }
}

// The marks are kept, and so are the hints and the steps, since they can't be unseen.
pub fn start_over() { save(Progress { ..@progress, swaps: [] }) }

pub fn play_again() { save(Progress {}) }

pub fn ask_for_hint() {
  if hints.next_hint(@game, @worksheet.words_with(:circle)) is some(position) {
    save(Progress { ..@progress, hints: @progress.hints + [position] })
  } else if @can_ask_for_hint {
    say_no_hint_was_spent()
  }
}

// Only a toast that has a button goes when its caller is stopped, so this one has an OK.
action say_no_hint_was_spent() {
  restart if running

  notice = "No hint was spent. A note or a telegram already joins two bones that are apart."
  _ = await toasts.show_with_button(notice, "OK", duration: 5s)
}

// The notice is about the game as it stood, so it goes with a move in any tab, or with the room.
task withdraw_notice {
  restart on @collection, @progress

  say_no_hint_was_spent.stop()
}

// With none, this clears the word's mark.
pub fn put_mark(word: Mount, mark: Mark?) {
  if @game.is_solved() { return }
  var after = copy @worksheet
  after.put(word, mark)
  save(Progress { ..@progress, marks: after.saved() })
}

pub fn clear_marks() {
  if not @game.is_solved() { save(Progress { ..@progress, marks: Marks {} }) }
}

pub fn explain_a_step() {
  if @game.is_solved() { return }
  var marked = copy @worksheet, after = copy @progress
  step = steps.take_step(edit marked, @game)
  if step.changes_a_mark() {
    after.marks = marked.saved()
    after.steps += 1
    save(after)
  }

  @explained = Explained { step, collection: @collection, progress: after }
}

// A tab that has missed another's save in this room loses its own move, and shows the newer game.
fn save(after: Progress) {
  (open, seen) = (@collection, @progress)
  played = Game(@puzzle, after)
  on_show = creatures_in(played)
  @explained = none
  @store.change(it => {
    is_written = it.write(open, seen, after)
    if is_written and played.is_solved() {
      it.mark_restored(open)
      it.adopt(on_show)
    }
  })
}
