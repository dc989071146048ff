// The bone that the curator has picked up, by choosing it or by dragging it.
import extra/sortable/dragging { Point }
import ./curator
import ./glides
import ./layout
import ./rules/bones { Bone, Swap }

// What the latest press on a bone has come to.
type Stage =
  | quick           // It hasn't rested or slipped, so it's left to the browser's click.
  | in_place(Bone)  // It has lifted the bone, but is still a tap.
  | dragged(Bone)   // It has left the bone's place.
  | tapped(Bone)    // A finger has let go in the bone's place, and its touch is about to end.
  | over

const at_rest = Point { x: 0, y: 0 }

// A browser lets a quick tap roll this many pixels, even past the edge of what it's on.
const finger_roll = 15.0

pub var held: Bone? = none
pub var carried = at_rest     // How far the lifted bone is from its place.
pub var target: Size? = none  // The plinth that it would be dropped on.
var grip = at_rest            // Where it was pressed, from its own corner.
var is_by_finger = false
var stage = Stage.quick

live drag = dragging.drag<Bone>(
  on.lift: lift(value),
  on.follow: follow(),
  on.drop: drop(),
  on.cancel: if @stage is :dragged(_) { put_down() } else { lower() },
)

// The bone that's following the pointer.
pub live lifted = if @stage is :in_place(bone) | :dragged(bone) { some(bone) } else { none }

// An undo, another room or another tab may take the bone away from under the hand.
task let_go {
  restart on curator.game.mounts

  put_down()
}

// The page may scroll or be laid out afresh under a pointer that isn't moving.
task keep_up {
  run while @lifted is not none

  loop {
    _ = await Window.next_frame()
    follow()
  }
}

pub fn press(bone: Bone, event: PointerEvent) {
  if @drag.begin(bone, event.handle) {
    @grip = Point { x: event.x, y: event.y }
    @is_by_finger = event.touch
  }

  // A second finger doesn't end the first one's drag.
  if @lifted is none { @stage = :quick }
}

// A press that lifted its bone has been dealt with, though the browser may still end it with a
// click. A click that comes from the keyboard has no count.
pub fn click(bone: Bone, event: PointerEvent) {
  if @stage == :quick or event.click_count == 0 { choose(bone) }
}

// Returns whether the touch was a slow tap, whose click has to be prevented. That would land on
// whatever the move had brought under the finger, such as Play again.
pub fn end_touch() -> Bool {
  :tapped(bone) = @stage else return false
  @stage = :over
  choose(bone)
  true
}

pub fn put_down() {
  @held = none
  lower()
}

// A bone of the same role trades places with the one in hand, and any other is picked up instead.
fn choose(bone: Bone) {
  if @held == bone {
    put_down()
  } else if @held?.role == bone.role and curator.game.plinth_of(bone) is some(plinth) {
    trade_with(plinth)
  } else {
    @held = bone
  }
}

fn lift(bone: Bone) {
  @stage = :in_place(bone)
  follow()
}

fn lower() {
  if @lifted is not none { @stage = :over }
  @target = none
  @carried = at_rest
}

fn follow() {
  bone = @lifted else return
  from = curator.game.plinth_of(bone) else return
  (home, pointer) = (layout.corner_of(from, bone.role), @drag.pointer)
  @carried = Point { x: pointer.x - @grip.x - home.x, y: pointer.y - @grip.y - home.y }
  if @stage is :in_place(_) {
    has_only_rolled = @is_by_finger and @carried.x.hypot(@carried.y) <= finger_roll
    if has_only_rolled or layout.is_in_place_of(pointer, from, bone.role) { return }
  }

  @stage = :dragged(bone)
  @held = bone
  @target = none
  for plinth in 0..curator.game.mounts.size {
    if plinth != from and layout.is_over_plinth(pointer, plinth) { @target = plinth }
  }
}

fn drop() {
  // The page may have moved since the last frame.
  follow()
  match @stage {
    :in_place(bone) => {
      lower()
      if @is_by_finger { @stage = :tapped(bone) } else { choose(bone) }
    }
    :dragged(_) => if @target is some(plinth) { trade_with(plinth) } else { put_down() }
    else => {}
  }
}

fn trade_with(to: Size) {
  bone = @held else return
  from = curator.game.plinth_of(bone) else return
  swap = Swap { role: bone.role, from, to }
  glides.start(swap, curator.game.mounts, @carried)
  put_down()
  curator.swap(swap)
}
