// The bone that the curator has picked up, by choosing it or by dragging it.
import extra/sortable/dragging { Point }
import ./curator
import ./glides
import ./layout
import ./rules/bones { Bone, Swap }

// How a press took hold of a bone. `point` is measured from the bone's own corner.
data Grip { bone: Bone, point: Point, is_by_finger: Bool }

// A press lifts its bone once a finger has rested on it or a mouse has moved a few pixels. The bone
// then follows the pointer, at this `offset` from its place.
data Carry { grip: Grip, offset: Point = at_rest, gesture: Gesture = :tap }

type Gesture =
  | tap                  // The pointer is still in the bone's place.
  | drag(target: Size?)  // It has left, and the bone would be dropped on this plinth.

// What to make of the events that the browser sends after a press. A tap reaches `choose` in one of
// these ways:
// - A key, or a press that never lifted its bone, chooses in `click`.
// - A mouse that lifted its bone chooses in `drop`, and any click that follows is ignored.
// - A finger that lifted its bone chooses a moment later, in `end_touch`, which can prevent its
//   click. That would land on whatever the move had brought under the finger, such as Play again.
type Ending = heed_click | ignore_click | choose_at_touch_end(Bone)

const at_rest = Point { x: 0, y: 0 }

// A browser lets a quick tap roll this many pixels, even past the edge of what it's on.
const finger_roll = 15.0

var chosen: Bone? = none
var carry: Carry? = none
var ending = Ending.heed_click

pub live lifted = @carry?.grip.bone
pub live offset = @carry?.offset else at_rest
pub live target = if @carry?.gesture is some(:drag(plinth)) { plinth } else { none }
live is_dragging = @carry?.gesture is some(:drag(_))

// The bone that's shown as in hand. A drag takes over from the chosen one, and ends with neither.
pub live held = if @is_dragging { @lifted } else { @chosen }

live drag = dragging.drag<Grip>(
  on.lift: lift(value),
  on.follow: follow(),
  on.drop: drop(),
  on.cancel: if @is_dragging { put_down() } else { @carry = none },
)

// An undo, another room or another tab may take the bone away from under the hand.
task let_go {
  restart on curator.game.mounts

  put_down()
}

// The page may scroll or be laid out afresh under a pointer that isn't moving.
task keep_up {
  run while @lifted is not none

  loop {
    _ = await Window.next_frame()
    follow()
  }
}

// Choosing and swapping

// A bone of the same role trades places with the one in hand, and any other is picked up instead.
fn choose(bone: Bone) {
  if @held == bone {
    put_down()
  } else if @held is some(first)
      and first.role == bone.role
      and curator.game.plinth_of(bone) is some(plinth) {
    trade(first, plinth)
  } else {
    @chosen = bone
  }
}

fn trade(bone: Bone, to: Size) {
  from = curator.game.plinth_of(bone) else return
  swap = Swap { role: bone.role, from, to }
  glides.start(swap, curator.game.mounts, @offset)
  put_down()
  curator.swap(swap)
}

pub fn put_down() {
  @chosen = none
  @carry = none
}

// A press, from its start to its end

pub fn press(bone: Bone, event: PointerEvent) {
  point = Point { x: event.x, y: event.y }
  @drag.begin(Grip { bone, point, is_by_finger: event.touch }, event.handle)

  // A second finger's tap doesn't disturb the first one's drag.
  if @carry is none { @ending = :heed_click }
}

fn lift(grip: Grip) {
  @carry = Carry { grip }
  @ending = :ignore_click
  follow()
}

fn follow() {
  grip = @carry?.grip else return
  from = curator.game.plinth_of(grip.bone) else return
  (home, pointer) = (layout.corner_of(from, grip.bone.role), @drag.pointer)
  moved = Point { x: pointer.x - grip.point.x - home.x, y: pointer.y - grip.point.y - home.y }
  @carry = Carry { grip, offset: moved, gesture: gesture_now(grip, from, moved) }
}

// A tap becomes a drag when the pointer leaves the bone's place, and stays one if it comes back.
fn gesture_now(grip: Grip, from: Size, moved: Point) -> Gesture {
  has_only_rolled = grip.is_by_finger and moved.x.hypot(moved.y) <= finger_roll
  is_tap = not @is_dragging
    and (has_only_rolled or layout.is_in_place_of(@drag.pointer, from, grip.bone.role))
  if is_tap { :tap } else { :drag(target_under_pointer(from)) }
}

fn target_under_pointer(from: Size) -> Size? {
  for plinth in 0..curator.game.mounts.size {
    if plinth != from and layout.is_over_plinth(@drag.pointer, plinth) { return plinth }
  }

  none
}

fn drop() {
  // The page may have moved since the last frame.
  follow()
  dropped = @carry else return
  grip = dropped.grip
  match dropped.gesture {
    :drag(some(plinth)) => trade(grip.bone, plinth)
    :drag(none) => put_down()
    :tap => {
      @carry = none
      if grip.is_by_finger { @ending = :choose_at_touch_end(grip.bone) } else { choose(grip.bone) }
    }
  }
}

// Returns whether the touch chose a bone, in which case its click has to be prevented.
pub fn end_touch() -> Bool {
  :choose_at_touch_end(bone) = @ending else return false
  @ending = :ignore_click
  choose(bone)
  true
}

pub fn click(bone: Bone, event: PointerEvent) {
  is_by_key = event.click_count == 0
  if is_by_key or @ending == :heed_click { choose(bone) }
}
