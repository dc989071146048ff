// The bone that the curator has picked up, by choosing it or by dragging it.
import page
import extra/sortable/dragging { Point }
import ./curator
import ./rules/bones { Bone, Role, Swap }

// A bone that has just been swapped, and where it's gliding in from, in pixels.
data Glide { bone: Bone, plinth: Int, from: Point }

const at_rest = Point { x: 0, y: 0 }

pub var held: Bone? = none
pub var carried = at_rest     // How far the bone has been dragged from its place.
pub var target: Size? = none  // The plinth that it would be dropped on.
var grip = at_rest            // Where it was pressed, from its own corner.
var was_dragged = false       // Whether the latest press turned into a drag.
var glides: List<Glide> = []

live drag = dragging.drag<Bone>(
  on.lift: lift(value),
  on.follow: follow(),
  on.drop: drop(),
  on.cancel: put_down(),
)

pub live is_dragging = @drag.is_lifted and @held is not none

// An undo, another room or another tab may take the bone away from under the hand.
task let_go {
  restart on curator.game.mounts

  put_down()
}

// A bone of the same role trades places with the one in hand, and any other is picked up instead.
pub fn choose(bone: Bone, event: PointerEvent) {
  // The browser ends a drag with a click, which mustn't pick the bone up again. A click that comes
  // from the keyboard has no count.
  if @was_dragged and event.click_count > 0 { return }

  if @held == bone {
    put_down()
  } else if @held?.role == bone.role and curator.game.plinth_of(bone) is some(plinth) {
    trade_with(plinth)
  } else {
    @held = bone
  }
}

pub fn put_down() {
  @held = none
  @target = none
  @carried = at_rest
}

pub fn press(bone: Bone, event: PointerEvent) {
  @was_dragged = false
  if @drag.begin(bone, event.handle) { @grip = Point { x: event.x, y: event.y } }
}

pub fn glide_of(bone: Bone, plinth: Int) -> Point? {
  @glides.first_where(glide => glide.bone == bone and glide.plinth == plinth)?.from
}

fn lift(bone: Bone) {
  @held = bone
  @was_dragged = true
}

fn follow() {
  bone = @held else return
  from = curator.game.plinth_of(bone) else return
  (home, pointer) = (corner_of(from, bone.role), @drag.pointer)
  @carried = Point { x: pointer.x - @grip.x - home.x, y: pointer.y - @grip.y - home.y }
  @target = none
  for plinth in 0..curator.game.mounts.size {
    if plinth != from and is_over(pointer, plinth) { @target = plinth }
  }
}

fn drop() {
  if @target is some(plinth) { trade_with(plinth) } else { put_down() }
}

fn trade_with(to: Size) {
  bone = @held else return
  from = curator.game.plinth_of(bone) else return
  other = curator.game.mounts[to].bone(bone.role)
  (here, there) = (corner_of(from, bone.role), corner_of(to, bone.role))
  (dx, dy) = (there.x - here.x, there.y - here.y)
  glide([
    Glide { bone, plinth: to, from: Point { x: @carried.x - dx, y: @carried.y - dy } },
    Glide { bone: other, plinth: from, from: Point { x: dx, y: dy } },
  ])
  put_down()
  curator.swap(Swap { role: bone.role, from, to })
}

action glide(started: List<Glide>) {
  restart if running

  @glides = started
  await sleep(500ms)
  @glides = []
}

fn corner_of(plinth: Int, role: Role) -> Point {
  box = page.rect("#plinth-{plinth} .bone.{role.name}") else return at_rest
  Point { x: box.x, y: box.y }
}

fn is_over(pointer: Point, plinth: Int) -> Bool {
  box = page.rect("#plinth-{plinth}") else return false
  box.x <= pointer.x <= box.x + box.width and box.y <= pointer.y <= box.y + box.height
}
