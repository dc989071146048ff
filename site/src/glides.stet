// The two bones of a swap, as they glide to their new plinths.
import extra/sortable/dragging { Point }
import ./layout
import ./rules/bones { Bone, Mount, Swap }

// `from` is how far from its new place the bone starts, in pixels.
data Glide { bone: Bone, plinth: Int, from: Point }

var glides: List<Glide> = []

// `mounts` is the skeletons before the swap. Its first bone has already been `carried` this far.
pub action start(swap: Swap, mounts: List<Mount>, carried: Point) {
  restart if running

  (here, there) = (layout.corner_of(swap.from, swap.role), layout.corner_of(swap.to, swap.role))
  (dx, dy) = (there.x - here.x, there.y - here.y)
  (bone, other) = (mounts[swap.from].bone(swap.role), mounts[swap.to].bone(swap.role))
  @glides = [
    Glide { bone, plinth: swap.to, from: Point { x: carried.x - dx, y: carried.y - dy } },
    Glide { bone: other, plinth: swap.from, from: Point { x: dx, y: dy } },
  ]
  await sleep(500ms)
  @glides = []
}

// Where the bone is gliding in from, or none if it isn't gliding.
pub fn offset_of(bone: Bone, plinth: Int) -> Point? {
  @glides.first_where(glide => glide.bone == bone and glide.plinth == plinth)?.from
}
