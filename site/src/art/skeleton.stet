// Draws a creature's bones, one role at a time.
import ../rules/bones { Role }
import ../rules/creature { Creature }
import ./frames { Leg, Middle, middle_of }
import ./heads { Head, head_of }
import ./pen { Curve, Ink, Point, Shape, at, between, curve, ground, tube }
import ./tails { Rear, rear_of }

const vertebra = "M-4-4Q-2-3-1.5-5L1-11L3-10L2.5-4Q4-5 4-3V3Q4 5 2 4H-2Q-4 5-4 3Z"

const pelvis =
  "M-16-4C-14-14 12-16 18-4C18 2 10 4 8 8L14 22L8 23L0 10L-8 22L-13 19L-8 6Q-16 4-16-4Z"

const shoulder_blade = "M-5 4L0-20Q8-24 14-17L5 5Z"

pub fn bones_of(creature: Creature, role: Role) -> List<Shape> {
  match role {
    :head => head_bones(head_of(creature.skull))
    :middle => middle_bones(middle_of(creature.frame))
    :tail => tail_bones(rear_of(creature.tail))
  }
}

fn head_bones(head: Head) -> List<Shape> {
  parts: List<(Ink, Text)> = [
    (:bone, head.crest),
    (:bone, head.teeth),
    (:bone, head.jaw),
    (:bone, head.cranium),
    (:socket, head.holes),
    (:bone, head.horns),
  ]
  skull = parts.map(((ink, path)) => Shape { ink, path, origin: head.neck.to })
  [rod(60, head.neck.to.y)] + backbone(head.neck, 1.15, 0.85) + skull
}

fn tail_bones(rear: Rear) -> List<Shape> {
  [rod(300, height_at(rear.spine, 300)), tip(rear, :bone)] + backbone(rear.spine, 1.15, 0.5)
}

pub fn tip(rear: Rear, ink: Ink) -> Shape {
  Shape { ink, path: rear.tip, origin: rear.spine.to, angle: rear.spine.angle(1) }
}

fn middle_bones(middle: Middle) -> List<Shape> {
  [rod(180, middle.spine().point(0.5).y)]
    + middle.legs.flat_map(leg => leg_bones(leg.other_side(), :far_bone))
    + ridge_bones(middle)
    + List.filled_by(7, i => rib(middle, 0.17 + 0.095 * F64(i)))
    + backbone(middle.spine(), 1.2, 1.2)
    + [
      Shape { ink: :bone, path: shoulder_blade, origin: middle.legs[0].joints[0] },
      Shape { ink: :bone, path: pelvis, origin: middle.legs[1].joints[0].moved(0, -4) },
    ]
    + middle.legs.flat_map(leg => leg_bones(leg, :bone))
}

fn rib(middle: Middle, t: F64) -> Shape {
  top = middle.spine().point(t)
  drop = middle.depth_at(t)
  bow = curve(top, top.moved(10, 0.3 * drop), top.moved(10, 0.75 * drop), top.moved(-2, drop))
  Shape { ink: :bone, path: tube(bow, 2.7, 1.5, steps: 10) }
}

fn ridge_bones(middle: Middle) -> List<Shape> {
  match middle.ridge {
    :bare => []
    :plates | :spines | :shell => middle.armor(:bone)
    :sail => struts(middle, 68)
    :hump => struts(middle, 32)
  }
}

// The long spines that hold up a sail or a hump.
fn struts(middle: Middle, height: F64) -> List<Shape> {
  List.filled_by(9, i => {
    t = 0.14 + 0.09 * F64(i)
    foot = middle.spine().point(t)
    top = foot.moved(24.0 * (t - 0.5), -height * (1.0 - 4.2 * (t - 0.5) * (t - 0.5)))
    Shape { ink: :bone, path: tube(pen.line(foot, top), 2.4, 1.4, steps: 1) }
  })
}

fn leg_bones(leg: Leg, ink: Ink) -> List<Shape> {
  List.filled_by(leg.joints.size - 1, i => {
    long_bone(leg.joints[i], leg.joints[i + 1], leg.girth * (1.0 - 0.13 * F64(i)), ink)
  })
}

fn long_bone(from: Point, to: Point, scale: F64, ink: Ink) -> Shape {
  shaft = max(from.distance_to(to) / scale - 10.0, 1.0).to_fixed(1)
  path = "M5-2.3h{shaft}a3 3 0 1 1 4 2.3a3 3 0 1 1-4 2.3h-{shaft}a3 3 0 1 1-4-2.3a3 3 0 1 1 4-2.3Z"
  Shape { ink, path, origin: from, angle: from.angle_to(to), scale }
}

// Lays vertebrae end to end along a curve, from one size to the other.
fn backbone(along: Curve, from_scale: F64, to_scale: F64) -> List<Shape> {
  // A neck is drawn from right to left, and its spines still have to point up.
  turn = if along.to.x < along.from.x { 180.0 } else { 0.0 }
  var shapes = List<Shape>()
  for step in 2..=200 {
    t = F64(step) / 200.0
    origin = along.point(t)
    scale = between(from_scale, to_scale, t)
    if shapes.last() is some(last) and last.origin.distance_to(origin) < 8.6 * scale { continue }
    shapes.push(Shape { ink: :bone, path: vertebra, origin, angle: along.angle(t) + turn, scale })
  }

  shapes
}

// The brass rod that holds a bone above its label.
fn rod(x: F64, top: F64) -> Shape { Shape { ink: :rod, path: "M{x} {top.to_fixed(1)}V{ground}" } }

// Where the curve first gets as far right as `x`.
fn height_at(along: Curve, x: F64) -> F64 {
  points = List.filled_by(50, i => along.point(F64(i) / 50.0))
  (points.first_where(point => point.x >= x) else along.to).y
}
