// Draws a creature with its proper body, over the same curves as its bones.
import ../rules/creature { Creature }
import ./faces { Face, face_of }
import ./frames { Leg, Middle, middle_of }
import ./heads { Head, head_of }
import ./pen { Ink, Shape, disc, hip, line, oval, shoulder, tube }
import ./skeleton
import ./tails { rear_of }

// The body's radius at the shoulder and at the hip.
const joint_radius = 18.0

pub fn body_of(creature: Creature) -> List<Shape> {
  (head, face) = (head_of(creature.skull), face_of(creature.skull))
  (middle, rear) = (middle_of(creature.frame), rear_of(creature.tail))
  trunk = [
    Shape { ink: :skin, path: tube(rear.spine, joint_radius, 3) },
    Shape { ink: :skin, path: torso(middle) },
    Shape { ink: :skin, path: tube(head.neck, joint_radius, head.throat) },
    Shape { ink: :skin, path: face.outline, origin: head.neck.to },
  ]
  near_legs = middle.legs.flat_map(leg => limb(leg, :skin))
  far_legs = middle.legs.flat_map(leg => limb(leg.other_side(), :far_skin))
  trimmings = ridge(middle)
    + [skeleton.tip(rear, :trim), Shape { ink: :trim, path: head.crest, origin: head.neck.to }]

  // Outlining every part before filling any leaves one line around the whole body.
  outlined(far_legs)
    + far_legs
    + trimmings
    + outlined(trunk + near_legs)
    + trunk
    + [Shape { ink: :belly, path: belly(middle) }]
    + near_legs
    + spots(middle)
    + features(head, face)
}

fn outlined(shapes: [Shape]) -> List<Shape> {
  shapes.map(shape => Shape { ..shape, ink: :outline })
}

fn torso(middle: Middle) -> Text {
  top = shoulder.y - joint_radius
  back = top - middle.arch
  "M{shoulder.x} {top}C150 {back} 210 {back} {hip.x} {top}V110{underside(middle)}Z"
}

fn belly(middle: Middle) -> Text {
  top = sag(middle) - 22.0
  "M{hip.x} 110{underside(middle)}C140 {top} 215 {top} {hip.x} 110Z"
}

fn underside(middle: Middle) -> Text { "C220 {sag(middle)} 135 {sag(middle)} {shoulder.x} 110" }

// How low the underside's control points have to be for it to clear the ribs.
fn sag(middle: Middle) -> F64 { shoulder.y - middle.arch + 1.33 * middle.depth }

fn limb(leg: Leg, ink: Ink) -> List<Shape> {
  radii = [13.0, 8.5, 6.5, 5.0, 4.5].map(radius => radius * leg.girth)
  List.filled_by(leg.joints.size - 1, i => {
    // The feet are raised by their own thickness, to keep them out of the plinth.
    (from, to) = (leg.joints[i].moved(0, -4), leg.joints[i + 1].moved(0, -4))
    Shape { ink, path: tube(line(from, to), radii[i], radii[i + 1], steps: 1) }
  })
}

fn ridge(middle: Middle) -> List<Shape> {
  match middle.ridge {
    :bare => []
    :plates | :spines | :shell =>
      middle.armor(:trim).map(it => Shape { ..it, scale: it.scale * 1.2 })
    :sail => [
      Shape { ink: :trim, path: "M124 84C116-6 244-6 236 84Z" },
      Shape { ink: :crease, path: "M148 72L142 38M168 70L165 22M192 70L195 22M212 72L218 38" },
    ]
    :hump => [Shape { ink: :dark_skin, path: "M132 80C146 22 214 22 228 80Z" }]
  }
}

fn spots(middle: Middle) -> List<Shape> {
  [(0.3, 2.0, 4.5), (0.44, -7.0, 6.0), (0.58, 3.0, 5.0), (0.72, -6.0, 4.0)].map(((t, y, size)) => {
    Shape { ink: :spot, path: oval(0, y, 1.25 * size, size), origin: middle.spine().point(t) }
  })
}

fn features(head: Head, face: Face) -> List<Shape> {
  (x, y) = (face.eye.x, face.eye.y)
  parts: List<(Ink, Text)> = face.features + [
    (:crease, face.smile),
    (:bone, head.horns),
    (:white, disc(x, y, 7)),
    (:black, disc(x - 1.5, y + 0.5, 3.8)),
    (:glint, disc(x - 2.6, y - 1.0, 1.3)),
  ]
  parts.map(((ink, path)) => Shape { ink, path, origin: head.neck.to })
}
