// The geometry that the drawings share. A creature faces left on a sheet of 360 by 200, and its
// head, middle and tail each take a third of the width.
import math { pi }

pub const ground = 186.0

// Every head ends at the shoulder and every tail starts at the hip, so any three bones join up.
pub const shoulder = Point { x: 120, y: 92 }
pub const hip = Point { x: 240, y: 92 }

pub data Point { x: F64, y: F64 }

pub fn at(x: F64, y: F64) -> Point { Point { x, y } }

pub fn Point.moved(self, dx: F64, dy: F64) -> Point { at(@x + dx, @y + dy) }

pub fn Point.distance_to(self, other: Point) -> F64 { (other.x - @x).hypot(other.y - @y) }

// Angles are in degrees, clockwise from the right, as SVG has them.
pub fn Point.angle_to(self, other: Point) -> F64 { (other.y - @y).atan2(other.x - @x) * 180.0 / pi }

fn Point.step(self, angle: F64, distance: F64) -> Point {
  @moved(distance * (angle * pi / 180.0).cos(), distance * (angle * pi / 180.0).sin())
}

pub fn Point.svg(self) -> Text { "{@x.to_fixed(1)} {@y.to_fixed(1)}" }

pub fn between(from: F64, to: F64, t: F64) -> F64 { from + (to - from) * t }

// A cubic Bézier curve.
pub data Curve { from: Point, pull: Point, push: Point, to: Point }

pub fn curve(from: Point, pull: Point, push: Point, to: Point) -> Curve {
  Curve { from, pull, push, to }
}

pub fn line(from: Point, to: Point) -> Curve { Curve { from, pull: from, push: to, to } }

pub fn Curve.point(self, t: F64) -> Point {
  u = 1.0 - t
  (a, b, c, d) = (u * u * u, 3.0 * u * u * t, 3.0 * u * t * t, t * t * t)
  at(
    a * @from.x + b * @pull.x + c * @push.x + d * @to.x,
    a * @from.y + b * @pull.y + c * @push.y + d * @to.y,
  )
}

pub fn Curve.angle(self, t: F64) -> F64 {
  @point(max(t - 0.01, 0.0)).angle_to(@point(min(t + 0.01, 1.0)))
}

// The fill and the outline of a shape, which drawing.css gives.
pub type Ink =
  | bone
  | far_bone
  | socket
  | rod
  | outline
  | skin
  | far_skin
  | dark_skin
  | belly
  | spot
  | trim
  | crease
  | glint
  | white
  | black
  | red
  | green
  | blue
  | gold
  | wood
  | steel

// The path is scaled, turned and then moved to `origin`.
pub data Shape { ink: Ink, path: Text, origin: Point = at(0, 0), angle: F64 = 0, scale: F64 = 1 }

pub fn Shape.transform(self) -> Text {
  "translate({@origin.svg()}) rotate({@angle.to_fixed(1)}) scale({@scale.to_fixed(2)})"
}

pub fn oval(x: F64, y: F64, half_width: F64, half_height: F64) -> Text {
  arc = "a{half_width} {half_height} 0 1 0"
  "M{x - half_width} {y}{arc} {2.0 * half_width} 0{arc} {-2.0 * half_width} 0Z"
}

pub fn disc(x: F64, y: F64, radius: F64) -> Text { oval(x, y, radius, radius) }

// A band with round ends that follows a curve, and narrows from one radius to the other.
pub fn tube(along: Curve, from_radius: F64, to_radius: F64, steps: Int = 24) -> Text {
  var near = List<Text>(), far = List<Text>()
  for i in 0..=steps {
    t = F64(i) / F64(steps)
    radius = between(from_radius, to_radius, t)
    near.push(along.point(t).step(along.angle(t) - 90.0, radius).svg())
    far.push(along.point(t).step(along.angle(t) + 90.0, radius).svg())
  }

  "M{near.join("L")}A1 1 0 0 1 {far.reversed().join("L")}A1 1 0 0 1 {near[0]}Z"
}
