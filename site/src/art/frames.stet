// The seven middles.
import ../rules/creature { Frame }
import ./pen { Curve, Ink, Point, Shape, at, curve, hip, shoulder }

// The joints run from the top of the leg to the tip of its toes.
pub data Leg { joints: List<Point>, girth: F64 }

pub type Ridge = bare | plates | sail | hump | shell | spines

pub data Middle { arch: F64, depth: F64, ridge: Ridge, legs: List<Leg> }

pub fn Middle.spine(self) -> Curve {
  curve(shoulder, at(150, shoulder.y - @arch), at(210, hip.y - @arch), hip)
}

// How far the ribs hang below the spine at `t`, which runs from 0 at the shoulder to 1 at the hip.
pub fn Middle.depth_at(self, t: F64) -> F64 { @depth * (1.0 - 3.2 * (t - 0.45) * (t - 0.45)) }

pub fn middle_of(frame: Frame) -> Middle {
  match frame {
    :plated => Middle { arch: 28, depth: 62, ridge: :plates, legs: pillars(1.3) }
    :spiny => Middle { arch: 16, depth: 54, ridge: :spines, legs: pillars(1.1) }
    :sailed => Middle { arch: 6, depth: 46, ridge: :sail, legs: bent(1.05) }
    :shelled => Middle { arch: 20, depth: 58, ridge: :shell, legs: bent(1.3) }
    :runner => Middle {
      arch: 18,
      depth: 52,
      ridge: :bare,
      legs: [
        Leg { joints: [at(140, 108), at(140, 128), at(126, 134), at(120, 141)], girth: 0.65 },
        Leg {
          joints: [at(212, 96), at(192, 132), at(216, 160), at(206, 181), at(186, 182)],
          girth: 1.3,
        },
      ],
    }
    :swimmer => Middle {
      arch: 14,
      depth: 56,
      ridge: :bare,
      legs: [
        Leg { joints: [at(144, 114), at(150, 138), at(164, 158), at(182, 170)], girth: 1.1 },
        Leg { joints: [at(216, 108), at(222, 130), at(236, 148), at(252, 158)], girth: 1.0 },
      ],
    }
    :humped => Middle {
      arch: 10,
      depth: 42,
      ridge: :hump,
      legs: [
        Leg {
          joints: [at(140, 100), at(144, 128), at(138, 156), at(140, 181), at(132, 183)],
          girth: 0.85,
        },
        Leg {
          joints: [at(220, 96), at(208, 126), at(226, 152), at(222, 181), at(214, 183)],
          girth: 0.9,
        },
      ],
    }
  }
}

fn pillars(girth: F64) -> List<Leg> {
  [
    Leg { joints: [at(140, 106), at(146, 144), at(140, 180), at(128, 182)], girth },
    Leg { joints: [at(218, 96), at(210, 140), at(219, 180), at(206, 182)], girth: girth * 1.1 },
  ]
}

fn bent(girth: F64) -> List<Leg> {
  [
    Leg { joints: [at(138, 110), at(156, 144), at(140, 180), at(122, 182)], girth },
    Leg { joints: [at(220, 102), at(200, 140), at(224, 180), at(206, 182)], girth },
  ]
}

// The leg's twin on the far side, which is half a step behind.
pub fn Leg.other_side(self) -> Leg {
  top = @joints[0].y
  Leg { ..self, joints: @joints.map(joint => joint.moved(4.0 + 0.2 * (joint.y - top), -1)) }
}

// The parts of a ridge that look the same on a skeleton and in life.
pub fn Middle.armor(self, ink: Ink) -> List<Shape> {
  match @ridge {
    :plates => @along_back(5, "M-4-6L-11-22L0-40L11-22L4-6Z", ink)
    :spines => @along_back(7, "M-5-6Q-4-24 5-40Q4-22 5-6Z", ink)
    :shell => @along_back(6, "M-11-5L-13-24Q0-36 13-24L11-5Z", ink)
    :bare | :sail | :hump => []
  }
}

// Stands a row of shapes on the spine, with the largest in the center.
fn Middle.along_back(self, count: Size, path: Str, ink: Ink) -> List<Shape> {
  List.filled_by(count, i => {
    t = (F64(i) + 0.8) / (F64(count) + 0.6)
    scale = 1.15 - 2.4 * (t - 0.5) * (t - 0.5)
    Shape { ink, path, origin: @spine().point(t), angle: @spine().angle(t), scale }
  })
}
