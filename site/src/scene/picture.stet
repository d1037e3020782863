// A picture is layers of flat color, like cut paper. It's plain data, so a test can measure it.
// Its units are meters, its origin is on the ground, and y points up.
import ../rules/vector { Vector }
import ./paint { Color }

pub type Shape =
  | polygon(corners: List<Vector>)
  // A smooth curve that stays inside these corners.
  | rounded(corners: List<Vector>)

pub data Layer { color: Color, shapes: List<Shape> }

pub fn at(x: F64, y: F64) -> Vector { Vector { x, y } }

// A branch or a blade through the joints, which narrows from one half width to another.
pub fn limb(joints: [Vector], base: F64, tip: F64) -> Shape {
  var left = List<Vector>(), right = List<Vector>()
  for i, joint in joints {
    course = joints[min(i + 1, joints.size - 1)] - joints[max(i - 1, 0)]
    half_width = base + (tip - base) * F64(i) / F64(joints.size - 1)
    side = course.turned_right() * (half_width / course.length())
    left.push(joint + side)
    right.push(joint - side)
  }

  :polygon(left + right.reversed())
}
