// A picture is layers of flat color, like cut paper. It's plain data, so a test can measure it.
// Its units are meters, its origin is on the ground, and y points up.
import ../rules/vector { Vector }
import ./paint { Color }

pub type Shape =
  | polygon(corners: List<Vector>)
  // A smooth curve that stays inside these corners.
  | rounded(corners: List<Vector>)
  // An SVG path that was drawn by hand, in centimeters.
  | outline(path: Text)

// A layer is filled, unless it has a line width.
pub data Layer { color: Color, shapes: List<Shape>, line_width: F64? = none }

pub fn patch(color: Color, path: Str) -> Layer { Layer { color, shapes: [:outline(path)] } }

pub fn lines(color: Color, centimeters: F64, path: Str) -> Layer {
  Layer { color, shapes: [:outline(path)], line_width: centimeters / 100.0 }
}

// Round dots at places that are written as "10,20 15,30".
pub fn dots(color: Color, centimeters: F64, places: Str) -> Layer {
  lines(color, centimeters, places.split(' ').list().map(place => "M {place} h 0.1").join(" "))
}

pub fn at(x: F64, y: F64) -> Vector { Vector { x, y } }

// A branch or a blade through the joints, which narrows from one half width to another.
pub fn limb(joints: [Vector], base: F64, tip: F64) -> Shape {
  var left = List<Vector>(), right = List<Vector>()
  for i, joint in joints {
    course = joints[min(i + 1, joints.size - 1)] - joints[max(i - 1, 0)]
    half_width = base + (tip - base) * F64(i) / F64(joints.size - 1)
    side = course.turned_right() * (half_width / course.length())
    left.push(joint + side)
    right.push(joint - side)
  }

  :polygon(left + right.reversed())
}
