// A cutout is a picture that's been made ready for the canvas. It stands upright, facing her.
import browser
import ../rules/vector { Vector }
import ../rules/camera { Camera }
import ./paint { Pen }
import ./picture { Layer, Shape }

// A layer has its color worked out ahead for each meter of depth.
data Sheet { path: Path2D, line_width: F64?, colors: List<Text> }

const color_count = camera.far.to_int_clamped()

pub type Cutout { sheets: List<Sheet> }

pub fn Cutout.new(layers: [Layer]) -> Cutout {
  Cutout { sheets: layers.map(layer => sheet_of(layer)) }
}

fn sheet_of(layer: Layer) -> Sheet {
  path = Path2D()
  for shape in layer.shapes { add_shape(path, shape) }
  Sheet {
    path,
    line_width: layer.line_width,
    colors: List.filled_by(
      color_count,
      depth => paint.css(layer.color, hazy: paint.haziness(F64(depth))),
    ),
  }
}

fn add_shape(path: Path2D, shape: Shape) {
  match shape {
    :outline(text) => path.add_path(Path2D(text), a: 0.01, d: 0.01)
    :polygon(corners) => {
      path.move_to(corners[0].x, corners[0].y)
      for corner in corners[1..] { path.line_to(corner.x, corner.y) }
    }
    :rounded(corners) => {
      start = corners[0].toward(corners[corners.size - 1], 0.5)
      path.move_to(start.x, start.y)
      for i, corner in corners {
        end = corner.toward(corners[(i + 1) % corners.size], 0.5)
        path.quadratic_curve_to(corner.x, corner.y, end.x, end.y)
      }
    }
  }
}

// Draws it standing at a place. `lean` slants it, as the wind does grass, and a `facing` of -1
// mirrors it.
pub fn Cutout.stand(
  self,
  pen: Pen,
  lens: Camera,
  place: Vector,
  size: F64 = 1.0,
  lean: F64 = 0.0,
  facing: F64 = 1.0,
) {
  (foot, depth) = (lens.pixel(place), lens.depth_of(place))
  scale = size * lens.focal / depth
  pen.save()
  pen.transform(facing * scale, 0, lean * scale, -scale, foot.x, foot.y)
  pen.global_alpha = ((camera.far - lens.seeming(depth)) / 10.0).clamp(0.0, 1.0)
  @draw(pen, depth: lens.seeming(depth))
  pen.restore()
}

// Draws it in the pen's own units, as hazy as it would be at this depth.
pub fn Cutout.draw(self, pen: Pen, depth: F64 = 0.0) {
  for sheet in @sheets {
    color = sheet.colors[depth.to_int_clamped(low: 0, high: color_count - 1)]
    if sheet.line_width is some(width) {
      pen.stroke_style = color
      pen.line_width = width
      pen.stroke(sheet.path)
    } else {
      pen.fill_style = color
      pen.fill(sheet.path)
    }
  }
}
