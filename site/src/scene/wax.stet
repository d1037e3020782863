// The comb that she has left on the ground for the bird.
import browser
import ../rules/camera { Camera }
import ../rules/vector { Vector }
import ./area { Area }
import ./hive
import ./paint { Pen, fill_oval }
import ./picture { at }

// It's drawn to the bird's scale, which is larger than life, and just under the bird's feet.
pub fn area_of(lens: Camera, place: Vector) -> Area {
  size = lens.bird_size(lens.depth_of(place))
  Area { middle: lens.pixel(place) + at(0.0, 0.08 * size), half: at(0.62, 0.22) * size }
}

// It lies on a leaf, which sets it off from the golden ground.
pub fn draw(pen: Pen, lens: Camera, place: Vector) {
  leaf = area_of(lens, place)
  fill_oval(pen, leaf.middle, leaf.half.x, leaf.half.y, "#2f5a2a")
  hive.draw_comb(pen, leaf.middle, at(0.7 * leaf.half.x, 0.8 * leaf.half.y), 0.0)
}
