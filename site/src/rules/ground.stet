// Where a person can walk. The ground is a grid of cells a meter wide, each open or blocked.
import ./vector { Vector }

part proofs/ground

pub const width = 300
pub const cell_count = width * width

pub data Cell { x: Int, y: Int }

// Every place that's off the grid belongs to a cell just outside it.
pub fn cell_at(place: Vector) -> Cell {
  Cell {
    x: place.x.floor().to_int_clamped(low: -1, high: width),
    y: place.y.floor().to_int_clamped(low: -1, high: width),
  }
}

pub fn Cell.middle(self) -> Vector { Vector { x: F64(@x) + 0.5, y: F64(@y) + 0.5 } }
pub fn Cell.is_on_grid(self) -> Bool { 0 <= @x < width and 0 <= @y < width }
pub fn Cell.index(self) -> Int { @y * width + @x }
pub fn cell_number(index: Int) -> Cell { Cell { x: index % width, y: index / width } }

// Proofs about distances need some such limit, so that rounding stays small.
pub spec fn is_near_grid(place: Vector) -> Bool {
  place.x.abs() <= 1000.0 and place.y.abs() <= 1000.0
}

pub type Ground { open: List<Bool> }
  claim @open.size == cell_count

pub fn Ground.new(is_open: fn(Cell) -> Bool) -> Ground {
  claim every cell: Cell {
    result.is_open(cell) == (cell.is_on_grid() and is_open(cell))
  }

  Ground { open: List.filled_by(cell_count, i => is_open(cell_number(i))) }
}

pub fn Ground.is_open(self, cell: Cell) -> Bool { cell.is_on_grid() and @open[cell.index()] }

// Blocks every cell that a circle reaches into.
pub fn Ground.block(edit self, center: Vector, radius: F64) {
  claim every cell: Cell {
    @is_open(cell) == ((old self).is_open(cell) and not reaches_into(center, radius, cell))
  }

  corner = Vector { x: radius, y: radius }
  (first, last) = (cell_at(center - corner), cell_at(center + corner))
  for y in first.y..last.y + 1 {
    invariant is_blocked_up_to(Cell { x: first.x, y }, old self, self, center, radius)

    for x in first.x..last.x + 1 {
      invariant is_blocked_up_to(Cell { x, y }, old self, self, center, radius)

      cell = Cell { x, y }
      nearest = Vector {
        x: center.x.clamp(F64(x), F64(x + 1)),
        y: center.y.clamp(F64(y), F64(y + 1)),
      }

      if center.distance_to(nearest) <= radius { @close(cell) }
    }
  }
}

fn Ground.close(edit self, closed: Cell) {
  claim every cell: Cell {
    @is_open(cell) == ((old self).is_open(cell) and cell != closed)
  }

  if closed.is_on_grid() { @open[closed.index()] = false }
}

// Whether a cell is in a circle's bounding box, and has its nearest point in the circle.
pub spec fn reaches_into(center: Vector, radius: F64, cell: Cell) -> Bool {
  opaque

  corner = Vector { x: radius, y: radius }
  (first, last) = (cell_at(center - corner), cell_at(center + corner))
  if not (first.x <= cell.x <= last.x and first.y <= cell.y <= last.y) { return false }
  nearest = Vector {
    x: center.x.clamp(F64(cell.x), F64(cell.x + 1)),
    y: center.y.clamp(F64(cell.y), F64(cell.y + 1)),
  }

  center.distance_to(nearest) <= radius
}

// The one rule of walking, which both the walker and the bird's routes obey. A step stays in its
// cell or goes to one of the eight around it, and can't cut the corner of a blocked cell.
pub fn Ground.can_step(self, from: Cell, to: Cell) -> Bool {
  @is_open(from)
    and @is_open(to)
    and -1 <= to.x - from.x <= 1
    and -1 <= to.y - from.y <= 1
    and @is_open(Cell { x: from.x, y: to.y })
    and @is_open(Cell { x: to.x, y: from.y })
}

pub fn Ground.can_walk(self, route: [Cell]) -> Bool {
  claim result == every i in 1..route.size { @can_step(route[i - 1], route[i]) }

  for i in 1..route.size {
    if not @can_step(route[i - 1], route[i]) { return false }
  }

  true
}

// The cells on the straight line between two places, taken every half meter or less.
pub fn beeline(from: Vector, to: Vector) -> List<Cell> {
  claim result.size >= 2 and result[0] == cell_at(from) and result[result.size - 1] == cell_at(to)

  parts = (from.distance_to(to) * 2.0).ceil().to_int_clamped(low: 1, high: 4 * width)
  var cells: List<Cell> = [cell_at(from)]
  for i in 1..parts { cells.push(cell_at(from.toward(to, F64(i) / F64(parts)))) }
  cells.push(cell_at(to))
  cells
}
