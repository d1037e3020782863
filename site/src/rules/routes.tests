const yard_width = 7

type Coordinate = Int where 0 <= it < yard_width

fn yard(walls: [Cell]) -> Ground {
  Ground(cell => cell.x < yard_width and cell.y < yard_width and not walls.has(cell))
}

test "the route goes round the end of a wall, and there's none from inside it" {
  routes = Routes(yard([Cell { x: 1, y: 0 }, Cell { x: 1, y: 1 }]), Cell { x: 0, y: 0 })
  route = routes.steps_from(Cell { x: 2, y: 0 }, 99).map(cell => (cell.x, cell.y))
  expect route == [(2, 1), (2, 2), (1, 2), (0, 2), (0, 1), (0, 0)]
  expect routes.length_from(Cell { x: 2, y: 0 }) == 60
  expect routes.steps_from(Cell { x: 1, y: 1 }, 99).is_empty()
}

// The slow way to find the lengths: try every step again until nothing gets shorter.
fn plain_lengths(land: Ground, cells: [Cell], goal: Cell) -> Map<Cell, Int> {
  var lengths = Map<Cell, Int>(), has_changed = true
  lengths[goal] = 0
  while has_changed {
    has_changed = false
    for from in cells {
      for to in cells.filter(other => land.can_step(from, other)) {
        rest = lengths.get(to) else continue
        length = rest + (from.middle().distance_to(to.middle()) * 10.0).to_int_clamped()
        if lengths.get(from) is some(known) and known <= length { continue }
        lengths[from] = length
        has_changed = true
      }
    }
  }

  lengths
}

test "every cell that has a way to the goal gets the shortest" (
  walls: List<(Coordinate, Coordinate)>,
) {
  goal = Cell { x: 2, y: 3 }
  land = yard(walls.map(((x, y)) => Cell { x, y }).filter(cell => cell != goal))
  cells =
    List.filled_by(yard_width * yard_width, i => Cell { x: i % yard_width, y: i / yard_width })
  expected = plain_lengths(land, cells, goal)
  routes = Routes(land, goal)
  for cell in cells { expect routes.length_from(cell) == expected.get(cell) }
}
