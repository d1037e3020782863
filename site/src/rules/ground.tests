fn cell(x: Int, y: Int) -> Cell { Cell { x, y } }

test "a circle blocks just the cells that it reaches into" {
  var ground = Ground(_ => true)
  ground.block(Vector { x: 10.0, y: 20.0 }, 0.6)
  expect ground.open.count(is_open => not is_open) == 4
  expect not ground.is_open(cell(9, 19)) and not ground.is_open(cell(10, 20))
}

test "a step can't jump, cut a corner or leave the grid" {
  ground = Ground(other => other != cell(5, 5))
  expect ground.can_step(cell(3, 3), cell(4, 4))
  expect not ground.can_step(cell(4, 5), cell(5, 5))
  expect not ground.can_step(cell(4, 5), cell(6, 5))
  expect not ground.can_step(cell(4, 5), cell(5, 4))
  expect not ground.can_step(cell(5, 4), cell(4, 5))
  expect not ground.can_step(cell(0, 1), cell(-1, 1))
}

test "a beeline that clips a blocked cell can't be walked" {
  ground = Ground(other => other != cell(5, 5))
  from = Vector { x: 1.0, y: 9.05 }
  expect not ground.can_walk(beeline(from, Vector { x: 9.05, y: 1.0 }))
  expect ground.can_walk(beeline(from, Vector { x: 6.0, y: 1.0 }))
}
