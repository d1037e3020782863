// What the bird knows: the way on foot to one goal, from everywhere that has a way.
import ./ground { Cell, Ground, cell_count }

// The first step of the way from a cell, and the length of the whole way in decimeters.
data Signpost { next: Cell, length: u32 }

pub type Routes { pub readonly ground: Ground, pub readonly goal: Cell, signposts: List<Signpost?> }
  claim @signposts.size == cell_count and @ground.is_open(@goal)
  claim every i, entry in @signposts {
    if entry is some(post) {
      is_truthful(@ground, @goal, @signposts, ground.cell_number(i), post)
    }
  }

// A signpost stands at the goal, or points one legal step to a signpost that's nearer to it.
spec fn is_truthful(
  land: Ground,
  goal: Cell,
  signposts: [Signpost?],
  cell: Cell,
  post: Signpost,
) -> Bool {
  if post.length == 0 { return cell == goal }
  land.can_step(cell, post.next)
    and signposts.get(post.next.index()) is some(some(next))
    and next.length < post.length
}

// This is Dijkstra's search, outward from the goal.
pub fn Routes.new(take land: Ground, goal: Cell) -> Routes {
  require land.is_open(goal)
  claim identical(result.ground, land) and result.goal == goal

  var signposts = List<Signpost?>.filled(cell_count, none)
  signposts[goal.index()] = Signpost { next: goal, length: 0 }
  var routes = Routes { ground: land, goal, signposts }
  var frontier = Heap<(Int, Cell)>()
  frontier.push((0, goal), is_nearer)
  while frontier.pop(is_nearer) is some((length, cell)) {
    if routes.length_from(cell) != length { continue }
    for y in cell.y - 1..=cell.y + 1 {
      for x in cell.x - 1..=cell.x + 1 {
        if routes.shorten(Cell { x, y }, cell) is some(shorter) {
          frontier.push((shorter, Cell { x, y }), is_nearer)
        }
      }
    }
  }

  routes
}

fn is_nearer(a: (Int, Cell), b: (Int, Cell)) -> Bool { a.0 < b.0 }

// Points a cell's signpost at `next` if that's a legal and shorter way, and returns its new length.
fn Routes.shorten(edit self, cell: Cell, next: Cell) -> Int? {
  claim identical(@ground, old @ground) and @goal == old @goal

  if not @ground.is_open(cell) { return none }
  rest = try @length_from(next)
  length = rest + (if cell.x == next.x or cell.y == next.y { 10 } else { 14 })
  if @length_from(cell) is some(known) and known <= length { return none }
  if not @ground.can_step(cell, next) { return none }
  @signposts[cell.index()] = Signpost { next, length: u32(length) }
  length
}

fn Routes.signpost(self, cell: Cell) -> Signpost? {
  if cell.is_on_grid() { @signposts[cell.index()] } else { none }
}

// How far it is to walk to the goal, in decimeters. It's none if there's no way.
pub fn Routes.length_from(self, cell: Cell) -> Int? { Int((try @signpost(cell)).length) }

// The cells of the way from `start` to the goal. Its claims say that the signposts never mislead.
pub spec fn Routes.route_from(self, start: Cell) -> [Cell] {
  decreases @length_from(start) else 0
  claim result.size > 0 and result[0] == start
  claim if @length_from(start) is not none { result[result.size - 1] == @goal }
  claim every i in 1..result.size { @ground.can_step(result[i - 1], result[i]) }

  post = @signpost(start) else return [start]
  if post.length == 0 { [start] } else { [start] + @route_from(post.next) }
}

// The cells that come next on that way, up to `count` of them.
pub fn Routes.steps_from(self, start: Cell, count: Int) -> List<Cell> {
  var steps = List<Cell>()
  while steps.size < count
      and @signpost(steps.last() else start) is some(post)
      and post.length > 0 {
    steps.push(post.next)
  }

  steps
}
