// What can be seen and heard from a mound. The alarm and the shading both ask this module.
import ./cell { Cell }
import ./ground { Ground }

pub const sight_range = 8
pub const call_range = 6

// Scrub hides what's in it, and both scrub and mounds hide what's behind them.
pub fn can_see(ground: Ground, post: Cell, target: Cell) -> Bool {
  claim result == has_clear_view(ground, post, target)

  post.is_within(sight_range, target)
    and ground.terrain_at(target) is not :scrub
    and is_line_clear(ground, post, target)
}

// A call carries over scrub and mounds.
pub fn can_hear(post: Cell, listener: Cell) -> Bool { post.is_within(call_range, listener) }

pub fn is_watched(ground: Ground, posts: [Cell], target: Cell) -> Bool {
  posts.any(post => can_see(ground, post, target))
}

pub fn is_in_earshot(posts: [Cell], listener: Cell) -> Bool {
  posts.any(post => can_hear(post, listener))
}

// One and the same sentry sees `target` and can call to `listener`. No sentry passes a call on.
pub fn is_guarded(ground: Ground, posts: [Cell], target: Cell, listener: Cell) -> Bool {
  posts.any(post => can_hear(post, listener) and can_see(ground, post, target))
}

fn is_line_clear(ground: Ground, from: Cell, to: Cell) -> Bool {
  // The line crosses nothing but sand.
  claim result == every cell: Cell {
    if lies_between(from, to, cell) { ground.terrain_at(cell) is :sand }
  }

  for y in min(from.y, to.y)..max(from.y, to.y) + 1 {
    for x in min(from.x, to.x)..max(from.x, to.x) + 1 {
      cell = Cell { x, y }
      if cell != from
          and cell != to
          and ground.terrain_at(cell) is not :sand
          and is_on_line(from, to, cell) {
        return false
      }
    }
  }

  true
}

// The cross product measures how far the cell's center is from the line, and its corners reach half
// of |dx| + |dy| in the same units. A line that only grazes a corner gets by.
fn is_on_line(from: Cell, to: Cell, cell: Cell) -> Bool {
  dx = to.x - from.x
  dy = to.y - from.y
  cross = dx * (cell.y - from.y) - dy * (cell.x - from.x)
  2 * cross.abs() < dx.abs() + dy.abs()
}

spec fn has_clear_view(ground: Ground, post: Cell, target: Cell) -> Bool {
  (target.x - post.x) * (target.x - post.x) + (target.y - post.y) * (target.y - post.y)
      <= sight_range * sight_range
    and ground.terrain_at(target) is not :scrub
    and every cell: Cell {
      if lies_between(post, target, cell) { ground.terrain_at(cell) is :sand }
    }
}

// A cell is in the way if it's between the two ends, and has a corner on each side of the line that
// joins their centers.
spec fn lies_between(from: Cell, to: Cell, cell: Cell) -> Bool {
  a = side_of_line(from, to, 2 * cell.x - 1, 2 * cell.y - 1)
  b = side_of_line(from, to, 2 * cell.x + 1, 2 * cell.y - 1)
  c = side_of_line(from, to, 2 * cell.x - 1, 2 * cell.y + 1)
  d = side_of_line(from, to, 2 * cell.x + 1, 2 * cell.y + 1)
  cell != from
    and cell != to
    and (from.x <= cell.x <= to.x or to.x <= cell.x <= from.x)
    and (from.y <= cell.y <= to.y or to.y <= cell.y <= from.y)
    and (a < 0 or b < 0 or c < 0 or d < 0)
    and (a > 0 or b > 0 or c > 0 or d > 0)
}

// The point is given in half cells, and the sign of the result says which side it's on.
spec fn side_of_line(from: Cell, to: Cell, x: Int, y: Int) -> Int {
  (to.x - from.x) * (y - 2 * from.y) - (to.y - from.y) * (x - 2 * from.x)
}
