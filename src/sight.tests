import random
import ./cell { all_cells }
import ./landscape
import ./pictures { at, ground_from }

test "scrub hides what's in it and what's behind it" {
  ground = ground_from("^..#..")
  expect can_see(ground, at(0, 0), at(2, 0)) and can_see(ground, at(0, 0), at(5, 2))
  expect not can_see(ground, at(0, 0), at(3, 0)) and not can_see(ground, at(0, 0), at(5, 0))
}

test "another mound can be seen, but not what's behind it" {
  ground = ground_from("^..^..")
  expect can_see(ground, at(0, 0), at(3, 0)) and not can_see(ground, at(0, 0), at(4, 0))
}

test "a line that only grazes a corner is clear" {
  ground = ground_from("^#\n#.")
  expect can_see(ground, at(0, 0), at(3, 3)) and not can_see(ground, at(0, 0), at(3, 2))
}

test "sight carries eight cells, and a call six" {
  ground = ground_from("^")
  expect can_see(ground, at(0, 0), at(8, 0)) and not can_see(ground, at(0, 0), at(8, 1))
  expect can_hear(at(0, 0), at(0, 6)) and not can_hear(at(0, 0), at(1, 6))
}

// Walks the line in steps that are too small to jump over a cell, and looks at what's underfoot.
fn sees_by_walking(ground: Ground, from: Cell, to: Cell) -> Bool {
  dx = to.x - from.x
  dy = to.y - from.y
  if dx * dx + dy * dy > 64 or ground.terrain_at(to) is :scrub { return false }
  for step in 0..500 {
    part = (F64(step) + 0.37) / 500.0
    x = (F64(from.x) + part * F64(dx)).round().to_int() else panic("it's a small number")
    y = (F64(from.y) + part * F64(dy)).round().to_int() else panic("it's a small number")
    if at(x, y) != from and at(x, y) != to and ground.terrain_at(at(x, y)) is not :sand {
      return false
    }
  }

  true
}

test "sight agrees with walking along the line" (number: u32, post: Cell) {
  var rng = random.new(number)
  ground = landscape.generate(edit rng)
  for target in all_cells {
    expect can_see(ground, post, target) == sees_by_walking(ground, post, target)
  }
}
