import random
import ./troop { count_ways_forward, pace }

fn ground_for(number: u32) -> Ground {
  var rng = random.new(number)
  generate(edit rng)
}

test "a season's number always gives the same ground" {
  expect ground_for(1) == ground_for(1) and ground_for(1) != ground_for(2)
}

test "every map has mounds, scrub, food and shelter for six" (number: u32) {
  ground = ground_for(number)
  expect ground.terrain.count(terrain => terrain is :mound) == mound_count
  expect ground.terrain.count(terrain => terrain is :scrub) >= thicket_count
  expect ground.grubs.sum() >= 70
  expect ground.burrows.sum(burrow => burrow.capacity) >= 6
}

// The proof that a runner gets nearer to its burrow supposes this, as `leaves_room_to_run`.
test "every map leaves a runner more than ten ways forward" (number: u32) {
  ground = ground_for(number)
  for from in all_cells {
    for burrow in ground.burrows {
      expect from.is_within(pace, burrow.at) or count_ways_forward(ground, from, burrow.at) > 10
    }
  }
}

test "only bare sand touches a mound or a burrow" (number: u32) {
  ground = ground_for(number)
  for cell in all_cells {
    if ground.terrain_at(cell) is not :mound and ground.burrow_at(cell) is none { continue }
    expect ground.grubs_at(cell) == 0
    for next in cell.neighbors() {
      expect ground.terrain_at(next) is :sand and ground.grubs_at(next) == 0
      expect ground.burrow_at(next) is none
    }
  }
}
