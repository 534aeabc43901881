// Why a runner who falls short of its burrow still gets nearer to it.
part of troop

// The other five take up ten cells at most, which leaves one of the ways forward.
proof fn some_step_is_free(troop: Troop, who: Member, from: Cell, goal: Cell) {
  claim if count_ways_forward(troop.ground, from, goal) > 10 {
    any cell in all_cells {
      is_way_forward(troop.ground, from, goal, cell) and not is_taken(troop, who, troop_size, cell)
    }
  }

  each_takes_two(troop, who, troop_size)
}

// One of the first `count` meerkats, other than `who`, stands on the cell or has been sent to it.
spec fn is_taken(troop: Troop, who: Member, count: Int, cell: Cell) -> Bool {
  any other in 0..troop_size {
    other < count
      and other != who
      and (troop.meerkats[other].at == cell or troop.meerkats[other].order.at == cell)
  }
}

proof fn each_takes_two(troop: Troop, who: Member, count: Int) {
  require 0 <= count <= troop_size

  claim all_cells.count(cell => is_taken(troop, who, count, cell)) <= 2 * (count - Int(who < count))

  if count == 0 { return }
  last = troop.meerkats[count - 1]
  each_takes_two(troop, who, count - 1)
  is_listed_once(last.at)
  is_listed_once(last.order.at)
  if who == count - 1 {
    count_same(
      all_cells,
      cell => is_taken(troop, who, count, cell),
      cell => is_taken(troop, who, count - 1, cell),
    )
  } else {
    count_covered(
      all_cells,
      cell => is_taken(troop, who, count, cell),
      cell => is_taken(troop, who, count - 1, cell),
      last.at,
      last.order.at,
    )
  }
}

proof fn count_covered(
  cells: [Cell],
  more: fn(Cell) -> Bool,
  fewer: fn(Cell) -> Bool,
  a: Cell,
  b: Cell,
) {
  require every cell in cells { not more(cell) or fewer(cell) or cell == a or cell == b }

  claim cells.count(more)
    <= cells.count(fewer) + cells.count(cell => cell == a) + cells.count(cell => cell == b)
}

proof fn is_listed_once(wanted: Cell) { claim all_cells.count(cell => cell == wanted) == 1 }
