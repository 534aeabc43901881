// Makes up the ground for a season.
import random { Rng }
import ./cell { Cell, all_cells, map_height, map_width }
import ./ground { Burrow, Capacity, Ground, Grubs }

// No one burrow takes the whole troop, so a crowd has to scatter.
const capacities: List<Capacity> = [3, 2, 2, 2, 1, 1]
const mound_count = 7
const thicket_count = 11
const bed_count = 12
const home_range = 6

pub fn generate(edit rng: Rng) -> Ground {
  claim result.shelter() == capacities.sum()

  var ground = Ground {}
  home = Cell { x: map_width / 2 + rng.between(-3, 2), y: map_height / 2 + rng.between(-2, 1) }
  ground.burrows.push(Burrow { at: home, capacity: capacities[0] })
  for capacity in capacities[1..] {
    at = spread_out(ground, ground.burrows.map(burrow => burrow.at), edit rng)
    ground.burrows.push(Burrow { at, capacity })
  }

  raise_mounds(edit ground, home, edit rng)
  grow_scrub(edit ground, edit rng)
  bury_grubs(edit ground, home, edit rng)
  ground
}

// The first mound is close to home, so that a sentry can be up from the start.
fn raise_mounds(edit ground: Ground, home: Cell, edit rng: Rng) {
  near_home = all_cells.filter(cell => is_free(ground, cell) and cell.is_within(3, home))
  var mounds: List<Cell> = [pick(near_home, edit rng)]
  ground.terrain[mounds[0].index()] = :mound
  while mounds.size < mound_count {
    at = spread_out(ground, mounds, edit rng)
    ground.terrain[at.index()] = :mound
    mounds.push(at)
  }
}

fn grow_scrub(edit ground: Ground, edit rng: Rng) {
  var roots = List<Cell>()
  for _ in 0..thicket_count {
    root = spread_out(ground, roots, edit rng)
    roots.push(root)
    size = rng.between(2, 5)
    for cell in clump(ground, root, size, edit rng) { ground.terrain[cell.index()] = :scrub }
  }
}

// The ground near home has been picked over, so the best digging is out where the danger is.
fn bury_grubs(edit ground: Ground, home: Cell, edit rng: Rng) {
  var centers = List<Cell>()
  for _ in 0..bed_count {
    center = spread_out(ground, centers, edit rng)
    centers.push(center)
    size = rng.between(4, 7)
    for cell in clump(ground, center, size, edit rng) {
      grubs = if cell.is_within(home_range, home) { rng.between(1, 3) } else { rng.between(3, 4) }
      ground.grubs[cell.index()] = Grubs(grubs)
    }
  }
}

// Bare sand that leaves a gap around every mound and burrow.
fn is_free(ground: Ground, cell: Cell) -> Bool {
  ground.terrain_at(cell) is :sand
    and ground.grubs_at(cell) == 0
    and not ground.burrows.any(burrow => burrow.at.touches(cell))
    and not cell.neighbors().any(next => ground.terrain_at(next) is :mound)
}

// Tries a few free cells away from the edge, and returns the one that's farthest from `others`.
fn spread_out(ground: Ground, others: [Cell], edit rng: Rng) -> Cell {
  inland = all_cells.filter(cell => {
    2 <= cell.x < map_width - 2 and 2 <= cell.y < map_height - 2 and is_free(ground, cell)
  })

  if others.is_empty() { return pick(inland, edit rng) }

  gap = rng.sample(inland, 8).map(cell => (cell, gap_squared(cell, others)))
  (farthest, _) = gap.max_by(((_, size)) => size) else panic("the map has no room left")
  farthest
}

fn gap_squared(cell: Cell, others: [Cell]) -> Int {
  others.map(other => other.distance_squared(cell)).min() else panic("there's nothing to avoid")
}

// Returns up to `size` free cells, joined side to side.
fn clump(ground: Ground, first: Cell, size: Int, edit rng: Rng) -> List<Cell> {
  var cells: List<Cell> = [first]
  while cells.size < size {
    rim = cells.flat_map(cell => cell.neighbors().filter(next => next.is_within(1, cell)))
    next = rng.choice(rim.filter(cell => is_free(ground, cell) and not cells.has(cell))) else break
    cells.push(next)
  }

  cells
}

fn pick(cells: [Cell], edit rng: Rng) -> Cell {
  rng.choice(cells) else panic("the map has no room left")
}
