// What lies on each cell of the map.
import ./cell { Cell, cell_count }

pub type Terrain = sand | scrub | mound

pub const max_grubs = 4
pub type Grubs = Int where 0 <= it <= max_grubs

// How many grubs a cell grows back in a night.
pub const regrowth = 2

pub type Capacity = Int where 1 <= it <= 6
pub data Burrow { at: Cell, capacity: Capacity }

pub data Ground {
  terrain: [Terrain; cell_count] = [:sand; cell_count],
  grubs: [Grubs; cell_count] = [0; cell_count],
  // The first is home: the troop starts the season around it, and the cursor starts each day on it.
  burrows: List<Burrow> = [],
}

pub fn Ground.terrain_at(self, cell: Cell) -> Terrain { @terrain[cell.index()] }

pub fn Ground.grubs_at(self, cell: Cell) -> Grubs { @grubs[cell.index()] }

// Returns the position in `burrows` of the one that opens here.
pub fn Ground.burrow_at(self, cell: Cell) -> Size? {
  @burrows.find_where(burrow => burrow.at == cell)
}

// How many meerkats the burrows hold between them.
pub spec fn Ground.shelter(self) -> Int { @burrows.sum(burrow => burrow.capacity) }

// Whether any meerkat may stop here. Mounds are kept for sentries, and burrows for shelter.
pub fn Ground.is_open(self, cell: Cell) -> Bool {
  @terrain_at(cell) is not :mound and @burrow_at(cell) is none
}

// Sand, with neither grubs nor a burrow.
pub fn Ground.is_bare(self, cell: Cell) -> Bool {
  @terrain_at(cell) is :sand and @grubs_at(cell) == 0 and @burrow_at(cell) is none
}

// The ground after a night. No cell grows more grubs than it has in `first`.
pub fn Ground.regrown(self, first: Ground) -> Ground {
  var grubs = @grubs
  for index in 0..cell_count {
    grubs[index] = min(@grubs[index] + regrowth, first.grubs[index])
  }

  Ground { ..self, grubs }
}

pub spec fn Ground.has_no_more_grubs_than(self, other: Ground) -> Bool {
  every index in 0..cell_count { @grubs[index] <= other.grubs[index] }
}
