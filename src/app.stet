// The state of the interface, and what the player can do to it.
import random
import ./cell { Cell, all_cells }
import ./ground { Ground }
import ./landscape

pub data App { seed: u32, ground: Ground, cursor: Cell, is_surveying: Bool = false }

pub fn App.new(seed: u32) -> App {
  var rng = random.new(seed)
  ground = landscape.generate(edit rng)
  App { seed, ground, cursor: ground.burrows[0].at }
}

// The cursor stops at the edge of the map.
pub fn App.move_cursor(edit self, dx: Int, dy: Int) {
  if @cursor.shifted(dx, dy) is some(next) { @cursor = next }
}

// The mounds that the map is shaded from. A survey shows what a sentry would cover from the mound
// nearest the cursor, before anyone is sent there.
pub fn App.shaded_posts(self) -> List<Cell> {
  if not @is_surveying { return [] }
  mounds = all_cells.filter(cell => @ground.terrain_at(cell) is :mound)
  [mounds.min_by(cell => cell.distance_squared(@cursor)) else panic("every map has mounds")]
}
