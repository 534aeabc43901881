// The state of the interface, and what the player can do to it.
import random
import ./cell { Cell }
import ./ground { Ground }
import ./landscape

pub data App { seed: u32, ground: Ground, cursor: Cell }

pub fn App.new(seed: u32) -> App {
  var rng = random.new(seed)
  ground = landscape.generate(edit rng)
  App { seed, ground, cursor: ground.burrows[0].at }
}

// The cursor stops at the edge of the map.
pub fn App.move_cursor(edit self, dx: Int, dy: Int) {
  if @cursor.shifted(dx, dy) is some(next) { @cursor = next }
}
