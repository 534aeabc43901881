// The state of the interface, and what the player can do to it.
import random
import ./cell { Cell, all_cells }
import ./landscape
import ./meerkat { Job }
import ./troop { Member, Troop, troop_size }

pub data App {
  seed: u32,
  troop: Troop,
  cursor: Cell,
  selected: Member = 0,
  is_surveying: Bool = false,
  // Why the last order couldn't be carried out.
  notice: Text = "",
}

pub fn App.new(seed: u32) -> App {
  var rng = random.new(seed)
  ground = landscape.generate(edit rng)
  App { seed, troop: Troop.at_dawn(ground), cursor: ground.burrows[0].at }
}

// The cursor stops at the edge of the map.
pub fn App.move_cursor(edit self, dx: Int, dy: Int) {
  if @cursor.shifted(dx, dy) is some(next) { @cursor = next }
}

// The cursor stays where it is, so that several meerkats can be sent to one place.
pub fn App.select(edit self, who: Member) { @selected = who }

pub fn App.select_next(edit self, step: Int) { @select((@selected + step).floor_mod(troop_size)) }

pub fn App.give_order(edit self, job: Job) {
  @is_surveying = false
  @troop.give_order(@selected, job, @cursor) catch refusal {
    @notice = "{@troop.meerkats[@selected].name.title} {refusal.reason}."
  }
}

pub fn App.end_turn(edit self) {
  @is_surveying = false
  @troop.begin_turn()
}

// The mounds that the map is shaded from. A survey shows what a sentry would cover from the mound
// nearest the cursor, before anyone is sent there.
pub fn App.shaded_posts(self) -> List<Cell> {
  if not @is_surveying { return @troop.posts() }
  mounds = all_cells.filter(cell => @troop.ground.terrain_at(cell) is :mound)
  [mounds.min_by(cell => cell.distance_squared(@cursor)) else panic("every map has mounds")]
}
