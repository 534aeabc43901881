// When and where the day's predators come in.
import random { Rng }
import ./cell { Cell, all_cells, map_height, map_width }
import ./species { Species }

// The predator appears when `turn` turns have been played, and first moves in the turn after.
pub data Raid { turn: Int, species: Species, at: Cell }

// On a season's first day, the raids come closer together as the day wears on.
const earliest_turns = [3, 9, 15, 19]

// On later days they come at any time in this span, though never hard on each other's heels.
const first_turn = 2
const last_turn = 20
const least_gap = 3

const edge: List<Cell> = all_cells.filter(
  cell => cell.x == 0 or cell.x == map_width - 1 or cell.y == 0 or cell.y == map_height - 1
)

pub fn plan_first_day(edit rng: Rng) -> List<Raid> {
  hunters = shuffled_hunters(edit rng)
  var raids = List<Raid>()
  for index, earliest in earliest_turns {
    turn = earliest + rng.below(2)
    raids.push(Raid { turn, species: hunters[index], at: edge[rng.below(edge.size)] })
  }

  raids
}

pub fn plan_later_day(season_number: u32, day: Int) -> List<Raid> {
  var rng = random.stream(season_number, day)
  hunters = shuffled_hunters(edit rng)

  // Different slots are at least one turn apart, and the padding makes up the rest of each gap. So
  // every timetable that keeps the gaps is as likely as any other.
  padding = least_gap - 1
  slots = List.filled_by(last_turn - first_turn + 1 - padding * (hunters.size - 1), slot => slot)
  var raids = List<Raid>()
  for index, slot in rng.sample(slots, hunters.size).sorted() {
    turn = first_turn + slot + padding * index
    raids.push(Raid { turn, species: hunters[index], at: edge[rng.below(edge.size)] })
  }

  raids
}

fn shuffled_hunters(edit rng: Rng) -> List<Species> {
  var hunters: List<Species> = [:jackal, :jackal, :hawk, :hawk]
  rng.shuffle(edit hunters)
  hunters
}
