// When and where the day's predators come in.
import random { Rng }
import ./cell { Cell, all_cells, map_height, map_width }
import ./species { Species }

// The predator appears when `turn` turns have been played, and first moves in the turn after.
pub data Raid { turn: Int, species: Species, at: Cell }

// The raids come closer together as the day wears on.
const earliest_turns = [3, 9, 15, 19]

pub fn plan(edit rng: Rng) -> List<Raid> {
  var hunters: List<Species> = [:jackal, :jackal, :hawk, :hawk]
  rng.shuffle(edit hunters)
  edge = all_cells.filter(
    cell => cell.x == 0 or cell.x == map_width - 1 or cell.y == 0 or cell.y == map_height - 1
  )
  var raids = List<Raid>()
  for index, earliest in earliest_turns {
    turn = earliest + rng.below(2)
    raids.push(Raid { turn, species: hunters[index], at: edge[rng.below(edge.size)] })
  }

  raids
}
