// How the map marks the dangers that the player knows of. The news quotes the same marks.
import ./cell { Cell }
import ./day { Day }
import ./species { Species }
import ./troop { Member }

// All that the player knows to be on a cell.
pub data Occupants {
  meerkat: Member?,
  // Those that have been seen, with the jackals first.
  predators: List<Species>,
  has_cry: Bool,
}

pub fn Occupants.of(day: Day, cell: Cell) -> Occupants {
  seen = day.seen_predators().filter(predator => predator.at == cell)
  Occupants {
    meerkat: day.troop.standing_at(cell),
    predators: seen.map(predator => predator.species).sorted_by(species => Int(species)),
    has_cry: day.has_fresh_cry_at(cell),
  }
}

// Returns none if the cell has neither a seen predator nor a fresh cry. A cell has two columns, so
// two who share it get one each, and any more get one mark between them.
pub fn Occupants.danger_mark(self) -> Text? {
  match (@meerkat, @predators[..], @has_cry) {
    (_, [], false) => none
    (none, [], true) => "??"
    (none, [species], false) => "{letter(species)}k"
    (none, [species], true) => "{letter(species)}*"
    (none, [first, second], false) => "{letter(first)}{letter(second)}"
    (some(who), [], true) => "{who + 1}*"
    (some(who), [species], false) => "{who + 1}{letter(species)}"
    else => "!!"
  }
}

table letter(species: Species) -> Str {
  :jackal => "J"
  :hawk   => "H"
}
