// How the map marks the dangers that the player knows of. The news quotes the same marks.
import ./cell { Cell }
import ./day { Day }

// Returns none if the cell has neither a seen predator nor a fresh cry. A cell has two columns, so
// two who share it get one each, and any more get one mark between them.
pub fn danger_mark(day: Day, cell: Cell) -> Text? {
  seen = day.seen_predators().filter(predator => predator.at == cell)
  has_cry = day.is_rumored(cell)
  if seen.is_empty() and not has_cry { return none }

  var signs = ""
  if day.troop.standing_at(cell) is some(who) { signs.add_int(who + 1) }
  for predator in seen.sorted_by(each_one => Int(each_one.species)) {
    signs.add(predator.species.glyph()[..1])
  }

  if has_cry { signs.add("*") }
  match signs.size {
    1 => if has_cry { "??" } else { seen[0].species.glyph() }
    2 => signs
    else => "!!"
  }
}
