// Builds ground and meerkats for a test from a picture of the map's top left corner.
import ./cell { Cell }
import ./ground { Burrow, Capacity, Ground }
import ./troop { Troop, troop_size }

pub fn at(x: Int, y: Int) -> Cell { Cell { x, y } }

// `^` is a mound, `#` is scrub, `,` is one grub, `:` is four, and a digit is a burrow of that size.
pub fn ground_from(picture: Str) -> Ground {
  var ground = Ground {}
  for y, line in picture.lines() {
    for x, mark in line.bytes {
      cell = at(x, y)
      match mark {
        '^' => ground.terrain[cell.index()] = :mound
        '#' => ground.terrain[cell.index()] = :scrub
        ',' => ground.grubs[cell.index()] = 1
        ':' => ground.grubs[cell.index()] = 4
        '1'..='6' => ground.burrows.push(Burrow { at: cell, capacity: Capacity(mark - '0') })
        '.' | 'A'..='F' => {}
        else => panic("the picture has an unknown mark")
      }
    }
  }

  ground
}

// `A` to `F` are the meerkats. Any that the picture leaves out are far off, in the opposite corner.
// So is a spare burrow, if the picture's own can't take all six.
pub fn troop_from(picture: Str) -> Troop {
  var places = [at(20, 15), at(21, 15), at(22, 15), at(23, 15), at(24, 15), at(25, 15)]
  for y, line in picture.lines() {
    for x, mark in line.bytes {
      if mark is 'A'..='F' { places[mark - 'A'] = at(x, y) }
    }
  }

  var ground = ground_from(picture)
  if ground.burrows.sum(burrow => burrow.capacity) < troop_size {
    ground.burrows.push(Burrow { at: at(25, 13), capacity: 6 })
  }

  Troop.new(ground, places)
}
