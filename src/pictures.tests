// Builds ground for a test from a picture of the map's top left corner.
import ./cell { Cell }
import ./ground { Burrow, Capacity, Ground }

pub fn at(x: Int, y: Int) -> Cell { Cell { x, y } }

// `^` is a mound, `#` is scrub, `,` is one grub, `:` is four, and a digit is a burrow of that size.
pub fn ground_from(picture: Str) -> Ground {
  var ground = Ground {}
  for y, line in picture.lines() {
    for x, mark in line.bytes {
      cell = at(x, y)
      match mark {
        '^' => ground.terrain[cell.index()] = :mound
        '#' => ground.terrain[cell.index()] = :scrub
        ',' => ground.grubs[cell.index()] = 1
        ':' => ground.grubs[cell.index()] = 4
        '1'..='6' => ground.burrows.push(Burrow { at: cell, capacity: Capacity(mark - '0') })
        '.' => {}
        else => panic("the picture has an unknown mark")
      }
    }
  }

  ground
}
