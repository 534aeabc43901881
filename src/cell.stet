// Places on the map. Ranges and walks are measured in a straight line.

pub const map_width = 26
pub const map_height = 16
pub const cell_count = map_width * map_height

pub type Column = Int where 0 <= it < map_width
pub type Row = Int where 0 <= it < map_height
pub data Cell { x: Column, y: Row }

// In reading order, which is what settles a tie between cells.
pub const all_cells: List<Cell> =
  List.filled_by(cell_count, index => Cell { x: index % map_width, y: index / map_width })

pub fn Cell.index(self) -> Size { @y * map_width + @x }

pub fn Cell.distance_squared(self, other: Cell) -> Int {
  dx = other.x - @x
  dy = other.y - @y
  dx * dx + dy * dy
}

pub fn Cell.is_within(self, radius: u8, other: Cell) -> Bool {
  @distance_squared(other) <= Int(radius) * Int(radius)
}

// A cell touches itself and the eight around it.
pub fn Cell.touches(self, other: Cell) -> Bool { @distance_squared(other) <= 2 }

// Returns none past the edge of the map.
pub fn Cell.shifted(self, dx: Int, dy: Int) -> Cell? {
  Cell { x: try Column.of(@x + dx), y: try Row.of(@y + dy) }
}

pub fn Cell.neighbors(self) -> List<Cell> {
  claim every next in result { @touches(next) }
  claim every next: Cell {
    if @touches(next) and next != self { result.has(next) }
  }

  var found = List<Cell>()
  for dy in -1..2 {
    for dx in -1..2 {
      invariant every next: Cell {
        if @touches(next) and next != self and (next.y - @y, next.x - @x) < (dy, dx) {
          found.has(next)
        }
      }

      if @shifted(dx, dy) is some(next) and next != self { found.push(next) }
    }
  }

  found
}

expect Cell { x: 1, y: 1 }.is_within(5, Cell { x: 4, y: 5 })
expect not Cell { x: 1, y: 1 }.is_within(5, Cell { x: 5, y: 5 })
expect Cell { x: 0, y: 0 }.neighbors().size == 3 and Cell { x: 5, y: 5 }.neighbors().size == 8

test "every cell is listed at its own index" (cell: Cell) { expect all_cells[cell.index()] == cell }
