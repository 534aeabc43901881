// Draws the map. A cell is two columns wide, so that it looks square and a range looks round.
import extra/tui { Frame, Style }
import ./app { App }
import ./cell { Cell, all_cells, map_width }
import ./ground { Ground, Grubs }
import ./shading { shade_at, shaded }

pub const map_columns = 2 * map_width

data Tile { glyph: Text, style: Style = Style {} }

pub fn draw_map(edit frame: Frame, app: App) {
  posts = app.shaded_posts()
  for cell in all_cells {
    tile = ground_tile(app.ground, cell)
    style =
      shaded(Style { ..tile.style, reverse: cell == app.cursor }, shade_at(app.ground, posts, cell))
    frame.put(2 * cell.x, cell.y, tile.glyph, style)
  }
}

fn ground_tile(ground: Ground, cell: Cell) -> Tile {
  if ground.burrow_at(cell) is some(burrow) {
    return Tile {
      glyph: "Ω{ground.burrows[burrow].capacity}",
      style: Style { color: :numbered(123), bold: true },
    }
  }

  match ground.terrain_at(cell) {
    :mound => Tile { glyph: "▟▙", style: Style { color: :numbered(215) } }
    :scrub => Tile { glyph: "♣♣", style: Style { color: :numbered(77) } }
    :sand => Tile {
      glyph: grub_dots(ground.grubs_at(cell)),
      style: Style { color: :numbered(230), bold: true },
    }
  }
}

table grub_dots(grubs: Grubs) -> Str {
  0    => "  "
  1    => ". "
  2    => ".."
  3    => ":."
  else => "::"
}
