// Draws the map. A cell is two columns wide, so that it looks square and a range looks round.
import extra/tui { Frame, Style }
import ./app { App }
import ./cell { Cell, all_cells, map_width }
import ./ground { Grubs }
import ./roster_view { badge, badge_style }
import ./shading { Shade, shade_at, shaded }
import ./troop { Troop }

pub const map_columns = 2 * map_width

data Tile { glyph: Text, style: Style = Style {} }

pub fn draw_map(edit frame: Frame, app: App) {
  posts = app.shaded_posts()
  for cell in all_cells {
    var tile = tile_at(app, cell, shade_at(app.day.troop.ground, posts, cell))
    if cell == app.cursor { tile = under_cursor(tile) }
    frame.put(2 * cell.x, cell.y, tile.glyph, tile.style)
  }
}

fn tile_at(app: App, cell: Cell, shade: Shade) -> Tile {
  if app.day.troop.standing_at(cell) is some(who) {
    meerkat = app.day.troop.meerkats[who]
    return Tile { glyph: badge(meerkat), style: badge_style(meerkat, who == app.selected) }
  }

  var tile = ground_tile(app.day.troop, cell)
  selected = app.day.troop.meerkats[app.selected]
  if app.day.is_rumored(cell) {
    tile = Tile { glyph: "??", style: Style { color: :numbered(203), bold: true } }
  } else if selected.state is :out and cell == selected.order.at {
    tile = Tile { glyph: "×{app.selected + 1}", style: Style { color: :numbered(231), bold: true } }
  }

  Tile { ..tile, style: shaded(tile.style, shade) }
}

fn under_cursor(tile: Tile) -> Tile {
  Tile {
    glyph: if tile.glyph.is_blank() { "[]" } else { tile.glyph },
    style: Style { color: :numbered(231), background: :numbered(163), bold: true },
  }
}

fn ground_tile(troop: Troop, cell: Cell) -> Tile {
  ground = troop.ground
  if ground.burrow_at(cell) is some(burrow) {
    return Tile {
      glyph: "Ω{troop.room_in(burrow)}",
      style: Style { color: :numbered(123), bold: true },
    }
  }

  match ground.terrain_at(cell) {
    :mound => Tile { glyph: "▟▙", style: Style { color: :numbered(215) } }
    :scrub => Tile { glyph: "♣♣", style: Style { color: :numbered(77) } }
    :sand => Tile {
      glyph: grub_dots(ground.grubs_at(cell)),
      style: Style { color: :numbered(230), bold: true },
    }
  }
}

table grub_dots(grubs: Grubs) -> Str {
  0    => "  "
  1    => ". "
  2    => ".."
  3    => ":."
  else => "::"
}
