// Draws the map. A cell is two columns wide, so that it looks square and a range looks round.
import extra/tui { Frame, Style }
import ./app { App }
import ./cell { Cell, all_cells, map_width }
import ./colors
import ./day { Day }
import ./ground { Grubs }
import ./marks { danger_mark }
import ./paint { Paint, shaded }
import ./roster_view { badge, badge_style }
import ./shading { shade_at }
import ./troop { Member, Troop }

pub const map_columns = 2 * map_width

data Tile { glyph: Text, style: Style = Style {} }

const danger = Style { color: colors.traces, bold: true }
const marker = Style { color: colors.picked, bold: true }

// It takes all eight cells around a burrow, so that the other five meerkats can't cover it.
const burrow_frame: [[Str; 3]; 3] = [[" ┌", "──", "┐ "], [" │", "  ", "│ "], [" └", "──", "┘ "]]

pub fn draw_map(edit frame: Frame, app: App, paint: Paint) {
  day = app.shown_day()
  posts = app.shaded_posts()
  picked = day.troop.meerkats[app.selected]
  for cell in all_cells {
    var floor = mark_tile(day, app.selected, cell) else ground_tile(day.troop, cell)
    floor.style = shaded(floor.style, shade_at(day.troop.ground, posts, cell), paint)
    var tile = animal_tile(day, app.selected, cell) else floor
    if cell == app.cursor and app.scene is none {
      match paint {
        :colors => tile = under_cursor(tile)
        :styles => frame.cursor = (2 * cell.x, cell.y)
      }
    }

    if picked.state is :hiding(_) and picked.at == cell { tile.style = stressed(tile.style, paint) }
    frame.put(2 * cell.x, cell.y, tile.glyph, tile.style)
  }
}

fn animal_tile(day: Day, selected: Member, cell: Cell) -> Tile? {
  mark = danger_mark(day, cell)
  if mark is some(glyph) and day.seen_predators().any(predator => predator.at == cell) {
    return Tile {
      glyph,
      style: Style { color: colors.light_ink, background: colors.predator, bold: true },
    }
  }

  who = try day.troop.standing_at(cell)
  meerkat = day.troop.meerkats[who]
  style = badge_style(meerkat, who == selected)
  glyph = mark else return Tile { glyph: badge(meerkat), style }
  Tile { glyph, style: Style { ..style, background: danger.color } }
}

// A predator's cry or tracks, or where the selected meerkat is going or hiding.
fn mark_tile(day: Day, selected: Member, cell: Cell) -> Tile? {
  meerkat = day.troop.meerkats[selected]
  if danger_mark(day, cell) is some(glyph) { return Tile { glyph, style: danger } }
  if day.troop.ground.burrow_at(cell) is not none { return none }
  if day.seen_predators().any(predator => predator.trail.has(cell))
      and day.troop.ground.is_open(cell) {
    return Tile { glyph: "~~", style: danger }
  }

  // The frame only goes on bare sand, so it hides nothing.
  if meerkat.state is :hiding(_)
      and cell.touches(meerkat.at)
      and ground_tile(day.troop, cell).glyph.is_blank() {
    return Tile {
      glyph: burrow_frame[cell.y - meerkat.at.y + 1][cell.x - meerkat.at.x + 1],
      style: marker,
    }
  }

  if meerkat.state is not :out or meerkat.order.at != cell { return none }
  Tile { glyph: "×{selected + 1}", style: marker }
}

// Picks out the framed burrow's own cell. It leaves alone whatever shows the shade, which is the
// background with colors, and reverse video and underlining without.
fn stressed(style: Style, paint: Paint) -> Style {
  match paint {
    :colors => Style { ..style, color: colors.picked, underline: true }
    :styles => Style { ..style, bold: true, italic: true }
  }
}

fn under_cursor(tile: Tile) -> Tile {
  Tile {
    glyph: if tile.glyph.is_blank() { "[]" } else { tile.glyph },
    style: Style { color: colors.light_ink, background: colors.cursor, bold: true },
  }
}

fn ground_tile(troop: Troop, cell: Cell) -> Tile {
  ground = troop.ground
  if ground.burrow_at(cell) is some(burrow) {
    return Tile {
      glyph: "Ω{troop.room_in(burrow)}",
      style: Style { color: colors.burrow, bold: true },
    }
  }

  match ground.terrain_at(cell) {
    :mound => Tile { glyph: "▟▙", style: Style { color: colors.mound } }
    :scrub => Tile { glyph: "♣♣", style: Style { color: colors.scrub } }
    :sand => Tile {
      glyph: grub_dots(ground.grubs_at(cell)),
      style: Style { color: colors.grubs, bold: true },
    }
  }
}

table grub_dots(grubs: Grubs) -> Str {
  0    => "  "
  1    => ". "
  2    => ".."
  3    => ":."
  else => "::"
}
