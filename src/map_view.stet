// Draws the map. A cell is two columns wide, so that it looks square and a range looks round.
import extra/tui { Frame, Style }
import ./app { App }
import ./cell { Cell, all_cells, map_width }
import ./colors
import ./day { Day }
import ./ground { Ground, Grubs }
import ./marks { Occupants }
import ./meerkat { Meerkat }
import ./paint { Paint, shaded }
import ./roster_view { badge, badge_style }
import ./shading { shade_at }
import ./troop { Troop }

pub const map_columns = 2 * map_width

data Tile { glyph: Text, style: Style = Style {} }

const traces = Style { color: colors.traces, bold: true }
const pointer = Style { color: colors.picked, bold: true }

// It takes all eight cells around a burrow, so that the other five meerkats can't cover it.
const burrow_frame: [[Str; 3]; 3] = [[" ┌", "──", "┐ "], [" │", "  ", "│ "], [" └", "──", "┘ "]]

// From the bottom up, a cell has its floor and its shade, then any animals, and then the cursor.
// The picked meerkat's burrow stands out even under that.
pub fn draw_map(edit frame: Frame, app: App, paint: Paint) {
  day = app.shown_day()
  posts = app.shaded_posts()
  picked = day.troop.meerkats[app.picked]
  for cell in all_cells {
    occupants = Occupants.of(day, cell)
    var floor = floor_tile(day, picked, cell, occupants)
    floor.style = shaded(floor.style, shade_at(day.troop.ground, posts, cell), paint)
    var tile = animal_tile(day.troop, picked, occupants) else floor
    if cell == app.cursor and app.page is :planning {
      match paint {
        :colors => tile = under_cursor(tile)
        :styles => frame.cursor = (2 * cell.x, cell.y)
      }
    }

    if picked.state is :hiding(_) and picked.at == cell { tile.style = stressed(tile.style, paint) }
    frame.put(2 * cell.x, cell.y, tile.glyph, tile.style)
  }
}

// Those who share a cell share its mark, and a seen predator's colors win over a meerkat's.
fn animal_tile(troop: Troop, picked: Meerkat, occupants: Occupants) -> Tile? {
  mark = occupants.danger_mark()
  if mark is some(glyph) and not occupants.predators.is_empty() {
    return Tile {
      glyph,
      style: Style { color: colors.light_ink, background: colors.predator, bold: true },
    }
  }

  who = try occupants.meerkat
  meerkat = troop.meerkats[who]
  style = badge_style(meerkat, meerkat.name == picked.name)
  glyph = mark else return Tile { glyph: badge(meerkat), style }
  Tile { glyph, style: Style { ..style, background: colors.traces } }
}

// Each of these is drawn over those after it.
fn floor_tile(day: Day, picked: Meerkat, cell: Cell, occupants: Occupants) -> Tile {
  cry_tile(occupants)
    else tracks_tile(day, cell)
    else frame_tile(day.troop.ground, picked, cell)
    else goal_tile(picked, cell)
    else ground_tile(day.troop, cell)
}

fn cry_tile(occupants: Occupants) -> Tile? {
  if not occupants.has_cry { return none }
  Tile { glyph: try occupants.danger_mark(), style: traces }
}

// The way that a seen predator came, which hides no mound or burrow.
fn tracks_tile(day: Day, cell: Cell) -> Tile? {
  has_tracks = day.seen_predators().any(predator => predator.trail.has(cell))
  if not has_tracks or not day.troop.ground.is_open(cell) { return none }
  Tile { glyph: "~~", style: traces }
}

// The frame around the picked meerkat's burrow only goes on bare sand, so it hides nothing.
fn frame_tile(ground: Ground, picked: Meerkat, cell: Cell) -> Tile? {
  if picked.state is not :hiding(_) or not cell.touches(picked.at) { return none }
  if not ground.is_bare(cell) { return none }
  Tile { glyph: burrow_frame[cell.y - picked.at.y + 1][cell.x - picked.at.x + 1], style: pointer }
}

// Where the picked meerkat is walking to.
fn goal_tile(picked: Meerkat, cell: Cell) -> Tile? {
  if picked.state is not :out or picked.order.at != cell { return none }
  Tile { glyph: "×{Int(picked.name) + 1}", style: pointer }
}

fn ground_tile(troop: Troop, cell: Cell) -> Tile {
  ground = troop.ground
  if ground.burrow_at(cell) is some(burrow) {
    return Tile {
      glyph: "Ω{troop.room_in(burrow)}",
      style: Style { color: colors.burrow, bold: true },
    }
  }

  match ground.terrain_at(cell) {
    :mound => Tile { glyph: "▟▙", style: Style { color: colors.mound } }
    :scrub => Tile { glyph: "♣♣", style: Style { color: colors.scrub } }
    :sand => Tile {
      glyph: grub_dots(ground.grubs_at(cell)),
      style: Style { color: colors.grubs, bold: true },
    }
  }
}

table grub_dots(grubs: Grubs) -> Str {
  0    => "  "
  1    => ". "
  2    => ".."
  3    => ":."
  else => "::"
}

fn under_cursor(tile: Tile) -> Tile {
  Tile {
    glyph: if tile.glyph.is_blank() { "[]" } else { tile.glyph },
    style: Style { color: colors.light_ink, background: colors.cursor, bold: true },
  }
}

// Picks out the framed burrow's own cell. It leaves alone whatever shows the shade, which is the
// background with colors, and reverse video and underlining without.
fn stressed(style: Style, paint: Paint) -> Style {
  match paint {
    :colors => Style { ..style, color: colors.picked, underline: true }
    :styles => Style { ..style, bold: true, italic: true }
  }
}
