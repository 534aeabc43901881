// What explains the game: the help page, the map's legend, and a line about the cursor's cell.
import extra/term_ui as ui
import extra/tui { Run, Style }
import ./cell { Cell }
import ./colors
import ./ground { regrowth }
import ./meerkat { fed_belly, night_hunger }
import ./paint { Paint, shaded }
import ./season { days_in_season }
import ./shading { Shade, shade_at }
import ./sight { call_range, sight_range }
import ./species { Species }
import ./troop { Troop, pace }

pub fn help_page() {
  ui.panel("How to play", height: :fill, padding: (1, 0), () => {
    topic(
      "Goal",
      "Bring all six meerkats to dusk with a belly of {fed_belly} or more. Each turn a digger gains 3, a sentry loses 2, and anyone else loses 1.",
    )
    topic(
      "Orders",
      "Pick a meerkat with 1-6 or Tab, and aim with the arrows or hjkl. Then d digs, w stands or relieves sentry, and m moves, as near the cursor as it can. They walk {pace} cells a turn, and keep at their jobs. Pressing u takes back the picked meerkat's orders from this turn.",
    )
    topic(
      "Sentries",
      "A sentry sees {sight_range} cells, but not into scrub, or past scrub or a mound. Its call carries {call_range} cells. Press v for a preview.",
    )
    topic(
      "Danger",
      "You hear where a predator comes in (??), but it's hidden until it steps on watched ground. It chases a meerkat away from the next cell. Jackals take {Species.jackal.speed} steps a turn, hawks {Species.hawk.speed}, or {Species.jackal.spotted_speed} and {Species.hawk.spotted_speed} once seen.",
    )
    topic(
      "Warnings",
      "A meerkat is \"unguarded\" if no sentry that it can hear sees its cell, or else \"exposed\" if that's true of a cell next to it.",
    )
    topic(
      "Alarm",
      "All who hear it run for the nearest burrow with room. Use b for anyone who didn't hear, and r to send everyone back to work.",
    )
    topic(
      "Season",
      "A season is {days_in_season} days on one ground, with a point for each meerkat fed at each dusk. Then n passes the night, and a tries that day again.",
    )
    topic(
      "Night",
      "All sleep in burrows, and stay there until you order them out or press r. Bellies lose {night_hunger}, and one who was chased away comes back empty. Each cell grows back {regrowth} grubs, up to what it began with.",
    )
  })
}

fn topic(title: Str, text: Str) {
  ui.row(() => {
    ui.label(title, style: Style { color: colors.accent, bold: true }, width: :fixed(9))
    ui.text(text, width: :fill)
  })
}

pub fn legend(paint: Paint) {
  ui.styled_text([swatch(:guarded, paint), Run { text: " watched and in earshot" }], wraps: false)
  ui.styled_text(
    [
      swatch(:watched_only, paint),
      Run { text: " watched  " },
      swatch(:earshot_only, paint),
      Run { text: " in earshot" },
    ],
    wraps: false,
  )
  ui.label("Ω2 burrow with room for 2", style: Style { dim: true })
  ui.label("▟▙ mound ♣♣ scrub :. grubs", style: Style { dim: true })
}

fn swatch(shade: Shade, paint: Paint) -> Run {
  Run { text: "  ", style: shaded(Style {}, shade, paint) }
}

// This has to fit on one line, so it's terser when it has names to give.
pub fn describe(troop: Troop, cell: Cell) -> Text {
  (shade, terse_shade) = describe_shade(shade_at(troop.ground, troop.posts(), cell))
  if troop.ground.burrow_at(cell) is some(burrow) {
    inside = troop.meerkats.filter(meerkat => meerkat.state == :hiding(burrow))
    if not inside.is_empty() {
      names = inside.map(meerkat => meerkat.name.title).join(", ")
      capacity = troop.ground.burrows[burrow].capacity
      return "{names} in this burrow for {capacity}, room for {troop.room_in(burrow)}. {terse_shade}"
    }
  }

  "{describe_ground(troop, cell)}. {shade}"
}

table describe_shade(shade: Shade) -> (Str, Str) {
  :guarded      => ("Watched, and in earshot of a sentry.", "Watched, and in earshot.")
  :watched_only => ("It's too far to hear whoever watches it.", "Too far to hear its watcher.")
  :earshot_only => ("In earshot of a sentry, but not watched.", "In earshot, but not watched.")
  :dark         => ("Not watched, and out of earshot.", "Not watched, out of earshot.")
}

fn describe_ground(troop: Troop, cell: Cell) -> Text {
  if troop.ground.burrow_at(cell) is some(burrow) {
    return "A burrow for {troop.ground.burrows[burrow].capacity}, with room for {troop.room_in(burrow)}"
  }

  grubs = troop.ground.grubs_at(cell)
  match troop.ground.terrain_at(cell) {
    :mound => "A mound"
    :scrub => "Scrub"
    :sand if grubs > 0 => "Sand with {grubs.with_noun("grub", "grubs")}"
    :sand => "Bare sand"
  }
}
