// What the screen shows, and what each key does.
import extra/term_ui as ui
import extra/tui { Run, Style }
import ./app { App }
import ./cell { map_height }
import ./colors
import ./day { time_of, turns_in_day }
import ./guide_view { describe, help_page, legend }
import ./map_view { draw_map, map_columns }
import ./news_view { news_page, news_report }
import ./paint { Paint }
import ./roster_view { roster }
import ./season { days_in_season }
import ./tally_view { evening_tally, season_tally }

const min_columns = 80
const min_rows = 24

// This runs again after every key or timer, so it changes the state only inside a handler.
pub fn show(edit app: App, paint: Paint) {
  ui.with_size((columns, rows) => {
    if columns >= min_columns and rows >= min_rows {
      page(edit app, paint)
    } else {
      ui.text(
        "Who Stands Sentry needs a window of {min_columns} by {min_rows}. Enlarge this one, or press q to quit."
      )
    }
  })

  // q is next to w and 1, so a slip of the finger mustn't throw a season away.
  if ui.is_pressed(:char('q')) {
    if app.is_mid_season() { app.is_confirming_quit = true } else { ui.quit() }
  }

  if app.is_confirming_quit { quit_dialog(edit app) }
}

fn quit_dialog(edit app: App) {
  ui.dialog("quit", "Give up this season?", width: :fixed(30), () => {
    key_line([("y", "quit"), ("n", "keep playing")])
    if ui.is_pressed(:char('y')) { ui.quit() }
    if ui.is_pressed(:char('n')) or ui.is_pressed(:escape) { app.is_confirming_quit = false }
  })
}

fn page(edit app: App, paint: Paint) {
  header(app)
  match app.page {
    :help => help(edit app)
    :planning => planning(edit app, paint)
    :danger(_) => danger(edit app, paint)
    :news(_) => whole_news(edit app)
    :evening_tally => evening(edit app)
    :season_tally => season_end(edit app)
  }
}

fn help(edit app: App) {
  help_page()
  key_line([("space", "play"), ("q", "quit")])
  if ui.is_pressed(:char(' ')) or ui.is_pressed(:char('?')) or ui.is_pressed(:escape) {
    app.close_page()
  }
}

fn whole_news(edit app: App) {
  news_page(app.shown_day())
  key_line([("enter", "back to the map"), ("q", "quit")])
  if ui.is_pressed(:enter) or ui.is_pressed(:char(' ')) or ui.is_pressed(:escape) {
    app.close_page()
  }
}

fn evening(edit app: App) {
  evening_tally(app.day.troop, app.season)
  next = if app.season.today() < days_in_season { "pass the night" } else { "the season's tally" }
  key_line([("n", next), ("a", "this day again"), ("q", "quit")])
  if ui.is_pressed(:char('n')) { app.keep_day() }
  if ui.is_pressed(:char('a')) { app.retry_day() }
}

fn season_end(edit app: App) {
  season_tally(app.season)
  key_line([("n", "next season"), ("a", "this season again"), ("q", "quit")])
  if ui.is_pressed(:char('n')) { app = App.new(app.season.number +% 1) }
  if ui.is_pressed(:char('a')) { app = App.new(app.season.number) }
}

// What the planning page and the DANGER screen both show, above their own keys.
fn daytime(edit app: App, paint: Paint) {
  ui.row(height: :fixed(map_height), gap: 1, () => {
    ui.canvas(width: :fixed(map_columns), (edit frame) => draw_map(edit frame, app, paint))
    ui.column(width: :fill, () => {
      roster(app.shown_day().troop, app.shown_posts(), app.picked)
      legend(paint)
    })
  })

  status_line(app)
  ui.with_size((columns, rows) => {
    has_more = news_report(app.shown_day(), columns, rows)
    if has_more and ui.is_pressed(:enter) { app.open_news() }
  })

  // A notice lasts until the next key.
  ui.intercept_keys(_ => {
    app.notice.clear()
    false
  })
}

fn status_line(app: App) {
  alert = Style { color: :yellow, bold: true }
  if not app.notice.is_empty() {
    ui.label(app.notice, style: alert)
  } else if app.is_previewing {
    ui.label(
      "Just a preview: the view from the mound nearest the cursor. Press v to go back.",
      style: alert,
    )
  } else {
    ui.label(
      if app.page is :planning { describe(app.day.troop, app.cursor) } else { "" },
      style: Style { dim: true },
    )
  }
}

fn planning(edit app: App, paint: Paint) {
  daytime(edit app, paint)
  key_line([
    ("1-6", "pick"),
    ("arrows", "aim"),
    ("d", "dig"),
    ("w", "watch"),
    ("m", "move"),
    ("b", "bolt for a burrow"),
    ("u", "take back"),
  ])
  key_line([
    ("space", "end turn"),
    ("r", "all back to work"),
    ("v", "view from a mound"),
    ("?", "help"),
    ("q", "quit"),
  ])
  if ui.is_pressed(:char('?')) { app.page = :help }
  if ui.is_pressed(:char('v')) { app.is_previewing = not app.is_previewing }
  cursor_keys(edit app)
  pick_keys(edit app)
  command_keys(edit app)
}

fn cursor_keys(edit app: App) {
  if ui.is_pressed(:left) or ui.is_pressed(:char('h')) { app.move_cursor(-1, 0) }
  if ui.is_pressed(:down) or ui.is_pressed(:char('j')) { app.move_cursor(0, 1) }
  if ui.is_pressed(:up) or ui.is_pressed(:char('k')) { app.move_cursor(0, -1) }
  if ui.is_pressed(:right) or ui.is_pressed(:char('l')) { app.move_cursor(1, 0) }
}

fn pick_keys(edit app: App) {
  for who, digit in "123456".bytes {
    if ui.is_pressed(:char(Char(digit))) { app.pick(who) }
  }

  if ui.is_pressed(:tab) { app.pick_next(1) }
  if ui.is_pressed(:tab, mods: :shift) { app.pick_next(-1) }
}

fn command_keys(edit app: App) {
  if ui.is_pressed(:char('d')) { app.carry_out(:order(:dig)) }
  if ui.is_pressed(:char('w')) { app.carry_out(:order(:watch)) }
  if ui.is_pressed(:char('m')) { app.carry_out(:order(:wait)) }
  if ui.is_pressed(:char('b')) { app.carry_out(:bolt) }
  if ui.is_pressed(:char('r')) { app.carry_out(:resume_work) }
  if ui.is_pressed(:char('u')) { app.carry_out(:take_back) }
  if ui.is_pressed(:char(' ')) { app.carry_out(:end_turn) }
}

fn danger(edit app: App, paint: Paint) {
  daytime(edit app, paint)
  ui.label(" DANGER! Press Space to see what happens next.", style: Style {
    color: :red,
    reverse: true,
    bold: true,
  })

  if ui.is_pressed(:char(' ')) { app.close_page() }
}

// The sun crosses the top of the screen as the turns go by.
fn header(app: App) {
  played = app.shown_day().turns_played
  left = turns_in_day - played
  number = app.season.number.text()

  // The whole title only leaves room for five digits.
  title = if number.size <= 5 { "Who Stands Sentry" } else { "Sentry" }
  ui.styled_text(
    [
      Run { text: "{title}  ", style: Style { bold: true } },
      Run { text: "━".repeat(played) + "☼", style: Style { color: colors.accent, bold: true } },
      Run { text: "─".repeat(left), style: Style { dim: true } },
      Run { text: "  {time_of(played)}  {left.with_noun("turn", "turns")} left" },
      Run { text: "  #{number}", style: Style { dim: true } },
      Run { text: " day {app.season.today()}" },
    ],
    wraps: false,
  )
}

fn key_line(keys: [(Str, Str)]) {
  var runs = List<Run>()
  for (key, meaning) in keys {
    runs.push(Run { text: key, style: Style { color: colors.accent, bold: true } })
    runs.push(Run { text: " {meaning}  " })
  }

  ui.styled_text(runs, wraps: false)
}
