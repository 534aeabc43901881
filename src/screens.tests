// Plays the game by its keys with no terminal, and reads the screen back, for the other tests.
import extra/term_ui as ui
import extra/tui { Style }
import ./app { App }
import ./cell { Cell }
import ./day { Day }
import ./paint { Paint, background_of }
import ./pictures { troop_from }
import ./season { Season }
import ./shading { Shade }
import ./view

// Handles any keys that the session has been sent, and returns the screen that they leave.
pub fn render(edit app: App, edit session: ui.Session, paint: Paint = :colors) -> tui.Frame {
  session.render((edit provider) => with ui.View = edit provider { view.show(edit app, paint) })
}

// Types the keys, and returns the screen that they leave. Space is always written as `_`.
pub fn press(
  edit app: App,
  keys: Str,
  size: (Int, Int) = (80, 24),
  paint: Paint = :colors,
) -> tui.Frame {
  require not keys.has(' ')

  var session = ui.Session.new(size)
  session.send_keys(keys.replace("_", " "))
  render(edit app, edit session, paint)
}

// A fresh season after these keys.
pub fn played(number: u32, keys: Str) -> App {
  var app = App.new(number)
  _ = press(edit app, keys)
  app
}

pub fn app_on(picture: Str) -> App {
  App.at_dawn(Season.starting_with(0, Day { troop: troop_from(picture) }))
}

// Season 1, after a morning in the burrows and an evening of digging with no sentry.
pub fn first_evening() -> App {
  played(1, "1b2b3b4b5b6b{"_".repeat(18)}1d2d3d4d5d6d{"_".repeat(8)}")
}

pub fn second_dawn() -> App {
  var app = first_evening()
  _ = press(edit app, "n")
  app
}

// Season 3, with Asha on watch, Bongo digging, and the cursor on the empty burrow at home.
pub fn second_turn() -> App { played(3, "1w2d3d4d5d6d_") }

// In season 18210, these end a turn in which one jackal catches Dune on watch, and a second is
// creeping up on Asha.
pub const until_dune_is_caught = "1w2d3d4d5d6d___r6w__3w_r1d_r5w_rhhh4w___rhhh_"

// Three of season 3's burrows. Home holds 3, and the others hold 1 each.
pub const home = Cell { x: 14, y: 8 }
pub const west = Cell { x: 7, y: 6 }
pub const east = Cell { x: 21, y: 10 }
pub const names: List<Text> = ["Asha", "Bongo", "Cleo", "Dune", "Ebo", "Fig"]

pub fn places(app: App) -> List<Cell> { app.day.troop.meerkats.map(meerkat => meerkat.at) }

pub fn bellies(app: App) -> List<Int> { app.day.troop.meerkats.map(meerkat => Int(meerkat.belly)) }

pub fn glyph_on(screen: tui.Frame, cell: Cell) -> Text {
  row = screen.text().lines()[cell.y + 1].char_list()
  "{row[2 * cell.x]}{row[2 * cell.x + 1]}"
}

pub fn style_on(screen: tui.Frame, cell: Cell) -> Style {
  var column = 0
  for run in screen.runs()[cell.y + 1] {
    column += run.text.char_count()
    if column > 2 * cell.x { return run.style }
  }

  Style {}  // Plain blanks at the end of a row are left out.
}

// Reads a cell's shade back from the screen.
pub fn shade_on(screen: tui.Frame, cell: Cell) -> Shade {
  background = style_on(screen, cell).background
  Shade.all.first_where(shade => background == background_of(shade))
    else panic("the cell has no shade")
}

// Both the map and the list show the meerkat at `cell`, doing `activity`.
pub fn shows(screen: tui.Frame, who: Int, activity: Str, cell: Cell) -> Bool {
  glyph_on(screen, cell).starts_with("{who + 1}")
    and screen.text().contains("{names[who].pad_end(6)}{activity}")
}

// Reads each meerkat's warning back from the list. It's "" for one who has none.
pub fn warnings_on(screen: tui.Frame) -> List<Text> {
  rows = screen.text().lines()
  List.filled_by(6, who => {
    ["unguarded", "exposed"].first_where(word => rows[1 + 2 * who].ends_with(word)) else ""
  })
}

pub fn status_on(screen: tui.Frame) -> Text { screen.text().lines()[17] }

// The rows between the line about the cursor and the keys, joined up again.
pub fn news_on(screen: tui.Frame) -> Text {
  rows = screen.text()
    .lines()[18..]
    .filter(
      row => not ["1-6 pick", "space end turn", " DANGER!"].any(keys => row.starts_with(keys))
    )
  rows.join(" ").words().list().join(" ")
}

// Reads a meerkat's row from a tally, with single spaces between its words.
pub fn row_of(screen: Str, name: Str) -> Text {
  row = screen.lines().first_where(line => line.contains("{name} ")) else panic("it has no row")
  row.replace("│", "").words().list().join(" ")
}
