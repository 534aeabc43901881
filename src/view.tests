// The keys that give no order, the top line, and the screen as a whole.
import random
import ./pictures { at }
import ./predator { Predator }
import ./screens { app_on, glyph_on, played, press, render }

const readme: [u8] = embed "../README.md"

// Tries q on a copy of the app, to see whether it quits without asking.
fn quits_at_once(app: App) -> Bool {
  var draft = copy app, session = ui.Session.new((80, 24))
  session.send_keys("q")
  _ = render(edit draft, edit session)
  session.has_quit()
}

// q asks first, and answering n changes nothing.
fn check_q_asks(app: App) {
  var draft = copy app
  before = press(edit draft, "")
  expect not quits_at_once(app) and press(edit draft, "q").text().contains("Give up this season?")
  expect press(edit draft, "n").runs() == before.runs() and draft == app

  // The same goes for keys that arrive together.
  expect press(edit draft, "qn").runs() == before.runs() and draft == app
}

test "the cursor moves by arrows or letters, and stops at the edge" {
  var app = played(1, "h".repeat(30) + "k".repeat(30) + "llj\x1b[C\x1b[B")
  expect app.cursor == at(3, 2)
  expect played(3, "\x1b[D\x1b[A").cursor == at(13, 7)
}

test "Tab and Shift-Tab go round the troop" {
  var app = App.new(1)
  expect press(edit app, "6\t").text().contains("▸1? Asha")
  expect press(edit app, "\x1b[Z").text().contains("▸6? Fig")
}

test "ending a turn moves the clock on, and a sentry's belly bar shrinks" {
  var app = app_on("3.A^")
  screen = press(edit app, "w_").text()
  expect screen.contains("06:30  23 turns left") and screen.contains(" 8 ■■■■■■■■······┃······")
}

test "the top line has room for the day and any season's number" {
  number: u32 = each(0, 99_999, 100_000, 4_294_967_295)
  var app = App.new(number)
  top = press(edit app, "").text().lines()[0]
  expect top.ends_with("06:00  24 turns left  #{number} day 1")
  expect top.starts_with(if number < 100_000 { "Who Stands Sentry  ☼" } else { "Sentry  ☼" })
}

test "a window that's too small says so, and takes no orders" {
  var app = App.new(1)
  expect press(edit app, "d_", size: each((79, 24), (80, 23))).text().contains("needs a window")
  expect app == App.new(1)
}

test "the README's first turn leaves the screen that it shows" {
  var app = App.new(3)
  app.page = :help
  screen = press(edit app, "_1w2d3d4d5d6d_").text()
  expect readme.contains("```text\n{screen.trim_end()}\n```")
}

// Quitting.

test "q asks first once the day is under way" {
  var app = App.new(1)
  expect press(edit app, "_q_").text().contains("Give up this season?")
    and app.day.turns_played == 1
  expect not press(edit app, "n").text().contains("Give up this season?")
}

test "Esc closes the opening page, and the question that q asks" {
  var app = App.new(3)
  app.page = :help
  expect not press(edit app, "\x1b").text().contains("How to play")
  expect press(edit app, "_q").text().contains("Give up this season?")
  screen = press(edit app, "\x1b").text()
  expect screen.contains("06:30") and not screen.contains("Give up this season?")
  expect app == played(3, "_")
}

test "q asks first while the last turn's DANGER screen is up" {
  var app = app_on("6.A^")
  app.day.turns_played = 23
  app.day.predators = [Predator.new(:hawk, at(9, 0))]
  expect press(edit app, "w_").text().contains("DANGER!")
  expect press(edit app, "q").text().contains("Give up this season?")
}

test "on the first day, q only quits without asking at dawn" {
  var app = app_on("6.A^")
  app.day.turns_played = each(0..turns_in_day)
  app.day.predators = [Predator.new(:hawk, at(each(9, 25), 0))]
  for keys in ["w", "_", "_", "?"] {
    screen = press(edit app, keys).text()
    expect quits_at_once(app) == (screen.contains("06:00") and not screen.contains("DANGER!"))
  }
}

test "q asks first from the end of the first turn until the season's tally is on the screen" {
  var app = played(3, "1b2b3b4b5b6b")
  expect quits_at_once(app)
  for day in 1..=5 {
    if day > 1 { check_q_asks(app) }
    _ = press(edit app, "_")
    check_q_asks(app)
    expect press(edit app, "_".repeat(23)).text().contains("Evening tally")
    check_q_asks(app)
    var again = copy app
    _ = press(edit again, "a")
    expect quits_at_once(again) == (day == 1)
    _ = press(edit app, "n")
  }

  expect quits_at_once(app)
}

// Random play.

test "any keys can be pressed in a window of any size" (
  number: u32,
  choices: List<u8>,
  columns: u8,
  rows: u8,
) {
  set_time_limit(120s)
  var app = App.new(number), session = ui.Session.new((80, 24))
  for choice in choices {
    _ = render(edit app, edit session)
    events = session.active_events()
    session.send_event(events[choice % events.size])
  }

  _ = press(edit app, "", size: (Int(columns), Int(rows)))
}

test "through a season of random orders, every screen fits and marks each known danger" {
  set_time_limit(120s)
  number = u32(each(0..20))
  var app = App.new(number), rng = random.stream(number, 1)
  sentries = rng.between(1, 6)
  while not app.season.is_over() {
    if app.page is :evening_tally {
      app.keep_day()
    } else if app.page is :danger(_) {
      app.close_page()
    } else {
      for who in 0..6 {
        near = at(rng.between(0, 25), rng.between(0, 15))
        if rng.chance(0.7) { continue }
        app.day.troop.give_order(who, if who < sentries { :watch } else { :dig }, near) catch _ {}
      }

      app.carry_out(:end_turn)
    }

    screen = press(edit app, "")
    expect not screen.text().contains("…")
    if app.page is :evening_tally or app.season.is_over() { continue }
    for predator in app.shown_day().predators {
      if predator.fresh_cry() is some(cell) {
        expect glyph_on(screen, cell) is "??" | "!!" or glyph_on(screen, cell).ends_with("*")
      } else if predator.mood is not :stalking {
        mark = glyph_on(screen, predator.at)
        expect mark == "!!" or mark.contains(if predator.species is :jackal { "J" } else { "H" })
      }
    }
  }
}
