// A Session runs the view with no terminal.
import random
import ./cell { all_cells }
import ./day
import ./pictures { at }
import ./predator { Predator }
import ./screens {
  app_on, bellies, glyph_on, home, places, played, press, render, second_turn, shade_on, shows,
  status_on, west,
}

test "the cursor moves by arrows or letters, and stops at the edge" {
  var app = played(1, "h".repeat(30) + "k".repeat(30) + "llj\x1b[C\x1b[B")
  expect app.cursor == at(3, 2)
}

test "Tab and Shift-Tab go round the troop" {
  var app = App.new(1)
  expect press(edit app, "6\t").text().contains("▸1? Asha")
  expect press(edit app, "\x1b[Z").text().contains("▸6? Fig")
}

test "ending a turn moves the clock on, and a sentry's belly bar shrinks" {
  var app = app_on("3.A^")
  screen = press(edit app, "w_").text()
  expect screen.contains("06:30  23 turns left") and screen.contains(" 8 ■■■■■■■■······┃······")
}

test "q asks first once the day is under way" {
  var app = App.new(1)
  expect press(edit app, "_q_").text().contains("Give up this season?")
    and app.day.turns_played == 1
  expect not press(edit app, "n").text().contains("Give up this season?")
}

test "a window that's too small says so, and takes no orders" {
  var app = App.new(1)
  expect press(edit app, "d_", size: each((79, 24), (80, 23))).text().contains("needs a window")
  expect app == App.new(1)
}

test "any keys can be pressed in a window of any size" (
  seed: u32,
  choices: List<u8>,
  columns: u8,
  rows: u8,
) {
  set_time_limit(120s)
  var app = App.new(seed), session = ui.Session.new((80, 24))
  for choice in choices {
    _ = render(edit app, edit session)
    events = session.active_events()
    session.send_event(events[choice % events.size])
  }

  _ = press(edit app, "", size: (Int(columns), Int(rows)))
}

test "q asks first while the last turn's fright is on the screen" {
  var app = app_on("6.A^")
  app.day.turns_played = 23
  app.day.predators = [Predator.new(:hawk, at(9, 0))]
  expect press(edit app, "w_").text().contains("DANGER!")
  expect press(edit app, "q").text().contains("Give up this season?")
}

// Tries q on a copy of the app, to see whether it quits without asking.
fn quits_at_once(app: App) -> Bool {
  var draft = copy app, session = ui.Session.new((80, 24))
  session.send_keys("q")
  _ = render(edit draft, edit session)
  session.has_quit()
}

test "on the first day, q only quits without asking at dawn" {
  var app = app_on("6.A^")
  app.day.turns_played = each(0..turns_in_day)
  app.day.predators = [Predator.new(:hawk, at(each(9, 25), 0))]
  for keys in ["w", "_", "_", "?"] {
    screen = press(edit app, keys).text()
    expect quits_at_once(app) == (screen.contains("06:00") and not screen.contains("DANGER!"))
  }
}

test "the top line has room for the day and any season's number" {
  number: u32 = each(0, 99_999, 100_000, 4_294_967_295)
  var app = App.new(number)
  top = press(edit app, "").text().lines()[0]
  expect top.ends_with("06:00  24 turns left  #{number} day 1")
  expect top.starts_with(if number < 100_000 { "Who Stands Sentry  ☼" } else { "Sentry  ☼" })
}

// q asks first, and answering n changes nothing.
fn check_q_asks(app: App) {
  var draft = copy app
  before = press(edit draft, "")
  expect not quits_at_once(app) and press(edit draft, "q").text().contains("Give up this season?")
  expect press(edit draft, "n").runs() == before.runs() and draft == app

  // The same goes for keys that arrive together.
  expect press(edit draft, "qn").runs() == before.runs() and draft == app
}

test "q asks first from the end of the first turn until the season's tally is on the screen" {
  var app = played(3, "1b2b3b4b5b6b")
  expect quits_at_once(app)
  for day in 1..=5 {
    if day > 1 { check_q_asks(app) }
    _ = press(edit app, "_")
    check_q_asks(app)
    expect press(edit app, "_".repeat(23)).text().contains("Evening tally")
    check_q_asks(app)
    var again = copy app
    _ = press(edit again, "a")
    expect quits_at_once(again) == (day == 1)
    _ = press(edit app, "n")
  }

  expect quits_at_once(app)
}

// u says why it can't, and nothing else changes.
fn check_u_refused(edit app: App, pick: Str, line: Str) {
  before = app.day
  expect status_on(press(edit app, "{pick}u")) == line and app.day == before
}

test "u takes back all of the picked meerkat's orders, and costs nothing" {
  var app = second_turn()
  expect shows(press(edit app, "2m2b3m"), 2, "idle", at(13, 8)) and places(app)[1] == home
  screen = press(edit app, "2u")
  expect shows(screen, 1, "digging", at(14, 6)) and shows(screen, 2, "idle", at(13, 8))
  expect glyph_on(screen, home) == "Ω3" and status_on(screen) == "Bongo is back as the turn began."
  check_u_refused(edit app, "", "Bongo has nothing to take back.")

  var untouched = second_turn()
  expect press(edit app, "3u_").runs() == press(edit untouched, "3_").runs()
  expect app.day.troop.meerkats == untouched.day.troop.meerkats
  expect app.day.troop.ground == untouched.day.troop.ground
  expect bellies(app) == [6, 16, 16, 16, 16, 16]
}

test "u is refused while another has the meerkat's cell" {
  var app = second_turn()
  expect shows(press(edit app, "2mkk3d"), 2, "digging", at(14, 6))
  check_u_refused(edit app, "2", "Bongo can't go back, as Cleo has taken that cell.")
  expect shows(press(edit app, ""), 1, "idle", at(14, 7))
  _ = press(edit app, "3u2u")
  expect app.day.troop.meerkats == second_turn().day.troop.meerkats
}

test "u is refused while another is on the way to the meerkat's grubs or its place" {
  var app = second_turn()
  expect shows(press(edit app, "2mkk6d"), 5, "walking", at(15, 6))
  check_u_refused(edit app, "2", "Bongo can't go back, as Fig has been sent to those grubs.")

  app = app_on("6.A......B")
  _ = press(edit app, "1mll2m")
  check_u_refused(edit app, "1", "Asha can't go back, as Bongo has been sent to that place.")
}

test "u is refused while the meerkat's burrow is full" {
  var app = played(3, "1b2b3b_1d4b")
  check_u_refused(edit app, "1", "Asha can't go back, as that burrow has no room left.")
}

test "u puts a walker back on its way, and never reaches into an earlier turn" {
  var app = second_turn()
  expect shows(press(edit app, "h".repeat(12) + "2m_"), 1, "walking", at(6, 6))
  check_u_refused(edit app, "", "Bongo has nothing to take back.")
  expect press(edit app, "b").text().contains("Bongo in a burrow") and places(app)[1] == west
  screen = press(edit app, "u")
  expect shows(screen, 1, "walking", at(6, 6)) and glyph_on(screen, west) == "Ω1"
  _ = press(edit app, "_")
  expect places(app)[1] == at(3, 8)
}

// Neither the state nor the screen changes.
fn check_u_ignored(edit app: App, title: Str) {
  before = app
  screen = press(edit app, "")
  expect screen.text().contains(title)
  expect press(edit app, "u").runs() == screen.runs() and app == before
}

test "u does nothing on the DANGER screen, and afterwards sends one runner back after r" {
  var app = played(18, "1w2d3d4d5d6d____")
  check_u_ignored(edit app, "DANGER!")
  found = press(edit app, "_")
  expect shows(found, 5, "fleeing", at(22, 3)) and glyph_on(found, at(23, 3)) == "Ω1"
  expect shows(press(edit app, "r"), 5, "digging", at(14, 3))
  others = copy app.day.troop.meerkats[..5]
  screen = press(edit app, "6u")
  expect shows(screen, 5, "fleeing", at(22, 3)) and glyph_on(screen, at(23, 3)) == "Ω1"
  expect app.day.troop.meerkats[..5] == others and others.all(meerkat => meerkat.state is :out)
}

test "u does nothing on a tally" {
  var app = played(3, "1b2b3b4b5b6b{"_".repeat(23)}1d_")
  check_u_ignored(edit app, "Evening tally")
  _ = press(edit app, "n{"_".repeat(24)}".repeat(4) + "n")
  check_u_ignored(edit app, "The season's tally")
}

test "u makes a sleeper one who has had no order again" {
  var app = played(3, "1b2b3b4b5b6b{"_".repeat(24)}nr")
  screen = press(edit app, "2u1u")
  expect places(app)[..2] == [home, home] and glyph_on(screen, home) == "Ω1"
  expect screen.text().count("in a burrow\n") == 2 and screen.text().count(" idle") == 4
  after = press(edit app, "r")
  for who in 0..2 {
    expect shows(after, who, "idle", places(app)[who]) and places(app)[who].touches(home)
  }
}

test "u has nothing to take back for one who was chased away" {
  var app = App.new(114)
  expect press(edit app, "1w2d3d4d5d6d_____r__").text().contains("Asha  chased away")
  check_u_refused(edit app, "1", "Asha has nothing to take back.")
}

test "a new order can follow u, which ends a preview and says its line until the next key" {
  var app = second_turn(), direct = second_turn()
  expect status_on(press(edit app, "2mvu")) == "Bongo is back as the turn began."
  expect press(edit app, "b").runs() == press(edit direct, "2b").runs()
}

test "u after a relief puts the newcomer and the old sentry back together" {
  var app = second_turn()
  expect shows(press(edit app, "2w"), 1, "sentry", at(16, 7)) and places(app)[0] == at(16, 5)
  check_u_refused(edit app, "1", "Asha can't go back, as Bongo has taken that cell.")
  screen = press(edit app, "2u")
  expect shows(screen, 1, "digging", at(14, 6)) and shows(screen, 0, "sentry", at(16, 7))
  expect status_on(screen) == "Bongo is back as the turn began."
}

test "a sentry who has had an order since its relief only goes back by its own u" {
  var app = second_turn()
  screen = press(edit app, "2w1m2u")
  expect shows(screen, 1, "digging", at(14, 6)) and shows(screen, 0, "idle", at(14, 7))
  expect all_cells.all(
    cell => cell == app.cursor or places(app).has(cell) or shade_on(screen, cell) is :dark
  )
  after = press(edit app, "1u")
  expect shows(after, 0, "sentry", at(16, 7)) and shade_on(after, at(17, 7)) is :guarded
}

test "the two go back even if the old sentry has taken the newcomer's grubs" {
  var app = played(4, "1w2d3d4d5d6d_")
  relieved = press(edit app, "3w")
  expect shows(relieved, 2, "sentry", at(12, 7)) and shows(relieved, 0, "digging", at(11, 5))
  screen = press(edit app, "u")
  expect shows(screen, 0, "sentry", at(12, 7)) and shows(screen, 2, "digging", at(11, 5))
}

test "if the newcomer can't go back, neither does the old sentry" {
  var app = second_turn()
  _ = press(edit app, "2wkk3d")
  check_u_refused(edit app, "2", "Bongo can't go back, as Cleo has taken that cell.")
  _ = press(edit app, "3u2u")
  expect app.day.troop.meerkats == second_turn().day.troop.meerkats
}

test "the old sentry goes back with just the one who relieved it and is still up" {
  (keys, goes_back) = each(
    ("2w2w2u", true),
    ("1w2w2u", true),
    ("2wr2u", true),
    ("2w1m1w2w2u", true),
    ("2w2u2w2u", true),
    ("1m2w2u", false),
    ("2w1b2u", false),
    ("2w1br2u", false),
    ("2w2m2u", false),
    ("2w3w2u", false),
    ("2w3w3u", false),
    ("2w_2u", false),
  )
  var app = second_turn()
  _ = press(edit app, keys[..keys.size - 1])
  before = app.day.troop.meerkats
  found = second_turn().day.troop.meerkats
  _ = press(edit app, "u")
  for who, now in app.day.troop.meerkats {
    is_back = if who == 0 { goes_back } else { who == app.selected and not keys.has('_') }
    expect now == if is_back { found[who] } else { before[who] }
  }
}

// In season 1367, Asha is then waiting beside her grubs, where Dune has stopped on his way.
const until_asha_waits = "1w2d3d4d5d6d_llllll5w4d_"

test "one who stepped in blocks another's u, and goes back to waiting beside a free place" {
  var app = played(1367, until_asha_waits + "4b")
  expect places(app)[0] == at(19, 9)
  check_u_refused(edit app, "4", "Dune can't go back, as Asha has taken that cell.")
  expect shows(press(edit app, "1u"), 0, "walking", at(18, 9))
  expect app.day.troop.standing_at(at(19, 9)) is none
}

test "two who have swapped cells both refuse u" {
  var app = played(3, "1w2d3d4d5d6d_2mkk3djjjj2d")
  check_u_refused(edit app, "2", "Bongo can't go back, as Cleo has taken that cell.")
  check_u_refused(edit app, "3", "Cleo can't go back, as Bongo has taken that cell.")
}

test "any order that's carried out brings in one whom u has left waiting" {
  var app = played(1367, until_asha_waits + "4b1u")
  expect shows(press(edit app, each("2d", "2w", "2m", "2b", "r")), 0, "digging", at(19, 9))
}

test "through a season of random orders, every screen fits and marks each known danger" {
  set_time_limit(120s)
  number = u32(each(0..20))
  var app = App.new(number), rng = random.stream(number, 1)
  sentries = rng.between(1, 6)
  while not app.season.is_over() {
    if app.is_evening() {
      app.keep_day()
    } else if app.scene is not none {
      app.scene = none
    } else {
      for who in 0..6 {
        near = at(rng.between(0, 25), rng.between(0, 15))
        if rng.chance(0.7) { continue }
        app.day.troop.give_order(who, if who < sentries { :watch } else { :dig }, near) catch _ {}
      }

      app.end_turn()
    }

    screen = press(edit app, "")
    expect not screen.text().contains("…")
    if app.is_evening() or app.season.is_over() { continue }
    for predator in app.shown_day().predators {
      if predator.rumor() is some(cell) {
        expect glyph_on(screen, cell) is "??" | "!!" or glyph_on(screen, cell).ends_with("*")
      } else if predator.mood is not :stalking {
        mark = glyph_on(screen, predator.at)
        expect mark == "!!" or mark.contains(if predator.species is :jackal { "J" } else { "H" })
      }
    }
  }
}
