// Taking back this turn's orders, with u.
import ./app { App }
import ./cell { all_cells }
import ./pictures { at, troop_from }
import ./screens {
  app_on, bellies, glyph_on, home, places, played, press, second_turn, shade_on, shows, status_on,
  west,
}

// In season 1367, Asha is then waiting beside her grubs, where Dune has stopped on his way.
const until_asha_waits = "1w2d3d4d5d6d_llllll5w4d_"

// Gives the first two meerkats their jobs, and starts the turn in which they're found at them.
fn found_at_work(picture: Str, first: Job, second: Job) -> Troop {
  var troop = troop_from(picture)
  troop.give_order(0, first, troop.meerkats[0].at)
  troop.give_order(1, second, troop.meerkats[1].at)
  _ = troop.begin_turn()
  troop
}

fn check_refused(troop: Troop, who: Member, expected: Refusal) {
  var after = copy troop
  after.take_back(who) catch refusal {
    expect refusal == expected and after == troop
    return
  }

  panic("the meerkat was put back")
}

// u says why it can't, and nothing else changes.
fn check_u_refused(edit app: App, pick: Str, line: Str) {
  before = app.day
  expect status_on(press(edit app, "{pick}u")) == line and app.day == before
}

// Neither the state nor the screen changes.
fn check_u_ignored(edit app: App, title: Str) {
  before = app
  screen = press(edit app, "")
  expect screen.text().contains(title)
  expect press(edit app, "u").runs() == screen.runs() and app == before
}

test "all of a turn's orders for one meerkat are taken back at once" {
  var troop = found_at_work("6A^B:", :watch, :dig)
  found = troop.meerkats
  who = each(0, 1)
  troop.give_order(who, :wait, at(9, 9))
  troop.bolt(who)
  if each(false, true) { troop.resume_work() }
  troop.take_back(who)
  expect troop.meerkats == found
  check_refused(troop, who, :nothing_to_take_back)
}

test "u takes back all of the picked meerkat's orders, and costs nothing" {
  var app = second_turn()
  expect shows(press(edit app, "2m2b3m"), 2, "idle", at(13, 8)) and places(app)[1] == home
  screen = press(edit app, "2u")
  expect shows(screen, 1, "digging", at(14, 6)) and shows(screen, 2, "idle", at(13, 8))
  expect glyph_on(screen, home) == "Ω3" and status_on(screen) == "Bongo is back as the turn began."
  check_u_refused(edit app, "", "Bongo has nothing to take back.")

  var untouched = second_turn()
  expect press(edit app, "3u_").runs() == press(edit untouched, "3_").runs()
  expect app.day.troop.meerkats == untouched.day.troop.meerkats
  expect app.day.troop.ground == untouched.day.troop.ground
  expect bellies(app) == [6, 16, 16, 16, 16, 16]
}

test "u puts a walker back on its way, and never reaches into an earlier turn" {
  var app = second_turn()
  expect shows(press(edit app, "h".repeat(12) + "2m_"), 1, "walking", at(6, 6))
  check_u_refused(edit app, "", "Bongo has nothing to take back.")
  expect press(edit app, "b").text().contains("Bongo in a burrow") and places(app)[1] == west
  screen = press(edit app, "u")
  expect shows(screen, 1, "walking", at(6, 6)) and glyph_on(screen, west) == "Ω1"
  _ = press(edit app, "_")
  expect places(app)[1] == at(3, 8)
}

test "u makes a sleeper one who has had no order again" {
  var app = played(3, "1b2b3b4b5b6b{"_".repeat(24)}nr")
  screen = press(edit app, "2u1u")
  expect places(app)[..2] == [home, home] and glyph_on(screen, home) == "Ω1"
  expect screen.text().count("in a burrow\n") == 2 and screen.text().count(" idle") == 4
  after = press(edit app, "r")
  for who in 0..2 {
    expect shows(after, who, "idle", places(app)[who]) and places(app)[who].touches(home)
  }
}

test "a new order can follow u, which ends a preview and says its line until the next key" {
  var app = second_turn(), direct = second_turn()
  expect status_on(press(edit app, "2mvu")) == "Bongo is back as the turn began."
  expect press(edit app, "b").runs() == press(edit direct, "2b").runs()
}

// When there's nothing to take back.

test "nothing is taken back from an earlier turn, or for one who was chased away" {
  var troop = troop_from("6A:")
  troop.give_order(0, :dig, at(0, 0))
  match each("next turn", "played", "night", "chased") {
    "next turn" => _ = troop.begin_turn()
    "played" => troop.play_turn()
    "night" => troop = troop.after_night(troop.ground)
    else => troop.chase_away(0)
  }

  check_refused(troop, 0, :nothing_to_take_back)
}

test "a repeated order leaves nothing to take back" {
  var troop = found_at_work("6A^B:", :watch, :dig)
  troop.give_order(0, :watch, at(0, 0))
  troop.give_order(1, :dig, at(0, 0))
  check_refused(troop, each(0, 1), :nothing_to_take_back)
}

test "u has nothing to take back for one who was chased away" {
  var app = App.new(114)
  expect press(edit app, "1w2d3d4d5d6d_____r__").text().contains("Asha  chased away")
  check_u_refused(edit app, "1", "Asha has nothing to take back.")
}

test "u does nothing on the DANGER screen, and afterwards sends one runner back after r" {
  var app = played(18, "1w2d3d4d5d6d____")
  check_u_ignored(edit app, "DANGER!")
  found = press(edit app, "_")
  expect shows(found, 5, "fleeing", at(22, 3)) and glyph_on(found, at(23, 3)) == "Ω1"
  expect shows(press(edit app, "r"), 5, "digging", at(14, 3))
  others = copy app.day.troop.meerkats[..5]
  screen = press(edit app, "6u")
  expect shows(screen, 5, "fleeing", at(22, 3)) and glyph_on(screen, at(23, 3)) == "Ω1"
  expect app.day.troop.meerkats[..5] == others and others.all(meerkat => meerkat.state is :out)
}

test "u does nothing on a tally" {
  var app = played(3, "1b2b3b4b5b6b{"_".repeat(23)}1d_")
  check_u_ignored(edit app, "Evening tally")
  _ = press(edit app, "n{"_".repeat(24)}".repeat(4) + "n")
  check_u_ignored(edit app, "The season's tally")
}

// When another is in the way.

test "u is refused while another has the meerkat's cell" {
  var app = second_turn()
  expect shows(press(edit app, "2mkk3d"), 2, "digging", at(14, 6))
  check_u_refused(edit app, "2", "Bongo can't go back, as Cleo has taken that cell.")
  expect shows(press(edit app, ""), 1, "idle", at(14, 7))
  _ = press(edit app, "3u2u")
  expect app.day.troop.meerkats == second_turn().day.troop.meerkats
}

test "two who have swapped cells both refuse u" {
  var app = played(3, "1w2d3d4d5d6d_2mkk3djjjj2d")
  check_u_refused(edit app, "2", "Bongo can't go back, as Cleo has taken that cell.")
  check_u_refused(edit app, "3", "Cleo can't go back, as Bongo has taken that cell.")
}

test "u is refused while another is on the way to the meerkat's grubs or its place" {
  var app = second_turn()
  expect shows(press(edit app, "2mkk6d"), 5, "walking", at(15, 6))
  check_u_refused(edit app, "2", "Bongo can't go back, as Fig has been sent to those grubs.")

  app = app_on("6.A......B")
  _ = press(edit app, "1mll2m")
  check_u_refused(edit app, "1", "Asha can't go back, as Bongo has been sent to that place.")
}

test "a meerkat can't go back to a job that another has been sent to, even from a burrow" {
  (job, refusal) =
    each((Job.dig, Refusal.grubs_promised(:bongo)), (Job.wait, Refusal.place_promised(:bongo)))
  var troop = found_at_work("6A:........B", job, :wait)
  place = troop.meerkats[0].at
  if each(false, true) { troop.bolt(0) }
  _ = troop.begin_turn()
  troop.give_order(0, :wait, at(0, 2))
  troop.give_order(1, job, place)
  check_refused(troop, 0, refusal)
}

test "u is refused while the meerkat's burrow is full" {
  var app = played(3, "1b2b3b_1d4b")
  check_u_refused(edit app, "1", "Asha can't go back, as that burrow has no room left.")
}

test "a meerkat can't go back to a burrow that has filled up, but can to a place that it holds" {
  var troop = troop_from(each("1AB:....5", "1....AB:......5"))
  troop.bolt(0)
  _ = troop.begin_turn()
  found = troop.meerkats[0]
  troop.give_order(0, :dig, at(0, 0))
  var again = copy troop
  again.bolt(0)
  again.take_back(0)
  expect again.meerkats[0] == found

  troop.bolt(1)
  check_refused(troop, 0, :burrow_full)
  troop.take_back(1)
  troop.take_back(0)
  expect troop.meerkats[0] == found
}

test "one who was chased away keeps nobody from going back" {
  var troop = troop_from("6A:B")
  troop.give_order(1, :dig, at(0, 0))
  troop.chase_away(1)
  troop.give_order(0, :dig, at(0, 0))
  _ = troop.begin_turn()
  troop.give_order(0, :wait, at(0, 2))
  troop.take_back(0)
  expect troop.meerkats[0].is_digging()
}

// Those who are waiting for a place.

test "one who is waiting for its grubs steps in when the passer-by is put back" {
  var troop = troop_from("B...:A\n6")
  troop.give_order(1, :wait, at(20, 0))
  troop.give_order(0, :dig, at(0, 0))
  troop.take_back(1)
  expect troop.meerkats[0].is_digging() and troop.meerkats[1].at == at(0, 0)
}

test "one who was found waiting goes back to waiting, so the passer-by can go back too" {
  // Asha stops on the grubs just before Bongo is relieved and sent to them.
  var troop = troop_from("A.......:B^......C")
  troop.give_order(0, :wait, at(25, 0))
  troop.give_order(1, :watch, at(0, 0))
  troop.give_order(2, :watch, at(0, 0))
  _ = troop.begin_turn()
  found = troop.meerkats
  expect found[0].at == at(8, 0) and found[1].order.at == at(8, 0)

  troop.give_order(0, :wait, at(0, 0))
  troop.give_order(3, :wait, at(0, 15))
  expect troop.meerkats[1].is_digging()
  check_refused(troop, 0, :cell_taken(:bongo))
  for who in [1, 3] { troop.take_back(who) }
  expect troop.meerkats[1] == found[1]

  // It steps in after the next order, like anyone else.
  var ordered = copy troop
  ordered.give_order(3, :wait, at(0, 15))
  expect ordered.meerkats[1].is_digging()
  troop.take_back(0)
  expect troop.meerkats == found
}

test "one who stepped in blocks another's u, and goes back to waiting beside a free place" {
  var app = played(1367, until_asha_waits + "4b")
  expect places(app)[0] == at(19, 9)
  check_u_refused(edit app, "4", "Dune can't go back, as Asha has taken that cell.")
  expect shows(press(edit app, "1u"), 0, "walking", at(18, 9))
  expect app.day.troop.standing_at(at(19, 9)) is none
}

test "any order that's carried out brings in one whom u has left waiting" {
  var app = played(1367, until_asha_waits + "4b1u")
  expect shows(press(edit app, each("2d", "2w", "2m", "2b", "r")), 0, "digging", at(19, 9))
}

// Reliefs.

test "u after a relief puts the newcomer and the old sentry back together" {
  var app = second_turn()
  expect shows(press(edit app, "2w"), 1, "sentry", at(16, 7)) and places(app)[0] == at(16, 5)
  check_u_refused(edit app, "1", "Asha can't go back, as Bongo has taken that cell.")
  screen = press(edit app, "2u")
  expect shows(screen, 1, "digging", at(14, 6)) and shows(screen, 0, "sentry", at(16, 7))
  expect status_on(screen) == "Bongo is back as the turn began."
}

test "a sentry who has had an order since its relief only goes back by its own u" {
  var app = second_turn()
  screen = press(edit app, "2w1m2u")
  expect shows(screen, 1, "digging", at(14, 6)) and shows(screen, 0, "idle", at(14, 7))
  expect all_cells.all(
    cell => cell == app.cursor or places(app).has(cell) or shade_on(screen, cell) is :dark
  )
  after = press(edit app, "1u")
  expect shows(after, 0, "sentry", at(16, 7)) and shade_on(after, at(17, 7)) is :guarded
}

test "the two go back even if the old sentry has taken the newcomer's grubs" {
  var app = played(4, "1w2d3d4d5d6d_")
  relieved = press(edit app, "3w")
  expect shows(relieved, 2, "sentry", at(12, 7)) and shows(relieved, 0, "digging", at(11, 5))
  screen = press(edit app, "u")
  expect shows(screen, 0, "sentry", at(12, 7)) and shows(screen, 2, "digging", at(11, 5))
}

test "if the newcomer can't go back, neither does the old sentry" {
  var app = second_turn()
  _ = press(edit app, "2wkk3d")
  check_u_refused(edit app, "2", "Bongo can't go back, as Cleo has taken that cell.")
  _ = press(edit app, "3u2u")
  expect app.day.troop.meerkats == second_turn().day.troop.meerkats
}

test "the old sentry goes back with just the one who relieved it and is still up" {
  (keys, goes_back) = each(
    ("2w2w2u", true),
    ("1w2w2u", true),
    ("2wr2u", true),
    ("2w1m1w2w2u", true),
    ("2w2u2w2u", true),
    ("1m2w2u", false),
    ("2w1b2u", false),
    ("2w1br2u", false),
    ("2w2m2u", false),
    ("2w3w2u", false),
    ("2w3w3u", false),
    ("2w_2u", false),
  )
  var app = second_turn()
  _ = press(edit app, keys[..keys.size - 1])
  before = app.day.troop.meerkats
  found = second_turn().day.troop.meerkats
  _ = press(edit app, "u")
  for who, now in app.day.troop.meerkats {
    is_back = if who == 0 { goes_back } else { who == app.picked and not keys.has('_') }
    expect now == if is_back { found[who] } else { before[who] }
  }
}

test "a relief that r brings about is taken back like one by w" {
  var troop = found_at_work(":A^.6...B", :watch, :wait)
  troop.give_order(1, :watch, at(0, 0))
  troop.bolt(1)
  _ = troop.begin_turn()
  found = troop.meerkats
  troop.resume_work()
  expect found[0].is_sentry() and troop.meerkats[1].is_sentry()
  troop.take_back(1)
  expect troop.meerkats == found
}

test "if r brings two reliefs to one mound, the old sentry goes back with the one who stays up" {
  var troop = found_at_work(":A^.6...B\n:.......C", :watch, :wait)
  (first, last) = each((1, 2), (2, 1))
  for who in [first, last] {
    troop.give_order(who, :watch, at(0, 0))
    troop.bolt(who)
  }

  _ = troop.begin_turn()
  troop.resume_work()
  expect troop.meerkats[last].is_sentry()
  troop.take_back(last)
  expect troop.meerkats[0].is_sentry() and troop.meerkats[first].state is :out
}

test "a sentry who was relieved on another mound doesn't go back with the newcomer" {
  var troop = found_at_work(":A^B^", :watch, :wait)
  troop.give_order(0, :watch, at(4, 0))
  troop.give_order(1, :watch, at(4, 0))
  troop.give_order(1, :watch, at(2, 0))
  troop.take_back(1)
  expect troop.meerkats[0].is_digging() and troop.meerkats[1].at == at(3, 0)
}

test "a sentry goes back up while another is on the way, and is still relieved" {
  var troop = found_at_work(":A^......B", :watch, :wait)
  troop.give_order(0, :wait, at(0, 2))
  troop.give_order(1, :watch, at(0, 0))
  troop.take_back(0)
  expect troop.meerkats[0].is_sentry()
  _ = troop.begin_turn()
  expect troop.meerkats[1].is_sentry() and troop.meerkats[0].is_digging()
}

test "taking back a repeated watch order lets the relief take over after all" {
  var troop = found_at_work(":A^.........B", :watch, :wait)
  troop.give_order(1, :watch, at(0, 0))
  _ = troop.begin_turn()
  is_relief_called_off = each(false, true)
  if is_relief_called_off { troop.give_order(1, :wait, at(9, 9)) }
  troop.give_order(0, :watch, at(0, 0))
  troop.take_back(0)
  if is_relief_called_off { troop.take_back(1) }
  _ = troop.begin_turn()
  expect troop.meerkats[1].is_sentry() and troop.meerkats[0].is_digging()
}
