// Running for a burrow, and coming out again.
import ./app { App }
import ./pictures { at, troop_from }
import ./screens { east, glyph_on, home, press, west }

const aim_west = "hhhhhhhhhh"

test "a meerkat takes the nearest burrow that has room, even if another has only set off for it" {
  var troop = troop_from("1....AB.........6")
  troop.bolt(0)
  troop.bolt(1)
  expect troop.meerkats[0].state == :fleeing(0) and troop.meerkats[1].state == :fleeing(1)
  _ = troop.begin_turn()
  expect troop.meerkats[0].state == :hiding(0) and troop.meerkats[0].at == at(0, 0)
  expect troop.meerkats[1].state == :fleeing(1) and troop.meerkats[1].at == at(14, 0)
}

test "a new order gives up a meerkat's place" {
  var troop = troop_from("1A.B.........6")
  troop.bolt(0)
  expect troop.room_in(0) == 0
  troop.give_order(0, :wait, at(1, 1))
  troop.bolt(1)
  expect troop.meerkats[1].state == :hiding(0)
}

test "an alarm finds a place for all six when there's none to spare" {
  var troop = troop_from("ABCDEF.1.1.1.1.1.1")
  troop.scatter([at(0, 0)])
  expect troop.meerkats.map(meerkat => meerkat.refuge()) == [5, 4, 3, 2, 1, 0]
}

test "a bolt does nothing for one who is in a burrow or was chased away" {
  var troop = troop_from("1BA...1\nC")
  troop.bolt(1)
  troop.bolt(0)
  troop.give_order(1, :wait, at(1, 0))
  troop.chase_away(2)
  before = troop
  troop.bolt(each(0, 2))
  expect troop == before and troop.meerkats[0].state == :hiding(1)
}

test "a bolt after another order takes the burrow nearest to where the turn began" {
  var app = App.new(3)
  screen = press(edit app, "{aim_west}2mb")
  expect app.day.troop.meerkats[1].start == at(13, 8)
  expect screen.text().contains("Bongo in a burrow")
  expect glyph_on(screen, home) == "Ω2" and glyph_on(screen, west) == "Ω1"
}

test "a bolt takes back this turn's part of an earlier turn's walk" {
  var app = App.new(3)
  screen = press(edit app, "{aim_west}3m_b")
  expect app.day.troop.meerkats[2].start == at(11, 8)
  expect screen.text().contains("Cleo  in a burrow")
  expect glyph_on(screen, home) == "Ω2" and glyph_on(screen, west) == "Ω1"
}

test "a meerkat who was just ordered out of a burrow bolts back into it" {
  var app = App.new(3)
  screen = press(edit app, "1b_{aim_west}mb")
  expect app.day.troop.meerkats[0].start == home
  expect screen.text().contains("Asha  in a burrow")
  expect glyph_on(screen, home) == "Ω2" and glyph_on(screen, west) == "Ω1"
}

test "with home full, a bolt takes the next nearest burrow to where the turn began" {
  var app = App.new(3)
  screen = press(edit app, "1b3b4b{aim_west}6mb")
  expect app.day.troop.meerkats[5].start == at(15, 7)
  expect screen.text().contains("Fig   fleeing")
  expect glyph_on(screen, east) == "Ω0" and glyph_on(screen, west) == "Ω1"
}

test "a bolt doesn't take back the walk of a turn that's over" {
  var app = App.new(3)
  screen = press(edit app, "{aim_west}2m_b")
  expect app.day.troop.meerkats[1].start == at(9, 8)
  expect screen.text().contains("Bongo in a burrow")
  expect glyph_on(screen, west) == "Ω0" and glyph_on(screen, home) == "Ω3"
}

// A runner who bolts again.

test "a runner who bolts again keeps its burrow on a tie" {
  var troop = troop_from("1B....A.....1")
  troop.bolt(1)
  troop.bolt(0)
  troop.give_order(1, :wait, at(1, 0))
  troop.bolt(0)
  expect troop.room_in(0) == 1 and troop.meerkats[0].state == :fleeing(1)
}

test "a runner keeps its burrow into the next turn, and chooses again from where that turn began" {
  var troop = troop_from("1BA..............6")
  troop.bolt(1)
  troop.bolt(0)
  troop.give_order(1, :wait, at(1, 0))
  _ = troop.begin_turn()
  expect troop.meerkats[0].state == :fleeing(1) and troop.meerkats[0].at == at(10, 0)
  troop.bolt(0)
  expect troop.meerkats[0].state == :fleeing(0) and troop.meerkats[0].at == at(2, 0)
}

test "a runner can bolt again when every place is taken" {
  var troop = troop_from("1.....A..........5")
  for who in members { troop.bolt(who) }
  expect troop.room_in(0) == 0 and troop.room_in(1) == 0 and troop.meerkats[0].state == :fleeing(0)
  before = troop
  troop.bolt(0)
  expect troop == before
}

test "a runner keeps its burrow when a nearer place is freed, until it's told to bolt again" {
  var app = App.new(3)
  expect glyph_on(press(edit app, "1b3b4b2b"), west) == "Ω0"
  freed = press(edit app, "1d")
  expect freed.text().contains("Bongo fleeing")
  expect glyph_on(freed, home) == "Ω1" and glyph_on(freed, west) == "Ω0"
  screen = press(edit app, "2b")
  expect screen.text().contains("Bongo in a burrow")
  expect glyph_on(screen, home) == "Ω0" and glyph_on(screen, west) == "Ω1"
}

test "a second bolt counts the runner's own place as free, and takes it no farther" {
  var app = App.new(3)
  screen = press(edit app, "1b3b4b2bb")
  expect screen.text().contains("Bongo fleeing") and app.day.troop.meerkats[1].at == at(9, 8)
  expect glyph_on(screen, west) == "Ω0" and glyph_on(screen, east) == "Ω1"
}

// Going back to work.

test "those who took cover go back to the jobs that they left" {
  var troop = troop_from("6A^\nB:")
  troop.give_order(0, :watch, at(0, 0))
  troop.give_order(1, :dig, at(0, 0))
  troop.bolt(0)
  troop.bolt(1)
  _ = troop.begin_turn()
  expect troop.posts().is_empty() and troop.room_in(0) == 4
  troop.resume_work()
  expect troop.posts() == [at(2, 0)] and troop.meerkats[1].is_digging() and troop.room_in(0) == 6
}

test "a runner goes back to work too" {
  var troop = troop_from("6......A:")
  troop.give_order(0, :dig, at(0, 0))
  troop.bolt(0)
  expect troop.meerkats[0].state == :fleeing(0)
  troop.resume_work()
  expect troop.meerkats[0].is_digging() and troop.room_in(0) == 6
}
