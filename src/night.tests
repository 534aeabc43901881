// Where the troop sleeps, what a night does, and how the next day starts.
import ./app { App }
import ./cell { all_cells }
import ./meerkat { State }
import ./pictures { at, troop_from }
import ./predator { Predator }
import ./screens { app_on, bellies, first_evening, glyph_on, places, press, second_dawn }

fn states_after_night(troop: Troop) -> List<State> {
  troop.after_night(troop.ground).meerkats.map(meerkat => meerkat.state)
}

test "a runner keeps its burrow for the night, though a digger is nearer to it" {
  var troop = troop_from("1.:B....A\n\n\n\n\n\n\n\n\n1\n4")
  troop.give_order(1, :dig, at(2, 0))
  troop.bolt(0)
  expect troop.meerkats[0].state == :fleeing(0) and troop.meerkats[0].at == at(4, 0)
  expect troop.meerkats[1].is_digging() and troop.meerkats[1].at == at(2, 0)
  expect states_after_night(troop)[..2] == [:hiding(0), :hiding(1)]
}

test "one who is in a burrow or running for one keeps it, though a nearer place is free" {
  var troop = troop_from(each("1BA...5", "1BA..............5"))
  troop.bolt(1)
  troop.bolt(0)
  troop.give_order(1, :wait, at(5, 0))
  expect troop.room_in(0) == 1 and states_after_night(troop)[0] == :hiding(1)
}

test "at dusk the nearer meerkat gets a last place, and all six find one with none to spare" {
  troop = troop_from("ABCDEF.1.1.1.1.1.1")
  expect states_after_night(troop) == [5, 4, 3, 2, 1, 0].map(burrow => State.hiding(burrow))
}

test "one chooses for the night from where it stands, and not from where its turn began" {
  var troop = troop_from("3A.......3")
  troop.give_order(0, :wait, at(5, 0))
  expect states_after_night(troop)[0] == :hiding(1)
}

test "those who were chased away choose last, from where they were caught, the nearer first" {
  var troop = troop_from("2.BA..C.....4")
  troop.chase_away(0)
  troop.chase_away(1)
  expect states_after_night(troop)[..3] == [:hiding(1), :hiding(0), :hiding(0)]
}

// What the night changes.

test "the night takes 6 from a belly, down to empty, and all from one who was chased away" {
  var troop = troop_from("A:B:C^D")
  troop.give_order(0, :dig, at(1, 0))
  troop.give_order(1, :dig, at(3, 0))
  troop.give_order(2, :watch, at(0, 0))
  for _ in 0..3 { troop.play_turn() }
  troop.chase_away(1)
  expect troop.meerkats[..4].map(meerkat => meerkat.belly) == [19, 19, 4, 7]
  dawn = troop.after_night(troop.ground)
  expect dawn.meerkats[..4].map(meerkat => meerkat.belly) == [13, 0, 0, 1]
  expect dawn.meerkats.all(meerkat => meerkat.grubs_eaten == 0 and meerkat.turns_watched == 0)
}

test "n passes the night, and the troop wakes in burrows with what's left in its bellies" {
  var app = first_evening()
  tally = press(edit app, "").text()
  for row in [
    "Asha    fed              14",
    "Bongo   chased away      15",
    "Cleo    fed              18",
    "Dune    chased away       6",
    "Ebo     hungry            9",
    "Fig     hungry            7",
  ] {
    expect tally.contains(row)
  }

  expect tally.contains("Score so far: 2 out of 30.")

  // Dune was caught nearer to the burrow that Cleo gets.
  expect places(app)[3].distance_squared(at(13, 3)) < places(app)[2].distance_squared(at(13, 3))
  screen = press(edit app, "n").text()
  expect screen.contains("06:00  24 turns left  #1 day 2") and screen.count("in a burrow\n") == 6
  expect places(app) == [at(14, 8), at(3, 2), at(13, 3), at(7, 13), at(14, 8), at(14, 8)]
  expect bellies(app) == [8, 0, 12, 0, 3, 1]
  expect app.cursor == App.new(1).cursor and app.picked == 0
}

test "a cell grows back two grubs a night, up to what it had at first" {
  var troop = troop_from("A:B,.:")
  first = troop.ground
  troop.give_order(0, :dig, at(1, 0))
  troop.give_order(1, :dig, at(3, 0))
  for _ in 0..3 { troop.play_turn() }
  expect troop.ground.grubs[..6] == [0, 1, 0, 0, 0, 4]
  dawn = troop.after_night(first)
  expect dawn.ground.grubs[..6] == [0, 3, 0, 1, 0, 4]
  expect dawn.after_night(first).ground == first
}

test "by dawn the grubs have grown back, up to what the season began with" {
  first = App.new(1).day.troop.ground
  dusk = first_evening().day.troop.ground
  dawn = second_dawn().day.troop.ground
  for (cell, grubs) in [(at(16, 7), [3, 0, 2]), (at(12, 5), [1, 0, 1]), (at(11, 5), [3, 2, 3])] {
    expect [first.grubs_at(cell), dusk.grubs_at(cell), dawn.grubs_at(cell)] == grubs
  }

  for cell in all_cells {
    if dusk.grubs_at(cell) != first.grubs_at(cell) { continue }
    expect dawn.grubs_at(cell) == first.grubs_at(cell)
  }
}

test "no predator, cry or track is left at dawn" {
  var app = app_on("6.A^")
  app.day.turns_played = 23
  app.day.predators = [Predator.new(:jackal, at(13, 0)), Predator.new(:jackal, at(0, 15))]
  dusk = press(edit app, "w_").text()
  expect dusk.contains("Jk") and dusk.contains("~~") and dusk.contains("??")
  dawn = press(edit app, "_n").text()
  expect dawn.contains("day 2") and app.day.predators.is_empty()
  expect not dawn.contains("Jk") and not dawn.contains("~~") and not dawn.contains("??")
}

// Coming out at dawn.

test "a meerkat stays where it slept until it's ordered out, and then walks from there" {
  var troop = troop_from("6.........A:")
  troop.give_order(0, :dig, at(0, 0))
  troop = troop.after_night(troop.ground)
  expect troop.begin_turn().is_empty() and troop.room_in(0) == 0
  troop.give_order(0, :dig, at(0, 0))
  expect troop.meerkats[0].at == at(4, 0) and troop.room_in(0) == 1
}

test "at dawn an order brings out just the one who can obey it" {
  var app = second_dawn()
  refused = press(edit app, "2w").text()
  expect refused.contains("Bongo is too hungry to stand sentry.")
  expect refused.contains("Bongo in a burrow") and app.day == second_dawn().day
  screen = press(edit app, "1w")
  expect glyph_on(screen, at(12, 8)) == "1▴" and glyph_on(screen, at(14, 8)) == "Ω1"
  expect press(edit app, "_").text().count("in a burrow\n") == 5
  expect bellies(app) == [6, 0, 11, 0, 2, 0] and places(app)[1..] == places(second_dawn())[1..]
}

test "at dawn r brings all six out, to stand idle next to where they slept" {
  var app = second_dawn()
  burrows = places(app)
  screen = press(edit app, "r")
  expect screen.text().count(" idle") == 6 and Set.of(places(app)).size == 6
  for who, place in places(app) { expect place.touches(burrows[who]) and place != burrows[who] }
  for burrow in app.day.troop.ground.burrows {
    expect glyph_on(screen, burrow.at) == "Ω{burrow.capacity}"
  }
}

test "those who have had no order since they woke come out to stand beside their burrow" {
  var troop = troop_from("\n.6..A:B^")
  troop.give_order(0, :dig, at(0, 0))
  troop.give_order(1, :watch, at(0, 0))
  troop = troop.after_night(troop.ground)
  for _ in 0..each(0, 2) { _ = troop.begin_turn() }
  troop.resume_work()
  expect troop.meerkats.all(
    meerkat => meerkat.is_at_work() and meerkat.order.job is :wait and meerkat.at.touches(at(1, 1))
  )
  expect Set.of(troop.meerkats.map(meerkat => meerkat.at)).size == 6 and troop.room_in(0) == 6
}

test "one who has had an order since it woke goes back to that" {
  var troop = troop_from("\n.6..:")
  troop = troop.after_night(troop.ground)
  troop.give_order(0, :dig, at(0, 0))
  troop.bolt(0)
  troop.resume_work()
  expect troop.meerkats[0].is_digging()

  // Being brought out is an order too.
  first = troop
  for who in members { troop.bolt(who) }
  troop.resume_work()
  expect troop == first
}

test "a sleeper doesn't come out onto a cell that another stands on or has been sent to" {
  var troop = troop_from("\n.1A.......5")
  troop = troop.after_night(troop.ground)
  troop.give_order(1, :wait, at(1, 0))
  troop.bolt(1)
  troop.give_order(2, :wait, at(1, 2))
  troop.resume_work()
  expect troop.meerkats[0].at == at(0, 1) and troop.meerkats[0].is_at_work()

  troop = troop_from("\n.1A...5")
  troop = troop.after_night(troop.ground)
  for (who, place) in [(1, at(1, 0)), (2, at(1, 2)), (3, at(0, 1))] {
    troop.give_order(who, :wait, place)
  }

  expect troop.standing_at(at(2, 1)) is not none
  troop.resume_work()
  expect troop.meerkats[0].at == at(0, 0) and troop.meerkats[0].is_at_work()
}

test "with no free cell next to its burrow, a sleeper takes the nearest beyond" {
  var troop = troop_from("6")
  troop = troop.after_night(troop.ground)
  troop.resume_work()
  expect troop.meerkats.map(meerkat => meerkat.at)
    == [at(1, 0), at(0, 1), at(1, 1), at(2, 0), at(0, 2), at(2, 1)]
}
