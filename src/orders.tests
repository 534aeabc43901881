// Orders, walks and reliefs.
import ./app { App }
import ./pictures { at, troop_from }
import ./screens { app_on, glyph_on, press, status_on }

test "a meerkat walks four cells a turn, and starts work when it arrives" {
  var troop = troop_from("A........^")
  troop.give_order(0, :watch, at(0, 0))
  expect troop.meerkats[0].at == at(4, 0) and troop.posts().is_empty()
  _ = troop.begin_turn()
  expect troop.meerkats[0].at == at(8, 0) and troop.posts().is_empty()
  _ = troop.begin_turn()
  expect troop.posts() == [at(9, 0)]
}

test "a second order in one turn walks from the same start" {
  var troop = troop_from(".....A")
  troop.give_order(0, :wait, at(20, 0))
  troop.give_order(0, :wait, at(20, 0))
  expect troop.meerkats[0].at == at(9, 0)
  troop.give_order(0, :wait, at(0, 0))
  expect troop.meerkats[0].at == at(1, 0)
}

test "diggers who are sent to one place spread over the nearest grubs" {
  var troop = troop_from("AB::.....:\nC")
  for who in 0..3 { troop.give_order(who, :dig, at(0, 0)) }
  expect troop.meerkats[..3].map(meerkat => meerkat.order.at) == [at(2, 0), at(3, 0), at(9, 0)]
  expect troop.meerkats[0].is_digging() and not troop.meerkats[2].is_digging()
  expect troop.give_order(3, :dig, at(0, 0)) fails :no_place
}

test "a walker doesn't stop on a mound, a burrow or another meerkat" {
  var troop = troop_from(each("A...^", "A...2", "A...B"))
  troop.give_order(0, :wait, at(20, 0))
  expect troop.meerkats[0].at == at(3, 0)
}

test "a walker doesn't stop where another has been sent" {
  var troop = troop_from("A.........B")
  troop.give_order(1, :wait, at(4, 0))
  troop.give_order(0, :wait, at(20, 0))
  expect troop.meerkats[0].at == at(3, 0)
}

test "one who was chased away leaves its cell and its grubs to the others" {
  var troop = troop_from("A:B")
  troop.give_order(0, :dig, at(0, 0))
  troop.chase_away(0)
  troop.give_order(1, :dig, at(0, 0))
  expect troop.meerkats[1].is_digging() and troop.meerkats[1].at == at(1, 0)
}

test "an order that's refused says why, until the next key" {
  var app = app_on("3.A")
  expect press(edit app, "d").text().contains("Asha can't find a free place")
  expect not press(edit app, "l").text().contains("can't")
}

test "one who was chased away takes no more orders" {
  var app = App.new(114)
  expect status_on(press(edit app, "1w2d3d4d5d6d_____r__1d"))
    == "Asha was chased away, and won't be back today."
}

// Changing the guard.

test "a sentry stays up until its relief arrives, and then goes to dig" {
  var troop = troop_from(":A^.....B")
  troop.give_order(0, :watch, at(2, 0))
  troop.give_order(1, :watch, at(2, 0))
  expect troop.meerkats[0].is_sentry() and not troop.meerkats[1].is_sentry()
  _ = troop.begin_turn()
  expect troop.meerkats[0].is_digging() and troop.meerkats[1].is_sentry()
}

test "two who are sent to one mound at once leave one sentry on it" {
  var troop = troop_from(each(":A^B", "A^B"))
  troop.give_order(1, :watch, at(0, 0))
  troop.give_order(0, :watch, at(0, 0))
  _ = troop.begin_turn()
  expect troop.posts().size == 1 and troop.meerkats[0].is_sentry()
}

test "a sentry who comes out of a burrow leaves the mound to one who was posted since" {
  var troop = troop_from("6A^B\n:")
  (first, second) = each((0, 1), (1, 0))
  troop.give_order(first, :watch, at(0, 0))
  troop.bolt(first)
  troop.give_order(second, :watch, at(0, 0))
  troop.resume_work()
  expect troop.meerkats[second].is_sentry() and troop.meerkats[first].is_digging()
}

test "a relief who had to take cover on the way still takes over" {
  var troop = troop_from(each("A^.6...B\n..:", "B^.6...A\n..:"))
  (sentry, relief) = if troop.meerkats[0].at == at(0, 0) { (0, 1) } else { (1, 0) }
  troop.give_order(sentry, :watch, at(0, 0))
  troop.give_order(relief, :watch, at(0, 0))
  troop.bolt(sentry)
  troop.bolt(relief)
  _ = troop.begin_turn()
  troop.resume_work()
  expect troop.meerkats[relief].is_sentry() and troop.meerkats[sentry].is_digging()
}

test "one who is still on its way leaves the mound to one who was sent after it" {
  var troop = troop_from("B^.......A:")
  troop.give_order(0, :watch, at(0, 0))
  troop.give_order(1, :watch, at(0, 0))
  _ = troop.begin_turn()
  expect troop.meerkats[1].is_sentry() and troop.meerkats[0].order.job is :dig
}

test "the later of two reliefs takes over from a sentry who has just run out of food" {
  var troop = troop_from(":C^.....A\n:......B")
  (first, second) = each((0, 1), (1, 0))
  troop.give_order(2, :watch, at(0, 0))
  for _ in 0..5 { troop.play_turn() }
  troop.give_order(first, :watch, at(0, 0))
  troop.give_order(second, :watch, at(0, 0))
  expect troop.begin_turn() == [:too_hungry(:cleo)]
  expect troop.meerkats[second].is_sentry() and troop.meerkats[first].order.job is :dig
}

test "r leaves a sentry who was posted after the alarm on its mound" {
  var app = App.new(2092)
  expect press(edit app, "1w2d3d4d5d6d___r2d__5w").text().contains("Ebo   sentry")
  screen = press(edit app, "r").text()
  expect screen.contains("Ebo   sentry") and screen.contains("Asha  digging")
}

test "a later order for a relief doesn't put the old sentry back up" {
  var app = App.new(3)
  screen = press(edit app, "1w2w2d")
  expect glyph_on(screen, at(16, 7)) == "▟▙" and screen.text().contains("Asha  digging")
  expect glyph_on(press(edit app, "1w"), at(16, 7)) == "1▴"
}

// Stepping in, once a place is free.

test "one who was kept off its grubs by a passer-by steps in when that has gone" {
  var troop = troop_from("B...:A\n6")
  troop.give_order(1, :wait, at(20, 0))
  troop.give_order(0, :dig, at(0, 0))
  expect troop.meerkats[1].at == at(4, 0) and not troop.meerkats[0].is_digging()
  match each("next turn", "new order", "bolt") {
    "next turn" => _ = troop.begin_turn()
    "new order" => troop.give_order(1, :wait, at(0, 5))
    else => troop.bolt(1)
  }

  expect troop.meerkats[0].is_digging()
}

test "one who is sent back to work takes its grubs from under a runner who is sent back too" {
  var troop = troop_from("6...:...B\n.A")
  troop.bolt(1)
  troop.give_order(0, :dig, at(0, 0))
  troop.bolt(0)
  expect troop.meerkats[1].at == at(4, 0)
  troop.resume_work()
  expect troop.meerkats[0].is_digging()
}

test "one who steps in makes room for the next" {
  var troop = troop_from("C...:B\n\n\n.....A")
  troop.give_order(2, :wait, at(20, 0))
  troop.give_order(1, :dig, at(0, 0))
  troop.give_order(0, :wait, troop.meerkats[1].at)
  expect not troop.meerkats[0].is_at_work() and not troop.meerkats[1].is_at_work()
  troop.give_order(2, :wait, at(0, 0))
  expect troop.meerkats[0].is_at_work() and troop.meerkats[1].is_digging()
}

test "a digger doesn't spend a turn beside the free grubs that it's making for" {
  var app = App.new(489)
  expect press(edit app, "1w2d3d4d5d6d_").text().contains("Bongo digging")
}
