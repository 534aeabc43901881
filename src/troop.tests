import ./meerkat { State }
import ./pictures { at, ground_from, troop_from }

test "the troop wakes on six cells around the first burrow" {
  troop = Troop.at_dawn(ground_from("\n.^3.....3"))
  expect troop.meerkats.all(
    meerkat => meerkat.at.touches(at(2, 1)) and troop.ground.is_open(meerkat.at)
  )
  expect Set.of(troop.meerkats.map(meerkat => meerkat.at)).size == 6
}

fn states_after_night(troop: Troop) -> List<State> {
  troop.after_night(troop.ground).meerkats.map(meerkat => meerkat.state)
}

test "a runner keeps its burrow for the night, though a digger is nearer to it" {
  var troop = troop_from("1.:B....A\n\n\n\n\n\n\n\n\n1\n4")
  troop.give_order(1, :dig, at(2, 0))
  troop.take_cover(0)
  expect troop.meerkats[0].state == :fleeing(0) and troop.meerkats[0].at == at(4, 0)
  expect troop.meerkats[1].is_digging() and troop.meerkats[1].at == at(2, 0)
  expect states_after_night(troop)[..2] == [:hiding(0), :hiding(1)]
}

test "one who is in a burrow or running for one keeps it, though a nearer place is free" {
  var troop = troop_from(each("1BA...5", "1BA..............5"))
  troop.take_cover(1)
  troop.take_cover(0)
  troop.give_order(1, :wait, at(5, 0))
  expect troop.room_in(0) == 1 and states_after_night(troop)[0] == :hiding(1)
}

test "at dusk the nearer meerkat gets a last place, and all six find one with none to spare" {
  troop = troop_from("ABCDEF.1.1.1.1.1.1")
  expect states_after_night(troop) == [5, 4, 3, 2, 1, 0].map(burrow => State.hiding(burrow))
}

test "one chooses for the night from where it stands, and not from where its turn began" {
  var troop = troop_from("3A.......3")
  troop.give_order(0, :wait, at(5, 0))
  expect states_after_night(troop)[0] == :hiding(1)
}

test "those who were chased away choose last, from where they were caught, the nearer first" {
  var troop = troop_from("2.BA..C.....4")
  troop.chase_away(0)
  troop.chase_away(1)
  expect states_after_night(troop)[..3] == [:hiding(1), :hiding(0), :hiding(0)]
}

test "the night takes 6 from a belly, down to empty, and all from one who was chased away" {
  var troop = troop_from("A:B:C^D")
  troop.give_order(0, :dig, at(1, 0))
  troop.give_order(1, :dig, at(3, 0))
  troop.give_order(2, :watch, at(0, 0))
  for _ in 0..3 { troop.work() }
  troop.chase_away(1)
  expect troop.meerkats[..4].map(meerkat => meerkat.belly) == [19, 19, 4, 7]
  dawn = troop.after_night(troop.ground)
  expect dawn.meerkats[..4].map(meerkat => meerkat.belly) == [13, 0, 0, 1]
  expect dawn.meerkats.all(meerkat => meerkat.grubs_eaten == 0 and meerkat.turns_watched == 0)
}

test "a cell grows back two grubs a night, up to what it had at first" {
  var troop = troop_from("A:B,.:")
  first = troop.ground
  troop.give_order(0, :dig, at(1, 0))
  troop.give_order(1, :dig, at(3, 0))
  for _ in 0..3 { troop.work() }
  expect troop.ground.grubs[..6] == [0, 1, 0, 0, 0, 4]
  dawn = troop.after_night(first)
  expect dawn.ground.grubs[..6] == [0, 3, 0, 1, 0, 4]
  expect dawn.after_night(first).ground == first
}

test "a meerkat stays where it slept until it's ordered out, and then walks from there" {
  var troop = troop_from("6.........A:")
  troop.give_order(0, :dig, at(0, 0))
  troop = troop.after_night(troop.ground)
  expect troop.begin_turn().is_empty() and troop.room_in(0) == 0
  troop.give_order(0, :dig, at(0, 0))
  expect troop.meerkats[0].at == at(4, 0) and troop.room_in(0) == 1
}

test "those who have had no order since they woke come out to stand beside their burrow" {
  var troop = troop_from("\n.6..A:B^")
  troop.give_order(0, :dig, at(0, 0))
  troop.give_order(1, :watch, at(0, 0))
  troop = troop.after_night(troop.ground)
  for _ in 0..each(0, 2) { _ = troop.begin_turn() }
  troop.resume_work()
  expect troop.meerkats.all(
    meerkat => meerkat.is_at_work() and meerkat.order.job is :wait and meerkat.at.touches(at(1, 1))
  )
  expect Set.of(troop.meerkats.map(meerkat => meerkat.at)).size == 6 and troop.room_in(0) == 6
}

test "one who has had an order since it woke goes back to that" {
  var troop = troop_from("\n.6..:")
  troop = troop.after_night(troop.ground)
  troop.give_order(0, :dig, at(0, 0))
  troop.take_cover(0)
  troop.resume_work()
  expect troop.meerkats[0].is_digging()

  // Being brought out is an order too.
  first = troop
  for who in members { troop.take_cover(who) }
  troop.resume_work()
  expect troop == first
}

test "a sleeper doesn't come out onto a cell that another stands on or has been sent to" {
  var troop = troop_from("\n.1A.......5")
  troop = troop.after_night(troop.ground)
  troop.give_order(1, :wait, at(1, 0))
  troop.take_cover(1)
  troop.give_order(2, :wait, at(1, 2))
  troop.resume_work()
  expect troop.meerkats[0].at == at(0, 1) and troop.meerkats[0].is_at_work()

  troop = troop_from("\n.1A...5")
  troop = troop.after_night(troop.ground)
  for (who, place) in [(1, at(1, 0)), (2, at(1, 2)), (3, at(0, 1))] {
    troop.give_order(who, :wait, place)
  }

  expect troop.standing_at(at(2, 1)) is not none
  troop.resume_work()
  expect troop.meerkats[0].at == at(0, 0) and troop.meerkats[0].is_at_work()
}

test "with no free cell next to its burrow, a sleeper takes the nearest beyond" {
  var troop = troop_from("6")
  troop = troop.after_night(troop.ground)
  troop.resume_work()
  expect troop.meerkats.map(meerkat => meerkat.at)
    == [at(1, 0), at(0, 1), at(1, 1), at(2, 0), at(0, 2), at(2, 1)]
}

// Gives the first two meerkats their jobs, and starts the turn in which they're found at them.
fn found_at_work(picture: Str, first: Job, second: Job) -> Troop {
  var troop = troop_from(picture)
  troop.give_order(0, first, troop.meerkats[0].at)
  troop.give_order(1, second, troop.meerkats[1].at)
  _ = troop.begin_turn()
  troop
}

fn check_refused(troop: Troop, who: Member, expected: Obstacle) {
  var after = copy troop
  after.take_back(who) catch obstacle {
    expect obstacle == expected and after == troop
    return
  }

  panic("the meerkat was put back")
}

test "all of a turn's orders for one meerkat are taken back at once" {
  var troop = found_at_work("6A^B:", :watch, :dig)
  found = troop.meerkats
  who = each(0, 1)
  troop.give_order(who, :wait, at(9, 9))
  troop.take_cover(who)
  if each(false, true) { troop.resume_work() }
  troop.take_back(who)
  expect troop.meerkats == found
  check_refused(troop, who, :nothing_to_take_back)
}

test "nothing is taken back from an earlier turn, or for one who was chased away" {
  var troop = troop_from("6A:")
  troop.give_order(0, :dig, at(0, 0))
  match each("next turn", "played", "night", "chased") {
    "next turn" => _ = troop.begin_turn()
    "played" => troop.work()
    "night" => troop = troop.after_night(troop.ground)
    else => troop.chase_away(0)
  }

  check_refused(troop, 0, :nothing_to_take_back)
}

test "a meerkat can't go back to a burrow that has filled up, but can to a place that it holds" {
  var troop = troop_from(each("1AB:....5", "1....AB:......5"))
  troop.take_cover(0)
  _ = troop.begin_turn()
  found = troop.meerkats[0]
  troop.give_order(0, :dig, at(0, 0))
  var again = copy troop
  again.take_cover(0)
  again.take_back(0)
  expect again.meerkats[0] == found

  troop.take_cover(1)
  check_refused(troop, 0, :burrow_full)
  troop.take_back(1)
  troop.take_back(0)
  expect troop.meerkats[0] == found
}

test "a meerkat can't go back to a job that another has been sent to, even from a burrow" {
  (job, obstacle) =
    each((Job.dig, Obstacle.grubs_promised(:bongo)), (Job.wait, Obstacle.place_promised(:bongo)))
  var troop = found_at_work("6A:........B", job, :wait)
  place = troop.meerkats[0].at
  if each(false, true) { troop.take_cover(0) }
  _ = troop.begin_turn()
  troop.give_order(0, :wait, at(0, 2))
  troop.give_order(1, job, place)
  check_refused(troop, 0, obstacle)
}

test "one who was chased away keeps nobody from going back" {
  var troop = troop_from("6A:B")
  troop.give_order(1, :dig, at(0, 0))
  troop.chase_away(1)
  troop.give_order(0, :dig, at(0, 0))
  _ = troop.begin_turn()
  troop.give_order(0, :wait, at(0, 2))
  troop.take_back(0)
  expect troop.meerkats[0].is_digging()
}

test "a sentry goes back up while another is on the way, and is still relieved" {
  var troop = found_at_work(":A^......B", :watch, :wait)
  troop.give_order(0, :wait, at(0, 2))
  troop.give_order(1, :watch, at(0, 0))
  troop.take_back(0)
  expect troop.meerkats[0].is_sentry()
  _ = troop.begin_turn()
  expect troop.meerkats[1].is_sentry() and troop.meerkats[0].is_digging()
}

test "a repeated order leaves nothing to take back" {
  var troop = found_at_work("6A^B:", :watch, :dig)
  troop.give_order(0, :watch, at(0, 0))
  troop.give_order(1, :dig, at(0, 0))
  check_refused(troop, each(0, 1), :nothing_to_take_back)
}

test "taking back a repeated watch order lets the relief take over after all" {
  var troop = found_at_work(":A^.........B", :watch, :wait)
  troop.give_order(1, :watch, at(0, 0))
  _ = troop.begin_turn()
  is_relief_called_off = each(false, true)
  if is_relief_called_off { troop.give_order(1, :wait, at(9, 9)) }
  troop.give_order(0, :watch, at(0, 0))
  troop.take_back(0)
  if is_relief_called_off { troop.take_back(1) }
  _ = troop.begin_turn()
  expect troop.meerkats[1].is_sentry() and troop.meerkats[0].is_digging()
}

test "one who is waiting for its grubs steps in when the passer-by is put back" {
  var troop = troop_from("B...:A\n6")
  troop.give_order(1, :wait, at(20, 0))
  troop.give_order(0, :dig, at(0, 0))
  troop.take_back(1)
  expect troop.meerkats[0].is_digging() and troop.meerkats[1].at == at(0, 0)
}

test "one who was found waiting goes back to waiting, so the passer-by can go back too" {
  // Asha stops on the grubs just before Bongo is relieved and sent to them.
  var troop = troop_from("A.......:B^......C")
  troop.give_order(0, :wait, at(25, 0))
  troop.give_order(1, :watch, at(0, 0))
  troop.give_order(2, :watch, at(0, 0))
  _ = troop.begin_turn()
  found = troop.meerkats
  expect found[0].at == at(8, 0) and found[1].order.at == at(8, 0)

  troop.give_order(0, :wait, at(0, 0))
  troop.give_order(3, :wait, at(0, 15))
  expect troop.meerkats[1].is_digging()
  check_refused(troop, 0, :cell_taken(:bongo))
  for who in [1, 3] { troop.take_back(who) }
  expect troop.meerkats[1] == found[1]

  // It steps in after the next order, like anyone else.
  var ordered = copy troop
  ordered.give_order(3, :wait, at(0, 15))
  expect ordered.meerkats[1].is_digging()
  troop.take_back(0)
  expect troop.meerkats == found
}

test "a relief that r brings about is taken back like one by w" {
  var troop = found_at_work(":A^.6...B", :watch, :wait)
  troop.give_order(1, :watch, at(0, 0))
  troop.take_cover(1)
  _ = troop.begin_turn()
  found = troop.meerkats
  troop.resume_work()
  expect found[0].is_sentry() and troop.meerkats[1].is_sentry()
  troop.take_back(1)
  expect troop.meerkats == found
}

test "if r brings two reliefs to one mound, the old sentry goes back with the one who stays up" {
  var troop = found_at_work(":A^.6...B\n:.......C", :watch, :wait)
  (first, last) = each((1, 2), (2, 1))
  for who in [first, last] {
    troop.give_order(who, :watch, at(0, 0))
    troop.take_cover(who)
  }

  _ = troop.begin_turn()
  troop.resume_work()
  expect troop.meerkats[last].is_sentry()
  troop.take_back(last)
  expect troop.meerkats[0].is_sentry() and troop.meerkats[first].state is :out
}

test "a sentry who was relieved on another mound doesn't go back with the newcomer" {
  var troop = found_at_work(":A^B^", :watch, :wait)
  troop.give_order(0, :watch, at(4, 0))
  troop.give_order(1, :watch, at(4, 0))
  troop.give_order(1, :watch, at(2, 0))
  troop.take_back(1)
  expect troop.meerkats[0].is_digging() and troop.meerkats[1].at == at(3, 0)
}
