import ./meerkat
import ./pictures { at, ground_from, troop_from }

test "the troop wakes on six cells around the first burrow" {
  troop = Troop.at_dawn(ground_from("\n.^3.....3"))
  expect troop.meerkats.all(
    meerkat => meerkat.at.touches(at(2, 1)) and troop.ground.is_open(meerkat.at)
  )
  expect Set.of(troop.meerkats.map(meerkat => meerkat.at)).size == 6
}

// Gives the first two meerkats their jobs, and starts the turn in which they're found at them.
fn found_at_work(picture: Str, first: Job, second: Job) -> Troop {
  var troop = troop_from(picture)
  troop.give_order(0, first, troop.meerkats[0].at)
  troop.give_order(1, second, troop.meerkats[1].at)
  _ = troop.begin_turn()
  troop
}

fn check_refused(troop: Troop, who: Member, expected: Obstacle) {
  var after = copy troop
  after.take_back(who) catch obstacle {
    expect obstacle == expected and after == troop
    return
  }

  panic("the meerkat was put back")
}

test "all of a turn's orders for one meerkat are taken back at once" {
  var troop = found_at_work("6A^B:", :watch, :dig)
  found = troop.meerkats
  who = each(0, 1)
  troop.give_order(who, :wait, at(9, 9))
  troop.take_cover(who)
  if each(false, true) { troop.resume_work() }
  troop.take_back(who)
  expect troop.meerkats == found
  check_refused(troop, who, :nothing_to_take_back)
}

test "nothing is taken back from an earlier turn, or for one who was chased away" {
  var troop = troop_from("6A:")
  troop.give_order(0, :dig, at(0, 0))
  match each("next turn", "played", "night", "chased") {
    "next turn" => _ = troop.begin_turn()
    "played" => troop.work()
    "night" => troop = troop.after_night(troop.ground)
    else => troop.chase_away(0)
  }

  check_refused(troop, 0, :nothing_to_take_back)
}

test "a meerkat can't go back to a burrow that has filled up, but can to a place that it holds" {
  var troop = troop_from(each("1AB:....5", "1....AB:......5"))
  troop.take_cover(0)
  _ = troop.begin_turn()
  found = troop.meerkats[0]
  troop.give_order(0, :dig, at(0, 0))
  var again = copy troop
  again.take_cover(0)
  again.take_back(0)
  expect again.meerkats[0] == found

  troop.take_cover(1)
  check_refused(troop, 0, :burrow_full)
  troop.take_back(1)
  troop.take_back(0)
  expect troop.meerkats[0] == found
}

test "a meerkat can't go back to a job that another has been sent to, even from a burrow" {
  (job, obstacle) =
    each((Job.dig, Obstacle.grubs_promised(:bongo)), (Job.wait, Obstacle.place_promised(:bongo)))
  var troop = found_at_work("6A:........B", job, :wait)
  place = troop.meerkats[0].at
  if each(false, true) { troop.take_cover(0) }
  _ = troop.begin_turn()
  troop.give_order(0, :wait, at(0, 2))
  troop.give_order(1, job, place)
  check_refused(troop, 0, obstacle)
}

test "one who was chased away keeps nobody from going back" {
  var troop = troop_from("6A:B")
  troop.give_order(1, :dig, at(0, 0))
  troop.chase_away(1)
  troop.give_order(0, :dig, at(0, 0))
  _ = troop.begin_turn()
  troop.give_order(0, :wait, at(0, 2))
  troop.take_back(0)
  expect troop.meerkats[0].is_digging()
}

test "a sentry goes back up while another is on the way, and is still relieved" {
  var troop = found_at_work(":A^......B", :watch, :wait)
  troop.give_order(0, :wait, at(0, 2))
  troop.give_order(1, :watch, at(0, 0))
  troop.take_back(0)
  expect troop.meerkats[0].is_sentry()
  _ = troop.begin_turn()
  expect troop.meerkats[1].is_sentry() and troop.meerkats[0].is_digging()
}

test "a repeated order leaves nothing to take back" {
  var troop = found_at_work("6A^B:", :watch, :dig)
  troop.give_order(0, :watch, at(0, 0))
  troop.give_order(1, :dig, at(0, 0))
  check_refused(troop, each(0, 1), :nothing_to_take_back)
}

test "taking back a repeated watch order lets the relief take over after all" {
  var troop = found_at_work(":A^.........B", :watch, :wait)
  troop.give_order(1, :watch, at(0, 0))
  _ = troop.begin_turn()
  is_relief_called_off = each(false, true)
  if is_relief_called_off { troop.give_order(1, :wait, at(9, 9)) }
  troop.give_order(0, :watch, at(0, 0))
  troop.take_back(0)
  if is_relief_called_off { troop.take_back(1) }
  _ = troop.begin_turn()
  expect troop.meerkats[1].is_sentry() and troop.meerkats[0].is_digging()
}

test "one who is waiting for its grubs steps in when the passer-by is put back" {
  var troop = troop_from("B...:A\n6")
  troop.give_order(1, :wait, at(20, 0))
  troop.give_order(0, :dig, at(0, 0))
  troop.take_back(1)
  expect troop.meerkats[0].is_digging() and troop.meerkats[1].at == at(0, 0)
}

test "one who was found waiting goes back to waiting, so the passer-by can go back too" {
  // Asha stops on the grubs just before Bongo is relieved and sent to them.
  var troop = troop_from("A.......:B^......C")
  troop.give_order(0, :wait, at(25, 0))
  troop.give_order(1, :watch, at(0, 0))
  troop.give_order(2, :watch, at(0, 0))
  _ = troop.begin_turn()
  found = troop.meerkats
  expect found[0].at == at(8, 0) and found[1].order.at == at(8, 0)

  troop.give_order(0, :wait, at(0, 0))
  troop.give_order(3, :wait, at(0, 15))
  expect troop.meerkats[1].is_digging()
  check_refused(troop, 0, :cell_taken(:bongo))
  for who in [1, 3] { troop.take_back(who) }
  expect troop.meerkats[1] == found[1]

  // It steps in after the next order, like anyone else.
  var ordered = copy troop
  ordered.give_order(3, :wait, at(0, 15))
  expect ordered.meerkats[1].is_digging()
  troop.take_back(0)
  expect troop.meerkats == found
}

test "a relief that r brings about is taken back like one by w" {
  var troop = found_at_work(":A^.6...B", :watch, :wait)
  troop.give_order(1, :watch, at(0, 0))
  troop.take_cover(1)
  _ = troop.begin_turn()
  found = troop.meerkats
  troop.resume_work()
  expect found[0].is_sentry() and troop.meerkats[1].is_sentry()
  troop.take_back(1)
  expect troop.meerkats == found
}

test "if r brings two reliefs to one mound, the old sentry goes back with the one who stays up" {
  var troop = found_at_work(":A^.6...B\n:.......C", :watch, :wait)
  (first, last) = each((1, 2), (2, 1))
  for who in [first, last] {
    troop.give_order(who, :watch, at(0, 0))
    troop.take_cover(who)
  }

  _ = troop.begin_turn()
  troop.resume_work()
  expect troop.meerkats[last].is_sentry()
  troop.take_back(last)
  expect troop.meerkats[0].is_sentry() and troop.meerkats[first].state is :out
}

test "a sentry who was relieved on another mound doesn't go back with the newcomer" {
  var troop = found_at_work(":A^B^", :watch, :wait)
  troop.give_order(0, :watch, at(4, 0))
  troop.give_order(1, :watch, at(4, 0))
  troop.give_order(1, :watch, at(2, 0))
  troop.take_back(1)
  expect troop.meerkats[0].is_digging() and troop.meerkats[1].at == at(3, 0)
}
