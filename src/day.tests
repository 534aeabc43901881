import ./news { sentences }
import ./pictures { at, troop_from }

fn play(edit day: Day, turns: Int) {
  for _ in 0..turns { _ = day.end_turn() }
}

test "the day runs from six to six" {
  var day = Day { troop: troop_from("") }
  expect time_of(day.turns_played) == "06:00"
  play(edit day, 23)
  expect time_of(day.turns_played) == "17:30" and not day.is_over()
  play(edit day, 1)
  expect time_of(day.turns_played) == "18:00" and day.is_over()
}

test "a digger fills up, an idler gets hungry, and a sentry gets hungry twice as fast" {
  var day = Day { troop: troop_from("A:B^C") }
  day.troop.give_order(0, :dig, at(0, 0))
  day.troop.give_order(1, :watch, at(0, 0))
  play(edit day, 3)
  expect day.troop.meerkats[..3].map(meerkat => meerkat.belly) == [19, 4, 7]
  expect day.troop.meerkats[..3].map(meerkat => meerkat.grubs_eaten) == [3, 0, 0]
  expect day.troop.meerkats[..3].map(meerkat => meerkat.turns_watched) == [0, 3, 0]
  expect day.troop.ground.grubs_at(at(1, 0)) == 1
}

test "a digger moves along its bed by itself, and says when that's empty" {
  var day = Day { troop: troop_from("A,.,...,") }
  day.troop.give_order(0, :dig, at(0, 0))
  play(edit day, 2)
  expect day.troop.meerkats[0].grubs_eaten == 2 and day.news == [:out_of_grubs(:asha)]
  expect day.troop.meerkats[0].order.job is :wait
}

test "a sentry with an empty belly climbs down, and won't go back up until it has eaten" {
  var day = Day { troop: troop_from(each("A^.:", "A^")) }
  day.troop.give_order(0, :watch, at(0, 0))
  play(edit day, 5)
  expect day.news == [:too_hungry(:asha)] and day.troop.posts().is_empty()
  expect day.troop.give_order(0, :watch, at(0, 0)) fails :too_hungry
}

test "a predator is announced a turn before it moves, and gives up in the end" {
  var day = Day {
    troop: troop_from("\n".repeat(14) + "......................6"),
    raids: [Raid { turn: 2, species: :hawk, at: at(0, 9) }],
  }

  for who in 0..6 { day.troop.bolt(who) }
  play(edit day, 2)
  expect day.news == [:arrived(:hawk, at(0, 9))] and day.predators[0].at == at(0, 9)
  play(edit day, 4)
  expect day.predators.size == 1
  play(edit day, 1)
  expect day.predators.is_empty()
}

test "two jackals and two hawks come in from the edge, in time to hunt" (number: u32) {
  planned = Day.first(number).raids
  expect planned.size == 4 and planned.count(raid => raid.species is :jackal) == 2
  for raid in planned {
    expect (raid.at.x is 0 | 25 or raid.at.y is 0 | 15) and 1 <= raid.turn < turns_in_day
  }
}

test "a digger looks two cells for more grubs, and no farther" {
  var day = Day { troop: troop_from("A,..,") }
  day.troop.give_order(0, :dig, at(0, 0))
  play(edit day, 1)
  expect day.news == [:out_of_grubs(:asha)]
}

test "a full digger leaves its grubs for later" {
  var day = Day { troop: troop_from("A:") }
  day.troop.give_order(0, :dig, at(0, 0))
  play(edit day, 5)
  expect day.troop.meerkats[0].belly == 17 and day.troop.ground.grubs_at(at(1, 0)) == 1
}

test "the player is told to go back to work just when the last seen predator gives up" {
  var day = Day { troop: troop_from("6") }
  for who in 0..6 { day.troop.bolt(who) }
  for _ in 0..3 {
    day.predators.push(Predator {
      species: :jackal,
      at: at(0, 0),
      mood: each(:stalking, :spotted),
      patience: each(1, 2),
    })
  }

  seen = day.predators.filter(predator => predator.mood is :spotted)
  play(edit day, 1)
  is_clear = not seen.is_empty() and seen.all(predator => predator.patience == 1)
  expect day.news.count(item => item is :all_clear) == Int(is_clear)
  expect sentences(day.news, _ => "??").count(told => told.text.contains("Press r"))
    == Int(is_clear)
}

test "after a catch, r is advised once if anyone has taken cover and no seen predator is left" {
  var day = Day { troop: troop_from("6C..........D\n\n\n\n\n\n\n\nA...B") }

  // Cleo would be in the burrow, and Dune still running for it.
  bolter: Int? = each(none, 2, 3)
  if bolter is some(who) { day.troop.bolt(who) }
  for prey in 0..each(1, 2) {
    day.predators.push(Predator {
      species: :jackal,
      at: day.troop.meerkats[prey].at,
      mood: each(:stalking, :spotted),
      patience: 2,
    })
  }

  other = Predator {
    species: :jackal,
    at: at(25, 0),
    mood: each(:stalking, :spotted),
    patience: each(1, 2),
  }

  day.predators.push(other)
  play(edit day, 1)
  is_clear = if other.mood is :spotted { other.patience == 1 } else { bolter is not none }
  expect day.news.has(:chased(:asha, :jackal))
  expect day.news.count(item => item is :all_clear) == Int(is_clear)
}

test "r isn't advised when the only one who took cover is caught on the way" {
  var day = Day { troop: troop_from("6.........A"), predators: [Predator.new(:jackal, at(7, 0))] }
  day.troop.bolt(0)
  play(edit day, 1)
  expect day.news == [:chased(:asha, :jackal)]
}
