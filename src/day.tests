import ./news { sentences }
import ./pictures { at, troop_from }
import ./species { Species }

fn play(edit day: Day, turns: Int) {
  for _ in 0..turns { _ = day.end_turn() }
}

test "the day runs from six to six" {
  var day = Day { troop: troop_from("") }
  expect time_of(day.turns_played) == "06:00"
  play(edit day, 23)
  expect time_of(day.turns_played) == "17:30" and not day.is_over()
  play(edit day, 1)
  expect time_of(day.turns_played) == "18:00" and day.is_over()
}

test "a digger fills up, an idler gets hungry, and a sentry gets hungry twice as fast" {
  var day = Day { troop: troop_from("A:B^C") }
  day.troop.give_order(0, :dig, at(0, 0))
  day.troop.give_order(1, :watch, at(0, 0))
  play(edit day, 3)
  expect day.troop.meerkats[..3].map(meerkat => meerkat.belly) == [19, 4, 7]
  expect day.troop.meerkats[..3].map(meerkat => meerkat.grubs_eaten) == [3, 0, 0]
  expect day.troop.meerkats[..3].map(meerkat => meerkat.turns_watched) == [0, 3, 0]
  expect day.troop.ground.grubs_at(at(1, 0)) == 1
}

test "a digger moves along its bed by itself, and says when that's empty" {
  var day = Day { troop: troop_from("A,.,...,") }
  day.troop.give_order(0, :dig, at(0, 0))
  play(edit day, 2)
  expect day.troop.meerkats[0].grubs_eaten == 2 and day.news == [:out_of_grubs(:asha)]
  expect day.troop.meerkats[0].order.job is :wait
}

test "a sentry with an empty belly climbs down, and won't go back up until it has eaten" {
  var day = Day { troop: troop_from(each("A^.:", "A^")) }
  day.troop.give_order(0, :watch, at(0, 0))
  play(edit day, 5)
  expect day.news == [:too_hungry(:asha)] and day.troop.posts().is_empty()
  expect day.troop.give_order(0, :watch, at(0, 0)) fails :too_hungry
}

test "a predator is announced a turn before it moves, and gives up in the end" {
  var day = Day {
    troop: troop_from("\n".repeat(14) + "......................6"),
    raids: [Raid { turn: 2, species: :hawk, at: at(0, 9) }],
  }

  for who in 0..6 { day.troop.take_cover(who) }
  play(edit day, 2)
  expect day.news == [:arrived(:hawk, at(0, 9))] and day.predators[0].at == at(0, 9)
  play(edit day, 4)
  expect day.predators.size == 1
  play(edit day, 1)
  expect day.predators.is_empty()
}

// Asha stands sentry on the nearest mound.
fn watched_day(picture: Str, species: Species, from: Cell) -> Day {
  var day = Day { troop: troop_from(picture), predators: [Predator.new(species, from)] }
  day.troop.give_order(0, :watch, day.troop.meerkats[0].at)
  day
}

test "a hawk is stopped at the edge of watched ground, and only those in earshot flee" {
  var day = watched_day("6.A^.....B\n\n\n\n\n\n\n...C", :hawk, at(13, 0))
  play(edit day, 1)
  expect day.predators[0].at == at(11, 0) and day.predators[0].mood is :spotted
  expect day.news == [:alarm(:asha, :hawk), :lingers(:hawk, 1)]
  expect day.troop.meerkats[..3].map(meerkat => meerkat.state) == [:hiding(0), :fleeing(0), :out]
  expect day.troop.meerkats[1].at == at(1, 0)
}

test "a predator behind scrub or a mound raises no alarm" {
  var day = watched_day(each("6.A^..#", "6.A^..^"), :jackal, at(7, 0))
  expect day.sound_alarm(day.troop).is_empty() and day.troop.posts() == [at(3, 0)]
}

test "a digger on the unwatched side of the scrub is taken by surprise" {
  var day = watched_day("6.A^.#.B\n.....#", :jackal, at(10, 0))
  play(edit day, 1)
  expect day.news == [:chased(:bongo, :jackal)] and day.predators.is_empty()
}

test "only a sentry can raise the alarm" {
  var day = Day { troop: troop_from("6.A^"), predators: [Predator.new(:jackal, at(8, 0))] }
  expect day.sound_alarm(day.troop).is_empty()
}

test "the news names each sentry who sees a predator, and only those call" {
  var day = watched_day("6.A^.#....^B..C", :jackal, at(0, 3))
  day.troop.give_order(1, :watch, at(10, 0))
  day.predators.push(Predator.new(:hawk, at(7, 0)))
  day.predators.push(Predator.new(:hawk, at(5, 0)))
  day.news.clear()
  expect day.sound_alarm(day.troop) == [at(3, 0), at(10, 0)]
  expect day.news == [:alarm(:asha, :jackal), :alarm(:bongo, :hawk)]
  expect day.predators.map(predator => predator.mood) == [:spotted, :spotted, :stalking]
}

test "the last place goes to whoever is nearest to it, and the rest run on" {
  var day = watched_day("1.CB.^.....6\n.....A", :jackal, at(5, 7))
  _ = day.sound_alarm(day.troop)
  expect day.troop.meerkats[..3].map(meerkat => meerkat.state)
    == [:fleeing(1), :fleeing(1), :fleeing(0)]
}

test "an alarm chooses and runs from where a hearer stands, and not from where its turn began" {
  var day = watched_day("3B.......3\n....A^", :hawk, at(5, 8))
  day.troop.give_order(1, :wait, at(5, 0))
  play(edit day, 1)
  expect day.troop.meerkats[1].state == :hiding(1) and day.troop.meerkats[1].start == at(9, 0)
}

test "a spotted predator hunts on for a while, and can catch a straggler" {
  var day = watched_day("6.A^......B", :hawk, at(11, 0))
  play(edit day, 1)
  expect day.troop.meerkats[1].state is :out
  play(edit day, 1)
  expect day.news == [:chased(:bongo, :hawk), :all_clear]
}

test "a spotted predator that finds nobody gives up" {
  var day = watched_day("6.A^", :jackal, at(9, 0))
  play(edit day, 2)
  expect day.news == [:lingers(:jackal, 1)]
  play(edit day, 1)
  expect day.news == [:gave_up(:jackal), :all_clear] and day.predators.is_empty()
}

test "a predator that's seen again raises the alarm again, but stays no longer for it" {
  var day = watched_day("6.A^", :jackal, at(11, 0))
  for turns_left in [2, 1] {
    play(edit day, 1)
    expect day.news == [:alarm(:asha, :jackal), :lingers(:jackal, turns_left)]
    day.troop.resume_work()
  }

  play(edit day, 1)
  expect day.news == [:alarm(:asha, :jackal), :gave_up(:jackal), :all_clear]
}

test "a sentry who is caught from the scrub calls for another predator, whichever moves first" {
  var day = watched_day("6.A^#", :hawk, at(3, 6))
  day.predators.insert(each(0, 1), Predator.new(:jackal, at(4, 0)))
  play(edit day, 1)
  expect day.news == [:chased(:asha, :jackal), :alarm(:asha, :hawk), :lingers(:hawk, 1)]
  expect day.predators[0].mood is :spotted and day.predators[0].at == at(3, 6)
}

test "a caught sentry who calls has stood its watch, and neither runs nor takes a burrow's place" {
  var day = watched_day("1.A^...B", :hawk, at(3, 2))
  day.predators[0].be_spotted()
  play(edit day, 1)
  asha = day.troop.meerkats[0]
  expect day.news.has(:alarm(:asha, :hawk)) and day.troop.meerkats[1].state == :hiding(0)
  expect asha.state is :chased_away and asha.at == at(3, 0) and day.troop.posts().is_empty()
  expect asha.belly == 8 and asha.turns_watched == 1
}

test "an alarm in the last turn still sends its hearers running" {
  var day = watched_day("6.A^.....B", :hawk, at(3, 8))
  day.turns_played = 23
  expect day.end_turn() is not none and day.is_over()
  expect day.troop.meerkats[0].state == :hiding(0) and day.troop.meerkats[1].at == at(5, 0)
}

test "two jackals and two hawks come in from the edge, in time to hunt" (seed: u32) {
  planned = Day.new(seed).raids
  expect planned.size == 4 and planned.count(raid => raid.species is :jackal) == 2
  for raid in planned {
    expect (raid.at.x is 0 | 25 or raid.at.y is 0 | 15) and 1 <= raid.turn < turns_in_day
  }
}

test "a digger looks two cells for more grubs, and no farther" {
  var day = Day { troop: troop_from("A,..,") }
  day.troop.give_order(0, :dig, at(0, 0))
  play(edit day, 1)
  expect day.news == [:out_of_grubs(:asha)]
}

test "a full digger leaves its grubs for later" {
  var day = Day { troop: troop_from("A:") }
  day.troop.give_order(0, :dig, at(0, 0))
  play(edit day, 5)
  expect day.troop.meerkats[0].belly == 17 and day.troop.ground.grubs_at(at(1, 0)) == 1
}

test "the player is told to go back to work just when the last seen predator gives up" {
  var day = Day { troop: troop_from("6") }
  for who in 0..6 { day.troop.take_cover(who) }
  for _ in 0..3 {
    day.predators.push(Predator {
      species: :jackal,
      at: at(0, 0),
      mood: each(:stalking, :spotted),
      patience: each(1, 2),
    })
  }

  seen = day.predators.filter(predator => predator.mood is :spotted)
  play(edit day, 1)
  is_clear = not seen.is_empty() and seen.all(predator => predator.patience == 1)
  expect day.news.count(item => item is :all_clear) == Int(is_clear)
  expect sentences(day.news, _ => "??").count(told => told.text.contains("Press r"))
    == Int(is_clear)
}

test "wherever a stalker starts, it goes the same way whether or not the sentry is caught first" {
  from = at(each(8..15), each(0..8))
  var alone = watched_day("6A^\n..#\n\n......#\n.......B\n.........#", each(Species.all), from)
  var second = copy alone
  second.predators.insert(0, Predator.new(:jackal, at(2, 1)))
  alone.play_to_alarm()
  second.play_to_alarm()
  expect second.news[0] == :chased(:asha, :jackal) and second.predators[1] == alone.predators[0]
}

test "after a catch, r is advised once if anyone has taken cover and no seen predator is left" {
  var day = Day { troop: troop_from("6C..........D\n\n\n\n\n\n\n\nA...B") }

  // Cleo would be in the burrow, and Dune still running for it.
  bolter: Int? = each(none, 2, 3)
  if bolter is some(who) { day.troop.take_cover(who) }
  for prey in 0..each(1, 2) {
    day.predators.push(Predator {
      species: :jackal,
      at: day.troop.meerkats[prey].at,
      mood: each(:stalking, :spotted),
      patience: 2,
    })
  }

  other = Predator {
    species: :jackal,
    at: at(25, 0),
    mood: each(:stalking, :spotted),
    patience: each(1, 2),
  }

  day.predators.push(other)
  play(edit day, 1)
  is_clear = if other.mood is :spotted { other.patience == 1 } else { bolter is not none }
  expect day.news.has(:chased(:asha, :jackal))
  expect day.news.count(item => item is :all_clear) == Int(is_clear)
}

test "r isn't advised when the only one who took cover is caught on the way" {
  var day = Day { troop: troop_from("6.........A"), predators: [Predator.new(:jackal, at(7, 0))] }
  day.troop.take_cover(0)
  play(edit day, 1)
  expect day.news == [:chased(:asha, :jackal)]
}
