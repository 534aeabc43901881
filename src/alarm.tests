// Who calls the alarm, who runs, and what a seen predator does next.
import ./app { App }
import ./cell { Cell, all_cells }
import ./pictures { at, troop_from }
import ./predator { Predator }
import ./screens { app_on, glyph_on, played, press, shade_on, until_dune_is_caught }
import ./species { Species }

// Asha stands sentry on the nearest mound.
fn watched_day(picture: Str, species: Species, from: Cell) -> Day {
  var day = Day { troop: troop_from(picture), predators: [Predator.new(species, from)] }
  day.troop.give_order(0, :watch, day.troop.meerkats[0].at)
  day
}

test "a hawk is stopped at the edge of watched ground, and only those in earshot flee" {
  var day = watched_day("6.A^.....B\n\n\n\n\n\n\n...C", :hawk, at(13, 0))
  play(edit day, 1)
  expect day.predators[0].at == at(11, 0) and day.predators[0].mood is :spotted
  expect day.news == [:alarm(:asha, :hawk), :lingers(:hawk, 1)]
  expect day.troop.meerkats[..3].map(meerkat => meerkat.state) == [:hiding(0), :fleeing(0), :out]
  expect day.troop.meerkats[1].at == at(1, 0)
}

test "a predator behind scrub or a mound raises no alarm" {
  var day = watched_day(each("6.A^..#", "6.A^..^"), :jackal, at(7, 0))
  expect day.sound_alarm(day.troop).is_empty() and day.troop.posts() == [at(3, 0)]
}

test "a digger on the unwatched side of the scrub is taken by surprise" {
  var day = watched_day("6.A^.#.B\n.....#", :jackal, at(10, 0))
  play(edit day, 1)
  expect day.news == [:chased(:bongo, :jackal)] and day.predators.is_empty()
}

test "only a sentry can raise the alarm" {
  var day = Day { troop: troop_from("6.A^"), predators: [Predator.new(:jackal, at(8, 0))] }
  expect day.sound_alarm(day.troop).is_empty()
}

test "the news names each sentry who sees a predator, and only those call" {
  var day = watched_day("6.A^.#....^B..C", :jackal, at(0, 3))
  day.troop.give_order(1, :watch, at(10, 0))
  day.predators.push(Predator.new(:hawk, at(7, 0)))
  day.predators.push(Predator.new(:hawk, at(5, 0)))
  day.news.clear()
  expect day.sound_alarm(day.troop) == [at(3, 0), at(10, 0)]
  expect day.news == [:alarm(:asha, :jackal), :alarm(:bongo, :hawk)]
  expect day.predators.map(predator => predator.mood) == [:spotted, :spotted, :stalking]
}

test "a predator is hidden until it's seen, and then the screen holds that moment" {
  var app = app_on("6.A^.B")
  app.day.predators = [Predator.new(:hawk, at(13, 0))]
  expect not press(edit app, "w").text().contains("Hk")
  danger = press(edit app, "_")
  expect danger.text().contains("Hk~~~~") and danger.text().contains("Asha sees a hawk")
  expect not danger.text().contains("will hunt")
  expect danger.text().contains("Asha  sentry") and shade_on(danger, at(10, 0)) is :watched_only

  // Orders wait until the player has seen what came of it.
  after = press(edit app, "m_")
  expect after.text().contains("Asha  in a burrow") and after.text().contains("Hk")
  expect shade_on(after, at(10, 0)) is :dark and app.day.turns_played == 1
  expect press(edit app, "_").text().contains("gives up and leaves. Press r")
}

test "a sentry who left its mound before the turn was ended doesn't call" {
  var app = played(114, "1w2d3d4d5d6d_____r1b_")
  expect app.day.news.has(:gave_up(:hawk)) and not app.day.news.any(item => item is :alarm(_, _))
  expect app.day.troop.meerkats[1..].all(meerkat => meerkat.state is :out)
}

// Those who hear it.

test "the last place goes to whoever is nearest to it, and the rest run on" {
  var day = watched_day("1.CB.^.....6\n.....A", :jackal, at(5, 7))
  _ = day.sound_alarm(day.troop)
  expect day.troop.meerkats[..3].map(meerkat => meerkat.state)
    == [:fleeing(1), :fleeing(1), :fleeing(0)]
}

test "an alarm chooses and runs from where a hearer stands, and not from where its turn began" {
  var day = watched_day("3B.......3\n....A^", :hawk, at(5, 8))
  day.troop.give_order(1, :wait, at(5, 0))
  play(edit day, 1)
  expect day.troop.meerkats[1].state == :hiding(1) and day.troop.meerkats[1].start == at(9, 0)
}

test "an alarm in the last turn still sends its hearers running" {
  var day = watched_day("6.A^.....B", :hawk, at(3, 8))
  day.turns_played = 23
  expect day.end_turn() is not none and day.is_over()
  expect day.troop.meerkats[0].state == :hiding(0) and day.troop.meerkats[1].at == at(5, 0)
}

// A predator that has been seen.

test "a spotted predator hunts on for a while, and can catch a straggler" {
  var day = watched_day("6.A^......B", :hawk, at(11, 0))
  play(edit day, 1)
  expect day.troop.meerkats[1].state is :out
  play(edit day, 1)
  expect day.news == [:chased(:bongo, :hawk), :all_clear]
}

test "a spotted predator that finds nobody gives up" {
  var day = watched_day("6.A^", :jackal, at(9, 0))
  play(edit day, 2)
  expect day.news == [:lingers(:jackal, 1)]
  play(edit day, 1)
  expect day.news == [:gave_up(:jackal), :all_clear] and day.predators.is_empty()
}

test "a predator that's seen again raises the alarm again, but stays no longer for it" {
  var day = watched_day("6.A^", :jackal, at(11, 0))
  for turns_left in [2, 1] {
    play(edit day, 1)
    expect day.news == [:alarm(:asha, :jackal), :lingers(:jackal, turns_left)]
    day.troop.resume_work()
  }

  play(edit day, 1)
  expect day.news == [:alarm(:asha, :jackal), :gave_up(:jackal), :all_clear]
}

// A sentry who is caught.

test "a sentry who is caught from the scrub calls for another predator, whichever moves first" {
  var day = watched_day("6.A^#", :hawk, at(3, 6))
  day.predators.insert(each(0, 1), Predator.new(:jackal, at(4, 0)))
  play(edit day, 1)
  expect day.news == [:chased(:asha, :jackal), :alarm(:asha, :hawk), :lingers(:hawk, 1)]
  expect day.predators[0].mood is :spotted and day.predators[0].at == at(3, 6)
}

test "a caught sentry who calls has stood its watch, and neither runs nor takes a burrow's place" {
  var day = watched_day("1.A^...B", :hawk, at(3, 2))
  day.predators[0].be_spotted()
  play(edit day, 1)
  asha = day.troop.meerkats[0]
  expect day.news.has(:alarm(:asha, :hawk)) and day.troop.meerkats[1].state == :hiding(0)
  expect asha.state is :chased_away and asha.at == at(3, 0) and day.troop.posts().is_empty()
  expect asha.belly == 8 and asha.turns_watched == 1
}

test "wherever a stalker starts, it goes the same way whether or not the sentry is caught first" {
  from = at(each(8..15), each(0..8))
  var alone = watched_day("6A^\n..#\n\n......#\n.......B\n.........#", each(Species.all), from)
  var second = copy alone
  second.predators.insert(0, Predator.new(:jackal, at(2, 1)))
  alone.play_to_alarm()
  second.play_to_alarm()
  expect second.news[0] == :chased(:asha, :jackal) and second.predators[1] == alone.predators[0]
}

test "ground that a caught sentry was watching still stops a second jackal" {
  var app = App.new(18210)
  danger = press(edit app, until_dune_is_caught)
  expect danger.text().contains("DANGER!") and danger.text().contains("Dune  chased away")
  expect app.shown_day().troop.meerkats[3].at == at(15, 5) and glyph_on(danger, at(15, 5)) == "▟▙"
  expect danger.text().contains("Dune sees two jackals and calls the alarm!")
  expect glyph_on(danger, at(14, 6)) == "Jk" and glyph_on(danger, at(19, 10)) == "Jk"
  expect glyph_on(danger, at(19, 9)) == "1▾" and danger.text().contains("Asha  digging\n")

  after = press(edit app, "_")
  expect after.text().count("in a burrow") == 5
  expect [at(15, 8), at(10, 2), at(20, 2)].map(cell => glyph_on(after, cell)) == ["Ω0", "Ω0", "Ω1"]
  expect glyph_on(after, at(19, 10)) == "Jk"
  expect all_cells.all(
    cell => cell == app.cursor or cell == at(19, 10) or shade_on(after, cell) is :dark
  )
  expect app.day.news.has(:lingers(:jackal, 2)) and not app.day.news.has(:all_clear)
}

test "a sentry calls the alarm for the hawk that catches it" {
  var app = App.new(114)
  danger = press(edit app, "1w2d3d4d5d6d_____r_")
  expect glyph_on(danger, at(12, 10)) == "Hk" and app.shown_day().troop.meerkats[0].at == at(12, 9)
  expect danger.text().contains("A hawk chases Asha away! Asha sees a hawk and calls the alarm!")
  after = press(edit app, "_").text()
  expect after.count("in a burrow") == 5 and not after.contains("Hk") and after.contains("Press r")
}

test "a caught sentry's call carries from its mound, and no farther than any other" {
  var app = App.new(2088)
  expect press(edit app, "1w2d3d4d5d6d_____r_").text().contains("Asha  chased away")
  expect [0, 3, 4].map(who => app.shown_day().troop.meerkats[who].at)
    == [at(12, 5), at(13, 11), at(14, 11)]
  screen = press(edit app, "_").text()
  expect app.day.news.any(item => item is :alarm(:asha, _))
  for name in ["Bongo", "Cleo ", "Fig  "] { expect screen.contains("{name} in a burrow") }
  expect app.day.troop.meerkats[3..5].all(meerkat => meerkat.state is :out)
}

test "a sentry who is caught from the scrub, and sees no predator, doesn't call" {
  var app = app_on(":BA^#\n6")
  app.day.predators = [Predator.new(:jackal, at(4, 0))]
  screen = press(edit app, "1w2d__").text()
  expect app.day.news == [:chased(:asha, :jackal)] and screen.contains("Bongo digging")
  expect app.day.troop.meerkats[1].at == at(0, 0)
}
