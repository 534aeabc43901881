// Going from one day to the next, and playing one again.
import ./app { App }
import ./news { News }
import ./pictures { at }
import ./screens { bellies, east, home, names, places, played, press, row_of, second_dawn, west }

// Plays to the evening tally, typing `orders` in every turn. Returns the predators that came in.
fn play_out(edit app: App, orders: Str) -> List<(Int, News)> {
  var arrivals = List<(Int, News)>()
  while app.page is not :evening_tally {
    _ = press(edit app, orders + "_")
    if app.page is :danger(_) { _ = press(edit app, "_") }
    for item in app.day.news {
      if item is :arrived(_, _) { arrivals.push((app.day.turns_played, item)) }
    }
  }

  arrivals
}

test "after the tally, the same day or the next can be played" {
  var app = App.new(7)
  expect press(edit app, "_".repeat(60)).text().contains("Evening tally")
  _ = press(edit app, "a")
  expect app == App.new(7)
  expect press(edit app, "_".repeat(60) + "n").text().contains("06:00  24 turns left  #7 day 2")
}

test "a starts a later day again from its own dawn, and the same predators come" {
  var app = second_dawn()
  dawn = press(edit app, "")
  arrivals = play_out(edit app, "l1w2d3d4d")
  expect app.day.troop.ground != second_dawn().day.troop.ground and arrivals.size == 4
  expect press(edit app, "a").runs() == dawn.runs() and app == second_dawn()
  expect play_out(edit app, each("", "r", "3w5d")) == arrivals
}

test "a day's predators don't depend on how the day before was played" {
  var app = played(1, "_".repeat(60) + "n")
  expect app.day.raids == second_dawn().day.raids and app.day.raids != App.new(1).day.raids
}

test "a season in the burrows scores nothing, and then it or the next can be played" {
  var app = played(3, "1b2b3b4b5b6b")
  for day in 1..=5 {
    if day > 1 {
      expect places(app) == [home, home, home, east, west, at(22, 2)]
      expect bellies(app) == [0, 0, 0, 0, 0, 0]
    }

    evening = press(edit app, "_".repeat(24)).text()
    expect evening.contains("#3 day {day}") and evening.contains("Score so far: 0 out of 30.")
    _ = press(edit app, "n")
  }

  screen = press(edit app, "").text()
  expect screen.contains("The season's tally") and screen.contains("#3 day 5")
  expect screen.contains("Score: 0 out of 30") and screen.contains("A dreadful season.")
  for name in names {
    expect row_of(screen, name) == "{name} {"hungry ".repeat(5)}0 0"
  }

  (key, number) = each(("n", u32(4)), ("a", u32(3)))
  _ = press(edit app, key)
  expect app == App.new(number)
}

test "the season after the one with the largest number is season 0" {
  var app = played(4_294_967_295, "1b2b3b4b5b6b")
  expect press(edit app, ("_".repeat(24) + "n").repeat(5)).text().contains("The season's tally")
  expect press(edit app, "n").text().contains("#0 day 1") and app == App.new(0)
}
