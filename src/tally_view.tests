// The evening tally, and the season's.
import ./app { App }
import ./day { Day }
import ./pictures { at, troop_from }
import ./predator { Predator }
import ./screens { app_on, names, played, press, row_of }

test "the evening tally shows who fed, who watched and who was chased away" {
  var app = app_on("6A:.B^.......C")
  app.day.turns_played = 22
  app.day.predators = [Predator.new(:jackal, at(16, 0))]
  screen = press(edit app, "1d2w___").text()
  expect screen.contains("Asha    fed              16      2   0")
  expect screen.contains("Bongo   hungry            6      0   2 ▴▴")
  expect screen.contains("Cleo    chased away       9      0   0")
  expect screen.contains("1 fed, 4 hungry, 1 chased away")
    and screen.contains("longest watch: Bongo.")
}

test "the tally has a row for all six, and one who is caught with a full belly isn't fed" {
  var app = app_on("6A:.B^.......C:\n\nD^")
  app.day.turns_played = 22
  _ = press(edit app, "1dlllll2w" + "l".repeat(9) + "3d_" + "h".repeat(14) + "jj4w")
  app.day.predators = [Predator.new(:jackal, at(16, 0))]
  screen = press(edit app, "__").text()
  for row in [
    "Asha    fed              16      2   0",
    "Bongo   hungry            6      0   2 ▴▴",
    "Cleo    chased away      16      2   0",
    "Dune    hungry            7      0   1 ▴",
    "Ebo     hungry            8      0   0",
    "Fig     hungry            8      0   0",
  ] {
    expect screen.contains(row)
  }

  expect screen.contains("1 fed, 4 hungry, 1 chased away") and screen.contains("A hard day.")
  expect screen.contains("longest watch: Bongo.")
}

test "a day in the burrows is dreadful, and nobody gets credit for a watch" {
  var app = played(3, "1b2b3b4b5b6b")
  expect press(edit app, "_".repeat(23)).text().lines()[0].contains("17:30  1 turn left")
  screen = press(edit app, "_").text()
  expect screen.contains("A dreadful day. Nobody sleeps.")
    and screen.contains("Nobody stood sentry.")
}

test "two who watched for as long share the credit" {
  var app = played(3, "2whhhhhhkk5w__2b5b" + "_".repeat(32))
  expect [1, 4].map(who => app.day.troop.meerkats[who].turns_watched) == [2, 2]
  expect press(edit app, "").text().contains("The longest watch: Bongo, Ebo.")
}

test "day 5's lean verdict doesn't speak of tomorrow, and that season is lean too" {
  var app = played(
    7,
    "1b2b3b4b5b6b"
      + ("_".repeat(24) + "n").repeat(4)
      + "_".repeat(17)
      + "1d2d3d4d5d6d"
      + "_".repeat(9),
  )
  screen = press(edit app, "").text()
  expect screen.contains("day 5") and screen.contains("3 fed")
  expect row_of(screen, "A lean") == "A lean day."

  tally = press(edit app, "n").text()
  expect tally.contains("Score: 3 out of 30")
    and tally.contains("A lean season. The troop is all ribs.")
}

test "however many are fed, only an evening with a day to come speaks of tomorrow" {
  var dusk = Day { troop: troop_from("6\nABCDEF\n::::::"), turns_played: 24 }
  for who in 0..each(0..=6) { dusk.troop.give_order(who, :dig, at(who, 2)) }
  for _ in 0..2 { dusk.troop.play_turn() }
  is_lean = dusk.troop.meerkats.count(meerkat => meerkat.is_fed()) is 3..=4
  var app = app_on("6")
  for day in 1..=5 {
    app.day = dusk
    app.page = :evening_tally
    screen = press(edit app, "").text()
    expect screen.contains("Evening tally") and screen.contains("tomorrow") == (is_lean and day < 5)
    _ = press(edit app, "n")
  }

  expect not press(edit app, "").text().contains("tomorrow")
}

test "the season's tally adds up the evening tallies of the attempts that were kept" {
  var app = App.new(each(1, 2)), score = 0
  var days = List.filled(6, Text()), grubs = [0; 6], watches = [0; 6]
  for _ in 1..=5 {
    _ = press(edit app, "1d2d3d4d5d6w{"_".repeat(60)}a")
    _ = press(edit app, "_".repeat(15) + "1d2d3d4d5d6d__r1w___r2w" + "_".repeat(30))
    evening = press(edit app, "").text()
    for who, name in names {
      row = row_of(evening, name).replace("chased away", "chased_away")
      words = row.words().list()
      days[who].add(words[1].replace("_", " ") + " ")
      grubs[who] += words[3].to_int() else panic("it has no grubs")
      watches[who] += words[4].to_int() else panic("it has no watches")
      score += Int(words[1] == "fed")
    }

    expect evening.contains("Score so far: {score} out of 30.")
    _ = press(edit app, "n")
  }

  screen = press(edit app, "").text()
  for who, name in names {
    expect row_of(screen, name) == "{name} {days[who]}{grubs[who]} {watches[who]}"
  }

  expect screen.contains("Score: {score} out of 30") and not screen.contains("…")
  expect score > 0 and watches.sum() > 0 and screen.contains("chased away")
}

test "the longest row of the season's tally fits" {
  var played = Day { troop: troop_from("6A^\n" + ":".repeat(26)), turns_played: 24 }
  for turn in 0..24 {
    played.troop.give_order(0, if turn % 2 == 0 { :dig } else { :watch }, at(0, 0)) catch _ {}
    played.troop.play_turn()
  }

  played.troop.chase_away(0)
  var app = app_on("6")
  for _ in 1..=5 { app.season.keep(played) }
  app.page = :season_tally
  asha = played.troop.meerkats[0]
  expect row_of(press(edit app, "").text(), "Asha")
    == "Asha {"chased away ".repeat(5)}{5 * asha.grubs_eaten} {5 * asha.turns_watched}"
}
