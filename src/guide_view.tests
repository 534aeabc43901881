// The help, and the line under the map.
import ./app { App }
import ./screens { app_on, press, second_dawn, status_on }

test "the help fits on the screen, and takes no orders" {
  var app = App.new(1)
  screen = press(edit app, "?dw").text()
  expect screen.contains("back to work.") and not screen.contains("…")
  _ = press(edit app, "_")
  expect app == App.new(1)
}

test "the help explains both warnings" {
  var app = App.new(1)
  screen = press(edit app, "?").text()
  expect screen.contains(`"unguarded" if no sentry that it can hear sees its`)
  expect screen.contains(`"exposed" if that's true of a cell next to it.`)
}

test "the help explains the season and the night, to its last word" {
  var app = second_dawn()
  screen = press(edit app, "?").text()
  expect screen.contains("A season is 5 days") and screen.contains("n passes the night")
  expect screen.contains("Bellies lose 6") and screen.contains("2 grubs, up to what it began with.")
}

test "the keys at the foot of the screen list u, and so does the help" {
  var app = App.new(3)
  expect press(edit app, "").text().lines()[22].trim().ends_with("b bolt for a burrow  u take back")
  screen = press(edit app, "?").text()
  expect screen.contains("Pressing u takes back the picked meerkat's orders from this turn.")
  expect screen.contains("a tries that day again.") and screen.contains("it began with.")
}

test "the status line describes the cursor's cell, and says when the shading is a preview" {
  var app = app_on("3:A^")
  expect press(edit app, "").text().contains("A burrow for 3, with room for 3. Not watched")
  expect press(edit app, "wl").text().contains("Sand with 4 grubs. Watched, and in earshot")
  expect press(edit app, "v").text().contains("Just a preview")
}

test "the line under the map names whoever is inside the burrow at the cursor" {
  var app = second_dawn()
  expect status_on(press(edit app, ""))
    == "Asha, Ebo, Fig in this burrow for 3, room for 0. Not watched, out of earshot."
  expect status_on(press(edit app, "1w"))
    == "Ebo, Fig in this burrow for 3, room for 1. Watched, and in earshot."
  expect status_on(press(edit app, "hkkkkk")).starts_with("Cleo in this burrow for 1, room for 0.")
}

test "that line leaves out one who is still running for the burrow" {
  var app = app_on("3A.......B")
  expect status_on(press(edit app, "2b")).starts_with("A burrow for 3, with room for 2.")
  expect status_on(press(edit app, "1b")).starts_with("Asha in this burrow for 3, room for 1.")
}

test "that line fits with the three longest names, however the burrow is shaded" {
  (picture, shade) = each(
    ("3ABC^D", "Watched, and in earshot."),
    ("3ABC...^D", "Too far to hear its watcher."),
    ("3A#B^D\nC", "In earshot, but not watched."),
    ("3A#B...^D\nC", "Not watched, out of earshot."),
  )
  var app = app_on(picture)
  expect status_on(press(edit app, "4w1b2b3b"))
    == "Asha, Bongo, Cleo in this burrow for 3, room for 0. {shade}"
}

test "that line fits for an empty burrow on gray ground" {
  var app = app_on("3......^A")
  expect status_on(press(edit app, "w"))
    == "A burrow for 3, with room for 3. It's too far to hear whoever watches it."
}
