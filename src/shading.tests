// How the map is shaded, by the sentries or by a preview.
import extra/tui { Color }
import ./app { App }
import ./cell { all_cells }
import ./pictures { at }
import ./predator { Predator }
import ./screens { app_on, played, press, shade_on, status_on, style_on, warnings_on }
import ./sight
import ./troop { Troop }

// Every cell that nothing stands on is shaded by the sentries that the player left in `planned`,
// with colors or without.
fn check_shading(take shown: App, planned: Troop) {
  var app = shown
  screen = press(edit app, "")
  plain = press(edit app, "", paint: :styles)
  day = app.shown_day()
  sentries = planned.meerkats.filter(meerkat => meerkat.is_sentry())
  for cell in all_cells {
    if cell == app.cursor or day.troop.standing_at(cell) is not none { continue }
    if day.predators.any(predator => predator.at == cell and predator.mood is not :stalking) {
      continue
    }

    watchers = sentries.filter(sentry => sight.can_see(day.troop.ground, sentry.at, cell))
    is_seen = not watchers.is_empty()
    is_brown = watchers.any(sentry => sentry.at.distance_squared(cell) <= 36)
    is_blue = not is_seen and sentries.any(sentry => sentry.at.distance_squared(cell) <= 36)
    expect (shade_on(screen, cell) is :watched_only | :guarded) == is_seen
    expect (shade_on(screen, cell) is :guarded) == is_brown
    expect (shade_on(screen, cell) is :earshot_only) == is_blue
    expect style_on(plain, cell).reverse == is_seen
    expect style_on(plain, cell).underline == (is_brown or is_blue)
  }
}

test "posting a sentry shades the map once it has climbed the mound" {
  var app = app_on("3...^....B")
  expect shade_on(press(edit app, "2w"), at(4, 3)) is :dark
  screen = press(edit app, "_")
  expect shade_on(screen, at(4, 3)) is :guarded and screen.text().contains("2▴ Bongo sentry")
}

test "ground that one sentry sees, and only another can call to, is gray" {
  var app = played(1, "hhhhhhhkk1wllllljj2w_llkkkk")
  expect app.cursor == at(14, 4)
  expect status_on(press(edit app, "")).ends_with("too far to hear whoever watches it.")
  expect shade_on(press(edit app, "l"), at(14, 4)) is :watched_only
  plain = style_on(press(edit app, "", paint: :styles), at(14, 4))
  expect plain.reverse and not plain.underline
}

test "every cell is shaded by what the sentries can see, with colors or without" (number: u32) {
  app = played(number, "1w" + "h".repeat(7) + "2w_")
  check_shading(app, app.day.troop)
}

test "the shading stays true through a day of alarms" {
  set_time_limit(120s)
  var app = App.new(each(1, 2, 3)), alarms = 0
  _ = press(edit app, "1d2d3d4d5d6d")
  while not app.day.is_over() {
    _ = press(edit app, "r{app.day.turns_played % 6 + 1}w")
    planned = app.day.troop
    check_shading(app, planned)
    screen = press(edit app, "_")
    if app.page is not :danger(_) { continue }
    check_shading(app, planned)
    alarms += screen.text().count("calls the alarm")
    _ = press(edit app, "_")
  }

  expect alarms > 0
}

test "a hawk raises the alarm on just the cells that the screen shades as watched" {
  var app = app_on("\n...#\n.6.A^.^\n..#..#")
  screen = press(edit app, "1w")
  for cell in all_cells {
    if cell == app.cursor or cell.touches(at(4, 2)) or not cell.is_within(10, at(4, 2)) { continue }
    var day = copy app.day

    // A stalker stays where it is if that's watched, and otherwise moves on.
    day.predators = [Predator.new(:hawk, cell)]
    danger = day.end_turn()
    is_seen_there = danger is some(moment)
      and moment.day.predators[0].at == cell
      and moment.day.news == [:alarm(:asha, :hawk)]
    expect is_seen_there == (shade_on(screen, cell) is :watched_only | :guarded)
  }
}

test "the DANGER screen keeps the shading and the warnings, whoever is caught" {
  var app = app_on("6A^..C#D\n\n\n\n\n\n\n\n..E......B^.F")
  planning = press(edit app, "1w{"l".repeat(10)}{"j".repeat(8)}2w")
  planned = app.day.troop
  caught = planned.meerkats[each(0..6)]
  app.day.predators = [Predator.new(:hawk, caught.at)]
  app.day.predators[0].be_spotted()
  danger = press(edit app, "_")
  expect planned.posts().size == 2 and danger.text().count("chased away") == 1
  check_shading(app, planned)
  for who, meerkat in planned.meerkats {
    expect warnings_on(danger)[who]
      == if meerkat == caught { "" } else { warnings_on(planning)[who] }
  }
}

test "v shades the view from the mound nearest the cursor" {
  var app = app_on("^..#.....3\n\n\n\n\n\n\n\n\n\n....................^")
  screen = press(edit app, "v")
  expect shade_on(screen, at(0, 6)) is :guarded and shade_on(screen, at(0, 7)) is :watched_only
  expect shade_on(screen, at(4, 0)) is :earshot_only and shade_on(screen, at(20, 9)) is :dark
  expect shade_on(press(edit app, "v"), at(0, 6)) is :dark
}

test "an order or the end of the turn puts the real shading back after a preview" {
  var app = app_on("3.A:\n....^")
  expect shade_on(press(edit app, "v"), at(4, 4)) is :guarded
  screen = press(edit app, each("d", "m", "b", "r", "u", "_"))
  expect shade_on(screen, at(4, 4)) is :dark and not screen.text().contains("preview")
}

test "the status line and the legend give each shade its own meaning" {
  var app = app_on("3A^.#")
  expect press(edit app, "wllll").text().contains("Scrub. In earshot of a sentry, but not watched.")
  screen = press(edit app, "jjjjjj")
  expect screen.text().contains("It's too far to hear whoever watches it.")

  var meanings = List<(Color, Text)>()
  for row in screen.runs()[13..15] {
    for index in 1..row.size {
      if row[index].text.starts_with(" watched") or row[index].text.starts_with(" in earshot") {
        meanings.push((row[index - 1].style.background, row[index].text.trim()))
      }
    }
  }

  expect meanings == [
    (:numbered(94), "watched and in earshot"),
    (:numbered(239), "watched"),
    (:numbered(17), "in earshot"),
  ]
}
