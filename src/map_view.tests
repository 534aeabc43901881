// What's drawn on the map: the ground, the animals, their marks and the burrow's frame.
import extra/tui
import ./app { App }
import ./cell { Cell }
import ./paint { Paint }
import ./pictures { at }
import ./predator { Predator }
import ./raids { Raid }
import ./screens {
  app_on, glyph_on, home, news_on, places, played, press, second_dawn, shows, status_on, style_on,
}

// The nine cells around `center`, a row at a time.
fn glyphs_around(screen: tui.Frame, center: Cell) -> List<Text> {
  [-1, 0, 1].map(
    dy => [-1, 0, 1].map(dx => glyph_on(screen, at(center.x + dx, center.y + dy))).join("")
  )
}

test "the map shows mounds, scrub and burrows, and the legend has one of each" {
  var app = App.new(1)
  screen = press(edit app, "").text()
  expect screen.count("▟▙") == 7 + 1 and screen.count("Ω") == 6 + 1 and screen.count("♣♣") > 1
}

test "a burrow shows how many places are left" {
  var app = app_on("3.A")
  screen = press(edit app, "b").text()
  expect screen.contains("\nΩ2") and screen.contains("Asha  in a burrow")
  expect press(edit app, "r").text().contains("Ω3")
}

test "a walker's goal is marked while it's picked, and otherwise shows its grubs" {
  var app = App.new(3)
  screen = press(edit app, "hhhhhhhhhh2mk")
  expect shows(screen, 1, "walking", at(9, 8)) and glyph_on(screen, at(4, 8)) == "×2"
  expect glyph_on(press(edit app, "3"), at(4, 8)) == "::"
}

test "the cursor has brackets on bare sand, which the line under the map describes" {
  var app = App.new(3)
  screen = press(edit app, "kkkkk")
  expect app.cursor == at(14, 3) and glyph_on(screen, app.cursor) == "[]"
  expect status_on(screen) == "Bare sand. Not watched, and out of earshot."
  expect news_on(screen)
    == "Dawn. Post a sentry with w, set the others digging with d, then press Space."
}

test "a predator's cry is marked on the map for two turns" {
  var app = app_on("3")
  app.day.raids = [Raid { turn: 1, species: :jackal, at: at(0, 5) }]
  expect press(edit app, "_").text().contains("A jackal yips to the northwest")
  expect press(edit app, "_").text().contains("??")
  expect not press(edit app, "_").text().contains("??")
}

test "a stalker leaves no tracks on the screen" {
  var app = app_on("6A")
  app.day.predators = [Predator.new(:jackal, at(12, 0))]
  screen = press(edit app, "__").text()
  expect app.day.predators[0].trail.size == 6 and not screen.contains("~~")
}

test "a runner who stops on a predator's cell is still on the map" {
  var app = app_on("6.........A")
  app.day.predators = [Predator.new(:jackal, at(6, 0))]
  app.day.predators[0].be_spotted()
  screen = press(edit app, "b")
  expect app.day.troop.meerkats[0].at == at(6, 0) and glyph_on(screen, at(6, 0)) == "1J"
}

test "the map shows every meerkat in the open and a seen predator, wherever that stands" {
  var app = app_on("6A^B:C#\nD.E......F")
  _ = press(edit app, "1w2d5b6b")
  var predator = Predator.new(each(:jackal, :hawk), at(each(0..10), each(0, 1)))
  predator.be_spotted()
  app.day.predators = [predator]
  screen = press(edit app, "", paint: each(Paint.all))
  expect glyph_on(screen, predator.at).contains(if predator.species is :jackal { "J" } else { "H" })
  for who, meerkat in app.day.troop.meerkats {
    if meerkat.state is :hiding(_) { continue }
    expect glyph_on(screen, meerkat.at).starts_with("{who + 1}")
  }
}

test "a cry on a meerkat's cell is marked, and the news gives the mark that's there now" {
  var app = played(300, "kk1w2d3d4d5d6d__5d_")
  for (keys, mark) in [("", "2*"), ("2b", "??"), ("2u", "2*")] {
    screen = press(edit app, keys)
    expect glyph_on(screen, at(8, 0)) == mark
    expect news_on(screen).contains("A jackal yips to the northwest, at the {mark} on the map.")
    expect screen.text().contains("Bongo digging unguarded") == (mark == "2*")
  }
}

test "a meerkat has a cry's mark for as long as the ?? would last" {
  var app = app_on("3A")
  app.day.raids = [Raid { turn: 1, species: :jackal, at: at(0, 3) }]

  // Asha hides until the jackal has set off after the others, and then stands where it came in.
  expect glyph_on(press(edit app, "b__jjjm"), at(0, 3)) == "1*"
  app.day.predators[0].at = at(20, 10)
  expect glyph_on(press(edit app, "_"), at(0, 3)) == "1?"
}

test "a seen hawk and a seen jackal on one cell each get a letter" {
  var app = played(38368, "1w2d3d4d5d6d_____4w_5w_____________4w___")
  danger = press(edit app, "")
  expect danger.text().contains("DANGER!") and glyph_on(danger, at(11, 10)) == "JH"
  expect glyph_on(press(edit app, "_"), at(11, 10)) == "JH"
}

test "nothing on a cell hides a fresh cry or a seen predator, and the news gives the cry's mark" {
  // Asha is picked. The cell is hers, Bongo's, scrub, a burrow, a mound or grubs.
  var app = app_on("AB#6^,")
  cell = at(each(0..6), 0)
  app.cursor = each(cell, at(9, 9))
  hunters = each("", "J", "H", "JJ", "JH", "HJ", "HH", "HJH")
  for letter in hunters.bytes {
    var predator = Predator.new(if letter == 'J' { :jackal } else { :hawk }, cell)
    predator.be_spotted()
    app.day.predators.push(predator)
  }

  // This one came in long ago, and hasn't been seen.
  app.day.predators.push(Predator { species: :hawk, at: cell, patience: 1 })
  has_cry = each(false, true)
  if has_cry {
    app.day.predators.push(Predator.new(:jackal, cell))
    app.day.news = [:arrived(:jackal, cell)]
  }

  number = if cell.x < 2 { "{cell.x + 1}" } else { "" }
  signs = number + hunters.replace("HJ", "JH") + if has_cry { "*" } else { "" }
  screen = press(edit app, "", paint: each(Paint.all))
  mark = glyph_on(screen, cell)
  match signs {
    "" => expect mark == ["♣♣", "Ω6", "▟▙", ". "][cell.x - 2]
    "1" | "2" => expect mark == "{signs}?"
    "J" | "H" => expect mark == "{signs}k"
    "*" => expect mark == "??"
    else => expect mark == if signs.size == 2 { signs } else { "!!" }
  }

  expect news_on(screen).contains("at the {mark} on the map.") == has_cry
}

test "the burrow that the picked meerkat is in has a frame, with colors or without" {
  var app = second_dawn()
  paint = each(Paint.all)
  for who, burrow in places(app) {
    screen = press(edit app, "{who + 1}", paint: paint)
    expect glyphs_around(screen, burrow) == [" ┌──┐ ", " │{glyph_on(screen, burrow)}│ ", " └──┘ "]
    expect screen.text().count("┌") == 1
  }

  expect not press(edit app, "r", paint: paint).text().contains("┌")
}

test "the frame hides no meerkat, and isn't drawn for one who is still running" {
  var app = App.new(3)
  expect glyphs_around(press(edit app, "1b"), home) == ["5?──6?", "2?Ω23?", " └4?┘ "]
  screen = press(edit app, "3b4b2b").text()
  expect screen.contains("▸2! Bongo fleeing") and not screen.contains("┘")
}

test "that burrow's own cell stands out too, even under the cursor, and keeps its shade" {
  var app = app_on(each("B3C.D^\n.A", "B3C.D\n.A"))
  paint = each(Paint.all)
  _ = press(edit app, "4w1b" + each("", "j"))
  screen = press(edit app, "1", paint: paint)
  expect [0, 1, 2].map(x => glyph_on(screen, at(x, 0))) == ["2?", "Ω2", "3?"]
  picked = style_on(screen, at(1, 0))
  other = style_on(press(edit app, "2", paint: paint), at(1, 0))
  expect picked.background == other.background and picked.reverse == other.reverse
  match paint {
    :colors => expect picked.underline and not other.underline
    :styles => expect picked.bold and not other.bold and picked.underline == other.underline
  }
}
