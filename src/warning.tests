// Who is listed as unguarded or exposed.
import random
import extra/tui { Color }
import ./app { App }
import ./cell { all_cells }
import ./pictures { at }
import ./predator { Predator }
import ./screens { app_on, glyph_on, places, played, press, shade_on, warnings_on }
import ./sight

// In season 798, Bongo then sees Fig's cell, and only Cleo can call to it.
const until_fig_is_between_sentries = "ljj1whhhkkkkkkk2whjjjjjjjjjj3w4d5d6d____5d6d_llllkkk4w"

// A quiet morning, with up to three sent to watch, and the rest to wait, all over the map.
fn spread_out(number: u32) -> App {
  var app = App.new(number), rng = random.stream(number, 1)
  app.day.raids.clear()
  sentries = rng.between(1, 3)
  for who in 0..6 {
    near = at(rng.between(5, 20), rng.between(0, 15))
    app.day.troop.give_order(who, if who < sentries { :watch } else { :wait }, near)
  }

  for _ in 0..3 { app.carry_out(:end_turn) }
  app
}

fn color_of(screen: tui.Frame, text: Str) -> Color {
  runs = screen.runs().flat_map(row => row.filter(run => run.text.contains(text)))
  runs[0].style.color
}

test "the list warns of a meerkat who is unwatched or out of earshot" {
  var app = app_on("3A^.B#C\n.........D")
  screen = press(edit app, "w").text()
  expect not screen.contains("sentry unguarded") and not screen.contains("Bongo idle unguarded")
  expect screen.contains("Cleo  idle unguarded") and screen.contains("Dune  idle unguarded")
}

test "the list calls a digger exposed if a predator could pounce from the cell beside it" {
  var app = played(320, "hhj1w2d3d4d5d6d____")
  expect warnings_on(press(edit app, "")) == ["", "", "exposed", "", "exposed", "exposed"]
  danger = press(edit app, "_")
  expect app.shown_day().news == [:chased(:fig, :hawk)] and glyph_on(danger, at(5, 13)) == "Hk"
  expect app.day.troop.ground.terrain_at(at(5, 13)) is :scrub

  app = played(3, "1w2d3d4d5d6d_")
  expect warnings_on(press(edit app, "")) == ["", "", "", "exposed", "exposed", ""]
}

test "the list calls a digger unguarded if one sentry sees it and only another can call to it" {
  var app = played(798, until_fig_is_between_sentries)
  screen = press(edit app, "")
  expect places(app)[4..] == [at(6, 8), at(6, 7)] and shade_on(screen, at(6, 6)) is :guarded
  expect warnings_on(screen) == ["", "", "", "", "exposed", "unguarded"]
  expect press(edit app, "__").text().contains("Fig   digging")
  expect app.day.news.any(item => item is :alarm(:bongo, _))
}

test "the edge of the map exposes nobody, and only those who are out get a warning" {
  var app = app_on("A.^B.C#D\n....6\n\n\n\n\n\n\n\n......E.F")
  screen = press(edit app, "2w5b")
  expect warnings_on(screen) == ["", "", "exposed", "unguarded", "", "unguarded"]
  expect color_of(screen, " exposed") == :numbered(179)
    and color_of(screen, " unguarded") == :numbered(203)
  expect warnings_on(press(edit app, "3b"))[2] == ""
}

test "each meerkat has just the warning that the real sentries call for" (number: u32) {
  var app = spread_out(number)
  troop = app.day.troop
  for who, warning in warnings_on(press(edit app, each("", "v"))) {
    here = troop.meerkats[who].at
    heard =
      troop.meerkats.filter(other => other.is_sentry() and other.at.distance_squared(here) <= 36)
    around = all_cells.filter(cell => (cell.x - here.x).abs() <= 1 and (cell.y - here.y).abs() <= 1)
    gaps =
      around.filter(cell => not heard.any(sentry => sight.can_see(troop.ground, sentry.at, cell)))
    expect warning
      == if gaps.has(here) { "unguarded" } else if gaps.is_empty() { "" } else { "exposed" }
  }
}

test "no predator can creep up on one who has no warning, without a call that it hears" (
  number: u32,
) {
  var app = spread_out(number)
  for who, warning in warnings_on(press(edit app, "")) {
    if not warning.is_empty() { continue }
    for cell in all_cells.filter(near => near.touches(places(app)[who])) {
      var day = copy app.day
      day.predators = [Predator.new(:hawk, cell)]
      _ = day.end_turn()
      expect day.troop.meerkats[who].refuge() is not none
    }
  }
}
