// A Session runs the view with no terminal.
import ./cell { Cell }

// Types the keys, and returns the screen that they leave.
fn press(edit app: App, keys: Str, size: (Int, Int) = (80, 24)) -> tui.Frame {
  var session = ui.Session.new(size)
  session.send_keys(keys)
  session.render((edit provider) => with ui.View = edit provider { show(edit app) })
}

test "the map shows mounds, scrub and burrows" {
  var app = App.new(1)
  screen = press(edit app, "").text()
  expect screen.count("▟▙") == 7 and screen.count("Ω") == 5 and screen.contains("♣♣")
}

test "the cursor moves by arrows or letters, and stops at the edge" {
  var app = App.new(1)
  _ = press(edit app, "h".repeat(30) + "k".repeat(30) + "llj\x1b[C\x1b[B")
  expect app.cursor == Cell { x: 3, y: 2 }
}
