// Types into the built program, PROGRAM, on a terminal of its own, and checks what it draws.
//
// It plays one season through. Whole screens are tested with a ui.Session, in src/view.tests.
import exec
import net
import settings
import tasks
import extra/tui

// Plays the program's output on `screen`, which is a terminal emulator, until that shows `text`.
fn wait_for(terminal: net.Conn, edit screen: tui.Pane, text: Str) {
  while not screen.frame(0).text().contains(text) {
    output = tasks.limit_waits(10s, () => terminal.next()) catch _ { none }
    _ = screen.push(output else panic("it didn't show {text}, but {screen.frame(0).text()}"))
  }
}

fn main() {
  program = settings.program("PROGRAM") else panic("PROGRAM isn't set")
  options = exec.Start {
    input: :terminal,
    output: :terminal,
    rows: 24,
    columns: 80,
    input_permit: exec.any_input(),
  }

  :started(child) = exec.start("{program} 1", options) else panic("it didn't start")
  terminal = Exec.stream(child, :input) else panic("it has no terminal")
  var screen = tui.Pane.new(80, 24, 0)
  wait_for(terminal, edit screen, "How to play")
  terminal.add(" 1w2d".bytes)
  wait_for(terminal, edit screen, "Asha  sentry")
  terminal.add("u".bytes)
  wait_for(terminal, edit screen, "Bongo is back as the turn began.")
  terminal.add("d".bytes)

  // Space also moves on from each alarm, and does nothing once the day is over.
  terminal.add(" ".repeat(60).bytes)
  wait_for(terminal, edit screen, "Evening tally")
  for day in 2..=5 {
    terminal.add("n".bytes)
    wait_for(terminal, edit screen, "06:00  24 turns left  #1 day {day}")
    terminal.add(("r1w2d" + " ".repeat(60)).bytes)
    wait_for(terminal, edit screen, "Evening tally")
  }

  terminal.add("n".bytes)
  wait_for(terminal, edit screen, "this season again")
  terminal.add("n q".bytes)
  wait_for(terminal, edit screen, "Give up this season?")
  terminal.add("y".bytes)

  // Read to the end, since it can't end while the terminal's buffer is full.
  while tasks.limit_waits(10s, () => terminal.next()) is not none {}
  if not exec.wait_for_end(child) is :exited(0) { panic("it didn't end cleanly") }
}
