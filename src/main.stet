// sentry
//
// Plays Who Stands Sentry on the terminal until the player quits.
import cli
import io
import screen_io { ScreenIo }
import terminal
import extra/term_ui as ui
import ./app { App }
import ./paint { Paint }
import ./view

// Who Stands Sentry: feed six meerkats for five days, and keep them from jackals and hawks.
data Options {
  season_number: u32?,  // the number of the season to play, or leave it out for a surprise
}

Options is cli.Cli { season_number as "SEASON" }

// A season that's picked at random has a number that's short enough to pass on to a friend.
const random_seasons = 100_000

// How long the program has to finish after a signal such as SIGTERM.
const time_to_stop = 5s

// Takes over the terminal, runs the view until it ends, and then puts the terminal back.
fn run_on_screen(edit app: App) -> ui.Ending {
  (ending, received) = terminal.full_screen(time_to_stop, screen => with ScreenIo = screen.io() {
    paint: Paint = if ScreenIo.palette() is :ansi256 | :true_color { :colors } else { :styles }

    // The game doesn't use the mouse, so it's left to the terminal.
    ui.run(
      edit app,
      ui.Options { uses_mouse: false },
      (edit draft, edit provider) => with ui.View = edit provider { view.show(edit draft, paint) },
    )
  })

  // If a signal stopped the program, it exits by that signal once main has returned.
  if received is some(signal) { Signals.exit_with_signal(signal) }
  ending
}

fn main() -> u8 {
  options = cli.read<Options>("sentry") catch e { return cli.report(e) }
  var app = App.new(options.season_number else u32(Random.below(random_seasons)))
  app.page = :help
  ending = run_on_screen(edit app) catch e {
    return io.report(1, "sentry: can't use the terminal: {e}")
  }

  match ending {
    :quit => 0
    :interrupted => 130  // as a shell reports Ctrl-C
  }
}
