// request-line
//
// Runs one night's show on the terminal.
import cli
import io
import screen_io { ScreenIo }
import terminal
import extra/term_ui as ui
import ./app { App }
import ./view

// Find the songs that a radio show's callers remember with one detail wrong.
data Options is cli.Cli {
  seed: u64?,  // the show to play; the same seed gives the same show
}

// A seed that's picked for the player is short enough to pass on.
const random_seeds = 1_000_000

// How long the program has to finish after a signal such as SIGTERM.
const time_to_stop = 5s

// Takes over the terminal, runs the view until it ends, and then puts the terminal back.
fn run_on_screen(edit app: App) -> ui.Ending {
  (ending, received) = terminal.full_screen(time_to_stop, screen => with ScreenIo = screen.io() {
    ui.run(edit app, (edit draft, edit provider) => with ui.View = edit provider {
      view.draw(edit draft)
    })
  })

  // If a signal stopped the program, it exits by that signal once main has returned.
  if received is some(signal) { Signals.exit_with_signal(signal) }
  ending
}

fn main() -> u8 {
  options = cli.read<Options>("request-line") catch e { return cli.report(e) }
  var app = App(options.seed else u64(Random.below(random_seeds)))
  ending = run_on_screen(edit app) catch e {
    return io.report(1, "request-line: can't use the terminal: {e}")
  }

  Console.print(
    "Listener tally: {app.show.listeners().with_commas()}. For the same show, use --seed {app.show.seed}"
  )
  match ending {
    :quit => 0
    :interrupted => 130  // as a shell reports Ctrl-C
  }
}
