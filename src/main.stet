// bikeshed
//
// Plays The Bicycle Shed Vote on the terminal until the player quits.
import cli
import io
import screen_io { ScreenIo }
import terminal
import extra/term_ui as ui
import ./app { App }
import ./club { NamedShed }
import ./view

// Steer a bicycle shed through the village council, as near as you can to the
// Cycling Club's shed, (). Each of five committees earns 100 points, less 5 for
// each step from that shed and 10 for each defeat there, and never below 0.
// Press f to make the next speech, twice a committee. It draws the nearest half
// of the councilors toward the club's shed.
data Options {
  seed: Int?,        // face the same councils each time
  club: NamedShed?,  // name the Cycling Club's shed, as in 40,3000
}

Options is cli.Cli { club as "--club BIKES,POUNDS" }

// How long the program has to finish after a signal such as SIGTERM.
const time_to_stop = 5s

// Takes over the terminal, runs the view until it ends, and then puts the terminal back.
fn run_on_screen(edit app: App) -> ui.Ending {
  (ending, received) = terminal.full_screen(time_to_stop, screen => with ScreenIo = screen.io() {
    options = ui.Options { uses_mouse: false }
    ui.run(edit app, options, (edit draft, edit provider) => with ui.View = edit provider {
      view.show(edit draft, screen.size())
    })
  })

  // If a signal stopped the program, it exits by that signal once main has returned.
  if received is some(signal) { Signals.exit_with_signal(signal) }
  ending
}

fn main() -> u8 {
  options = cli.read<Options>("bikeshed") catch e { return cli.report(e) }
  var app = App(options.seed else Random.below(Int.max_value()), options.club?.shed)
  ending = run_on_screen(edit app) catch e {
    return io.report(1, "bikeshed: can't use the terminal: {e}")
  }

  match ending {
    :quit => 0
    :interrupted => 130  // as a shell reports Ctrl-C
  }
}
