// busy-exchange
//
// Runs the game on the terminal until the player quits.
import cli
import io
import screen_io { ScreenIo }
import tasks
import terminal
import extra/term_ui as ui
import ./app { App }
import ./desk { Desk }
import ./logbook { Logbook }
import ./pulse { Pulse }
import ./view
import ./watchdog { Listener, Watchdog }

// Work the switchboard of a small town's telephone exchange.
data Options {
  seed: u64?,      // get the same callers each time, if you play the same way
  practice: Bool,  // open every shift, and keep no logbook
}

Options is cli.Cli

// Keys and ticks reach a shift only through App.handle and App.tick, whose claims say what they do.
claim never uses Desk.act except [App.handle]
claim never uses Desk.tick except [App.tick]

// How long the program has to finish after a signal such as SIGTERM.
const time_to_stop = 5s

// Takes over the terminal, runs the view until it ends, and then puts the terminal back.
fn run_on_screen(edit app: App) -> ui.Ending {
  (ending, received) = terminal.full_screen(time_to_stop, screen => with ScreenIo = screen.io() {
    on_freeze = tasks.Notify.new()
    with Watchdog = Pulse.new() {
      watchdog.run(on_freeze, () => with ScreenIo = Listener {} { run_view(edit app, on_freeze) })
    }
  })

  // If a signal stopped the program, it exits by that signal once main has returned.
  if received is some(signal) { Signals.exit_with_signal(signal) }
  ending
}

fn run_view(edit app: App, on_freeze: tasks.Notify) -> ui.Ending {
  // Leave `uses_alt` on, or Alt-q would arrive as Esc and q, which would stop the shift.
  options = ui.Options { uses_mouse: false, redraw_on: on_freeze }
  ui.run(edit app, options, (edit draft, edit provider) => with ui.View = edit provider {
    view.show(edit draft, Watchdog.is_frozen())
    Watchdog.set_watching(draft.is_in_timed_shift())
  })
}

pub fn main() -> u8 {
  options = cli.read<Options>("busy-exchange") catch e { return cli.report(e) }
  seed = options.seed else Random.bytes(8).load_le64(0)
  var app = if options.practice { App.practice(seed) } else { App.new(seed, Logbook.new()) }
  ending = run_on_screen(edit app) catch e {
    return io.report(1, "busy-exchange: can't use the terminal: {e}")
  }

  match ending {
    :quit => 0
    :interrupted => 130  // as a shell reports Ctrl-C
  }
}
