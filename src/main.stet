// busy-exchange
//
// Runs the game on the terminal until the player quits.
import cli
import io
import screen_io { ScreenIo }
import settings
import system
import tasks
import terminal
import extra/term_ui as ui
import ./app { App }
import ./autosave { Autosave, AutosaveState, SaveStatus }
import ./desk { Desk }
import ./logbook { Logbook }
import ./logbook_file { LogbookFile }
import ./pulse { Pulse }
import ./view
import ./watchdog { Listener, Watchdog }

// Work the switchboard of a small town's telephone exchange.
data Options {
  seed: u64?,          // get the same callers each time, if you play the same way
  logbook: cli.File?,  // keep the logbook here, and not in ~/.busy-exchange
  practice: Bool,      // open every shift, and keep no logbook
}
  where not practice or logbook is none,
    "--practice keeps no logbook, so it can't go with --logbook"

Options is cli.Cli

// Keys and ticks reach a shift only through App.handle and App.tick, whose claims say what they do.
claim never uses Desk.act except [App.handle]
claim never uses Desk.tick except [App.tick]

// Nor is the logbook saved in any way but the one that checks it.
claim never uses io.save except [LogbookFile.write]

// The limits in package.stet can't be narrowed to the logbook and its lock, so this rules out any
// other way to change a file.
claim never uses files except [files.read, io.save, io.open_to_write, io.File.lock]
claim never uses io.open_to_write except [LogbookFile.open, LogbookFile.write]

// How long the program has to finish after a signal such as SIGTERM.
const time_to_stop = 5s

// Takes over the terminal, runs the view until it ends, and then puts the terminal back.
fn run_on_screen(edit app: App, take file: LogbookFile? = none) -> ui.Ending {
  save_status: SaveStatus = if file?.has_lock() == false { :locked_out } else { :ok }
  (ending, received) = terminal.full_screen(time_to_stop, screen => with ScreenIo = screen.io() {
    redraw = tasks.Notify.new()
    with Watchdog = Pulse.new(),
        Autosave = AutosaveState.new(app.logbook() else Logbook.new(), save_status) {
      watchdog.run(redraw, () => with ScreenIo = Listener {} {
        open = file.take() else return run_view(edit app, redraw)
        autosave.run(open, redraw, () => run_view(edit app, redraw))
      })
    }
  })

  // If a signal stopped the program, it exits by that signal once main has returned.
  if received is some(signal) { Signals.exit_with_signal(signal) }
  ending
}

fn run_view(edit app: App, redraw: tasks.Notify) -> ui.Ending {
  // Leave `uses_alt` on, or Alt-q would arrive as Esc and q, which would stop the shift.
  options = ui.Options { uses_mouse: false, redraw_on: redraw }
  ending = ui.run(edit app, options, (edit draft, edit provider) => with ui.View = edit provider {
    view.show(edit draft, Watchdog.is_frozen(), Autosave.status())
    Watchdog.set_watching(draft.should_watch_for_freeze())
    if draft.logbook() is some(current) { autosave.keep(current) }
    if draft.take_save_request() and autosave.write_now() { ui.quit() }
  })

  // The file may have gone since the shift was last written, as in a long pause.
  if ending is :interrupted and app.logbook()?.unfinished is not none {
    _ = Autosave.ask_for_write()
  }

  ending
}

pub fn main() -> u8 {
  options = cli.read<Options>("busy-exchange") catch e { return cli.report(e) }
  seed = options.seed else Random.bytes(8).load_le64(0)
  if options.practice { return play(App.practice(seed), none) }

  path = (options.logbook?.path() else home_logbook()) catch e {
    return refuse("~/.busy-exchange", "{e}")
  }

  (file, kept) = LogbookFile.open(path) catch problem {
    return refuse(path.display(), problem.reason())
  }

  play(App.new(seed, kept), file)
}

fn home_logbook() -> Path {
  settings.path("HOME/.busy-exchange") else fail settings.invalid("HOME", "it isn't set")
}

fn refuse(name: Str, reason: Str) -> u8 {
  io.report(
    1,
    "busy-exchange: can't use the logbook {name}: {system.unquoted_line(reason)}. To play without it, use --practice.",
  )
}

fn play(take app: App, take file: LogbookFile?) -> u8 {
  ending = run_on_screen(edit app, file) catch e {
    return io.report(1, "busy-exchange: can't use the terminal: {e}")
  }

  match ending {
    :quit => 0
    :interrupted => 130  // as a shell reports Ctrl-C
  }
}
