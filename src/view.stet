// What the screen shows, and what each key does.
import extra/term_ui as ui
import extra/tui { Frame, Key }
import ./app { App, Command }
import ./autosave { SaveStatus }
import ./board { Middle }
import ./board_view
import ./desk { Desk }
import ./desk_view { desk_rows }
import ./layout
import ./lettering
import ./roster_view
import ./shift { ticks_per_second }
import ./town

const min_rows = 1 + layout.min_rows + desk_rows

// This runs again after every key or timer, so it changes the state only inside a handler, or in a
// way that's safe to repeat.
pub fn show(edit state: App, is_frozen: Bool, save_status: SaveStatus = :ok) {
  if is_frozen { state.handle(:freeze) }

  ui.with_size((columns, rows) => {
    // No time passes while the board is hidden, and no key does anything.
    claim if columns < 80 or rows < 24 { App.tick never called and App.handle never called }
    claim if is_frozen { App.tick never called }
    claim App.tick.calls.size <= 1

    is_visible = columns >= layout.min_columns and rows >= min_rows
    ui.intercept_keys(event => {
      :key(key, :plain) = event else return false
      command = command_for(key) else return false
      is_blind = is_frozen and state.desk is some(open) and open.is_mid_shift()
      if is_visible and not is_blind { state.handle(command) }
      true
    })

    if is_visible {
      // `every` skips the beats that it misses, so no time passes while the program is stopped.
      if not is_frozen and state.is_clock_running() and ui.every("clock", 1s / ticks_per_second) {
        state.tick()
      }

      ui.canvas((edit frame) => draw(edit frame, state, save_status))
    } else {
      ui.text(
        "The board needs a terminal of {layout.min_columns} by {min_rows}, and this one is {columns} by {rows}. Enlarge it to carry on, or press Ctrl-C to quit."
      )
    }
  })

  if state.has_quit { ui.quit() }
}

fn command_for(key: Key) -> Command? {
  match key {
    :up => :act(:step(-1))
    :down => :act(:step(1))
    :tab => :act(:select_most_pressing)
    :enter => :confirm
    :escape => :escape
    :char('p' | 'P') => :pause
    :char('q' | 'Q') => :leave
    :char('r' | 'R') => :restart
    :char('s' | 'S') => :save
    :char('u' | 'U') => :act(:undo)
    :char('y' | 'Y') => :yes
    :char('?' | '/') => :act(:ask_for_hint)
    :char('x' | 'X') => :act(:dismiss_hint)
    :char(' ') => :act(:send(:cord))
    :char(digit) if digit.is_digit() => :act(:send(:middle(try Middle.of(Int(digit) - Int('1')))))
    :char(letter) => :act(:select(try town.line_for_letter(letter)))
    else => none
  }
}

fn draw(edit frame: Frame, state: App, save_status: SaveStatus) {
  lettering.fill_background(edit frame)
  match state.desk {
    some(desk) => draw_exchange(edit frame, desk, state)
    none => roster_view.draw(edit frame, state)
  }

  warn_if_unsaved(edit frame, state, save_status)
}

fn draw_exchange(edit frame: Frame, desk: Desk, state: App) {
  var panel = Frame.new((frame.columns, frame.rows - 1 - desk_rows))
  lettering.fill_background(edit panel)
  board_view.draw(edit panel, desk.shift, desk.selected)
  frame.put_frame(0, 1, panel)
  desk_view.draw(edit frame, desk, state)
}

// The roster, a pause and a report say "Not saved" after any failure. The other screens say it only
// if the lock couldn't be taken, and in the heading, since the keys can fill their row.
fn warn_if_unsaved(edit frame: Frame, state: App, save_status: SaveStatus) {
  if save_status is :ok { return }
  desk = state.desk else return roster_view.draw_not_saved(edit frame)
  match desk.screen() {
    :paused | :report => desk_view.draw_not_saved_beside_keys(edit frame)
    :lesson | :briefing | :timed_play | :question(_) => if save_status is :locked_out {
      desk_view.draw_not_saved_in_heading(edit frame)
    }
  }
}
