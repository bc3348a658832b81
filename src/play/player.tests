// The tests in this folder play the game by its keys and its screen, with a file for each subject.
// They share this Player, whose Session runs the view with no terminal and no disk.
import random
import extra/term_ui as ui
import ../app { App }
import ../autosave { SaveStatus }
import ../board { Line }
import ../boards { first_talking }
import ../career { Career, Record }
import ../desk { Desk }
import ../keys_and_rows { down }
import ../logbook { Logbook }
import ../roster { DutyIndex }
import ../shifts { early_turn }
import ../town
import ../view

pub data Player {
  state: App,
  session: ui.Session,
  is_frozen: Bool = false,
  save_status: SaveStatus = :ok,
}

pub fn Player.new(take state: App) -> Player {
  var player = Player { state, session: ui.Session.new((80, 24)) }
  _ = player.screen()
  player
}

// Starts on the roster, in practice.
pub fn Player.practice(seed: u64 = 1) -> Player { Player.new(App.practice(seed)) }

// Takes a shift in practice, which shows a lesson's board or a timed shift's briefing.
pub fn Player.open_practice(index: DutyIndex, seed: u64 = 1) -> Player {
  var player = Player.practice(seed)
  _ = player.press(down.repeat(index) + "\r")
  player
}

// Goes on past the briefing, so that the clock is running.
pub fn Player.begin_practice(index: DutyIndex, seed: u64 = 1, then_wait: Duration = 0s) -> Player {
  var player = Player.open_practice(index, seed)
  _ = player.press("\r")
  _ = player.wait(then_wait)
  player
}

// Starts outside practice, as a launch with this logbook does.
pub fn Player.with_logbook(kept: Logbook, seed: u64 = 3) -> Player {
  Player.new(App.new(seed, kept))
}

// Starts outside practice, with a star in each of these shifts.
pub fn Player.with_stars(starred: [DutyIndex]) -> Player {
  var earned = Career {}
  for index in starred { earned.add(index, Record { stars: 1, score: 0 }) }
  Player.with_logbook(Logbook.new(earned))
}

// Has a star in every lesson, and Early Turn's clock running, in a shift that can be saved.
pub fn Player.begin_early_turn_with_logbook() -> Player {
  var player = Player.with_stars(List.filled_by(early_turn, lesson => lesson))
  _ = player.press("\r\r")
  player
}

pub fn Player.screen(edit self) -> Text {
  @session
    .render((edit provider) => with ui.View = edit provider {
      view.show(edit @state, @is_frozen, @save_status)
    })
    .text()
}

pub fn Player.desk(self) -> Desk { @state.desk else panic("the roster is showing") }

pub fn Player.logbook_text(self) -> Text {
  @state.logbook()?.encode() else panic("this is practice")
}

pub fn Player.press(edit self, keys: Str) -> Text {
  @session.send_keys(keys)
  @screen()
}

// Lets time pass a tick at a time, as it does on a real terminal.
pub fn Player.wait(edit self, time: Duration) -> Text {
  for _ in 0..time.ms() / 100 {
    @session.advance(100ms)
    _ = @screen()
  }

  @screen()
}

pub fn Player.park_first_call(edit self) -> Line {
  line = first_talking(@desk().shift.board) else panic("nobody is talking")
  _ = @press("{town.letter(line)} ")
  line
}

// Goes on to the report, by hints in a lesson, and otherwise by letting every caller give up.
pub fn Player.finish(edit self) -> Text {
  while not @desk().shift.is_over() {
    if @state.is_clock_running() { @state.tick() } else { _ = @press(keys_in_hint(@press("?"))) }
  }

  @screen()
}

// Reads the hint off the screen, and returns the keys that it says to press.
pub fn keys_in_hint(screen: Str) -> Text {
  var keys = ""
  for word in screen.words() {
    if word.cut_text("→") is (call, some(target)) and not call.is_empty() {
      keys.add(call + if target == "park" { " " } else { target })
    }
  }

  keys
}

// Returns the keys that start the clock again after these. A second p or Esc ends a pause, but a
// second ? leaves the hint up, and it takes x to put that away.
pub fn keys_to_carry_on(keys: Str) -> Text { keys.replace("?", "x") }

pub fn random_move(edit rng: random.Rng) -> Text {
  "{town.letter(rng.below(12))}{Char("12341234  "[rng.below(10)])}"
}
