// A simulated machine for the tests of the real main, and a terminal that's connected to it.
import tasks
import extra/tui
import server/scenarios { HostProcess, start_command }
import ./main as program

// Runs `scene` on a machine that has the game and these files, with the game not yet launched.
pub fn on_machine(files: [(Str, [u8])] = [], scene: fn()) {
  scenarios.run(program.main, autostart: false, files: files, scene)
}

// The far end of a connection that can lag or freeze.
pub type RemoteTerminal {
  pub game: HostProcess,
  // How late everything reaches the terminal.
  pub lag: Duration,
  answers: Bool,
  // How many bytes of each reply are kept back until the next reply is sent.
  pub bytes_behind: Size = 0,
  kept_back: Text = "",
  pane: tui.Pane = tui.Pane.new(80, 24, 0),
  // What the game has written that hasn't been shown yet, with the time of each piece.
  in_transit: Deque<(MonotonicTime, List<u8>)> = Deque(),
  bytes_written: Size = 0,
}

// Time passes in steps of this length.
pub const step = 50ms

// Starts the game, and waits for its first screen.
pub fn RemoteTerminal.launch(
  arguments: Str,
  lag: Duration = 0s,
  answers: Bool = true,
) -> RemoteTerminal {
  var remote = RemoteTerminal { game: start_command(arguments, has_terminal: true), lag, answers }
  _ = remote.wait(lag + 100ms)
  remote
}

pub fn RemoteTerminal.screen(self) -> Text { @pane.frame(0).text() }

pub fn RemoteTerminal.press(edit self, keys: Str) -> Text {
  @game.type_text(keys)
  @wait(2 * step)
}

pub fn RemoteTerminal.wait(edit self, time: Duration) -> Text {
  for _ in 0..time.ms() / step.ms() {
    @freeze(step)
    while @in_transit.first() is some((written_at, output))
        and written_at + @lag <= Clock.monotonic() {
      reply = @pane.push(output)
      if @answers and not reply.is_empty() { @answer(reply) }
      _ = @in_transit.pop_front()
    }
  }

  @screen()
}

fn RemoteTerminal.answer(edit self, reply: Str) {
  cut = reply.size - @bytes_behind
  @game.type_text(@kept_back + reply[..cut])
  @kept_back = reply[cut..]
}

// Lets time pass, while the terminal shows and answers nothing.
pub fn RemoteTerminal.freeze(edit self, time: Duration) {
  start = Clock.monotonic()
  _ = tasks.sleep(time)
  output = @game.terminal_output()
  @in_transit.push_back((start + step, copy output.bytes[@bytes_written..]))
  @bytes_written = output.size
}
