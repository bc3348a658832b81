// Keeps asking the terminal whether it's there, and listens for its replies among the keys.
import screen_io { ScreenIo }
import tasks
import ./pulse { Pulse, beat, longest_silence, query }

pub shared port Watchdog = Pulse {
  set_watching,
  is_frozen,
  count_beat,
  should_ask,
  count_query,
  is_reply_due,
  receive,
  next_input,
}

const read_size = 4096

// Runs `f`, which uses the screen, and wakes `on_freeze` whenever the terminal freezes. `f` has to
// read through a Listener.
pub fn run<R>(on_freeze: tasks.Notify, f: fn() -> R) -> R {
  // This finds out whether the terminal answers at all, before any shift can begin.
  ask()

  // Asking waits if the terminal takes no output, so the beats are counted in a task of their own.
  outcome = tasks.cancel_when(f, () => {
    _ = tasks.all(() => keep_asking(), () => keep_counting(on_freeze))
  })

  collect_replies()
  outcome
}

fn ask() {
  Watchdog.count_query()
  _ = ScreenIo.draw(query)
}

// Stops asking, and reads the replies that are still on their way, which would otherwise be typed
// at the shell. It does that after a signal too.
fn collect_replies() {
  Watchdog.set_watching(false)
  tasks.uncanceled(
    longest_silence,
    () => loop {
      if not Watchdog.next_input(read_size).is_empty() { continue }
      if not Watchdog.is_reply_due() { break }
      match ScreenIo.read(read_size) {
        :bytes(bytes) => Watchdog.receive(bytes)
        :closed | :timed_out | :canceled | :malformed => break
      }
    },
  )
}

fn keep_asking() {
  while tasks.sleep(beat) is :woke {
    if Watchdog.should_ask() { ask() }
  }
}

fn keep_counting(on_freeze: tasks.Notify) {
  while tasks.sleep(beat) is :woke {
    if Watchdog.count_beat() { on_freeze.wake_all() }
  }
}

// The library doesn't show a view the terminal's replies, so this reads its input on the way in.
pub data Listener {}

pub Listener is ScreenIo {
  forward size, palette, is_full_screen, hold, release, draw, write, wait_for_resize

  fn suspend(self) -> ScreenIo.suspend {
    collect_replies()
    ScreenIo.suspend()
  }

  fn read(self, max_bytes: Size) -> ScreenIo.read {
    loop {
      input = Watchdog.next_input(max_bytes)
      if not input.is_empty() { return :bytes(input) }
      arrived = ScreenIo.read(max_bytes)
      :bytes(bytes) = arrived else return arrived
      Watchdog.receive(bytes)
    }
  }
}
