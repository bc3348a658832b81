// Keeps asking the terminal whether it's there, and listens for its replies among the keys.
import screen_io { ScreenIo }
import tasks
import ./pulse { Pulse, beat, query }

pub shared port Watchdog = Pulse {
  set_watching,
  is_frozen,
  count_beat,
  should_ask,
  receive,
  next_input,
}

// Runs `f`, which uses the screen, and wakes `on_freeze` whenever the terminal freezes. `f` has to
// read through a Listener.
pub fn run<R>(on_freeze: tasks.Notify, f: fn() -> R) -> R {
  // This finds out whether the terminal answers at all, before any shift can begin.
  _ = ScreenIo.draw(query)

  // Asking waits if the terminal takes no output, so the beats are counted in a task of their own.
  tasks.cancel_when(f, () => {
    _ = tasks.all(() => keep_asking(), () => keep_counting(on_freeze))
  })
}

fn keep_asking() {
  while tasks.sleep(beat) is :woke {
    if Watchdog.should_ask() { _ = ScreenIo.draw(query) }
  }
}

fn keep_counting(on_freeze: tasks.Notify) {
  while tasks.sleep(beat) is :woke {
    if Watchdog.count_beat() { on_freeze.wake_all() }
  }
}

// The library doesn't show a view the terminal's replies, so this reads its input on the way in.
pub data Listener {}

pub Listener is ScreenIo {
  forward size, palette, is_full_screen, hold, release, draw, write, wait_for_resize, suspend

  fn read(self, max_bytes: Size) -> ScreenIo.read {
    loop {
      input = Watchdog.next_input(max_bytes)
      if not input.is_empty() { return :bytes(input) }
      arrived = ScreenIo.read(max_bytes)
      :bytes(bytes) = arrived else return arrived
      Watchdog.receive(bytes)
    }
  }
}
