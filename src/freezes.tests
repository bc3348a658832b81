// These tests play the real main from the far end of a connection that can lag or freeze.
import server/scenarios
import ./keys_and_rows { heading_row, up }
import ./remote { RemoteTerminal, on_machine, step }

// Starts a practice with `--seed 3`, and takes New Year's Eve as far as pressing Enter to begin.
fn begin_new_years_eve(lag: Duration = 0s, answers: Bool = true) -> RemoteTerminal {
  var remote = RemoteTerminal.launch("--practice --seed 3", lag, answers)
  expect remote.screen().contains("take the shift")
  _ = remote.press("{up}\r")
  expect remote.wait(lag).contains("The shift lasts 3:00.")
  remote.game.type_text("\r")
  remote
}

// Reads the clock in the heading.
fn seconds_left(screen: Str) -> Int {
  clock = heading_row(screen).last_bytes(4)
  (minutes, seconds) = (clock[..1].to_int(), clock[2..].to_int())
  60 * (minutes else panic("there's no clock")) + (seconds else panic("there's no clock"))
}

test "a freeze pauses the shift before a parked call drops, and so does the next" with scenarios {
  on_machine(() => {
    var remote = begin_new_years_eve()
    _ = remote.press("a ")
    _ = remote.wait(1s)
    remote.freeze(14s)
    paused = remote.wait(200ms)
    expect paused.contains("Paused.") and paused.contains("Score 0") and paused.contains("Lost 0")
    expect [6, 7, 8, 9].any(seconds => paused.contains("Mrs Abbott drops in {seconds}s"))
    expect remote.wait(5s) == paused
    expect remote.press("\ra1").contains("[1] here")

    before = remote.wait(1s)
    remote.freeze(14s)
    after = remote.wait(200ms)
    expect after.contains("Paused.") and after.contains("Lost 0")
    expect seconds_left(before) - seconds_left(after) <= 3
  })
}

test "a terminal that lags or never answers plays at full speed" with scenarios {
  set_time_limit(120s)
  (lag, answers) = each((800ms, true), (0s, false))
  on_machine(() => {
    var remote = begin_new_years_eve(lag, answers)
    expect 159 <= seconds_left(remote.wait(20s)) <= 161
    expect not remote.game.terminal_output().contains("Paused.")
  })
}

type Lag = Int where 0 <= it <= 20  // in steps, up to a second
type Steps = Int where 0 <= it <= 20

// The clock is read as the terminal last showed it, so what the lag hid counts against the freeze.
test "any freeze of two seconds pauses the shift and costs at most three, whatever is typed blind" (
  lag: Lag,
  lead: Steps,
  overrun: Steps,
) with scenarios {
  set_time_limit(120s)
  blind_keys = each("", "\r", "p", "\x1b", "qy")
  on_machine(() => {
    var remote = begin_new_years_eve(step * lag)
    before = remote.wait(remote.lag + step * lead)
    remote.freeze(2s)
    for _ in 0..overrun {
      remote.game.type_text(blind_keys)
      remote.freeze(500ms)
    }

    paused = remote.wait(remote.lag + 200ms)
    expect paused.contains("Paused.") and seconds_left(before) - seconds_left(paused) <= 3
    expect remote.wait(2s) == paused
    remote.game.type_text("\r")
    expect seconds_left(remote.wait(remote.lag + 1200ms)) < seconds_left(paused)
  })
}

test "a lag that comes and goes, of up to a second, never pauses the shift" (lags: [Lag; 4])
    with scenarios {
  set_time_limit(120s)
  on_machine(() => {
    var remote = begin_new_years_eve()
    for lag in lags {
      remote.lag = step * lag
      _ = remote.wait(1250ms)
    }

    remote.lag = 0s
    expect seconds_left(remote.wait(500ms)) == 175
    expect not remote.game.terminal_output().contains("Paused.")
  })
}

test "a reply is never a key, wherever a delay or a freeze splits it" with scenarios {
  bytes_behind = each(1..=3)
  (key, shown) = each(("a", "p pause"), ("p", "Paused."), ("q", "Leave the shift?"))
  on_machine(() => {
    var remote = begin_new_years_eve()
    _ = remote.press(key)
    remote.bytes_behind = bytes_behind
    for _ in 0..10 { expect remote.wait(100ms).contains(shown) }

    remote.freeze(3s)
    after = remote.wait(500ms)
    expect after.contains(if key == "a" { "Paused." } else { shown })
    expect remote.wait(1s) == after
  })
}

test "Esc is still a key while replies are due, and so is the key after it" with scenarios {
  (lag, answers) = each((0s, true), (1s, true), (0s, false))
  lead = step * each(0..4)
  on_machine(() => {
    var remote = begin_new_years_eve(lag, answers)
    _ = remote.wait(lead)
    _ = remote.press("\x1b")
    expect remote.wait(lag + 300ms).contains("Paused.")
    _ = remote.press("\x1b")
    _ = remote.press("a")
    expect remote.wait(lag + 300ms).contains("a Mrs Abbott →")
    _ = remote.press("\x1b")
    _ = remote.press("\x03")
    _ = remote.wait(lag + 100ms)
    expect remote.game.exit_code() == 130
  })
}

test "the game ends only once the replies are in, so that none is typed at the shell"
    with scenarios {
  keys = each("qyq", "\x03", "")
  on_machine(() => {
    var remote = begin_new_years_eve(1s)
    _ = remote.wait(1s)
    if keys == "" { remote.game.signal(:term) } else { remote.game.type_text(keys) }
    _ = remote.wait(700ms)
    expect remote.game.exit_code() is none
    _ = remote.wait(500ms)
    expect remote.game.exit_code() is not none
  })
}

test "Ctrl-C quits on a terminal that never comes back" with scenarios {
  on_machine(() => {
    var remote = begin_new_years_eve()
    remote.freeze(5s)
    remote.game.type_text("\x03")
    expect remote.game.wait_for_exit(2s) == 130
  })
}
