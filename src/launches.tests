// These tests launch the real main again and again, on one simulated disk.
import file_details
import io
import server/scenarios {
  main_host, power_loss, read_file, run_command, set_disk_fault, write_file,
}
import ./career { Career, Record }
import ./keys_and_rows { advice_row, bulletin_row, down, heading_row, up }
import ./logbook { Logbook }
import ./remote { RemoteTerminal, on_machine }
import ./roster { duties }

const path = "office/log"

const three_lessons = `{"records":{"Number, Please":{"stars":3,"score":0},"Make Way":{"stars":3,"score":0},"Hold the Line":{"stars":3,"score":0}}}`

fn launch(seed: Int = 3) -> RemoteTerminal {
  RemoteTerminal.launch("--seed {seed} --logbook {path}")
}

fn begin_early_turn() -> RemoteTerminal {
  var terminal = launch()
  terminal.game.type_text("{down}{down}\r\r")
  terminal
}

fn kill(terminal: RemoteTerminal) {
  terminal.game.signal(:kill)
  expect terminal.game.wait_for_exit(1s) is not none
}

// Returns what the roster says after a shift's number of lines.
fn standing(screen: Str, title: Str) -> Text {
  row = screen.lines().first_where(line => line.contains(title)) else panic("{title} isn't listed")
  (row.cut_text(" lines").1 else panic("the roster isn't showing")).trim()
}

fn expect_refusal(reason: Str, file: Str = path) {
  before = read_file(file)
  refused = run_command("--logbook {file}")
  expect refused.exit_code == 1 and refused.stderr.lines().size == 1 and refused.stdout == ""
  expect [file, reason, "--practice"].all(part => refused.stderr.contains(part))
  expect read_file(file) == before
}

test "stars outlast a kill, open Early Turn, and aren't lowered by a worse try" with scenarios {
  on_machine(files: [("office/other", "")], () => {
    var terminal = launch()
    expect terminal.screen().contains("☼ Number, Please") and terminal.screen().count("locked") == 6
    expect terminal.press("\ra1b2\ra2b1\ra b1e1a2").contains("★★★  Everyone is through, in 4")
    kill(terminal)
    expect read_file(path) == three_lessons

    terminal = launch()
    screen = terminal.screen()
    expect screen.count("★★★") == 3 and screen.contains("☼ Leapfrog")
    expect standing(screen, "Early Turn") == "" and screen.count("locked") == 5
    expect terminal.press(up.repeat(3) + "\r?a1b2").contains("★★☆")
    _ = terminal.press("qqqqq")
    expect terminal.game.exit_code() == 0 and standing(launch().screen(), "Number, Please") == "★★★"
  })
}

// Lets the clock run until the screen shows `text`, and notes each lamp that lights meanwhile.
fn watch_lamps(edit terminal: RemoteTerminal, text: Str, edit lamps: List<Text>) {
  while not terminal.screen().contains(text) {
    before = waiting(terminal.screen())
    lamps.append(waiting(terminal.wait(500ms)).filter(lamp => not before.has(lamp)))
  }
}

fn waiting(screen: Str) -> List<Text> {
  row = advice_row(screen).strip_prefix("Waiting:  ") else return []
  row.split_text("  ").map(entry => Text(entry.cut_last(' ').0))
}

test "a shift has the same callers across Ctrl-C and a closed terminal, and ends for good"
    with scenarios {
  set_time_limit(120s)
  on_machine(files: [(path, three_lessons)], () => {
    var terminal = begin_early_turn(), lamps = List<Text>()
    watch_lamps(edit terminal, "1:10", edit lamps)
    _ = terminal.press("q\x03")
    expect terminal.game.exit_code() == 130

    terminal = launch(99)
    paused = terminal.screen()
    expect paused.contains("Paused.") and terminal.press("y") == paused
    _ = terminal.press("\r")
    watch_lamps(edit terminal, "0:40", edit lamps)
    terminal.game.signal(:hup)
    _ = terminal.game.wait_for_exit(2s)

    terminal = launch()
    expect terminal.press("\r").contains("0:40")
    watch_lamps(edit terminal, "Postmistress", edit lamps)
    expect lamps
      == ["b Dairy", "i Bank", "e Station", "h Bakery", "f Garage", "g Station", "b Red Lion"]
    report = terminal.screen()
    expect ["☆☆☆", "0 connected, 7 gave up", "Score -140", "Enter roster"].all(
      part => report.contains(part)
    )
    screen = terminal.press("\r")
    expect screen.contains("☼ Market Day") and standing(screen, "Market Day") == "locked"
    kill(terminal)
    expect standing(launch().screen(), "Early Turn") == "☆☆☆  -140 points"
  })
}

test "Ctrl-C, a signal or the end of input saves the very last move" with scenarios {
  way_out = each(0..4)
  on_machine(files: [(path, three_lessons)], () => {
    var terminal = begin_early_turn()
    _ = terminal.press("a ")
    match way_out {
      0 => terminal.game.type_text("\x03")
      1 => terminal.game.signal(:term)
      2 => terminal.game.signal(:hup)
      else => terminal.game.close_input()
    }

    expect terminal.game.wait_for_exit(2s) is not none
    expect launch().screen().contains("Mrs Abbott drops in 20s")
  })
}

test "a kill forgets at most five seconds, and doesn't bring back a shift that was left"
    with scenarios {
  set_time_limit(120s)
  on_machine(files: [(path, three_lessons)], () => {
    var terminal = begin_early_turn()
    expect terminal.wait(20500ms).contains("1:10")
    kill(terminal)

    terminal = launch()
    screen = terminal.screen()
    expect screen.contains("Paused.") and "1:10" <= heading_row(screen).last_bytes(4) <= "1:15"
    _ = terminal.press(each("qy", "ry"))
    kill(terminal)
    expect standing(launch().screen(), "Early Turn") == ""
  })
}

test "a second game is refused while the first plays on, but practice isn't" with scenarios {
  on_machine(files: [(path, three_lessons)], () => {
    var terminal = begin_early_turn()
    for clock in ["1:29", "1:28"] {
      expect_refusal("another game is using it")
      expect terminal.wait(1100ms).contains(clock)
    }

    screen = RemoteTerminal.launch("--seed 3 --practice").screen()
    expect screen.contains("☼ Number, Please")
      and not screen.contains("★")
      and not screen.contains("locked")
  })
}

test "a damaged logbook, or a missing folder, is refused in one line" with scenarios {
  on_machine(() => {
    expect_refusal("its folder is missing")
    for contents in [three_lessons[..three_lessons.size / 2], "", "hello"] {
      write_file(path, contents)
      expect_refusal("it's damaged")
    }
  })
}

test "s saves a paused shift, which comes back with its selection and its hint" with scenarios {
  on_machine(files: [(path, three_lessons)], () => {
    var terminal = begin_early_turn()
    _ = terminal.press("a ")
    _ = terminal.wait(3s)
    hinted = terminal.press("?")
    expect ["Mrs Abbott drops in 17s", "a Mrs Abbott →", "a→1", "Score -15", "Clock stopped"].all(
      part => hinted.contains(part)
    )
    expect terminal.press("s") == hinted
    paused = terminal.press("p")
    _ = terminal.press("s")
    expect terminal.game.exit_code() == 0

    saved = read_file(path) else panic("there's no logbook")
    write_file(path, saved.replace(`"on_hold"`, `{"through":1}`))
    expect_refusal("it's damaged")
    write_file(path, saved)

    terminal = launch(99)
    expect terminal.screen() == paused and terminal.wait(5s) == paused
    expect terminal.press("\r") == hinted
    through = terminal.press("1")
    expect through.contains("[1] here") and through.contains("Score -15")
  })
}

fn star_in_every_shift() -> Text {
  var earned = Career {}
  for index in 0..duties.size { earned.add(index, Record { stars: 1, score: 0 }) }
  Logbook.new(earned).encode()
}

test "capital letters play and save a shift, and its bulletin of two calls comes back"
    with scenarios {
  on_machine(files: [(path, star_in_every_shift())], () => {
    var terminal = launch()
    expect terminal.press("\r").contains("New Year's Eve")
    terminal.game.type_text("\rA B ")
    _ = terminal.wait(10300ms)
    _ = terminal.press("PS")
    expect terminal.game.exit_code() == 0
    expect bulletin_row(launch().press("\r")) == "Calls a and b dropped. -80"
  })
}

test "--help names the options, and needs no terminal and no logbook" with scenarios {
  on_machine(() => {
    before = names_in(".")
    help = run_command("--help")
    expect help.exit_code == 0 and names_in(".") == before
    expect ["--seed", "--logbook", "--practice"].all(option => help.stdout.contains(option))
  })
}

fn move_folder(from: Path, to: Path) {
  main_host().run_function(() => io.rename(from, to) catch e { panic("{e}") })
}

const leapfrog = "\rd c1b2g d2h2g1"

test "while its folder is away, the game says so, and then saves all that was earned"
    with scenarios {
  on_machine(files: [(path, three_lessons)], () => {
    var terminal = launch()
    move_folder("office", "attic")
    report = terminal.press(leapfrog)
    expect report.contains("★★★") and report.contains("Not saved")
    expect terminal.press("q").contains("Not saved")
    paused = terminal.press("{down}{down}\r\rps")
    expect paused.contains("Paused.")
      and paused.contains("s save and quit  ")
      and paused.contains("Not saved")
    expect terminal.wait(3s) == paused

    // The s that failed isn't remembered.
    move_folder("attic", "office")
    if each(false, true) {
      later = terminal.wait(2s)
      expect later.contains("Paused.") and not later.contains("Not saved")
    }

    _ = terminal.press("s")
    expect terminal.game.exit_code() == 0
    terminal = launch()
    expect terminal.screen().contains("Early Turn") and terminal.screen().contains("Paused.")
    expect standing(terminal.press("qy"), "Leapfrog") == "★★★"
  })
}

test "any other way out tries once more, and says if that fails" with scenarios {
  (key, is_mended) = (each("qq", "\x03", ""), each(false, true))
  on_machine(files: [(path, three_lessons)], () => {
    var terminal = launch()
    set_disk_fault(:full)
    expect terminal.press(leapfrog).contains("Not saved")
    if is_mended { set_disk_fault(:ok) }
    if key == "" { terminal.game.signal(:term) } else { terminal.game.type_text(key) }
    expect terminal.game.wait_for_exit(2s) is not none
    output = terminal.game.stderr() + terminal.game.terminal_output()
    expect output.contains("was not saved") == not is_mended
    if key != "" {
      expect terminal.game.exit_code() == if key == "qq" { 0 } else { 130 }
    }

    set_disk_fault(:ok)
    expect launch().screen().count("★★★") == if is_mended { 4 } else { 3 }
  })
}

test "whatever fails during play, the logbook opens, with all that was shown as saved"
    with scenarios {
  set_time_limit(120s)
  on_machine(files: [(path, three_lessons)], () => {
    var terminal = launch(), report = ""
    simulate(() => {
      report = terminal.press(leapfrog)
      _ = terminal.press("q{down}{down}\r\rps")
    })

    power_loss()
    main_host().start()
    terminal = launch()
    if terminal.screen().contains("Paused.") { _ = terminal.press("qy") }
    was_saved = report.contains("★★★  Everyone") and not report.contains("Not saved")
    expect terminal.screen().count("★★★") >= if was_saved { 4 } else { 3 }
  })
}

const star_in_hold_the_line = `{"records":{"Hold the Line":{"stars":3,"score":0}}}`

fn make_link(target: Path, at: Path) {
  main_host().run_function(() => file_details.make_symlink(target, at) catch e { panic("{e}") })
}

fn names_in(folder: Path) -> List<Text> {
  main_host()
    .run_function(() => (io.list_names(folder).map(name => "{name}")) catch e { panic("{e}") })
}

test "a link into a missing folder is refused, and a link to a new file isn't" with scenarios {
  on_machine(files: [(path, star_in_hold_the_line)], () => {
    var terminal = launch()
    _ = terminal.press("{down.repeat(5)}\r\rps")
    expect terminal.game.exit_code() == 0
    make_link("office/log", "link")
    make_link("link", "second")
    move_folder("office", "attic")
    before = (names_in("."), names_in("attic"))
    for name in ["link", "second"] { expect_refusal("its folder is missing", name) }
    expect (names_in("."), names_in("attic")) == before

    move_folder("attic", "office")
    screen = RemoteTerminal.launch("--seed 3 --logbook link").screen()
    expect screen.contains("Early Turn") and screen.contains("Paused.")

    make_link("office/new", "fresh")
    terminal = RemoteTerminal.launch("--seed 3 --logbook fresh")
    expect terminal.screen().count("locked") == 6 and not terminal.screen().contains("★")
    expect not terminal.press("\ra1b2").contains("Not saved")
    expect read_file("office/new") == `{"records":{"Number, Please":{"stars":3,"score":0}}}`
    expect main_host().run_function(() => file_details.link_target("fresh") catch _ { [] })
      == "office/new".bytes
  })
}

fn set_mode(file: Path, mode: Int) {
  main_host().run_function(() => file_details.chmod(file, mode) catch e { panic("{e}") })
}

test "a lock that can't be taken is warned of at once, and named on quitting" with scenarios {
  on_machine(files: [(path, star_in_hold_the_line)], () => {
    set_lock_fault(:read_only, is_present: true)
    var terminal = launch()
    expect standing(terminal.screen(), "Hold the Line") == "★★★"
    expect terminal.screen().contains("Not saved")
    expect terminal.press("\ra1b2").contains("Everyone is through")
    _ = terminal.press("qq")
    expect terminal.game.exit_code() == 0 and read_file(path) == star_in_hold_the_line
    expect (terminal.game.stderr() + terminal.game.terminal_output()).contains("log.lock")
  })
}

type LockFault = read_only | unreadable | folder | link_to_nowhere | read_only_folder | no_locks

fn set_lock_fault(fault: LockFault, is_present: Bool) {
  lock: Path = "office/log.lock"
  match fault {
    :no_locks => main_host().edit_disk(disk => disk.has_flock = not is_present)
    :read_only_folder => set_mode("office", if is_present { 0o555 } else { 0o755 })
    _ if not is_present => main_host().run_function(() => io.remove(lock) catch e { panic("{e}") })
    :read_only | :unreadable => {
      write_file("office/log.lock", "")
      set_mode(lock, if fault is :read_only { 0o444 } else { 0 })
    }
    :folder => main_host().run_function(() => io.make_folders(lock) catch e { panic("{e}") })
    :link_to_nowhere => make_link("gone/lock", lock)
  }
}

test "whatever is wrong with the lock, every screen warns until a write succeeds" with scenarios {
  set_time_limit(120s)
  (fault, is_mended) = (each(LockFault.all), each(false, true))
  on_machine(files: [(path, star_in_hold_the_line)], () => {
    set_lock_fault(fault, is_present: true)
    var terminal = launch()
    for (keys, text) in [
      ("", "take the shift"),
      ("\r", "Moves 0"),
      ("a1b2", "Everyone is through"),
      ("q{down.repeat(5)}\r", "The shift lasts"),
      ("\r", "p pause"),
      ("q", "Leave the shift?"),
      ("\rps", "Paused."),
    ] {
      screen = terminal.press(keys)
      expect screen.contains(text) and screen.count("Not saved") == 1
    }

    if is_mended {
      set_lock_fault(fault, is_present: false)
      expect not terminal.wait(1500ms).contains("Not saved")
      expect not terminal.press("\r").contains("Not saved")
    }

    _ = terminal.press("\x03")
    output = terminal.game.stderr() + terminal.game.terminal_output()
    expect terminal.game.exit_code() == 130 and output.contains("office/log.lock") == not is_mended
    expect (read_file(path) == star_in_hold_the_line) == not is_mended
  })
}

test "a lock that can't be written still keeps me out while another game has it" with scenarios {
  on_machine(files: [(path, three_lessons)], () => {
    first = launch()
    set_mode("office/log.lock", 0o444)
    expect_refusal("another game is using it")

    kill(first)
    expect launch().screen().contains("Not saved")
  })
}

test "a logbook that was changed by hand, and opens, can be saved" with scenarios {
  on_machine(files: [(path, star_in_hold_the_line)], () => {
    var terminal = launch()
    _ = terminal.press("{down.repeat(5)}\r\ra ")
    _ = terminal.wait(3s)
    _ = terminal.press("?ps")
    saved = read_file(path) else panic("there's no logbook")
    last_move = `,"last_move":{"line":0,"origin":{"through":2}}`
    expect saved.contains(last_move)
    write_file(path, saved.replace(`"on_hold"`, `"waiting"`).replace(last_move, ""))

    terminal = launch()
    expect terminal.press("\ra1").contains("[1] here")
    _ = terminal.press("\x03")
    expect terminal.game.exit_code() == 130 and terminal.game.stderr() == ""
    expect not terminal.game.terminal_output().contains("was not saved")
    expect launch().press("\r").contains("[1] here")
  })
}

// A stalled folder holds up every kind of call on it, and not just a rename.
test "the clock and the keys go on while the disk hangs, and the last move is saved after it"
    with scenarios {
  set_time_limit(120s)
  (stalled, way_out) = (each("office", path, "office/log.lock"), each("ps", "\x03", ""))
  on_machine(files: [(path, three_lessons)], () => {
    var terminal = begin_early_turn()
    _ = terminal.wait(1500ms)
    set_disk_fault(:stalled(stalled))
    for clock in ["1:28", "1:27", "1:26", "1:25"] {
      expect terminal.press("a").contains("a Mrs Abbott →")
      expect terminal.press("l").contains("Press a letter")
      expect heading_row(terminal.wait(800ms)).ends_with(clock)
    }

    expect terminal.press("a ").contains("Mrs Abbott drops in 20s")
    if way_out == "" { terminal.game.signal(:term) } else { terminal.game.type_text(way_out) }
    _ = terminal.wait(1s)
    expect terminal.game.exit_code() is none

    set_disk_fault(:ok)
    _ = terminal.wait(1s)
    expect terminal.game.exit_code() is not none and terminal.game.stderr() == ""
    expect launch().screen().contains("Mrs Abbott drops in 20s")
  })
}
