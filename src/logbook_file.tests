import system { FakeDisk }
import ./career { Career, Record }
import ./desks { hinted_desk }
import ./logbook { Unfinished }
import ./roster
import ./scoring
import ./shifts { early_turn }

with Fs, Disk, FileInfo, FileControl = FakeDisk.new()

fn with_record(index: roster.DutyIndex, stars: scoring.Stars, score: Int = 0) -> Logbook {
  var earned = Career {}
  earned.add(index, Record { stars, score })
  Logbook.new(earned)
}

fn opened(path: Path) -> LogbookFile { LogbookFile.open(path).0 }

test "a missing logbook is a new operator's, unless its folder is missing too" {
  expect LogbookFile.open("log").1.career == Career {} and not io.exists("log")
  io.save("notes", "")
  expect LogbookFile.open("gone/log") fails Problem.no_folder
  expect LogbookFile.open("notes/log") fails Problem.no_folder
}

test "a file that's damaged or unreadable is refused, and nothing is made beside it" {
  io.save("log", "hello")
  io.save("huge", List.filled(max_bytes + 1, u8(' ')))
  io.save("private", Logbook.new().encode())
  file_details.chmod("private", 0)
  io.make_folders("folder")
  expect LogbookFile.open("log") fails Problem.damaged(:malformed)
  expect LogbookFile.open("huge") fails Problem.unreadable(:too_large)
  expect LogbookFile.open("private") fails Problem.unreadable(:denied)
  expect LogbookFile.open("folder") fails Problem.unreadable(:is_folder)
  expect io.list_names(".").size == 4
}

test "one game has a logbook at a time, by any of its names, before and after a write" {
  file_details.make_symlink("log", "link")
  var first = opened(if each(true, false) { "log" } else { "link" })
  for _ in 0..2 {
    expect LogbookFile.open("./log") fails Problem.in_use
    expect LogbookFile.open("link") fails Problem.in_use
    _ = opened("other")
    first.write(with_record(0, 3))
  }

  _ = take first
  expect LogbookFile.open("log").1.career.has_star(0)
}

// A lock on the logbook itself would allow narrower limits, but wouldn't pass this.
test "a second game is refused even while the logbook is removed or replaced" {
  var first = opened("log")
  first.write(with_record(0, 3))
  if each(true, false) { io.remove("log") } else { io.save("log", Logbook.new().encode()) }
  expect LogbookFile.open("log") fails Problem.in_use
  first.write(with_record(0, 3))
}

test "a game whose lock was removed doesn't lower what another has saved since" {
  var first = opened("log")
  io.remove("log.lock")
  var second = opened("log")
  second.write(with_record(0, 3, -15))
  expect first.write(with_record(0, 1)) fails Problem.in_use

  _ = take second
  first.write(with_record(0, 1))
  expect load("log").career == with_record(0, 3).career
}

test "a logbook in a read-only folder opens, and is written once it can be" {
  io.make_folders("home")
  io.save("home/log", with_record(0, 3).encode())
  file_details.chmod("home", 0o555)
  var file = opened("home/log")
  expect file.write(with_record(1, 2)) fails Problem.no_lock(_, :denied)

  file_details.chmod("home", 0o755)
  file.write(with_record(1, 2))
  expect load("home/log").career.records.size == 2
}

test "a logbook that wouldn't open is never written, and one that's damaged during play is replaced" {
  var file = opened("log")
  io.save("log", "hello")
  expect file.write(with_record(10, 3)) fails Problem.would_not_open
  file.write(with_record(0, 3))
  expect load("log").career == with_record(0, 3).career
}

test "a power cut at any step of a write leaves the old logbook or the new" {
  opened("log").write(with_record(0, 1))
  Disk.power_loss_after = each(0..10)
  was_written = {
    opened("log").write(with_record(0, 3))
    true
  } catch _ {
    false
  }

  Disk.restart(each(0..10))
  stars = LogbookFile.open("log").1.career.records.get(0)?.stars
  expect stars == 3 or (stars == 1 and not was_written)
}

fn with_shift() -> Logbook {
  Logbook.new(with_record(2, 3).career, Unfinished { duty_index: early_turn, desk: hinted_desk() })
}

// One more step on the way to a file.
type Detour = link | absolute_link | link_from_subfolder

// Returns a name that leads to `target` by these detours.
fn name_for(target: Str, detours: [Detour]) -> Path {
  var name: Text = target
  for index, detour in detours.first_items(4) {
    io.make_folders("./sub{index}")
    (leads_to, at): (Text, Text) = match detour {
      :link => (name, "link{index}")
      :absolute_link => ("/here/{name}", "link{index}")
      :link_from_subfolder => ("../{name}", "sub{index}/link")
    }

    file_details.make_symlink(system.any_path(leads_to), system.any_path(at))
    name = at
  }

  system.any_path(name)
}

test "by any name, a logbook is a new operator's just if its folder is there and it isn't" (
  detours: List<Detour>,
) {
  file_details.make_symlink("drive", "shortcut")
  name = name_for(each("drive/games/log", "shortcut/games/log"), detours)
  expect LogbookFile.open(name) fails Problem.no_folder
  io.make_folders("drive")
  expect LogbookFile.open(name) fails Problem.no_folder

  io.make_folders("drive/games")
  expect LogbookFile.open(name).1.career == Career {}
  opened(name).write(with_shift())
  expect load("drive/games/log").unfinished is not none
}

// A drive that isn't mounted may leave an empty folder in its place, which nothing can tell from a
// new operator's.
test "a shift on a drive that was away at launch outlasts any lessons, or else the launch is refused" (
  detours: List<Detour>,
) {
  leaves_empty_folder = each(false, true)
  io.make_folders("away")
  io.save("away/log", with_shift().encode())
  if leaves_empty_folder { io.make_folders("drive") }
  name = name_for("drive/log", detours)
  var file = opened(name) catch :no_folder { return }

  if leaves_empty_folder { io.rename("drive", "covered") }
  io.rename("away", "drive")
  for lesson in 0..2 { file.write(with_record(lesson, 3)) }
  kept = load("drive/log")
  expect kept.career.records.size == 3
  expect kept.unfinished?.desk.shift == with_shift().unfinished?.desk.shift
}

test "a shift that was played and left while the drive was away doesn't remove the drive's" {
  io.make_folders("away")
  io.save("away/log", with_shift().encode())
  io.make_folders("drive")
  file_details.chmod("drive", 0o555)
  var file = opened("drive/log")
  expect file.write(with_shift()) fails Problem.no_lock(_, :denied)

  file_details.chmod("drive", 0o755)
  io.rename("drive", "covered")
  io.rename("away", "drive")
  file.write(with_record(2, 3))
  expect load("drive/log").unfinished is not none
}
