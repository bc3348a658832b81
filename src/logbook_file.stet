// The logbook's file. A save replaces it whole, so the lock that keeps other games out is on an
// empty file beside it. The system releases that lock however the game ends.
import file_details
import io
import system { FsError }
import ./career { is_no_worse }
import ./logbook { Damage, Logbook }

// A logbook has about 2 KB. This keeps some other huge file from using up the memory.
const max_bytes = 1 << 20

pub type Problem =
  | in_use
  | no_folder
  | no_lock(Path, FsError)
  | damaged(Damage)
  | unreadable(FsError)
  | unwritable(FsError)
  | would_not_open

pub fn Problem.reason(self) -> Text {
  match self {
    :in_use => "another game is using it"
    :no_folder => "its folder is missing"
    :no_lock(lock_path, cause) => "its lock, {lock_path}, can't be taken ({cause})"
    :damaged(damage) => "it's damaged ({damage.reason})"
    :unreadable(cause) => "it's unreadable ({cause})"
    :unwritable(cause) => "it can't be written ({cause})"
    :would_not_open => "this game wouldn't read back as it was written"
  }
}

pub type LogbookFile {
  pub readonly path: Path,
  lock: io.File? = none,
  // Until this game has had a timed shift in the file, one that's there isn't its own to remove.
  has_had_shift: Bool = false,
}

// Takes the logbook for this game, until the LogbookFile is dropped. It doesn't write to it.
pub fn LogbookFile.open(path: Path) -> (LogbookFile, Logbook) {
  claim io.save never called

  // This first look is so that no lock is left beside a file that isn't a logbook.
  _ = load(path)
  var file = LogbookFile { path }

  // A disk that's full or read-only doesn't stop the game. Each write tries for the lock again.
  file.hold_lock() catch problem {
    match problem {
      :no_lock(lock_path, _) => if is_taken(lock_path) { fail Problem.in_use }
      :unwritable(_) => {}
      else => fail problem
    }
  }

  kept = load(path)
  file.has_had_shift = kept.unfinished is not none
  (file, kept)
}

pub fn LogbookFile.has_lock(self) -> Bool { @lock is not none }

pub fn LogbookFile.write(edit self, current: Logbook) {
  // What's saved has been read back, with every result that the file had and that this game has.
  claim before io.save(_, saved, _) {
    last Logbook.decode(saved) returned written
      and last load_to_replace returned was
      and is_no_worse(written.career, was.career)
      and is_no_worse(written.career, current.career)
  }

  claim before io.save(_, _, _) { LogbookFile.hold_lock returned _ }
  claim if succeeds { io.save returned _ }

  @hold_lock()
  if current.unfinished is not none { @has_had_shift = true }
  merged = merge(current, load_to_replace(@path), @has_had_shift)
  contents = encode_checked(merged)
  io.save(@path, contents) catch e { fail Problem.unwritable(e.reason) }
}

// Keeps the better of each result. There's room for one unfinished shift, which is the one that was
// found in the file until this game has had its own. From then on it's this game's, or none.
fn merge(current: Logbook, found: Logbook, has_had_shift: Bool) -> Logbook {
  var merged = if has_had_shift { copy current } else { copy found }
  merged.add_records(found.career)
  merged.add_records(current.career)
  merged
}

// Fails unless the next launch could open the text, and would find the same results in it.
fn encode_checked(kept: Logbook) -> Text {
  contents = kept.encode()
  back = Logbook.decode(contents) catch _ { fail Problem.would_not_open }
  if back.career != kept.career { fail Problem.would_not_open }
  contents
}

// The lock's file may have been moved or removed since it was locked, and is then locked anew.
fn LogbookFile.hold_lock(edit self) {
  lock_path: Path = "{follow_links(@path)}.lock"
  {
    if @lock is some(held)
        and io.stat(lock_path) is some(there)
        and there.is_same_file(held.stat()) {
      return
    }

    lock = io.open_to_write(lock_path, durable: false)
    lock.lock(0s)
    @lock = lock
  } catch e {
    fail match e.reason {
      :busy => Problem.in_use
      :missing if not is_link(lock_path) => Problem.no_folder
      else => Problem.no_lock(lock_path, e.reason)
    }
  }
}

// Another game may have a lock that this player can only read.
fn is_taken(lock_path: Path) -> Bool {
  file_details.open_regular_file(lock_path).lock(0s, shared: true) catch e {
    return e.reason is :busy
  }

  false
}

fn is_link(path: Path) -> Bool {
  _ = file_details.link_target(path) catch _ { return false }
  true
}

// Returns the file that a save would replace, which needn't exist.
fn follow_links(path: Path) -> Path {
  file_details.resolve_link(path) catch e {
    // A link into a missing folder is reported as denied, so the reason alone doesn't tell.
    leads_nowhere = (io.stat(path) is none) catch _ { false }
    fail if leads_nowhere { Problem.no_folder } else { Problem.unwritable(e.reason) }
  }
}

// Another game may have earned stars while this one's lock was gone. A file that was damaged in the
// meantime has none to keep, and replacing it leaves a logbook that opens.
fn load_to_replace(path: Path) -> Logbook {
  load(path) catch :damaged(_) { Logbook.new() }
}

fn load(path: Path) -> Logbook {
  contents = file_details.open_regular_file(path).read_all(max_bytes) catch e {
    match e.reason {
      :missing => return Logbook.new()
      :not_folder => fail Problem.no_folder
      else => fail Problem.unreadable(e.reason)
    }
  }

  Logbook.decode(contents) catch damage { fail Problem.damaged(damage) }
}
