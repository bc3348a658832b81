// Keeps the logbook's file up to date during play. One task makes all the writes, so that they land
// in order, and the clock doesn't wait for the disk.
//
// The screen passes each new logbook to `keep`, and the writing task runs `keep_writing`. Autosave
// is all that they share. Only the writer touches the file.
import cores
import system
import tasks
import ./logbook { Logbook }
import ./logbook_file { LogbookFile }

// A kill may forget five seconds of play, so this leaves time for a slow disk.
const write_interval = 1s

pub type SaveStatus =
  | ok
  | failing     // The last write failed.
  | locked_out  // The lock couldn't be taken at launch, and no write has succeeded since.

pub type AutosaveState {
  // What the next write will save.
  latest: Logbook,
  // What the last write saved. It's out of date unless the status is ok.
  written: Text,
  status: SaveStatus,
  // How many writes have been asked for, and how many of those have been tried.
  asked: Size = 0,
  tried: Size = 0,
  changes: tasks.Notify,
}

pub shared port Autosave = AutosaveState {
  set_latest,
  ask_for_write,
  has_tried,
  is_write_wanted,
  status,
  next_write,
  finish_write,
  on_change,
}

pub fn AutosaveState.new(opening: Logbook, status: SaveStatus) -> AutosaveState {
  AutosaveState { latest: opening, written: opening.encode(), status, changes: tasks.Notify.new() }
}

// Returns true if a result has been earned or a shift has ended, which can't wait.
fn AutosaveState.set_latest(edit self, take current: Logbook) -> Bool {
  before = replace(edit @latest, current)
  @latest.career != before.career or (@latest.unfinished is none and before.unfinished is not none)
}

// Asks for a write even if nothing has changed, and returns the request's number.
fn AutosaveState.ask_for_write(edit self) -> Size {
  @asked += 1
  @changes.wake_all()
  @asked
}

fn AutosaveState.has_tried(self, request: Size) -> Bool { @tried >= request }
fn AutosaveState.is_write_wanted(self) -> Bool { @asked > @tried }
fn AutosaveState.status(self) -> SaveStatus { @status }
fn AutosaveState.on_change(self) -> tasks.Notify { @changes }

pub data Write { contents: Logbook, request: Size }

fn AutosaveState.next_write(self) -> Write? {
  if @is_write_wanted() or @status is not :ok or @written != @latest.encode() {
    Write { contents: @latest, request: @asked }
  } else {
    none
  }
}

fn AutosaveState.finish_write(edit self, write: Write, has_succeeded: Bool) {
  if has_succeeded {
    (@written, @status) = (write.contents.encode(), :ok)
  } else if @status is :ok {
    @status = :failing
  }

  @tried = write.request
  @changes.wake_all()
}

// Runs `f`, and writes what it passes to `keep`. It wakes `redraw` when writes start or stop
// failing.
pub fn run<R>(take file: LogbookFile, redraw: tasks.Notify, f: fn() -> R) -> R {
  path = file.path
  with IdleFile = FileSlot { file } {
    outcome = tasks.cancel_when(f, () => keep_writing(redraw))
    write_if_due() catch problem {
      Log.line(
        "busy-exchange: the logbook {path} was not saved: {system.unquoted_line(problem.reason())}"
      )
    }

    outcome
  }
}

fn keep_writing(redraw: tasks.Notify) {
  loop {
    _ = Autosave.on_change().wait_until(write_interval, () => Autosave.is_write_wanted())
    if tasks.is_canceled() { break }
    before = Autosave.status()
    write_if_due() catch _ {}  // The screen says so, and the next round tries again.
    if Autosave.status() != before { redraw.wake_all() }
  }
}

// A result, or the end of a shift, is written before this returns, so before the screen shows it.
// No clock is running then.
pub fn keep(current: Logbook) {
  if Autosave.set_latest(current) { _ = write_now() }
}

// Waits for a write of all that has been kept, and says whether it succeeded.
pub fn write_now() -> Bool {
  request = Autosave.ask_for_write()
  Autosave.on_change().wait_until(() => Autosave.has_tried(request)) and Autosave.status() is :ok
}

fn write_if_due() {
  write = Autosave.next_write() else return
  write_without_blocking(write.contents) catch problem {
    Autosave.finish_write(write, has_succeeded: false)
    fail problem
  }

  Autosave.finish_write(write, has_succeeded: true)
}

// Other threads make every call on the disk, so that the screen never waits for one. A write isn't
// canceled, since a rename that was abandoned could land after the next write's.
fn write_without_blocking(contents: Logbook) {
  tasks.uncanceled(forever, () => cores.without_blocking(() => {
    var file = IdleFile.take_out()
    file.write(contents) catch problem {
      IdleFile.put_back(file)
      fail problem
    }

    IdleFile.put_back(file)
  })) catch cores.Interrupted(_) {
    panic("a write was canceled")
  }
}

// Holds the file between writes, since `without_blocking` can't borrow anything to edit.
type FileSlot { file: LogbookFile? }

locked port IdleFile = FileSlot { take_out, put_back }

fn FileSlot.take_out(edit self) -> LogbookFile {
  @file.take() else panic("two writes are under way")
}

fn FileSlot.put_back(edit self, take file: LogbookFile) { @file = file }
