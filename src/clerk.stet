// Keeps the logbook's file up to date during play. One task makes all the writes, so that they land
// in order, and the clock doesn't wait for the disk.
import cores
import system
import tasks
import ./logbook { Logbook }
import ./logbook_file { LogbookFile }

// A kill may forget five seconds of play, so this leaves time for a slow disk.
const write_interval = 1s

pub type Saving =
  | working
  | failing     // The last write failed.
  | locked_out  // The lock couldn't be taken at launch, and no write has succeeded since.

// What the screen and the writing task share.
pub type Tray {
  latest: Logbook,
  // What the last write saved. It's out of date unless saving is working.
  written: Text,
  state: Saving,
  // How many writes have been asked for, and how many of those have been tried.
  asked: Size = 0,
  tried: Size = 0,
  changes: tasks.Notify,
}

pub shared port Clerk = Tray {
  post,
  ask,
  has_tried,
  is_asked,
  saving,
  next_write,
  finish_write,
  on_change,
}

pub fn Tray.new(opening: Logbook, state: Saving) -> Tray {
  Tray { latest: opening, written: opening.encode(), state, changes: tasks.Notify.new() }
}

// Returns true if a result has been earned or a shift has ended, which can't wait.
fn Tray.post(edit self, take current: Logbook) -> Bool {
  before = replace(edit @latest, current)
  @latest.career != before.career or (@latest.unfinished is none and before.unfinished is not none)
}

// Asks for a write even if nothing has changed, and returns the request's number.
fn Tray.ask(edit self) -> Size {
  @asked += 1
  @changes.wake_all()
  @asked
}

fn Tray.has_tried(self, request: Size) -> Bool { @tried >= request }
fn Tray.is_asked(self) -> Bool { @asked > @tried }
fn Tray.saving(self) -> Saving { @state }
fn Tray.on_change(self) -> tasks.Notify { @changes }

pub data Write { contents: Logbook, request: Size }

fn Tray.next_write(self) -> Write? {
  if @is_asked() or @state is not :working or @written != @latest.encode() {
    Write { contents: @latest, request: @asked }
  } else {
    none
  }
}

fn Tray.finish_write(edit self, write: Write, has_succeeded: Bool) {
  if has_succeeded {
    (@written, @state) = (write.contents.encode(), :working)
  } else if @state is :working {
    @state = :failing
  }

  @tried = write.request
  @changes.wake_all()
}

// Runs `f`, and writes what it passes to `keep`. It wakes `redraw` when writes start or stop
// failing.
pub fn run<R>(take file: LogbookFile, redraw: tasks.Notify, f: fn() -> R) -> R {
  path = file.path
  with Cabinet = Drawer { file } {
    outcome = tasks.cancel_when(f, () => keep_writing(redraw))
    write_if_due() catch problem {
      Log.line(
        "busy-exchange: the logbook {path} was not saved: {system.unquoted_line(problem.reason())}"
      )
    }

    outcome
  }
}

fn keep_writing(redraw: tasks.Notify) {
  loop {
    _ = Clerk.on_change().wait_until(write_interval, () => Clerk.is_asked())
    if tasks.is_canceled() { break }
    before = Clerk.saving()
    write_if_due() catch _ {}  // The screen says so, and the next round tries again.
    if Clerk.saving() != before { redraw.wake_all() }
  }
}

// A result, or the end of a shift, is written before this returns, so before the screen shows it.
// No clock is running then.
pub fn keep(current: Logbook) {
  if Clerk.post(current) { _ = write_now() }
}

// Waits for a write of all that has been kept, and says whether it succeeded.
pub fn write_now() -> Bool {
  request = Clerk.ask()
  Clerk.on_change().wait_until(() => Clerk.has_tried(request)) and Clerk.saving() is :working
}

fn write_if_due() {
  write = Clerk.next_write() else return
  write_without_blocking(write.contents) catch problem {
    Clerk.finish_write(write, has_succeeded: false)
    fail problem
  }

  Clerk.finish_write(write, has_succeeded: true)
}

// Other threads make every call on the disk, so that the screen never waits for one. A write isn't
// canceled, since a rename that was abandoned could land after the next write's.
fn write_without_blocking(contents: Logbook) {
  tasks.uncanceled(forever, () => cores.without_blocking(() => {
    var file = Cabinet.take_out()
    file.write(contents) catch problem {
      Cabinet.put_back(file)
      fail problem
    }

    Cabinet.put_back(file)
  })) catch cores.Interrupted(_) {
    panic("a write was canceled")
  }
}

// Holds the file between writes, since `without_blocking` can't borrow anything to edit.
type Drawer { file: LogbookFile? }

locked port Cabinet = Drawer { take_out, put_back }

fn Drawer.take_out(edit self) -> LogbookFile { @file.take() else panic("two writes are under way") }

fn Drawer.put_back(edit self, take file: LogbookFile) { @file = file }
