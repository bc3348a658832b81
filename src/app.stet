// The state of the interface, and what each command does to it. There are no ports here.
import ./career { Career, Record, has_earned, is_no_worse }
import ./desk { Action, Desk, Phase, is_after_action, is_desk_after_tick }
import ./logbook { Logbook, Unfinished }
import ./roster { DutyIndex, duties }
import ./scoring { counter_is_full }
import ./shift { Shift }

// The build lays these out, so a lesson whose calls clash stops the build and not the game.
const openings: List<Shift> = duties.map(duty => Shift.open(duty))

// Each is a key, apart from `freeze`, which says that the terminal has stopped answering.
pub type Command = act(Action) | confirm | pause | escape | restart | leave | yes | save | freeze

pub type App {
  // Each shift that's opened gets the next seed.
  seed: u64,
  // The shift that's being worked, or that's highlighted on the roster.
  pub readonly duty_index: DutyIndex = 0,
  pub readonly desk: Desk? = none,
  pub readonly career: Career = Career {},
  pub readonly is_practice: Bool = false,
  // The player has asked to save and quit, and the write hasn't been tried yet.
  wants_to_save: Bool = false,
  pub readonly has_quit: Bool = false,
}
  // Outside practice, nobody is ever at the desk of a locked shift.
  claim if not @is_practice and @desk is some(open) {
    open.shift.duty == duties[@duty_index] and has_earned(@career, @duty_index)
  }

  claim every method {
    @is_practice == old @is_practice and is_no_worse(@career, old @career)
  }

// Starts on the logbook's unfinished shift, paused, or else on the roster.
pub fn App.new(seed: u64, kept: Logbook) -> App {
  claim not result.is_practice and result.career == kept.career
  claim match kept.unfinished {
    some(left) => result.desk is some(open)
      and open.phase is :paused
      and open.shift == left.desk.shift
      and identical(open.saved(), left.desk.saved())
    none => result.desk is none
  }

  left = kept.unfinished
    else return App { seed, duty_index: kept.career.next_goal(), career: kept.career }
  var open = left.desk
  open.pause()
  App { seed, duty_index: left.duty_index, desk: open, career: kept.career }
}

// Starts on the roster, unless it's given a desk. Tests do that, to play a board of their own.
pub fn App.practice(seed: u64, take desk: Desk? = none) -> App {
  App { seed, desk, is_practice: true }
}

// Returns what the next launch should start from, or none in practice.
pub fn App.logbook(self) -> Logbook? {
  claim if @is_practice { result is none } else { result?.career == @career }
  claim if not @is_practice and @desk is some(open) and is_unfinished(open) {
    result?.unfinished is some(left) and identical(left.desk, open)
  } else {
    result?.unfinished is none
  }

  if @is_practice { return none }
  if @desk is some(open) and open.is_mid_shift() {
    Logbook.new(@career, Unfinished { duty_index: @duty_index, desk: open })
  } else {
    Logbook.new(@career)
  }
}

// Returns the shift in which a star would open this one, or none if it's open already.
pub fn App.locked_by(self, index: DutyIndex) -> DutyIndex? {
  if @is_practice { none } else { @career.locked_by(index) }
}

pub fn App.is_next_shift_open(self) -> Bool {
  DutyIndex.of(@duty_index + 1) is some(next) and @locked_by(next) is none
}

pub fn App.is_clock_running(self) -> Bool {
  // The view sends ticks just when they would do something.
  claim result
    == (@desk is some(open)
      and open.phase is :working
      and open.shift.duty.kind is :timed(_)
      and open.shift.hint is none
      and not open.shift.is_over())

  @desk is some(open) and open.screen() is :timed_play and open.shift.is_clock_running()
}

// The terminal is watched from a timed shift's briefing until its report.
pub fn App.should_watch_for_freeze(self) -> Bool {
  @desk?.screen() is some(:briefing | :timed_play | :paused | :question(_))
}

pub fn App.tick(edit self) {
  claim never panics except [counter_is_full]
  claim terminates
  claim @has_quit == old @has_quit
  claim match old @desk {
    some(before) => @desk is some(now) and is_desk_after_tick(now, before)
    none => @desk is none
  }

  if edit @desk is some(open) { open.tick() }
  @keep_record()
}

pub fn App.handle(edit self, command: Command) {
  claim never panics except [counter_is_full]
  claim terminates

  // An action goes to the desk. Any other command can only stop the clock, start it or end the
  // shift.
  claim if old @desk is some(before) {
    if command is :act(action) {
      @desk is some(now) and is_after_action(now, before, action)
    } else {
      ends_shift(before, command)
        or (@desk is some(now) and now.shift == before.shift and now.selected == before.selected)
    }
  }

  // In the middle of a shift, these keys only pause it, carry on or ask their own question.
  claim if old @desk is some(before) and is_unfinished(before) {
    match command {
      :pause | :escape => @desk?.phase
        == if before.phase is :working { Phase.paused } else { Phase.working }
      :leave => @desk?.phase == :asking(:leave)
      :restart => @desk?.phase == :asking(:restart)
      else => true
    }
  }

  // During a lesson, only the board's own keys and the two that say so can lose a move.
  claim if old @desk is some(before) and is_mid_lesson(before) {
    command is :act(_) | :leave | :restart or (@desk is some(now) and identical(now, before))
  }

  // A freeze stops the clock, and never starts it or withdraws a question.
  claim if old @desk is some(before) and command is :freeze {
    @desk?.phase
      == if is_unfinished(before) and before.phase is :working {
        Phase.paused
      } else {
        before.phase
      }
  }

  // Yes does what was asked, and otherwise nothing.
  claim if old @desk is some(before) and command is :yes {
    match before.phase {
      :asking(:leave) => @desk is none
      :asking(:restart) => @desk?.shift.duty == openings[old @duty_index].duty
      else => @desk?.phase == before.phase
    }
  }

  // Enter always gets a shift going, from its briefing, a pause or a question.
  claim if old @desk is some(before) and not before.shift.is_over() and command is :confirm {
    @desk?.phase == :working
  }

  // Enter on the roster opens any shift that isn't locked.
  claim if old @desk is none and command is :confirm {
    (@desk is not none) == (@is_practice or has_earned(old @career, old @duty_index))
  }

  // Saving is asked for just by its own command, in a pause, outside practice.
  claim @wants_to_save
    == (old @wants_to_save
      or (command is :save and not @is_practice and old @desk?.phase == :paused))
  claim if command is :save { @desk?.phase == old @desk?.phase }

  // Apart from that, only the roster can be quit.
  claim @has_quit == (old @has_quit or (old @desk is none and command is :leave))

  edit open = @desk else return @handle_on_roster(command)
  match command {
    :act(action) => open.act(action)
    :confirm => if open.screen() is :report { @go_on() } else { open.resume() }
    :escape => match open.screen() {
      :timed_play => open.pause()
      :paused | :question(_) => open.resume()
      :briefing | :report => @desk = none
      :lesson => {}
    }
    :pause => match open.screen() {
      :timed_play => open.pause()
      :paused | :question(_) => open.resume()
      :briefing | :report | :lesson => {}
    }
    :freeze => if open.screen() is :timed_play { open.pause() }
    :save => if open.screen() is :paused and not @is_practice { @wants_to_save = true }

    // The key that asks never answers, so holding it down does no harm.
    :leave => if open.is_mid_shift() { open.ask(:leave) } else { @desk = none }
    :restart => if open.is_mid_shift() { open.ask(:restart) } else { @open_duty() }
    :yes => match open.screen() {
      :question(:leave) => @desk = none
      :question(:restart) => @open_duty()
      else => {}
    }
  }

  @keep_record()
}

// Returns true once for each time that the player asks to save and quit.
pub fn App.take_save_request(edit self) -> Bool {
  claim identical(self, App { ..old self, wants_to_save: false })

  replace(edit @wants_to_save, false)
}

// A timed shift can be left only before it has begun, when it's over, or by saying yes to a
// question. These three are for the claims, so `handle` mustn't call them.
pub fn ends_shift(open: Desk, command: Command) -> Bool {
  match command {
    :leave | :restart => not is_unfinished(open)
    :escape => not is_unfinished(open) and not is_mid_lesson(open)
    :yes => open.phase is :asking(_)
    :confirm => open.shift.is_over()
    :act(_) | :pause | :save | :freeze => false
  }
}

fn is_unfinished(open: Desk) -> Bool {
  open.shift.duty.kind is :timed(_) and open.phase is not :briefing and not open.shift.is_over()
}

fn is_mid_lesson(open: Desk) -> Bool {
  open.shift.duty.kind is :lesson(_) and not open.shift.is_over()
}

fn App.handle_on_roster(edit self, command: Command) {
  proved require @desk is none

  match command {
    :act(:step(direction)) => @duty_index = (@duty_index + direction).floor_mod(duties.size)
    :confirm => @open_duty()
    :leave => @has_quit = true
    :act(_) | :pause | :escape | :restart | :yes | :save | :freeze => {}
  }
}

fn App.open_duty(edit self) {
  if @locked_by(@duty_index) is not none { return }
  @desk = Desk.open(openings[@duty_index], @seed)
  @seed = @seed +% 1
}

// Starts the next shift, or goes back to the roster if that's locked or this was the last.
fn App.go_on(edit self) {
  @desk = none
  if @duty_index + 1 < duties.size {
    @duty_index += 1
    @open_duty()
  }
}

fn App.keep_record(edit self) {
  if @desk is some(open) and open.shift.is_over() {
    @career.add(@duty_index, Record { stars: open.shift.stars(), score: open.shift.tally.score })
  }
}
