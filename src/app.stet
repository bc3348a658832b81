// The state of the interface, and what each command does to it. There are no ports here.
import ./board { Line, Move, Refusal, Target, max_lines }
import ./roster { duties }
import ./scoring { Stars }
import ./shift { Shift }

pub type Command =
  | select(Line)
  | step(Int)  // to the next call or shift up (-1) or down (1)
  | select_most_pressing
  | send(Target)
  | toggle_hint
  | confirm
  | restart
  | leave

// A shift that's being worked, and what the player is doing in it.
pub data Desk { shift: Shift, selected: Line? = none, refusal: Refusal? = none }

pub type App {
  // The shift that's being worked, or that's highlighted on the roster.
  pub readonly duty_index: Int = 0,
  pub readonly desk: Desk? = none,
  // The best result of each shift since the program started.
  pub readonly records: Map<Int, Stars> = Map(),
  pub readonly has_quit: Bool = false,
}

pub fn App.new() -> App { App {} }

pub fn App.handle(edit self, command: Command) {
  edit desk = @desk else return @handle_on_roster(command)
  match command {
    :leave => @desk = none
    :restart => @open_duty()
    :confirm => if desk.shift.is_over() { @go_on() }
    :select(_) | :step(_) | :select_most_pressing | :send(_) | :toggle_hint => {
      desk.handle(command)
      @keep_record()
    }
  }
}

fn App.handle_on_roster(edit self, command: Command) {
  match command {
    :step(direction) => @duty_index = (@duty_index + direction).floor_mod(duties.size)
    :confirm => @open_duty()
    :leave => @has_quit = true
    :select(_) | :select_most_pressing | :send(_) | :toggle_hint | :restart => {}
  }
}

fn App.open_duty(edit self) { @desk = Desk { shift: Shift.open(duties[@duty_index]) } }

// Starts the next shift, or goes back to the roster after the last.
fn App.go_on(edit self) {
  @desk = none
  if @duty_index + 1 < duties.size {
    @duty_index += 1
    @open_duty()
  }
}

fn App.keep_record(edit self) {
  if @desk is some(desk) and desk.shift.is_over() {
    stars = desk.shift.stars()
    edit best = @records.get_or_insert(@duty_index, stars)
    best = max(best, stars)
  }
}

fn Desk.handle(edit self, command: Command) {
  if @shift.is_over() { return }
  @refusal = none
  match command {
    :select(line) => @selected = if @shift.board.calls[line] is none { none } else { line }
    :step(direction) => @selected = @next_call(direction)
    :select_most_pressing => @selected = @most_pressing()
    :send(target) => @refusal = if @selected is some(line) {
      @shift.make(Move { line, target })
    } else {
      :no_call
    }
    :toggle_hint => @toggle_hint()
    :confirm | :restart | :leave => {}
  }
}

// The hint is for the selected call if that needs one, and otherwise for the most pressing.
fn Desk.toggle_hint(edit self) {
  if @shift.hint is not none { return @shift.dismiss_hint() }
  lines = @shift.pressing_lines()
  line = lines.first_where(each => each == @selected) else lines.first() else return
  @shift.ask_for_hint(line)
}

fn Desk.next_call(self, direction: Int) -> Line? {
  start: Int = @selected else if direction > 0 { -1 } else { max_lines }
  for distance in 1..=max_lines {
    line = (start + direction * distance).floor_mod(max_lines)
    if @shift.board.calls[line] is not none { return line }
  }

  none
}

// Goes round the calls that need the operator.
fn Desk.most_pressing(self) -> Line? {
  lines = @shift.pressing_lines()
  at = lines.find_where(line => line == @selected) else return lines.first() else @selected
  lines[(at + 1) % lines.size]
}
