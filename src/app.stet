// The state of the interface, and what each command does to it. There are no ports here.
import ./desk { Action, Desk }
import ./roster { duties }
import ./scoring { Stars }

pub type Command = act(Action) | confirm | pause | escape | restart | leave

// The best stars and the best score, which may come from different tries.
pub data Record { stars: Stars, score: Int }

pub type App {
  // Each shift that's opened gets the next seed.
  seed: i128,
  // The shift that's being worked, or that's highlighted on the roster.
  pub readonly duty_index: Int = 0,
  pub readonly desk: Desk? = none,
  pub readonly records: Map<Int, Record> = Map(),
  pub readonly has_quit: Bool = false,
}

pub fn App.new(seed: u64) -> App { App { seed } }

pub fn App.is_clock_running(self) -> Bool {
  @desk is some(open) and open.is_live() and open.shift.is_clock_running()
}

pub fn App.tick(edit self) {
  if edit @desk is some(open) { open.tick() }
  @keep_record()
}

pub fn App.handle(edit self, command: Command) {
  edit open = @desk else return @handle_on_roster(command)
  match command {
    :act(action) => open.act(action)

    // One stray key never abandons a shift that's under way.
    :pause | :escape | :restart | :leave if open.is_live() => open.phase = :paused
    :pause | :escape if open.phase is :paused => open.phase = :working
    :pause => {}
    :escape | :leave => @desk = none
    :restart => @open_duty()
    :confirm if open.shift.is_over() => @go_on()
    :confirm => open.phase = :working
  }

  @keep_record()
}

fn App.handle_on_roster(edit self, command: Command) {
  match command {
    :act(:step(direction)) => @duty_index = (@duty_index + direction).floor_mod(duties.size)
    :confirm => @open_duty()
    :leave => @has_quit = true
    :act(_) | :pause | :escape | :restart => {}
  }
}

fn App.open_duty(edit self) {
  @desk = Desk.open(duties[@duty_index], @seed)
  @seed += 1
}

// Starts the next shift, or goes back to the roster after the last.
fn App.go_on(edit self) {
  @desk = none
  if @duty_index + 1 < duties.size {
    @duty_index += 1
    @open_duty()
  }
}

fn App.keep_record(edit self) {
  if @desk is some(open) and open.shift.is_over() {
    (stars, score) = (open.shift.stars(), open.shift.tally.score)
    edit best = @records.get_or_insert(@duty_index, Record { stars, score })
    best = Record { stars: max(best.stars, stars), score: max(best.score, score) }
  }
}
