// The proofs cover every state. These run the same functions on real shifts, where none of their
// early returns applies.
import ./boards { first_talking }

// The last shift, two seconds in, when its first lamp is lit.
fn under_way(seed: u64) -> App {
  var state = App.practice(seed)
  for command in [Command.act(:step(-1)), :confirm, :confirm] { state.handle(command) }
  for _ in 0..20 { state.tick() }
  state
}

// Returns a call that's talking, and the events that would put it on a cord.
fn call_to_park(state: App) -> (Line, List<Event>) {
  open = state.desk else panic("the roster is showing")
  line = first_talking(open.shift.board) else panic("nobody is talking")
  (line, [:press(:act(:select(line))), :press(:act(:send(:cord)))])
}

test "a conversation outlasts any keys, and is followed until it ends" (
  seed: u64,
  events: List<Event>,
) {
  state = under_way(seed)
  (line, park) = call_to_park(state)
  expect conversation_is_never_cut_short(
    state,
    line,
    each(park, []) + events + List.filled(400, Event.tick),
  )
}

test "the first lamp of a shift can be answered by a hint, even from a pause" (seed: u64) {
  var state = under_way(seed)
  if each(false, true) { state.handle(:pause) }
  expect state.desk?.shift.pressing_lines().first() is some(line)
    and hint_always_works(state, line, 300)
}

test "a shift outlasts any held key, even from a pause" (command: Command) {
  var state = under_way(3)
  if each(false, true) { state.handle(:pause) }
  expect held_key_never_abandons(state, command, 30)
}

test "a parked call is followed through any keys, until u is pressed twice" (
  seed: u64,
  events: List<Event>,
) {
  state = under_way(seed)
  (_, park) = call_to_park(state)
  expect undo_takes_back_just_the_last_move(
    state,
    park + events + List.filled(2, Event.press(:act(:undo))),
  )
}

test "a held key buys one hint at most, with a lamp lit" (action: Action, is_tick: List<Bool>) {
  expect held_key_buys_one_hint_at_most(under_way(3), action, is_tick)
}
