import ./roster { Duty, Pace, duties }
import ./shift { Request }
import ./town

const last_duty = duties[duties.size - 1]

test "Tab goes to a call for the doctor that has come in since the last Tab" {
  :timed(pace) = last_duty.kind else panic("that shift isn't timed")
  var current = Shift.open(Duty { ..last_duty, kind: :timed(Pace { ..pace, urgent_percent: 100 }) })
  current.offer(Request { from: 1, to: 1, talk_ticks: 600 }, 1)
  current.offer(Request { from: 4, to: 4, talk_ticks: 600 }, 2)
  var open = Desk.open(current, 1)
  open.resume()
  open.act(:select_most_pressing)
  expect open.selected == 1

  for _ in 0..2 * shift.ticks_per_second { open.tick() }
  open.act(:select_most_pressing)
  expect open.selected is some(line) and open.shift.board.calls[line]?.to == town.doctor
}
