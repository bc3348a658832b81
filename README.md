# The Busy Exchange

A terminal game. You're the only operator at Little Wimple's telephone exchange, and you have to
shift live calls between the middle switches to open a path before the waiting callers give up.
Five untimed lessons lead to six shifts against the clock.

```
                  ╔Hill═╗                                  ╔High═╗
a Mrs Abbott    ●━╫━━━━━1━━━━┓        ╔═[1]═╗        ┏━━━━━1━━━━━a━● Doctor
b Mr Bloom      ☼ ║     2┄╮  ┗━━━━━━━━a━━━━━a━━━━━━━━┛  ╭──2─────e─● Bakery
                  ╚═════╝ ┆  ╭────────d──╮  ║┄┄┄┄┄┄┄┄╮  │  ╚═════╝
```

## Playing
It needs a terminal of at least 80 by 24.

    stet build
    tmp/main             # or tmp/main --seed 7, for traffic that you can play again

| Key | What it does |
|-|-|
| a to l | Selects that line's call. ↑ and ↓ step through the calls |
| Tab | Selects the most pressing of the other calls, and then the next |
| 1 to 4 | Plugs the selected call into that middle switch |
| Space | Parks it on one of two holding cords. In a timed shift it drops if you leave it there |
| ? | Shows a chain of moves, and stops the clock while you follow it |
| p | Pauses |
| Enter, r, q | Go on, try the shift again, and leave |

A call is worth 5 points, and 5 more for each move that it needed when its lamp lit. That's doubled
for an impatient regular, or trebled for the doctor, and a streak adds up to 10. A caller who gives
up costs 20 and a dropped call 40, or three times that for the doctor. A hint costs 15.

## What's proved
- Two calls never share a link, and no line is on two calls.
- On every board that can arise, each call that's waiting or on hold can be put through, with
  nobody left on hold. So no caller is offered who can't be connected, and you can't jam the board.
- A hint starts from the board as it stands, each of its moves is allowed in turn, and it ends with
  its caller through and nobody on hold. Making its next move leaves the rest of the same chain.
- A move changes the place of the chosen call and no other, and a refused one changes nothing in the
  shift. A free path is refused only if both cords are in use and the call isn't on one.
- Selecting, moving, parking and asking for a hint never end a call, and nor does a new caller. In a
  timed shift, parking starts the full countdown. A tick takes at most one step off a countdown, and
  ends a call only if its countdown or its conversation has run out.
- A tick changes nothing in the shift during a lesson, a pause or a hint.

## What's only tested
- That the screen shows all of this: the wires, the hint's keys, and the warning on a cord for at
  least ten seconds before a drop. Also which key does what, and that one stray key can't abandon
  a shift.
- That ticks follow the real clock, and stop while the terminal is too small.
- That a hint is as short as can be, and that the search for a shorter one ends without a panic.
- The scoring and the pacing. A simulated operator who makes the best move every 0.8 seconds gets
  three stars on every timed shift, with the seeds that the test tries.

## The code
| In src/ | What it has |
|-|-|
| board | The switchboard and its moves |
| chain, leapfrog, planner | Chains of moves, one that always works, and the shortest |
| town, roster | The people and the shifts |
| shift, traffic, scoring | A shift's clocks and hints, who rings when, and the points |
| desk, app | What the player's commands do |
| wiring, layout | Where the switches and wires go |
| view, board_view, desk_view, roster_view, lettering, palette | The keys and the screen |
