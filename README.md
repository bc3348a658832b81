# The Busy Exchange

A terminal game. You're the only operator at Little Wimple's telephone exchange, and you have to
shift live calls between the middle switches to open a path before the waiting callers give up.
Five untimed lessons lead to six shifts against the clock. A star in Hold the Line opens the first of
those, and a star in each opens the next.

```
                  ╔Hill═╗                                  ╔High═╗
a Mrs Abbott    ●━╫━━━━━1━━━━┓        ╔═[1]═╗        ┏━━━━━1━━━━━a━● Doctor
b Mr Bloom      ☼ ║     2┄╮  ┗━━━━━━━━a━━━━━a━━━━━━━━┛  ╭──2─────e─● Bakery
                  ╚═════╝ ┆  ╭────────d──╮  ║┄┄┄┄┄┄┄┄╮  │  ╚═════╝
```

## Playing
It needs a terminal of at least 80 by 24.

    stet build
    tmp/main             # or tmp/main --seed 7, for traffic that you can play again
    tmp/main --practice  # every shift is open, and nothing is read or saved

| Key | What it does |
|-|-|
| a to l | Selects that line's call. ↑ and ↓ step through the calls |
| Tab | Selects the most pressing of the other calls, and then the next |
| 1 to 4 | Plugs the selected call into that middle switch |
| Space | Parks it on one of two holding cords. In a timed shift it drops if you leave it there |
| ? or / | Shows a chain of moves, and stops the clock while you follow it |
| x | Puts that hint away |
| u | Takes back your last move, unless it put a waiting caller through, since that would cut them off |
| p or Esc | Pauses a timed shift |
| s | In a pause, saves the shift and quits |
| Enter, r, q | Go on, try the shift again, and leave. In the middle of a timed shift, r and q ask first |
| y | Says yes to that question |

A call is worth 5 points, and 5 more for each move that it needed when its lamp lit. That's doubled
for an impatient regular, or trebled for the doctor, and a streak adds up to 10. A caller who gives
up costs 20 and a dropped call 40, or three times that for the doctor. A hint costs 15,
and ? does nothing while one is shown.

Taking a move back costs nothing, and takes it off a lesson's count. Only the last move can be taken
back, and only while its call lasts. A call that goes back on a cord has the whole countdown.

If the terminal freezes for two seconds, as on a stalled connection, the shift pauses until you
carry on. However long the freeze lasts, it takes at most three seconds off any clock. A lag of up
to a second changes nothing. The game tells by asking the terminal for its status five times a
second during a timed shift. So it can't tell on a terminal that has never answered, or where
something nearer answers for it, as tmux on the far machine does. There the clock runs on.

It takes up to 1.6 seconds to notice a freeze. Keys that reach the game before then still count,
even q and y, which leave the shift. Those that come later don't play it.

## The logbook
Your best stars and scores are kept in `~/.busy-exchange`, or in the file that `--logbook FILE` names.
So is a timed shift that you haven't finished, and the next launch opens on it, paused. s in a pause,
Ctrl-C, SIGTERM and closing the terminal all save it. It's also written every second, so that's
about all that a kill forgets. The same goes for a signal while the terminal is taking no output.

During play, the clock and the keys don't wait for the disk, even if it hangs. A report, the screen
after y, and quitting do wait, for their own write and any that's under way, so that what they show
has been saved. So the move that ends a shift or a lesson is drawn that late, and other keys wait
too, even Ctrl-C. A signal gives up after five seconds. On a slow disk, a kill can forget a second
and as long as two writes take.

The game refuses to start, with status 1, if another game is using the logbook, its folder is
missing, or it's unreadable or damaged. That includes a link into a missing folder. It leaves the
file as it is. If a write fails, play goes on, and the roster, pauses and reports say "Not saved"
until a write succeeds.

The logbook is JSON. An empty FILE.lock stays beside it, and blocks nobody unless a game is running.
If that lock can't be taken, as when it's read-only, you can play but nothing is saved. Every screen
then says "Not saved" until a write succeeds, and quitting names the lock.

### Why the game is permitted to change any file
It needs only the logbook and FILE.lock, but package.stet still says `may edit anything`, because
permitting just those two would lose a rule. Stet can permit the file that `--logbook` names, but not
a name beside it, or beside wherever a link leads.

- With only certain folders or depths permitted, a logbook anywhere else could never be saved.
- With the lock on the logbook itself, a second game wouldn't be refused while that file is missing,
  as a new operator's is, or after something has replaced it.
- With the lock in a fixed place, such as your home or the temporary folder, a second game that has a
  different one wouldn't be refused.

If you can do without `--logbook`, and without making `~/.busy-exchange` a link, then
`may edit $HOME/.busy-exchange, $HOME/.busy-exchange.lock` is enough.

## What's proved
These rules are about the state of the game. It changes by commands, which are what the keys ask
for, and by ticks, which stand for a tenth of a second each. The proofs reach `App.handle` and
`App.tick`, which are all that the screen calls to change a shift. Which key gives which command,
what the screen shows, and that ticks follow the real clock are only tested.

Calls and moves:
- Two calls never share a link, and no line is on two calls.
- Whatever you do, a conversation goes on between the same two people until they've had all their
  talking time, it has been on hold for at least 100 ticks on end, or you leave the shift.
- You can put through any call that's waiting or on hold: select it, ask for a hint and make the
  hint's moves, however slowly. From a pause, Enter comes first. No call is lost meanwhile, or left
  on hold. So every caller can be connected, and you can't jam the board. Making a hint's next move
  leaves the rest of the same chain.
- However often a command for the board repeats, and whatever ticks come between, it buys one hint
  at most, and no points are lost after that. Putting a hint away costs nothing.
- Within a shift, the only commands that change a call or its time are a move and taking one back. A
  move sends the selected call and no other. Neither changes any time, except that going on a cord
  starts the full countdown. If either is refused, it changes nothing in the shift.
- Taking a move back sends the call that you last moved to where it was, whatever you did in between.
  It works just once, and moves no other call. It selects the call, puts away any hint and takes one
  off the moves, and changes no points or other counts.
- During play, taking back is refused only if there's no move to take back, its call has ended, or
  it put a waiting caller through.
- A free path is refused only if both cords are in use and the call isn't on one. Any conversation
  can be parked while a cord is free.

The clock, pausing and leaving:
- While the clock runs, a tick takes exactly one step off each call's countdown or talking time, and
  moves no call. When a call ends, its line is no longer selected. A new caller starts with over five
  seconds to wait, and over one to talk.
- A tick changes nothing in the shift during a lesson, a pause, a question or a hint. No tick or key
  reaches the game while the terminal reports a size under 80 by 24.
- Once a freeze has been noticed, no tick reaches the game. The command for a freeze pauses a shift
  that's under way, and never resumes or ends one. Noticing a freeze, and giving that command, are
  only tested.
- A timed shift that's under way is left or restarted only by a yes to "Leave the shift?" or "Start
  the shift again?". From play or from a pause, no one command does it, however often it's repeated.
  Pausing, asking and carrying on change no call, countdown, score or hint.
- During a lesson, the only commands that change the desk are those for the board, leaving and
  restarting. So those for Esc and p don't.

Stars and the logbook:
- Outside practice, no command or logbook puts you at the desk of a locked shift, and Enter on the
  roster opens any other. No command or tick lowers a best result. That finishing a shift records
  its result, with the stars that you earned, is only tested.
- The shift that's offered for saving is the one that you're in, if it's timed and under way, and
  otherwise none. Restoring it gives exactly that shift, paused, down to the callers to come, and all
  the rules here still hold in it. That it reaches the file and is read back is only tested.
- Every write is checked first: the new logbook must open, with no result lower than this game's or
  than those just read from the file. That no write skips the check is proved. The check doesn't
  cover a shift that's saved in the file. That a game with no shift of its own keeps it is only
  tested.
- The game changes files only by that write, and by creating and taking the lock. Nothing else
  writes, renames or removes one. That those use the right paths is only tested.

Crashes:
- No command or tick panics or loops forever, including choosing callers and searching for a hint.
  Nor does putting together the heading and the desk below the board panic. The one exception is a
  count or a score that outgrows its number, which would take millions of years of play. A logbook
  that's changed by hand can start a count at that limit, 2^50. It opens and is saved, but a key or
  tick that would add to that count is undone.

The promises about conversations, repeated commands, taking back and hints are in src/promises.stet.
The build itself checks that each lesson's calls fit on its board.

## What's only tested
- Which key gives which command, that no single press ends a shift that's under way, that the
  question is on the screen when y answers it, and that ticks follow the real clock.
- The two seconds, the three and the one second of lag, and that keys typed into a freeze do nothing
  once it's noticed. The real main is played on a simulated terminal, with lags and freezes of
  random lengths.
- That a reply is never a key, wherever it's split, and isn't left for the shell. Until a terminal's
  first reply, which is asked for before the roster is drawn, an Esc that comes alone is a key.
- Which call Tab selects, and that the reason for a refused move is shown just while it's true.
- What the desk says when u is refused, that a new shift has nothing to take back, and that the row
  of keys fits. That a shift without u scores as it did before is tried on one recorded game of each
  timed shift.
- That the screen shows the warning on a cord for all of a countdown. That's tried at chosen sizes
  up to 250 columns and 70 rows, and under random keys, pauses and resizing.
- That a hint is as short as can be, and is shown whole. Its length is compared with a slow model's
  on tangled boards of every shape. Every way of blocking one call is tried on every shape of board,
  and none takes over 10 moves. So with two calls on hold as well, the shortest chain has at most
  21, and one that long fits at 80 by 24. The longest that a random search found on the largest
  shifts' boards, of 8 to 10 moves, are read off the screen and typed, with both cords a tick from
  dropping.
- That the wires are drawn where the calls go, and that drawing the board and the roster, and
  wrapping text, don't panic. The checks there stay in the program, and if one failed, that key or
  tick would be undone. Every arrangement of cords in a switch is tried, and each width and each
  height up to 300.
- That no caller's color is a red or is shared on an incoming switch, in 16 colors, 256 or more.
- When the logbook is written, that s quits only after a write, "Not saved", and the lock. The real
  main is launched again and again on a simulated disk, with kills, power cuts and failing writes,
  and the built program is killed on a real one.
- That a link into a missing folder is refused, through up to four links. That every screen warns of
  a lock that can't be taken is tried with six kinds of fault.
- That play doesn't wait for the disk. The real main is played on a simulated disk that hangs, and
  the built program with slow renames, where strace can be used.
- That a logbook that opens can be saved. Each time and count of a saved shift is pushed to the edge
  of what opens, and the shift is then played on.
- What the bulletin says of calls that are lost together, what a report says that Enter does, and
  that no screen calls a stopped clock running.
- That a damaged logbook is refused and doesn't crash the game. One is cut at every length, and has
  each of its numbers changed in turn. That the limits on a saved shift's times and counts let every
  real shift through is tried at each moment of random shifts.
- That lamps do light, and the scoring and the pacing. A simulated operator who makes the best move
  every 0.8 seconds gets three stars on every timed shift, with the seeds that the test tries.

## The code
| In src/ | What it has |
|-|-|
| board | The switchboard and its moves |
| chain, leapfrog, planner | Chains of moves, one that always works, and the shortest |
| town, roster | The people and the shifts |
| shift, traffic, scoring | A shift's clocks and hints, who rings when, and the points |
| desk, app | What the player's commands do |
| career | The best results, and which shifts they open |
| logbook, audit | What's saved, and what counts as damage |
| logbook_file, autosave | The file and its lock, and the task that writes it |
| pulse, watchdog | Whether the terminal is frozen, and the tasks that keep asking it |
| promises | Proofs about any stretch of play, which the game doesn't run |
| wiring, layout | Where the switches and wires go |
| view, board_view, desk_view, roster_view, lettering, palette | The keys and the screen |
