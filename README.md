# The Busy Exchange

The Busy Exchange is a puzzle game for the terminal. You're the only operator at Little Wimple's
telephone exchange, and your job is to put each caller through before they give up.

A call goes from an incoming switch on the left, through a middle switch, to an outgoing switch on
the right. Each outer switch has one link to each middle switch, and a link carries one call. So a
caller can be blocked even when the other party is free, and you have to move live calls to open a
path. Five untimed lessons teach you how, and six shifts against the clock follow.

## Your first lesson
You need Stet, and a terminal of at least 80 by 24. Build the game and start it from this folder:

    stet build
    tmp/main --practice

1. The roster of shifts opens with Number, Please highlighted. Press Enter to take it. The lamps (☼)
   beside Mrs Abbott and Mr Bloom show that they're waiting.
2. Press `a` to select Mrs Abbott, and `1` to put her through middle switch 1. Her call is traced
   to the Station:

   ```
                     ╔Hill═╗             ╔═[1]═╗              ╔High═╗
   a Mrs Abbott    ●━╫━━━━━1━━━━━━━━━━━━━a━━┓  ║┄┄┄┄┄┄┄┄┄┄┄┄┄┄1     ║ ○ Doctor
   b Mr Bloom      ☼ ║     2┄┄╮   ╭┄┄┄┄┄┄║  ┗━━a━━━━━━┓   ╭┄┄┄2     b ☼ Bakery
   ```

3. She now has the link from Hill to switch 1, so Mr Bloom needs the other. Press `b` and then `2`.
   The report says:

   ```
   ★★★  Everyone is through, in 2 moves, with 0 hints.
   ```

4. Press Enter for the next lesson, or `q` twice to quit.

In practice every shift is open, and nothing is read or saved. To keep your stars, run `tmp/main`
with no options. Add `--seed 7`, or any other number, for callers that you can play again.

## How to play
| Key | What it does |
|-|-|
| a to l | Selects that line's call. ↑ and ↓ step through the calls. |
| Tab | Selects the most pressing of the other calls, and then the next. |
| 1 to 4 | Plugs the selected call into that middle switch. |
| Space | Parks a conversation on one of two holding cords, which frees its links. |
| ? or / | Shows a chain of moves as a hint, and stops the clock while you follow it. |
| x | Puts that hint away. |
| u | Takes back your last move, unless that would cut off a caller whom it put through. |
| p or Esc | Pauses a timed shift, or carries on. |
| s | Saves a paused shift, and quits. |
| Enter | Takes a shift, begins it, carries on, or goes on to the next. |
| r, q | Start the shift again, and leave it. In the middle of a timed shift they ask first. |
| y | Says yes to that question. |

In a timed shift, a caller gives up when their countdown ends, and a parked call drops when its own
does. While both cords are in use, the only move is to put one of those two calls back. If the
terminal freezes for two seconds, as on a stalled connection, the shift pauses until you carry on.

A call is worth 5 points, and 5 more for each move that it needed when its lamp lit. That's doubled
for an impatient regular, or trebled for the doctor, and a streak adds up to 10. A caller who gives
up costs 20 and a dropped call 40, or three times that for the doctor. A hint costs 15. Taking a
move back costs nothing, and takes it off a lesson's count.

For three stars, finish a lesson within its par of moves, or a timed shift with no call lost, and
take no hints. The lessons are always open. A star in Hold the Line opens Early Turn, the first
timed shift, and a star in each timed shift opens the next.

## The logbook
Your best stars and scores are kept as JSON in `~/.busy-exchange`, or in the file that
`--logbook FILE` names. So is a timed shift that you haven't finished, and the next launch opens on
it, paused. Pressing s in a pause, Ctrl-C, SIGTERM and closing the terminal all save it, and it's
also written every second.

The game refuses to start, with status 1, if another game is using the logbook, its folder is
missing, or it's unreadable or damaged. That includes a link into a missing folder. It leaves the
file as it is. If a write fails, play goes on, and the roster, pauses and reports say "Not saved"
until a write succeeds.

An empty FILE.lock stays beside the logbook, and blocks nobody unless a game is running. If that
lock can't be taken, as when it's read-only, you can play but nothing is saved. Every screen then
says "Not saved" until a write succeeds, and quitting names the lock.

## Limits
### The terminal
- The game notices a freeze by asking the terminal for its status five times a second. It can't tell
  on a terminal that has never answered, or where something nearer answers for it, as tmux on the
  far machine does. There the clock runs on, as it does while tmux is detached or in copy mode.
- A lag that stays over a second, or keeps growing, never pauses a shift, since it leaves no gap in
  the replies.
- It takes up to 1.6 seconds to notice a freeze, which can take up to three seconds off a clock.
  Keys that reach the game before it's noticed still count, even q and y, which leave the shift.
  Those that come later were typed blind, and don't play it.
- A terminal that has answered and then stops for good stays paused, and Ctrl-C is the way out.

### Seeds
- `--seed` repeats its callers only on a new launch, and only if you play the same way. It doesn't
  repeat them after r. A shift that comes back from the logbook keeps its own callers.

### Saving
- The logbook holds one unfinished shift. Once this game has had a timed shift of its own, a write
  replaces any other that turns up there, as when a drive comes back.
- A read-only logbook isn't mentioned until a write has failed.
- A logbook that's removed while the roster shows isn't written again by q.
- Two hard links to one logbook let two games start.
- A kill forgets about a second of play, and so does a signal while the terminal is taking no
  output. On a slow disk, it can also forget as long as two writes take.
- During play, the clock and the keys don't wait for the disk, even if it hangs. A report, the
  screen after y, and quitting do wait, for their own write and any that's under way. So the move
  that ends a shift or a lesson is drawn that late, and other keys wait too, even Ctrl-C. A signal
  gives up after five seconds.
- A logbook that's changed by hand can start a count at its limit, 2^50. It opens and is saved, but
  a key or a tick of the clock that would add to that count is undone.

### Access to files
The game needs only the logbook and its lock, but package.stet says `may edit anything`. Stet can
permit the file that `--logbook` names, but not a name beside it, or beside wherever a link leads.
Each narrower choice would lose a rule:

- With only certain folders permitted, a logbook anywhere else could never be saved.
- With the lock on the logbook itself, a second game wouldn't be refused while that file is missing,
  or after something has replaced it.
- With the lock in a fixed place, such as your home folder, a second game that has a different home
  wouldn't be refused.

If you can do without `--logbook`, and without making `~/.busy-exchange` a link, then
`may edit $HOME/.busy-exchange, $HOME/.busy-exchange.lock` is enough.

## What's proved
`stet prove` proves these rules for every sequence of commands, which are what the keys ask for, and
ticks, which stand for a tenth of a second each.

- **Two calls never share a link,** and no line is on two calls.
- **No conversation is cut short.** It lasts until its talking time is up, it has been on hold for
  at least 100 ticks on end, or you leave the shift.
- **A hint always works.** Following one, however slowly, puts through any call that's waiting or on
  hold, with no call lost or left on hold. So you can't jam the board. However often a command for
  the board repeats, it buys one hint at most.
- **A move sends only the selected call,** and a refused move changes nothing in the shift. A free
  path is refused only while both cords are in use. Taking a move back returns just the call that
  you last moved, once, and changes no points.
- **A tick takes exactly one step off each call's time** while the clock runs, and none in a lesson,
  a pause, a question or a hint. No tick reaches the game while the terminal is too small, or once a
  freeze has been noticed.
- **A timed shift that's under way is left or restarted only by a yes to its question.** Pausing and
  asking change no call, countdown, score or hint.
- **Outside practice you can't work a locked shift,** and no command or tick lowers a best result.
- **Restoring a saved shift gives exactly that shift,** paused, down to the callers to come.
- **No write skips its check.** The game checks on every write that the new logbook opens, with no
  result lower than its own or the file's. It changes files only by that write and by the lock.
- **No command or tick panics or loops forever,** unless a count or the score outgrows its number,
  which would take millions of years of play.

## What's only tested
`stet test --scripts` tries the rest, on chosen and random cases.

- **Keys and screens** are tested by playing the game with no terminal. That covers which key gives
  which command, what each screen says, the warning on a cord, and the wires and their colors.
- **That a hint is as short as can be** is compared with a slow model, and the longest hints are
  checked to fit at 80 by 24.
- **Time and freezes** are tested on a simulated terminal. That covers ticks following the real
  clock, noticing a freeze, and never taking the terminal's reply for a key.
- **That results and shifts reach the right file and come back** is tested on a simulated disk, with
  kills, power cuts, and writes that fail or hang, and on a real one. So are the lock, "Not saved",
  and which unfinished shift a write keeps.
- **That a damaged logbook is refused,** and that one that opens can be saved, are tested by cutting
  logbooks short and changing their numbers.
- **Scoring, stars and pacing** are tested by examples, and by a simulated operator who makes the
  best move every 0.8 seconds and gets three stars on every timed shift.

## The code
NOTES.md has the rules that must always hold, and the finer rules of play.

| In src/ | What it has |
|-|-|
| board | The switchboard and its moves |
| chain, leapfrog, planner | Chains of moves, one that always works, and the shortest |
| town, roster | The people and the shifts |
| shift, shift_saved, shift_specs | A shift in play, its saved form, and its claims' terms |
| traffic, scoring, bulletin | Who rings when, the points, and the latest news |
| desk, app | Which screen is showing, and what the player's commands do there |
| career | The best results, and which shifts they open |
| logbook, audit | What's saved, and what counts as damage |
| logbook_file, autosave | The file and its lock, and the task that writes it |
| pulse, watchdog | Whether the terminal is frozen, and the tasks that keep asking it |
| promises | Proofs about any stretch of play, which the game doesn't run |
| wiring, layout | Where the switches and wires go |
| view, board_view, desk_view, roster_view, lettering, palette | The keys and the screen |

A module's own tests are beside it. Those in src/play/ play by keys and screens, with a file for
each subject. src/launches.tests and src/freezes.tests run the real main on a simulated machine, and
the scripts in test/ run the built program.
