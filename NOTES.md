# Notes

## Open questions about the spec
There are none.

## Rules that must always hold
1. Two calls never share a link, and nobody is on two calls at once.
2. Nothing I press cuts off a conversation. One drops only if I leave it on hold until its
   countdown runs out, and I'm warned on the screen first.
3. A lamp lights only for a caller whom some rearrangement can connect, and no move of mine can
   leave that caller with no way through.
4. A hint starts from the board as it stands. I can make every move in it, in order, and then the
   caller is through and nobody is left on hold.
5. A move changes only the call that I chose, and one that's refused changes nothing.
6. No clock runs in a lesson, while the game is suspended, or while I can't see the board because
   the terminal is too small or frozen. A freeze of two seconds pauses the shift until I carry on,
   and none takes over three seconds off any clock. A lag of up to a second never pauses or slows
   it. Where the game can't tell, as on a terminal that has never answered it, the clock runs on.
7. A timed shift that has begun is abandoned only when I say yes to a question on the screen, or
   press Ctrl-C when it can't be saved. No other single key does it, however often it repeats.
8. A pause or a question changes no call, countdown, score or hint.
9. A shift that I come back to plays on exactly as if I had only paused it, and every rule here still
   holds in it.
10. However and whenever the game stops, the logbook still opens, and no saved star or best score is
    ever lowered.
11. Outside practice, no keys start a locked shift.
12. u moves at most one call, the one that I last moved, however often it's pressed.
13. If I never press u, every shift plays and scores as it did before there was a u.
14. A saved shift is never lost because its folder was missing at launch.
15. However often ? repeats, I pay for one hint at most.
16. Every logbook that the game has written still opens, and one that opens can be saved whenever
    the disk allows.

## Other rules that a player would notice
- Lessons are always open. A star in Hold the Line opens Early Turn, and a star in each timed shift
  opens the next. Practice opens them all, and reads and writes nothing.
- At launch the roster highlights the first shift with no star, or else the last. If the next shift
  is locked, Enter at a report shows the roster with that shift highlighted. There, and after the
  last shift, the report says "Enter roster".
- A timed shift that has begun and isn't over is saved by s in a pause, Ctrl-C, SIGTERM or closing
  the terminal, and a kill forgets at most five seconds of it, unless a write takes over two. It
  comes back paused, with no question up. One that's finished, or left or restarted by y, never
  comes back, and nor does a lesson.
- A shift that comes back keeps its own callers. `--seed` is for the shifts that are opened after it,
  and starting it again counts as one of those.
- The game refuses a logbook that's in use, unreadable or damaged, or whose folder is missing, and
  leaves it untouched. One that can be read but not written is played, with "Not saved".
- A link into a missing folder is refused as that folder would be. A link to a new file in a folder
  that exists is a new operator's logbook, and stays a link.
- A logbook is also damaged if it has a result or a shift under way that its stars haven't opened,
  or a countdown, a count, a hint or a last move that its shift couldn't have given. One of over 1
  MB is unreadable. For rule 16 the check lets a little more through, such as a caller who is worth
  nothing.
- A write keeps any better result that's in the file. If the file is damaged or removed during play,
  the next write replaces it.
- The logbook holds one unfinished shift. Until this game has had a timed shift of its own, a write
  keeps one that has turned up there, as when a drive comes back. After that, a write replaces it.
- If the lock can't be taken and no other game has it, the game is played, and every screen says
  "Not saved" until a write succeeds. The write is tried every second, and on the way out, where the
  message names the lock. A lock that can't even be read is taken to be no other game's.
- A report, the screen after y, and quitting wait for their write, and for any that's under way.
  During play, neither the clock nor a key waits for any part of one.
- After a failed write, the roster, pauses and reports say "Not saved" until one succeeds. s quits
  only if its write succeeds. Any other way out tries once more, if there's anything to save.
- A failed last write is reported on standard error, and doesn't change the exit status. That's still
  0 for q, and 130 for Ctrl-C.
- u or U sends the call that I last moved back to where it was, and selects it. On a cord it has the
  whole countdown. The move comes off the count, and no points or other times change. Any hint is put
  away, even one whose next move that was, and still counts.
- Selecting, a refused move, a hint, a pause, a question or saving and coming back makes no difference
  to u. A shift that was saved before there was a u has nothing to take back until its next move.
- There's "Nothing to take back." before a shift's first move, after a move has been taken back, and
  once that call has ended, even if its line has a new caller.
- A u that can't be done changes nothing, not even a hint or Tab's place in its list. Its reason stays
  where a refused move's does, until the next key that works the board.
- u doesn't take back the move that put a waiting caller through, even in a lesson, and says why.
- u does nothing on the roster, a briefing, a pause, a question or a report.
- The bulletin gives every call that was lost at one moment, by letter if there are several, and
  their whole cost. That takes in the tenth of a second before, since two calls that were parked
  together can drop a tick apart.
- A conversation that has had its talking time hangs up with no message, and costs nothing.
- There are two holding cords. While both are in use, the only move is to put one of those two calls
  back, so that the board can't be jammed.
- Ten seconds on hold may be 9.9, since the clock moves in tenths and parking doesn't wait for one.
- The clock stops for a hint, so that no call in its chain can end halfway through.
- No screen says that the clock is running while it's stopped. A briefing is shown only then.
- Leaving a shift ends the whole shift, and isn't counted as a drop.
- Only a conversation can be parked, and not a caller who is still waiting. Parking it again gives
  it the whole countdown again, and time on hold doesn't shorten the conversation.
- A caller rings only a free line, and keeps that line from others while waiting.
- In a timed shift, only urgent calls go to the doctor.
- Easygoing callers wait half as long again, and impatient or urgent ones 60% as long. Each move
  beyond the first that a call needs when its lamp lights adds two seconds.
- The moves that a call needs don't include those that it would take anyway to put back the calls on
  hold.
- In 16 colors or more, no caller's own color is a red, and callers on the same incoming switch
  never share a color. In 256 colors all twelve differ.
- At closing time no more lamps light. The shift ends once nobody is waiting or on hold.
- Urgent calls are the most pressing, and then those with the least time left. Tab goes on down that
  list, and starts from the top again once a new lamp has lit.
- A hint is for the selected call if that's waiting or on hold, and otherwise for the most pressing.
  Any other move than its next one puts it away, and starts the clock.
- While a hint is shown, ? and / change nothing, and x or X puts it away. The hint's line and the
  row of keys both say so. Otherwise x changes nothing, not even a refused move's reason.
- The board stays in view during a pause or a question, but no moves can be made.
- Esc pauses and carries on, as p does. Enter, p and Esc all withdraw a question and carry on.
  Another q or r asks its own question, and other keys do nothing.
- During a lesson, Esc and p do nothing. On a briefing or a report, Esc shows the roster.
- In a lesson, on a briefing, on a report and on the roster, q and r act at once.
- A freeze pauses a shift during a hint too, and leaves a pause or a question as it is. Once the game
  has noticed it, the keys that are typed before the terminal comes back don't play the shift, since
  they were typed blind. Those that come before it's noticed still count, even q and y.
- Nothing that the terminal says in reply counts as a key. Quitting or suspending waits up to 1.6
  seconds for replies that are on their way, so that they aren't typed at the shell. While one is on
  its way, Esc waits for it too.
- A lag that stays over a second, with no gap in the replies, isn't taken for a freeze.
- A terminal that has answered and then stops for good stays paused, and Ctrl-C is the way out.
- A key that's pressed with Alt does nothing.
- While the terminal is too small to show the board, no key plays the game, and q does nothing on any
  screen. Ctrl-C always quits.
