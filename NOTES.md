# Notes

## Open questions about the spec
There are none.

## Rules that must always hold
1. Two calls never share a link, and nobody is on two calls at once.
2. Nothing I press cuts off a conversation. One drops only if I leave it on hold until its
   countdown runs out, and I'm warned on the screen first.
3. A lamp lights only for a caller whom some rearrangement can connect, and no move of mine can
   leave that caller with no way through.
4. A hint starts from the board as it stands. I can make every move in it, in order, and then the
   caller is through and nobody is left on hold. However often ? repeats, I pay for one at most.
5. A move changes only the call that I chose, and one that's refused changes nothing. However often
   u is pressed, it moves at most one call, the one that I last moved.
6. No clock runs in a lesson, while the game is suspended, or while I can't see the board because
   the terminal is too small or frozen. A freeze of two seconds pauses the shift until I carry on,
   and none takes over three seconds off any clock. A lag of up to a second never pauses or slows
   it. Where the game can't tell, as on a terminal that has never answered it, the clock runs on.
7. A timed shift that has begun is abandoned only when I say yes to a question on the screen, or
   press Ctrl-C when it can't be saved. No other single key does it, however often it repeats.
8. A pause or a question changes no call, countdown, score or hint. A shift that I come back to
   plays on exactly as if I had only paused it, and every rule here still holds in it.
9. Every logbook that the game has written still opens, however and whenever the game stopped, and
   one that opens can be saved whenever the disk allows. No saved star or best score is ever
   lowered, and a saved shift is never lost because its folder was missing at launch.
10. Outside practice, no keys start a locked shift.

## Other rules that a player would notice
### Callers
- A caller rings only a free line, and keeps that line from others while waiting. In a timed shift,
  only urgent calls go to the doctor.
- Easygoing callers wait half as long again, and impatient or urgent ones 60% as long. Each move
  beyond the first that a call needs when its lamp lights adds two seconds.
- The moves that a call needs don't include those that it would take anyway to put back the calls on
  hold.
- A conversation that has had its talking time hangs up with no message, and costs nothing.
- The bulletin gives every call that was lost at one moment, by letter if there are several, and
  their whole cost. A moment takes in the tenth of a second before.
- At closing time no more lamps light. The shift ends once nobody is waiting or on hold.
- In 16 colors or more, no caller's own color is a red, and callers on the same incoming switch
  never share a color. In 256 colors all twelve differ.

### Working the board
- Urgent calls are the most pressing, and then those with the least time left. Tab goes on down that
  list, and starts from the top again once a new lamp has lit.
- A caller who is still waiting can't be parked. A conversation gets the whole countdown each time
  that it goes on a cord, even by u, and time on hold doesn't shorten it. Ten seconds on hold may be
  9.9, since the clock moves in tenths.
- A hint is for the selected call if that's waiting or on hold, and otherwise for the most pressing.
  Any other move than its next one puts it away, and starts the clock.
- While a hint is shown, ? and / change nothing, and the hint's line and the row of keys both name
  x. With no hint, x changes nothing, not even a refused move's reason.
- u works only during play. It selects the call that it sends back, changes no other time, and puts
  away any hint, which still counts. Selecting, a refused move, a hint, a pause, a question, or
  saving and coming back makes no difference to it.
- u is refused, even in a lesson, if the last move put a waiting caller through. There's "Nothing to
  take back." before the first move, after a u, once that call has ended, and in a shift that was
  saved with no last move. A refused u changes nothing, not even a hint or Tab's place, and its
  reason stays until the next key that works the board.

### Screens and keys
- At launch the roster highlights the first shift with no star, or else the last. If the next shift
  is locked, Enter at a report shows the roster with that shift highlighted. There, and after the
  last shift, the report says "Enter roster".
- The board stays in view during a pause or a question, but no moves can be made. No screen says
  that the clock is running while it's stopped.
- Enter, p and Esc all withdraw a question and carry on. Another q or r asks its own question, and
  other keys but y do nothing. Leaving ends the whole shift, and isn't counted as a drop.
- During a lesson, Esc and p do nothing. On a briefing or a report, Esc shows the roster.
- A capital letter does what the small one does, and a key that's pressed with Alt does nothing.
- While the terminal is too small to show the board, no key plays the game, and q does nothing on
  any screen. Ctrl-C always quits.
- A freeze pauses a shift during a hint too, and leaves a pause or a question as it is.
- Nothing that the terminal says in reply counts as a key. Quitting or suspending waits up to 1.6
  seconds for replies that are on their way, so that they aren't typed at the shell. While one is on
  its way, Esc waits for it too.

### The logbook
- A kill forgets at most five seconds of a timed shift, unless a write takes over two. The shift
  comes back with no question up. One that's finished, or left or restarted by y, never comes back,
  and nor does a lesson.
- `--seed` is for the shifts that are opened after one that has come back, and starting that one
  again counts as opening a shift.
- A link to a new file in a folder that exists is a new operator's logbook, and stays a link.
- A logbook is damaged if it has a result or a shift under way that its stars haven't opened, or a
  countdown, a count, a hint or a last move that its shift couldn't have given. For rule 9 the check
  lets a little more through, such as a caller who is worth nothing. One of over 1 MB is unreadable.
- A write keeps any better result that's in the file, and any shift there until this game has had
  its own. If the file is damaged or removed during play, the next write replaces it.
- A write that fails, for the lock or any other reason, is tried again every second. s quits only if
  its write succeeds. Any other way out tries once more, if there's anything to save, and reports a
  failure on standard error. The exit status is still 0 for q, and 130 for Ctrl-C.
- A lock that can't even be read is taken to be no other game's.
