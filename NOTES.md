# Notes

## Open questions about the spec
- **What if a terminal that has answered stops for good, but still sends keys?** The game can't tell
  that from a frozen screen with a live keyboard, which mustn't cost more than three seconds. So the
  shift stays paused until an answer comes, and Ctrl-C is the way out.
- **Does q quit from the roster while the terminal is too small?** The owner said both that q does
  nothing then, and that it acts at once on the roster. It does nothing there, or on any other
  screen, since the player can't see which one is up. The message offers Ctrl-C.

## Rules that must always hold
1. Two calls never share a link, and nobody is on two calls at once.
2. Nothing I press cuts off a conversation. One drops only if I leave it on hold until its
   countdown runs out, and I'm warned on the screen first.
3. A lamp lights only for a caller whom some rearrangement can connect, and no move of mine can
   leave that caller with no way through.
4. A hint starts from the board as it stands. I can make every move in it, in order, and then the
   caller is through and nobody is left on hold.
5. A move changes only the call that I chose, and one that's refused changes nothing.
6. No clock runs in a lesson, while the game is suspended, or while I can't see the board because
   the terminal is too small or frozen. A freeze of two seconds pauses the shift until I carry on,
   and none takes over three seconds off any clock. A lag of up to a second never pauses or slows
   it. Where the game can't tell, as on a terminal that has never answered it, the clock runs on.
7. A timed shift that has begun is abandoned only when I say yes to a question on the screen, or
   press Ctrl-C. No other single key does it, however often it repeats.
8. A pause or a question changes no call, countdown, score or hint.

## Other rules that a player would notice
- Every shift is open from the start. Stars and best scores last until the game quits, and nothing
  is saved.
- A conversation that has had its talking time hangs up with no message, and costs nothing.
- There are two holding cords. While both are in use, the only move is to put one of those two calls
  back, so that the board can't be jammed.
- Ten seconds on hold may be 9.9, since the clock moves in tenths and parking doesn't wait for one.
- The clock stops for a hint, so that no call in its chain can end halfway through.
- Leaving a shift ends the whole shift, and isn't counted as a drop.
- Only a conversation can be parked, and not a caller who is still waiting. Parking it again gives
  it the whole countdown again, and time on hold doesn't shorten the conversation.
- A caller rings only a free line, and keeps that line from others while waiting.
- In a timed shift, only urgent calls go to the doctor.
- Easygoing callers wait half as long again, and impatient or urgent ones 60% as long. Each move
  beyond the first that a call needs when its lamp lights adds two seconds.
- The moves that a call needs don't include those that it would take anyway to put back the calls on
  hold.
- In 16 colors or more, no caller's own color is a red, and callers on the same incoming switch
  never share a color. In 256 colors all twelve differ.
- At closing time no more lamps light. The shift ends once nobody is waiting or on hold.
- Urgent calls are the most pressing, and then those with the least time left. Tab goes on down that
  list, and starts from the top again once a new lamp has lit.
- A hint is for the selected call if that's waiting or on hold, and otherwise for the most pressing.
  Any other move than its next one puts it away, and starts the clock.
- The board stays in view during a pause or a question, but no moves can be made.
- Esc pauses and carries on, as p does. Enter, p and Esc all withdraw a question and carry on.
  Another q or r asks its own question, and other keys do nothing.
- In a lesson, on a briefing, on a report and on the roster, q and r act at once.
- A freeze pauses a shift during a hint too, and leaves a pause or a question as it is. Once the game
  has noticed it, the keys that are typed before the terminal comes back don't play the shift, since
  they were typed blind.
- Nothing that the terminal says in reply counts as a key. Quitting or suspending waits up to 1.6
  seconds for replies that are on their way, so that they aren't typed at the shell. While one is on
  its way, Esc waits for it too.
- A lag that stays over a second, with no gap in the replies, isn't taken for a freeze.
- A key that's pressed with Alt does nothing.
- While the terminal is too small to show the board, no key plays the game. Ctrl-C always quits.
