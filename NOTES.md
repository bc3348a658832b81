# Notes

## Open questions about the spec
- **How many holding cords are there?** The spec speaks of "a holding cord". There are two, because
  with one, a long chain of calls that block each other can't be shifted at all. While both are in
  use, the only move is to put one of those two calls back. Without that rule, a player could jam
  the board, and strand a caller whose lamp was already lit.
- **Does the clock run during a hint?** No. Otherwise a call could hang up or give up halfway
  through the chain, and the moves that were shown couldn't be made.

## Rules that must always hold
1. Two calls never share a link, and nobody is on two calls at once.
2. Nothing I press cuts off a conversation. One drops only if I leave it on hold until its
   countdown runs out, and I'm warned on the screen first.
3. A lamp lights only for a caller whom some rearrangement can connect, and no move of mine can
   leave that caller with no way through.
4. A hint starts from the board as it stands. I can make every move in it, in order, and then the
   caller is through and nobody is left on hold.
5. A move changes only the call that I chose, and one that's refused changes nothing.
6. No clock runs in a lesson, or while I can't see the board.
