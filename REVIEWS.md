# Reviews

## 2027-01-07, at 2e9be24

### What was tried
The built game was played on a pseudo-terminal, at 80 by 24 unless it says otherwise.

- Every timed shift, twice, to its report, with random moves and u. That took in 484 hints, each
  read off the screen and typed, and about 450 saves and relaunches, some partway through a hint.
  Every hint worked, and every shift came back with the same screen.
- The ticket's cases 1 to 5 and 7, u during a hint and in a freeze, pasted and non-ASCII text, and
  the clock under a held key at up to 600 by 200.
- About 50 ways to name the logbook, by `--logbook`, HOME and links, with a second game on each
  that started. A logbook that's cut short, removed or replaced during play.
- SIGTERM, SIGHUP, SIGINT, SIGQUIT and a closed terminal, in play and in a pause with the file
  removed. A closed terminal while it's too small or after Ctrl-Z, SIGTERM while it takes no output,
  and no terminal at all.

Not tried: file permissions, since the review ran as root, a full disk, and tmux.

### Bugs
**1. A logbook that's a link into a missing folder isn't refused, and the saved shift is then lost.**
That would happen if `~/.busy-exchange` led to a drive that isn't mounted yet.

1. Run `mkdir drive; ln -s drive/log link`. Each launch is `tmp/main --seed 3 --logbook link`.
2. Launch. Press Down twice, Enter and `a Space b 1 e 1 a 2`. Then q, Down three times, Enter twice
   and `a Space p s`. The logbook now has three stars and a paused Early Turn.
3. Run `mv drive away`, and launch.
4. With the game still open, run `mv away drive`. Press Enter and `a 1 b 2`, and then q twice.

The right answer is for step 3 to be refused with status 1 and "its folder is missing", as README.md
and NOTES.md say, and as it is with `--logbook drive/log`.

Instead it opened as for a new operator, with no stars, six shifts locked and no warning. After
step 4 the stars were still in the file, but Early Turn was gone, with no question and no message,
against rule 7. Until that write, a second game on the same logbook wasn't refused either. If the
folder stays away, the report says "Not saved", and quitting gives the reason as "access is denied".

**2. The last shift's report offers a next shift.** This one is small. Play New Year's Eve to its
report. The row of keys should say "Enter roster", as it does when the next shift is locked, since
there's no shift after this one and Enter shows the roster. It says "Enter next shift".

### For the owner to decide
Each of these is allowed by README.md or NOTES.md, or isn't covered by them, and could hurt a player.

- **A lag that keeps growing never pauses the shift.** On New Year's Eve, the terminal showed its
  output, and answered, at 40% of the real speed. After 34 seconds it showed 2:47 and Lost 1, while
  the game was at 2:26 and Lost 8. NOTES.md allows it, but README.md doesn't list it with the limits.
- **A terminal that has never answered loses calls unseen.** Frozen for 14 seconds, it came back
  with a parked call dropped and a caller gone. An earlier ticket accepted that.
- **A write keeps the file's better results, but not its saved shift.** With the game on the roster,
  a backup that had a paused Early Turn was copied over the logbook. Finishing a lesson kept the
  backup's stars, and erased its shift without a word.
- **A logbook that's removed while the game is on the roster isn't written again by q.** The stars
  on the screen were lost, with no "Not saved" and no message.
- **Two hard links to one logbook let two games start.** A symbolic link doesn't.
- **u won't take back putting a waiting caller through, even in a lesson.** In Number, Please,
  `a 1 u` is refused and Moves stays 1, though the ticket is about slips in lessons. It's already an
  open question in NOTES.md.

## 2027-01-07, second review, at 7975b5b
The code hasn't changed since the review above, so its two bugs stand.

### What was tried
The built game was played on a pseudo-terminal of 80 by 24, and in tmux.

- A logbook, its folder and its lock with various modes, with root's power to ignore them dropped.
  A lock that's a folder, a pipe or a link. A limit on file size. By strace's fault injection, a
  full disk, a disk with no locks, and a slow or stalled one. No failed write harmed the file.
- Other JSON as the logbook, and a logbook with a misspelled or repeated name, written twice, or
  nested 400,000 deep. Each was refused. One with a byte-order mark or reformatted opened.
- Under bash, Ctrl-Z and SIGTSTP with `fg` and `bg`, and SIGSTOP with `fg`. After Ctrl-Z, `kill`,
  `exit` and a resize. No clock ran meanwhile. In tmux, Esc, a split, copy mode and detaching.
- 600 presses of Esc at lags of up to 0.3 seconds, Alt with every printable key, and function, mouse
  and control keys. No Esc was lost, and none of the others paused the shift or swallowed a p.
- Held keys, bad options, the largest seed, 16 colors, no color, and a minute's pause.
- The search for a new caller, on 45,000 tangled boards, from a caller that isn't committed. The
  slowest took under 5 ms.

Not tried: a real network drive or full disk, and a logbook that another user owns.

### Bugs
**1. On a slow disk, the clock and the keys wait for the logbook's write.** That could happen with a
home folder on a network drive. It's small, since no call or saved work is lost.

1. Have a logbook, `log`, with a star in Hold the Line.
2. Launch with each rename taking half a second:
   `strace -DD -f --seccomp-bpf -o trace -e trace=renameat -e inject=renameat:delay_enter=500000 tmp/main --seed 3 --logbook log`
3. Begin Early Turn, and press a and l by turns for 20 seconds.

The right answer is a clock at 1:10, and keys that show at once, since NOTES.md says of writes that
"The clock never waits for one". That's what happens with no delay, or with the same delay in fsync.

Instead the clock was at 1:16, and a key took up to half a second to show. With 30 ms added to every
open, stat, rename and fsync, it was at 1:19, and a key took up to 0.7 seconds. When one rename took
30 seconds, the screen stood still for all of it with no message, and p and Ctrl-C waited too.

### For the owner to decide
Each of these is allowed by README.md or NOTES.md, or isn't covered by them, and could hurt a player.

- **Detaching from tmux plays the shift out with nobody there.** A parked call dropped, and Early Turn
  ran to its report with 9 calls lost and no star, so there was no shift to come back to. The clock
  runs in copy mode too. README.md names this gap only for a frozen connection.
- **A lock that can't be taken stops all saving, though the logbook can be written.** That was so with
  a read-only `log.lock`, and on a disk with no locks. The game starts with no warning, and a second
  one isn't refused. On quitting it says that the logbook "can't be written", and doesn't name the lock.
- **A logbook that can't be written isn't mentioned at launch, or during play.** With a read-only file
  or folder, "Not saved" first appears at a pause or a report, after the work has been done.
- **Ctrl-C can't quit while a report waits for a stalled disk.** With one fsync taking 30 seconds,
  a lesson's last move wasn't drawn, nothing said why, and the game ended only once the disk answered.
- **Esc throws away a lesson at once.** Four moves into Leapfrog, p does nothing, but Esc goes to the
  roster and the moves are gone. NOTES.md says only that "Esc pauses and carries on, as p does".
- **Holding ? buys a hint at every other repeat.** Thirty repeats in a second cost 225 points, for the
  same hint. The / key also asks for one, which README.md doesn't say, and a slip onto it costs the
  third star.
- **With `--seed`, r doesn't give the same traffic again.** Nor does opening the briefing, leaving it
  and opening it again. Only a new launch does.
