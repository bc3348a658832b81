# Reviews

## 2027-01-07, at 2e9be24

### What was tried
The built game was played on a pseudo-terminal, at 80 by 24 unless it says otherwise.

- Every timed shift, twice, to its report, with random moves and u. That took in 484 hints, each
  read off the screen and typed, and about 450 saves and relaunches, some partway through a hint.
  Every hint worked, and every shift came back with the same screen.
- The ticket's cases 1 to 5 and 7, u during a hint and in a freeze, pasted and non-ASCII text, and
  the clock under a held key at up to 600 by 200.
- About 50 ways to name the logbook, by `--logbook`, HOME and links, with a second game on each
  that started. A logbook that's cut short, removed or replaced during play.
- SIGTERM, SIGHUP, SIGINT, SIGQUIT and a closed terminal, in play and in a pause with the file
  removed. A closed terminal while it's too small or after Ctrl-Z, SIGTERM while it takes no output,
  and no terminal at all.

Not tried: file permissions, since the review ran as root, a full disk, and tmux.

### Bugs
**1. A logbook that's a link into a missing folder isn't refused, and the saved shift is then lost.**
That would happen if `~/.busy-exchange` led to a drive that isn't mounted yet.

1. Run `mkdir drive; ln -s drive/log link`. Each launch is `tmp/main --seed 3 --logbook link`.
2. Launch. Press Down twice, Enter and `a Space b 1 e 1 a 2`. Then q, Down three times, Enter twice
   and `a Space p s`. The logbook now has three stars and a paused Early Turn.
3. Run `mv drive away`, and launch.
4. With the game still open, run `mv away drive`. Press Enter and `a 1 b 2`, and then q twice.

The right answer is for step 3 to be refused with status 1 and "its folder is missing", as README.md
and NOTES.md say, and as it is with `--logbook drive/log`.

Instead it opened as for a new operator, with no stars, six shifts locked and no warning. After
step 4 the stars were still in the file, but Early Turn was gone, with no question and no message,
against rule 7. Until that write, a second game on the same logbook wasn't refused either. If the
folder stays away, the report says "Not saved", and quitting gives the reason as "access is denied".

**2. The last shift's report offers a next shift.** This one is small. Play New Year's Eve to its
report. The row of keys should say "Enter roster", as it does when the next shift is locked, since
there's no shift after this one and Enter shows the roster. It says "Enter next shift".

### For the owner to decide
Each of these is allowed by README.md or NOTES.md, or isn't covered by them, and could hurt a player.

- **A lag that keeps growing never pauses the shift.** On New Year's Eve, the terminal showed its
  output, and answered, at 40% of the real speed. After 34 seconds it showed 2:47 and Lost 1, while
  the game was at 2:26 and Lost 8. NOTES.md allows it, but README.md doesn't list it with the limits.
- **A terminal that has never answered loses calls unseen.** Frozen for 14 seconds, it came back
  with a parked call dropped and a caller gone. An earlier ticket accepted that.
- **A write keeps the file's better results, but not its saved shift.** With the game on the roster,
  a backup that had a paused Early Turn was copied over the logbook. Finishing a lesson kept the
  backup's stars, and erased its shift without a word.
- **A logbook that's removed while the game is on the roster isn't written again by q.** The stars
  on the screen were lost, with no "Not saved" and no message.
- **Two hard links to one logbook let two games start.** A symbolic link doesn't.
- **u won't take back putting a waiting caller through, even in a lesson.** In Number, Please,
  `a 1 u` is refused and Moves stays 1, though the ticket is about slips in lessons. It's already an
  open question in NOTES.md.
