# Reviews

## 2027-01-09, at 77546ef
I played the built program through a pseudo-terminal that could be slowed, frozen and resized, and
could lose or split its input. I found four bugs. None loses a saved best.

### Bugs, worst first
1. **Resizing the window over a slow connection uses up the warning.**
   - Input: a 100 by 30 terminal with 256 colors, behind a link that buffers the game's output and
     delivers 125 kB a second (1 Mbit/s). No answer is lost. Press `2`, Enter and `z`. At 5 s, drag the
     window's edge for a second: 30 resizes, 33 ms apart, between 99 and 100 columns.
   - Right: the warning shows for three seconds, or the game pauses. NOTES.md has that as rule 3, and
     says that a resize makes up for answers only once the terminal has confirmed the redrawn screen.
     Without the resizes, it shows for 3.05 s.
   - Seen: it shows for 1.1 s, in three runs of three, and the arch falls with no pause. After 45
     resizes, `ddd` pressed 0.3 s after the warning appears is too late, where without them it saves the
     arch a second after. At 240 by 66 and 10 Mbit/s, 60 resizes leave 2.3 s.
2. **If the terminal's first answer is lost, the arch can fall unseen.**
   - Input: the terminal drops its answer to the first `ESC[5n`, and would answer all the others. Press
     `2`, Enter and `z`. At 5 s, freeze the terminal for 6 s.
   - Right: the game pauses and says that the terminal stopped answering, as it does if a later answer
     is the lost one. That's rule 3, and README.md excepts only a terminal that never answers.
   - Seen: the terminal thaws to "The arch has fallen".
3. **An arrow key that arrives in two pieces makes the wrong move.**
   - Input: press `1` and Enter, and send ← as `ESC` and then `[D`, or as `ESC[` and then `D`, 0.2 s
     apart, as a poor connection might.
   - Right: the cart goes one stop left, or at worst nothing happens.
   - Seen: it goes one stop right. In the same way, ↑ drives it left. With 30 ms between the pieces,
     both keys are read correctly.
4. **In a very large window, keys hold up the countdown.** An earlier closing note mentions this, but
   README.md and NOTES.md don't.
   - Input: a local terminal of 640 by 180 that answers at once. Press Enter and `aaaaawdd`, and then
     `s` and `w` in turn, 30 keys a second.
   - Right: the arch falls after three seconds, as it does with no keys (rule 6).
   - Seen: 3.6 and 4.5 s in two runs, and 3.6 s at eight keys a second. At 560 by 150, 30 keys a second
     gave 3.5 and 3.7 s. Up to 480 by 129 they made no difference. The sizes will depend on the machine.

### Gaps for the owner to decide
I saw each of these. All but the last two follow from README.md or NOTES.md.
- Inside tmux, or on a terminal that never answers, the arch falls unseen during a freeze. Is that
  acceptable for those who play over ssh in tmux?
- A freeze takes about 0.6 s off a warning that has begun. While hurrying, it takes two to three seconds
  off the time until sundown.
- A slow round trip stretches the warning, to 6.5 s at 600 ms and 12 s at 1.5 s. At 2.3 s the game
  pauses before the warning is over.
- A best that couldn't be saved is lost at `q`, even if the disk has recovered. Should quitting try again?
- If the terminal is frozen for over a second at `q`, its answers are typed at the shell.
- Any endless tonnage in the file is believed, even 9223372036854775807, which nobody can then beat.
  Should an impossible one count as damaged, as an impossible time does?
- If bests.jsonl is itself a link to another folder, it's neither read nor saved, and the screen says
  so. A link at any folder above it works.

### Tried, with nothing wrong
- The file of bests: empty, cut short, doubled, 14 MB long, with NULs, CR LF or a BOM, a folder or a
  pipe in its place, and removed, replaced or overwritten during play. HOME unset, empty, relative,
  linked or oddly spelled.
- Five copies with one home folder, two of which won day 3 together and were then killed.
- A hurried win, a hurried endless game, and two minutes of random keys and resizes.
- Freezes with keys held down, stray escapes, a paste, Ctrl-S, and Ctrl-Z with `bg` and `fg` in a real
  shell. SIGTSTP and SIGSTOP. Windows from 0 by 0 to 1000 by 300, several values of TERM, and no terminal.

## 2027-01-09, at fe1912e
A second look at the same code, where the review above didn't look. I played the built program through
a pseudo-terminal, in a real shell and in tmux. I found one small bug, and didn't retry the four above.

### Bug
1. **Damage that takes one best's line break also loses the next best, for good.** The game never
   writes such a file itself, so it takes a bad disk, a hand edit or the joining of two files.
   - Input: bests.jsonl holds `{"game":"endless","t{"game":"market","day":1,"tenths":400}` and a line
     break. So the endless best is cut short, and day 1's is whole. Start the game, and win day 3.
   - Right: day 1 shows 40.0 s, and keeps it. README.md says that a damaged best "costs no other", and
     NOTES.md that the next save drops it "but keeps the others".
   - Seen: the game says that it couldn't read the saved bests, and day 1 shows none. After the win, the
     file holds day 3 alone. Changing just the line break between two whole bests to a NUL or a space
     loses both.

### Gaps for the owner to decide
I saw each of these. Only the first follows from README.md or NOTES.md.
- The half seconds that Enter lets run at a frozen screen add up. Press `2`, Enter and `z`, and freeze
  just the output at 5 s. Then press Enter once a second, as one might at a stuck screen. After 20 s
  the thawed screen has 0.8 s of warning left. After 25 s the arch has fallen unseen, and a further
  Enter has cleared the ending away. A freeze in both directions costs none of the warning. Should
  Enter go on working while the terminal hasn't answered since the last one?
- The game needs UTF-8, and neither it nor README.md says so. In tmux with `LANG=C`, the picture is
  all underscores. With fewer colors, the line and the stone are both `_`, so can't be told apart.
- If the end of a paste is lost (`ESC[200~abc` with no `ESC[201~`), every key is dead until the next
  paste, including `p`, `q`, Ctrl-C and Ctrl-Z. Play goes on meanwhile, and the arch falls. A paste
  that only comes late or in pieces does no harm.
- Holding `p` down at 30 keys a second stops the wagons and the warning, though the game is in play
  for half of that time. In 8 s, the countdown stayed at 2.0 s. Rule 6 doesn't cover `p`.

### Tried, with nothing wrong
- Permissions, with root's power to ignore them dropped: a file that's unreadable, read-only or private,
  and folders that can't be written, listed or entered. Also a hard link, a dangling link and a write
  that fails partway. No saved best was lost, and the screen told of each failure.
- Another process holding the file's lock at a win, a lock left behind, and `q`, Ctrl-C, Ctrl-Z or
  SIGTERM during the wait. The best was saved whenever the lock came free in time.
- Three hurried endless games, played by a bot to 128, 129 and 147 t, with wagons of up to 17 t. On
  2,710 screens, the line, the warning, the bags and the score agreed with a separate model.
- Links of 16 and 60 kB a second with small and large buffers, hurried or not, at two sizes. The warning
  never showed for under three seconds. At 4 kB a second the game is too slow to play.
- Four signals that end it, and closing the terminal. Ctrl-Z under a wrapper script or with no job
  control, and then `kill`, `exit` or a resize. Starting with `&`, or with a pipe on either side.
- Some thirty other key sequences, such as function keys, Alt, keypad arrows and bad UTF-8. Quick
  resizes in tmux, a hurried day at 400 by 108, and four minutes at an ending, with steady memory.
