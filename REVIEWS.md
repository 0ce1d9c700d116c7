# Reviews

## 2027-01-09, at 77546ef
I played the built program through a pseudo-terminal that could be slowed, frozen and resized, and
could lose or split its input. I found four bugs. None loses a saved best.

### Bugs, worst first
1. **Resizing the window over a slow connection uses up the warning.**
   - Input: a 100 by 30 terminal with 256 colors, behind a link that buffers the game's output and
     delivers 125 kB a second (1 Mbit/s). No answer is lost. Press `2`, Enter and `z`. At 5 s, drag the
     window's edge for a second: 30 resizes, 33 ms apart, between 99 and 100 columns.
   - Right: the warning shows for three seconds, or the game pauses. NOTES.md has that as rule 3, and
     says that a resize makes up for answers only once the terminal has confirmed the redrawn screen.
     Without the resizes, it shows for 3.05 s.
   - Seen: it shows for 1.1 s, in three runs of three, and the arch falls with no pause. After 45
     resizes, `ddd` pressed 0.3 s after the warning appears is too late, where without them it saves the
     arch a second after. At 240 by 66 and 10 Mbit/s, 60 resizes leave 2.3 s.
2. **If the terminal's first answer is lost, the arch can fall unseen.**
   - Input: the terminal drops its answer to the first `ESC[5n`, and would answer all the others. Press
     `2`, Enter and `z`. At 5 s, freeze the terminal for 6 s.
   - Right: the game pauses and says that the terminal stopped answering, as it does if a later answer
     is the lost one. That's rule 3, and README.md excepts only a terminal that never answers.
   - Seen: the terminal thaws to "The arch has fallen".
3. **An arrow key that arrives in two pieces makes the wrong move.**
   - Input: press `1` and Enter, and send ← as `ESC` and then `[D`, or as `ESC[` and then `D`, 0.2 s
     apart, as a poor connection might.
   - Right: the cart goes one stop left, or at worst nothing happens.
   - Seen: it goes one stop right. In the same way, ↑ drives it left. With 30 ms between the pieces,
     both keys are read correctly.
4. **In a very large window, keys hold up the countdown.** An earlier closing note mentions this, but
   README.md and NOTES.md don't.
   - Input: a local terminal of 640 by 180 that answers at once. Press Enter and `aaaaawdd`, and then
     `s` and `w` in turn, 30 keys a second.
   - Right: the arch falls after three seconds, as it does with no keys (rule 6).
   - Seen: 3.6 and 4.5 s in two runs, and 3.6 s at eight keys a second. At 560 by 150, 30 keys a second
     gave 3.5 and 3.7 s. Up to 480 by 129 they made no difference. The sizes will depend on the machine.

### Gaps for the owner to decide
I saw each of these. All but the last two follow from README.md or NOTES.md.
- Inside tmux, or on a terminal that never answers, the arch falls unseen during a freeze. Is that
  acceptable for those who play over ssh in tmux?
- A freeze takes about 0.6 s off a warning that has begun. While hurrying, it takes two to three seconds
  off the time until sundown.
- A slow round trip stretches the warning, to 6.5 s at 600 ms and 12 s at 1.5 s. At 2.3 s the game
  pauses before the warning is over.
- A best that couldn't be saved is lost at `q`, even if the disk has recovered. Should quitting try again?
- If the terminal is frozen for over a second at `q`, its answers are typed at the shell.
- Any endless tonnage in the file is believed, even 9223372036854775807, which nobody can then beat.
  Should an impossible one count as damaged, as an impossible time does?
- If bests.jsonl is itself a link to another folder, it's neither read nor saved, and the screen says
  so. A link at any folder above it works.

### Tried, with nothing wrong
- The file of bests: empty, cut short, doubled, 14 MB long, with NULs, CR LF or a BOM, a folder or a
  pipe in its place, and removed, replaced or overwritten during play. HOME unset, empty, relative,
  linked or oddly spelled.
- Five copies with one home folder, two of which won day 3 together and were then killed.
- A hurried win, a hurried endless game, and two minutes of random keys and resizes.
- Freezes with keys held down, stray escapes, a paste, Ctrl-S, and Ctrl-Z with `bg` and `fg` in a real
  shell. SIGTSTP and SIGSTOP. Windows from 0 by 0 to 1000 by 300, several values of TERM, and no terminal.
