# Notes

## Rules that must always hold
They hold in the endless game and on market days alike.

1. The line that I see balances everything that's on the bridge right now: the stones, the wagons,
   the sandbags, and the cart with what's in it.
2. The line is drawn outside the stone exactly where the game counts it as outside.
3. The arch falls only after the line has stayed outside through a whole warning that I could see,
   whatever I resize or press, on a terminal that answers. The start of a freeze may cost about half a
   second. README.md gives the limits.
4. Sandbags are never created or lost.
5. Each wagon scores its weight once, when it reaches the far bank, and nothing scores after an
   ending.
6. Once I've been shown a warning, no driving, dropping, lifting or opening of a gate holds up its
   countdown, except by bringing the line back inside.
7. Play never waits for the terminal for more than two seconds without pausing and saying why.
8. Each wagon of a day is waiting, rolling or across. It sets out once, in its turn, and only by my key
   at a ready gate.
9. No saved best is lost or made worse, even if two copies run at once or one is killed.
10. Hurrying changes no result. The same cart, bag and gate keys, at the same moments on the wagons'
    clock, give the same ending, score and winning time.
11. The screen says "HURRY x4" whenever the game is running fast.
12. No arrow key ever makes another key's move.
13. While the game is in play and the terminal keeps up, no key holds up the clock. README.md gives the
    limit.

## Other rules
- Of all the lines that could carry the loads, the game shows and judges the one that runs from bank
  to bank through the middle of the end stones, and is on average as high as the middle of the stones.
- The warning lasts three real seconds, even when hurrying, and starts afresh whenever the line has
  been inside, however briefly.
- A line that only touches the edge of the stone is inside.
- The first and last of the cart's eleven stops are on the banks, where weight does nothing.
- The cart and the wagons pass each other freely, and wagons never stop.
- A move that can't be made, such as a drop from an empty cart, does nothing.
- A capital letter does what its small letter does, everywhere, including `Q` in a window that's too
  small.
- `A`, `B`, `C` or `D` directly after `ESC [` or `ESC O` is an arrow and never a letter, however late
  the pieces come. Digits directly after those count as part of the sequence, as in Ctrl and an arrow.
- In the endless game, wagons come from either bank at random. They get heavier without limit and
  closer together, but every fourth is light and quick.
- Each rolling wagon's weight shows at the top before it arrives. As two pass, their weights stand
  side by side.
- A wagon that's on the bridge when it falls scores nothing.
- The game pauses as soon as the window is too small, and stays paused until the player carries on
  in one that's large enough. While it's too small, the keys do nothing but quit.
- After Ctrl-Z and `fg`, a game that was in play comes back in the ordinary pause, as it was left. Any
  other comes back as it was.
- All the time in play counts toward the next tick, however it's cut up by pauses.
- If the computer stalls or the program is suspended, the game loses that time and doesn't catch up.
- The game stands still while the terminal is over half a second behind, and a new warning waits
  until the terminal has shown it. Keys never lengthen either wait. A screen that's redrawn for a
  resize, or for Ctrl-L outside play, counts toward being behind.
- Such a redraw makes up for lost answers, but only once the terminal has confirmed it. If that
  confirmation is lost too, the game pauses.
- A terminal is taken on trust until it gives an answer, whichever question that's for. The answers
  that it lost before then bring no pause.
- When play has stood still for the terminal for two seconds in a row, the game pauses, and the bottom
  line says that the terminal stopped answering. After a shorter hitch, it goes on by itself.
- Only Enter ends that pause. No time runs until the terminal has caught up, and if it doesn't, the
  game pauses again after two seconds. Once the terminal answers again, one Enter makes up for any lost
  answers, as does Ctrl-Z.
- A round trip of over two seconds brings that pause again and again.
- Quitting or suspending waits up to a second for the terminal to catch up, and drops any keys that
  are typed meanwhile. That includes answers that play has made up for, since they may only be late.
- In a window with room for it, the picture is drawn two, three or four times as large.
- With fewer than 256 colors, or with NO_COLOR, it's drawn in characters, and the line is `X` where
  it's outside.

### Market days
- `0` to `5` do nothing during play, or in the pause for a terminal that has stopped answering. A game
  that's abandoned by one of them, or by quitting, sets no best.
- Before the start, the screen lists the choices with their bests, and says how a day is played and won.
- A day's wagon sets out 15 columns short of the bridge, and rolls a column every 0.3 s.
- A key for a shut gate or an empty bank does nothing, then or later, and nor does one outside play.
- Gates, sundown and the time taken go by the wagons' clock, which moves in steps of 50 ms, and stands
  still in every pause or wait.
- A day always shows the weights that wait on each bank with the next one marked, whether each gate is
  ready, the score, and the seconds until sundown, rounded up. None of it hides the line or the warning.
- Of two endings at one instant, a win comes first, then a fall, then sundown. So a wagon that gets
  across just at sundown counts.
- Sundown ends a warning, and the arch stands. After any ending, nothing moves the wagons or the cart.
- Enter then sets up the next day after a win (day 5 again after day 5), and otherwise the same day.

### Hurrying
- During play, `f` turns hurrying on or off, even in a warning. At any other time it does nothing, then
  or later.
- Every game starts at the ordinary speed, and every pause or ending turns hurrying off. That includes
  Ctrl-Z, a window that's too small and the pause for the terminal, but not a shorter wait for it.
- While hurrying is on and the line is inside, the wagons' clock takes four steps every 50 ms. They stop
  at the step that takes the line outside or ends the game, and the rest aren't made up.
- A warning only holds hurrying up. It goes on by itself once the line is back inside.
- "HURRY x4" stands in the river. While a warning holds hurrying up, the sign says that instead.
- The limits on waiting for the terminal are in real time, so a hurried game can be two seconds of the
  wagons' clock ahead of the screen.
- A hurried win counts toward the bests like any other, by the wagons' clock.

### Bests
- Winning times are rounded up to a tenth of a second before they're compared, and a tie isn't a new
  best. Nor is a time that another copy has already matched and saved.
- The endless best is set when the arch falls. Market days don't count toward it.
- Bests are read at the start and at each save, so that's when another copy's appear.
- Every best on a damaged line of the file counts as none, so a lost line break costs two. The next
  save drops that line, and keeps the others. A time that its day couldn't be won in is damaged. A file
  that can't be read at all is never overwritten.
- Reading and saving give up after four seconds, if the disk or another copy holds them up. A best
  that couldn't be saved lasts until the player quits, and is tried again at each later ending.
- Trouble with reading or saving is shown before the start and after an ending.
