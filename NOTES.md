# Notes

## Rules that must always hold
They hold in the endless game and on market days alike, within the limits that README.md gives.

1. The line that I see balances everything that's on the bridge right now: the stones, the wagons,
   the sandbags, and the cart with what's in it.
2. The line is drawn outside the stone exactly where the game counts it as outside.
3. The arch falls only after the line has stayed outside through a whole warning that I could see,
   whatever I resize or press.
4. Sandbags are never created or lost.
5. Each wagon scores its weight once, when it reaches the far bank, and nothing scores after an
   ending.
6. While the game is in play, no key holds up the clock or lengthens a wait for the terminal. So once
   I've been shown a warning, only bringing the line back inside stops its countdown.
7. Play never waits for the terminal for more than two seconds without pausing and saying why.
8. Each wagon of a day is waiting, rolling or across. It sets out once, in its turn, and only by my key
   at a ready gate.
9. No saved best is lost or made worse, even if two copies run at once or one is killed.
10. Hurrying changes no result. The same cart, bag and gate keys, at the same moments on the wagons'
    clock, give the same ending, score and winning time.
11. The screen says "HURRY x4" whenever the game is running fast.
12. No arrow key ever makes another key's move.

## Other rules
- The line meets each bank in the middle of the end stone. Where it only touches the edge of the stone,
  it's inside.
- The cart and the wagons pass each other freely.
- In the endless game, wagons come from either bank at random. They get heavier without limit and
  closer together, but every fourth is light and quick.
- Each rolling wagon's weight shows at the top before it arrives. As two pass, their weights stand
  side by side.
- A key that can't act does nothing, then or later, such as a drop from an empty cart or a key for a
  shut gate.
- `A`, `B`, `C` or `D` directly after `ESC [` or `ESC O` is an arrow and never a letter, however late
  the pieces come. Digits directly after those count as part of the sequence, as in Ctrl and an arrow.
- If the computer stalls or the program is suspended, the game loses that time and doesn't catch up.
- Play waits while the terminal is over half a second behind, and until it has shown a new warning. A
  redraw for a resize, or for Ctrl-L outside play, counts toward being behind. After a wait of under
  two seconds, play goes on by itself, and is still hurried if it was. Any tick ends a wait, even one
  that changes nothing on the screen.
- Enter at the pause for the terminal, Ctrl-Z, such a redraw and a terminal's first answer each make up
  for lost answers, but only once the terminal has answered again. No time runs in that wait, which
  becomes a pause like any other.
- Keys are dropped while quitting or suspending waits for the terminal's last answers. It waits for
  those that were made up for too, since they may only be late.

### Market days
- Before the start, the screen lists the choices with their bests, and says how a day is played and won.
- A day's wagon sets out 15 columns short of the bridge, and rolls a column every 0.3 s.
- A day always shows the weights that wait on each bank with the next one marked, whether each gate is
  ready, the score, and the seconds until sundown, rounded up.
- Of two endings at one instant, a win comes first, then a fall, then sundown. Sundown ends a warning,
  and the arch stands.

### Hurrying
- `f` works even in a warning. While a warning holds hurrying up, the sign in the river says so.
- The ticks that a warning or an ending cuts short aren't made up.

### Bests
- A tie isn't a new best, and nor is a time that another copy has already matched and saved. A game
  that's abandoned sets none.
- Bests are read at the start and at each save, so that's when another copy's appear.
- A time that its day couldn't be won in counts as damage. The next save drops a damaged line and keeps
  the others, but a file that can't be read at all is never overwritten.
- Reading and saving give up after four seconds, if the disk or another copy holds them up. A best that
  couldn't be saved lasts until the player quits.
- Trouble with reading or saving is shown before the start and after an ending.
