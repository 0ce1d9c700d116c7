# Notes

## Open questions about the spec
- A real arch stands if any line of thrust fits in its stones, and the spec speaks of one line. The
  game shows and judges the one that runs from bank to bank through the middle of the end stones,
  and is on average as high as the middle of the stones.
- The spec doesn't say how long the warning is, or whether a short escape leaves damage. It's three
  seconds, and it starts afresh each time, since the line has to *stay* outside.

## Rules that must always hold
1. The line that I see balances everything that's on the bridge right now: the stones, the wagons,
   the sandbags, and the cart with what's in it.
2. The line is drawn outside the stone exactly where the game counts it as outside.
3. The arch falls only after the line has stayed outside through a whole warning that I could see.
4. Sandbags are never created or lost.
5. Each wagon scores its weight once, when it reaches the far bank, and nothing scores after the
   collapse.
