# Notes

## Rules that must always hold
1. A ball is released only after the wheels and the head have settled within tolerance.
2. Shots come up just as if I had written every round out: as many, and in that order.
3. No shot is silently dropped. Each one is either thrown, or reported before the drill starts and then shown as skipped.
4. No ball comes sooner after the last one than all the intervals and rests between them, and one that comes later is shown with its wait.
5. Every ball, even one that's been slowed or uses a shortcut, has the spin that I asked for, clears the net and lands on the table, close to my spot.
6. No drill is planned to wait longer in all than it would without shortcuts.
7. A shot's line has the same setting in every round, and is never thrown on another arc than the one that I named, even under a speed limit.
8. No ball leaves the machine faster than any limit that I gave.
9. Before the drill starts, I'm warned of just those balls that are planned to land too soon after the last.
10. The arcs that I'm told to try are just those on which that shot would be thrown.

## Other rules
These are the ones that neither SPEC.md nor README.md gives.

### Reading a drill
- A spot that's off the table is a mistake in the drill, as is a drill with no shots. Only the first mistake is reported, reading from the top.
- A `repeat` is only found to hold no shot or to make too many at its `end`, and to have no `end` once every line has been read. If several have no `end`, the outermost is named.
- A `repeat` holds a shot if one inside it does, and even if that shot has no setting. `repeat 1` counts as a repeat, for the depth, the limit on shots and the extra columns. That limit includes the shots outside any repeat.
- The limit on a drill's length counts the intervals and rests of every round up to its last shot, skipped or not, and no waits.
- A count is written in digits alone, and `repeat`, `end`, `rest` and the arcs in lower case.
- An interval or a rest is a whole number of milliseconds that fits in 32 bits (49 days), and a spin's rate is a whole number that fits in 16.
- Lines end with LF or CR LF. Any other line break in the middle of a line (CR, a vertical tab, a form feed, U+0085, U+2028 or U+2029) is a mistake, even in a comment, where it could hide a shot.

### Choosing settings
- The three arcs clear the net by 70, 160 and 250 mm. No other is ever tried, even under a speed limit, since a lob isn't the ball that the coach had in mind.
- The least total wait wins, however small the saving, then the lowest arcs in total, and then the fewest degrees in total between each ball's roll and its spin's usual one, which is 0° for `none`. Each total counts every ball that's thrown, in every round. A tie after that may go either way, and keeping landings apart plays no part.
- A speed limit is written like an interval, but has to be a whole number of hundredths, so `7.120` is accepted and `7.125` isn't.
- A ball's speed is compared with the limit before any rounding, so one that's shown at 7.62 m/s may need a limit of 7.64.

### Shots with no setting
- When no arc is named, a spot on the table has no setting if it's within 100 to 125 mm of the net, or so near an edge (up to about 17 mm) that the tolerances could make the ball miss, or if the wheels can't give both its spin and its speed, which starts at about 70 turns a second. Within a millimeter or two of these limits, a spot may go either way.
- A named arc has limits of its own. `medium` needs about 150 to 180 mm behind the net and `high` 205 to 235, so `0 200 none 1 high` is skipped. Near the far end, topspin runs out at about 20 turns a second on `low`, and 55 on `medium`.
- If the arcs fail for different reasons, the speed limit is reported before the edge, the edge before the spin, and the spin before the net. A shot that names its arc gets that arc's reason.

### Running a drill
- The machine starts at rest, so the first ball waits if its interval is too short for the wheels to spin up.
- A drill doesn't catch up after a wait.
- A wait is blamed on the part that was ready last. In a tie, the wheels come before the head, and the head before the feeder.
- A ball that's held because it would miss shows a wait for the wheels, or for the head if the wheels are exactly on their setting. The plan doesn't forecast that wait.
- The summary's time is the last ball's, so skipped shots at the end add nothing.
- The head is 280 mm above the middle of the machine's end line. A flight ends at its first bounce.
- The machine's sizes, speeds and tolerances are invented, and none was measured.
