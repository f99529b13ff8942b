# Notes

## Open questions
None.

## Rules that must always hold
1. A ball is released only after the wheels and the head have settled within tolerance.
2. Shots come up just as if I had written every round out: as many, and in that order.
3. No shot is silently dropped: each one is either thrown or shown as skipped.
4. I'm told about every shot that has no setting before the drill starts.
5. No ball comes sooner after the last one than all the intervals and rests between them, and one that comes later is shown with its wait.
6. A ball that's thrown clears the net and lands on the table, close to my spot.
7. A shortcut gives the ball the spin that I asked for, and lands it as close to my spot as any other ball must.
8. No drill is planned to wait longer in all than it would without shortcuts.
9. A shot's line has the same setting in every round, and is never thrown on another arc than the one that I named, even under a speed limit.
10. No ball leaves the machine faster than any limit that I gave.
11. A ball that's been slowed still has my spin, and lands close to my spot.
12. Before the drill starts, I'm warned of just those balls that are planned to land too soon after the last.
13. The arcs that I'm told to try are just those on which that shot would be thrown.

## Other rules
- The other shots run when one has no setting.
- A skipped shot keeps its interval. A ball is due after its own interval plus all the rests and the intervals of all the shots skipped since the last ball, or since the start, even across rounds. The machine has all of that time to get ready.
- The summary's time is the last ball's, so skipped shots and rests at the end add nothing.
- A drill doesn't catch up after a wait. Each interval counts from when the last ball really left.
- Intervals are between releases, so two balls may land closer together than that. The plan doesn't choose its settings to keep landings apart.
- The machine starts at rest, so the first ball waits if its interval is too short for the wheels to spin up.
- A wait is blamed on the part that was ready last. In a tie, the wheels come before the head, and the head before the feeder.
- "Close to my spot" means within 10 mm across and 25 mm in depth. A ball that has settled but would still miss is held until it wouldn't. That shows as a wait for the wheels, or for the head if the wheels are exactly on their setting, and the plan doesn't forecast it.
- The tool chooses a ball's speed, by choosing its arc, unless the shot names one. The arcs clear the net by 70, 160 and 250 mm.
- With `--max-speed`, a setting is slow enough if its ball would leave no faster than the limit with both wheels 4 rpm fast, before any rounding. So a ball that's shown at 7.62 m/s may need a limit of 7.64. The plan chooses among just those settings, even if that adds a wait.
- The limit is from 1 to 20 m/s, and is written like an interval. It has to be a whole number of hundredths, so `7.120` is accepted and `7.125` isn't.
- The tool doesn't try other arcs by itself when its three fail, since a lob isn't the ball that the coach had in mind. A speed limit never brings in an arc above `high`.
- Each spin has a usual roll, which is 0° for `none`. A setting that's found with that roll, on any arc, offers shortcuts. For `left` or `right`, it's the same setting with the wheels' speeds swapped and the opposite roll. For a ball with no spin, it's the same setting with a roll of -90°, -45°, 45° or 90°. Other spins have none.
- A shortcut has to pass the same checks as any setting, the margin among them. It never saves a shot that has no setting with its usual roll.
- The plan picks arcs and shortcuts together, over the whole drill. The least total wait wins, however small the saving, then the lowest arcs in total, and then the fewest degrees in total between each ball's roll and its spin's usual one. Each total counts every ball that's thrown, in every round. A tie after that may go either way.
- When no arc is named, a spot on the table has no setting if it's within 100 to 125 mm of the net, or so near an edge (up to about 17 mm) that the tolerances could make the ball miss, or if the wheels can't give both its spin and its speed, which starts at about 70 turns a second. Within a millimeter or two of these limits, a spot may go either way.
- A named arc has limits of its own. `medium` needs about 150 to 180 mm behind the net and `high` 205 to 235, so `0 200 none 1 high` is skipped. Near the far end, topspin runs out at about 20 turns a second on `low`, and 55 on `medium`.
- If the arcs fail for different reasons, the edge is reported before the spin, and the spin before the net. A shot that names its arc gets that arc's reason.
- The speed limit is the reason just when a shot would have a setting without it, whatever its other arcs failed for.
- A spot that's off the table is a mistake in the drill, as is a drill with no shots. Nothing runs, and only the first mistake is reported, reading from the top.
- A `repeat` is only found to hold no shot or to make too many at its `end`, and to have no `end` once every line has been read. If several have no `end`, the outermost is named.
- A `repeat` holds a shot if one inside it does, and even if that shot has no setting. `repeat 1` counts as a repeat, for the depth, the limit of 100,000 shots and the extra columns. That limit includes the shots outside any repeat.
- A drill of more than 100 million years is refused with exit code 2. That counts the intervals and rests of every round up to its last shot, skipped or not, and no waits.
- A count is written in digits alone, and `repeat`, `end`, `rest` and the arcs in lower case.
- Lines end with LF or CR LF. Any other line break in the middle of a line (CR, a vertical tab, a form feed, U+0085, U+2028 or U+2029) is a mistake, even in a comment, where it could hide a shot.
- An interval or a rest is a whole number of milliseconds that fits in 32 bits (49 days), and a spin's rate is a whole number that fits in 16.
- The head is 280 mm above the middle of the machine's end line. A flight ends at its first bounce.
- The machine's sizes, speeds and tolerances are invented, and none was measured.
