# Notes

## Open questions
- **Should a drill run at all if one of its shots has no setting?** The spec only says that the shot is reported first. For now the other shots run, that one is listed in its place as skipped, and the exit code is 1.
- **After a shot has waited, should the drill catch up?** For now it doesn't. Each interval counts from when the last ball really left, so two balls never leave closer together than the coach asked.
- **Is an interval between releases, or between landings?** For now it's between releases. A flight takes from about 0.3 to 0.7 s, so `0 130 none 2` and then `0 1300 none 1` land only about 0.6 s apart.
- **Should a skipped shot keep its interval?** For now it takes no time, and the next shot's interval counts from the last ball that was thrown. So a 60 s rest that's written on a shot with no setting is lost with it.
- **Should other arcs be tried when all three fail?** For now they aren't, so some shots that the machine could throw are skipped. `0 900 top:100` is possible as a lob 445 mm over the net, and `0 100 none` as a drop that clears it by 33 mm.
- **May the head take a shortcut to a spin?** For now each spin has one roll, and `none` has 0°, though the roll does nothing to such a ball. So a `none` between two `left:20` shots, 0.6 s apart, makes two balls wait 0.286 s each. The head also rolls 180° from `left` to `right`, where swapping the wheels' speeds would give the same spin.
- **Who chooses a ball's speed?** The coach gives only a spot and a spin, which many speeds can reach. For now the tool chooses, and prefers a low, fast ball unless a higher one saves waiting.
- **What is the real machine like?** The spec gives no sizes, speeds or tolerances, so they're all invented, and none was measured.

## Rules that must always hold
1. A ball is released only after the wheels and the head have settled within tolerance.
2. Shots come in the order that I wrote them.
3. No shot is silently dropped: each one is either thrown or shown as skipped.
4. I'm told about every shot that has no setting before the drill starts.
5. No ball comes sooner than I asked, and any ball that comes later is shown with its wait.
6. A ball that's thrown clears the net and lands on the table, close to my spot.

## Other rules
- The machine starts at rest, so the first ball waits if its interval is too short for the wheels to spin up.
- A wait is blamed on the part that was ready last. In a tie, the wheels come before the head, and the head before the feeder.
- "Close to my spot" means within 10 mm across and 25 mm in depth. A ball that has settled but would still miss is held until it wouldn't. That shows as a wait for the wheels, or for the head if the wheels are exactly on their setting, and the plan doesn't forecast it.
- The arcs clear the net by 70, 160 and 250 mm.
- Any saving in the total wait, however small, is worth a higher arc. Among plans that wait equally, the one with the lowest arcs in total wins.
- A spot on the table has no setting if it's within 100 to 125 mm of the net, or so near an edge (up to about 17 mm) that the tolerances could make the ball miss, or if the wheels can't give both its spin and its speed, which starts at about 70 turns a second. Within a millimeter or two of these limits, a spot may go either way.
- If the arcs fail for different reasons, the edge is reported before the spin, and the spin before the net.
- A spot that's off the table is a mistake in the drill, as is a drill with no shots. Nothing runs, and only the first mistake is reported.
- Lines end with LF or CR LF. Any other line break in the middle of a line (CR, a vertical tab, a form feed, U+0085, U+2028 or U+2029) is a mistake, even in a comment, where it could hide a shot.
- An interval is a whole number of milliseconds that fits in 32 bits (49 days), and a spin's rate is a whole number that fits in 16.
- The head is 280 mm above the middle of the machine's end line. A flight ends at its first bounce.
