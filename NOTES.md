# Notes

## Open questions
- **Should a drill run at all if one of its shots has no setting?** The spec only says that the shot is reported first. For now the other shots run, that one is listed in its place as skipped, and the exit code is 1.
- **After a shot has waited, should the drill catch up?** For now it doesn't. Each interval counts from when the last ball really left, so the player never gets two balls closer together than the coach asked.
- **Who chooses a ball's speed?** The coach gives only a spot and a spin, which many speeds can reach. For now the tool chooses, and prefers a low, fast ball unless a higher one saves waiting.
- **What is the real machine like?** The spec gives no sizes, speeds or tolerances, so they're all invented, and none was measured.

## Rules that must always hold
1. A ball is released only after the wheels and the head have settled within tolerance.
2. Shots come in the order that I wrote them.
3. No shot is silently dropped: each one is either thrown or shown as skipped.
4. I'm told about every shot that has no setting before the drill starts.
5. No ball comes sooner than I asked, and any ball that comes later is shown with its wait.
6. A ball that's thrown clears the net and lands on the table, close to my spot.
