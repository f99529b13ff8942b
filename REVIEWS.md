# Reviews

## 2027-01-08, after the speed limit

No bug was found.

### What was tried
- 20,000 random drills with nested repeats, rests, named arcs and skipped shots, most under a speed limit, against a separate model. It checked order, rounds, times, skips, the limit as a reason, the summary and the exit code.
- Every depth from 0 to 1370 for 3,000 mixes of across, spin and arc. No shot was lost between two that were found, except at the limits where NOTES.md lets a spot go either way.
- 6 million hurried shots, mostly near the net or an edge, and a third under a limit. Nothing panicked. The 2.7 million balls landed within 2 mm across and 5 mm in depth, waited within 1 ms of the plan, and showed no speed above the limit.
- Odd, missing and repeated values for `--max-speed`, and both sides of a ball's limit (7.63 and 7.64). The 24 given cases pass.
- Byte-order marks, UTF-16, odd spaces and line breaks, a file cut short, a file twice over, a link, a folder, the tool's own output, closed streams and a full disk.
- Both sides of 100,000 shots and of 100 million years, and 10 million blank lines. 100,000 different `none` lines took 58 s under a limit of 7, where README.md says up to 40 s.

### For the owner to decide
Each of these was seen, and README.md or NOTES.md allows it.

1. **A second `--max-speed` overrides the first, with no warning.** With `--max-speed 8 --max-speed 20`, `-500 1150 top:30 2` leaves at 14.88 m/s. So a limit that's kept in a juniors' script can be raised by accident. `--max-speed bad --max-speed 20` runs too, though the ticket says that a bad value exits with 2. Should a second one be refused, or the lower one win?
2. **A beginner's limit skips many ordinary shots,** since no arc above `high` is tried. Of 330 spots spread over the table, `top:30` is skipped at 25 under 8 m/s, at 89 under 7 and at 156 under 6. Even `none` is skipped at 109 under 6. Each is reported before the drill. Should a limit allow a higher arc?
3. **A fast shot that names its arc is skipped, and not slowed.** `0 1150 top:30 2 low` is skipped under `--max-speed 10`, though it would go over on another arc. This is the open question in NOTES.md.
4. **A named arc needs more room behind the net than the 100 to 125 mm in NOTES.md.** With no spin, down the center line, `medium` starts at 172 mm and `high` at 230. So `0 200 none 1 high` is skipped, with a true reason. Should the coach be told those distances?
