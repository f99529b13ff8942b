# Reviews

## 2027-01-08, after the speed limit

No bug was found.

### What was tried
- 20,000 random drills with nested repeats, rests, named arcs and skipped shots, most under a speed limit, against a separate model. It checked order, rounds, times, skips, the limit as a reason, the summary and the exit code.
- Every depth from 0 to 1370 for 3,000 mixes of across, spin and arc. No shot was lost between two that were found, except at the limits where NOTES.md lets a spot go either way.
- 6 million hurried shots, mostly near the net or an edge, and a third under a limit. Nothing panicked. The 2.7 million balls landed within 2 mm across and 5 mm in depth, waited within 1 ms of the plan, and showed no speed above the limit.
- Odd, missing and repeated values for `--max-speed`, and both sides of a ball's limit (7.63 and 7.64). The 24 given cases pass.
- Byte-order marks, UTF-16, odd spaces and line breaks, a file cut short, a file twice over, a link, a folder, the tool's own output, closed streams and a full disk.
- Both sides of 100,000 shots and of 100 million years, and 10 million blank lines. 100,000 different `none` lines took 58 s under a limit of 7, where README.md says up to 40 s.

### For the owner to decide
Each of these was seen, and README.md or NOTES.md allows it.

1. **A second `--max-speed` overrides the first, with no warning.** With `--max-speed 8 --max-speed 20`, `-500 1150 top:30 2` leaves at 14.88 m/s. So a limit that's kept in a juniors' script can be raised by accident. `--max-speed bad --max-speed 20` runs too, though the ticket says that a bad value exits with 2. Should a second one be refused, or the lower one win?
2. **A beginner's limit skips many ordinary shots,** since no arc above `high` is tried. Of 330 spots spread over the table, `top:30` is skipped at 25 under 8 m/s, at 89 under 7 and at 156 under 6. Even `none` is skipped at 109 under 6. Each is reported before the drill. Should a limit allow a higher arc?
3. **A fast shot that names its arc is skipped, and not slowed.** `0 1150 top:30 2 low` is skipped under `--max-speed 10`, though it would go over on another arc. This is the open question in NOTES.md.
4. **A named arc needs more room behind the net than the 100 to 125 mm in NOTES.md.** With no spin, down the center line, `medium` starts at 172 mm and `high` at 230. So `0 200 none 1 high` is skipped, with a true reason. Should the coach be told those distances?

## 2027-01-08, a second look, where the first didn't go

No bug was found. The four questions above are still open.

### What was tried
- **The plan's choices.** 9,600 random drills with nested repeats, rests, named arcs and skipped shots, half under a speed limit, against a model that tried every choice of the solver's settings. Each plan had the least wait, then the lowest arcs, then the nearest rolls.
- **The output that's only tested,** in the same drills: the plan's `times`, settings, `change` and `wait`, each ball's `speed` and `off by`, the part that's blamed, and every cell of the map.
- **The flight, the search and its reasons.** 200,000 shots on a named arc, with up to 142 turns a second, against a separate flight and search in floats. Every setting landed within 2 mm of its spot, and passed at least 18 mm from the net. No skipped shot had a setting, except at the limits that NOTES.md gives.
- **Which mistake is reported.** 20,000 random texts, most with stray, empty, deep or unclosed repeats or other mistakes. Each was accepted, or refused at the right line. Also numbers such as `1,5`, `1e1`, `-0` and 2^64, and files named `-d` or `--plan`.
- **Old drills.** 20,000 varied shot lines in repeats print the same bytes as before the speed limit, and the same again under `--max-speed 20`.
- **Slow and odd streams.** A terminal, a named pipe, non-blocking pipes that stall for 15 to 35 s, a drill that's replaced during its run, and Ctrl-C.
- **Size.** A million lines took 119 s and 1.4 GB. 100,000 different `none` lines took 47 s, with another run beside it, and 264 MB. 50,000 repeats in one drill took 36 s.

### For the owner to decide
Both were seen, and neither breaks a rule.

1. **Naming `low` skips ordinary deep topspin.** NOTES.md says that the wheels run out at about 70 turns a second, but that's with all three arcs to choose from. Near the far end, they run out at about 20 on `low` and 54 on `medium`. So the help's own example is skipped if it names that arc: `-400 1100 top:40 1.2 low`. The reason is true, but doesn't say that `medium` would do. Should it name the arcs that work?
2. **Two balls can land almost together,** as NOTES.md allows, since intervals are between releases. Flights take from 0.2 to 0.84 s. After `752 203 left:62 2 high`, the shot `-169 918 top-left:58 0.6 low` leaves on time, and lands about 0.06 s after the first. With a shorter interval it's 0.025 s. No ball was found to overtake another. The output shows only releases, so a coach can't see this. Should it warn?
