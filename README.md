# drill-robot

Plans a table tennis drill, and runs it on a simulated ball machine with two wheels, a swiveling head and a feeder.

You list landing spots, spins and intervals. The tool finds wheel speeds and head angles by simulating each flight in fixed point, starting from a 588-byte table of guesses. Each shot can go over the net on a low, medium or high arc, and the tool picks the arcs that leave the least waiting for changes of spin. It prints that plan, with any shot that has no setting, and then runs the machine and shows every landing and wait.

## Running it

    stet build
    tmp/main drills/mixed.txt            # prints drills/mixed.out
    tmp/main --plan drills/mixed.txt     # stops after the plan
    echo '0 900 top:40 1' | tmp/main

A drill has one shot on each line, and `#` starts a comment:

    # across  depth  spin          interval
      -450    1100   top:40        1.5
       0       350   back-left:35  0.9

| Column | Meaning |
|-|-|
| across | Millimeters to the player's right of the center line, from -762 to 762 |
| depth | Millimeters past the net, from 0 to 1370 |
| spin | `none`, or a kind and its turns per second. The kinds are `top`, `back`, `left`, `right`, `top-left`, `top-right`, `back-left` and `back-right`. A `left` ball curves to the player's left |
| interval | Seconds since the last ball, or since the start |

In the plan, `change` is how long the machine needs to get ready for a shot, and `wait` is how much longer that is than the shot's interval. On the map, `o` is one ball, a digit is that many, and `*` is ten or more.

The exit code is 0 if every shot has a setting, 1 if any has none, 2 if the drill can't be read or has a mistake, and 3 if the output couldn't be written. Time is simulated: a drill of 1,000 shots takes about a quarter of a second.

## The machine

| Part | Range | Fastest change | Tolerance |
|-|-|-|-|
| Each wheel | 6000 rpm either way | 5000 rpm a second | 4 rpm |
| Head | Pan ±40°, tilt -20° to 55°, roll ±90° | 120° a second | 0.05° |
| Feeder | | A ball every 0.4 s | |

A part has settled once it has been within tolerance for 20 ms. A ball takes 20 ms to pass between the wheels, which lose about 7.5% of their speed while the head and the feeder stand still.

## What's proved

- Every ball leaves with both wheels and all three angles within tolerance of its setting, and no shot can wait forever.
- The plan and the record of the drill each have one entry for each shot that was read, in the same order. A shot is skipped only if the search found no setting for it, and every other shot is thrown.
- The drill doesn't start until the plan has been written, and the plan has a line that names each shot with no setting.
- Each ball's recorded time is the last ball's, plus its interval, plus its recorded wait, which is never negative.
- Every setting is within the machine's range, and has the wheel difference and the roll for its spin.
- No input can crash the code that parses a drill.

## What's checked on every run

A setting is only used if its simulated flight clears the net and lands within 1 mm of the spot, both across and in depth. It's proved that no setting escapes this check. The solver also refuses a setting if the tolerances could take the ball off the table.

## What's only tested

- The flight, against a plain version in floats, and that each spin curves the way that its name says. Neither has been compared with a real ball.
- That the search finds a setting for ordinary shots: up to 60 turns a second, at least 200 mm past the net and 25 mm inside the edges.
- That anywhere within tolerance a ball clears the net and lands on the table, within 10 mm across and 25 mm in depth of its spot.
- The 20 ms of settling, the lengths of changes and waits, and that the plan forecasts each wait to within a millisecond.
- That no other choice of arcs would be forecast to wait less.
- That a drill's lines are read as the right shots, and that the printed tables and the map match the record.
- That the arithmetic outside the parser doesn't overflow. If it did, the program would stop, and not give a wrong answer.
