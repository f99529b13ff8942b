# drill-robot

Plans a table tennis drill, and runs it on a simulated ball machine with two wheels, a swiveling head and a feeder.

You list landing spots, spins and intervals. The tool finds wheel speeds and head angles by simulating each flight in fixed point, starting from a 588-byte table of guesses. Each shot can go over the net on a low, medium or high arc, or just on the one that you name. Some also have shortcuts, which throw the same ball from another roll of the head: `left` and `right` with the wheels' speeds swapped, and `none` at ±45° or ±90°. The tool picks the arcs and shortcuts that leave the least waiting for changes of spin. It prints that plan, with any shot that has no setting or lands too soon after the last, and then runs the machine and shows every landing and wait.

## Running it

    stet build
    tmp/main drills/mixed.txt            # prints drills/mixed.out
    tmp/main --plan drills/mixed.txt     # stops after the plan
    tmp/main --max-speed 8 drills/mixed.txt
    echo '0 900 top:40 1' | tmp/main

A drill has one shot on each line, and `#` starts a comment:

    # across  depth  spin          interval  arc
      -450    1100   top:40        1.5
       0       350   back-left:35  0.9       medium

| Column | Meaning |
|-|-|
| across | Millimeters to the player's right of the center line, from -762 to 762 |
| depth | Millimeters past the net, from 0 to 1370 |
| spin | `none`, or a kind and its turns per second. The kinds are `top`, `back`, `left`, `right`, `top-left`, `top-right`, `back-left` and `back-right`. A `left` ball curves to the player's left |
| interval | Seconds since the last ball left the machine, or since the start. A skipped shot's interval is added to the next ball's |
| arc | Optional: `low`, `medium` or `high`. Only that arc and its shortcuts are used, and the shot is skipped if it has no setting there |

Other lines give rounds and rests:

    rest 3
    repeat 3
      repeat 20
        -500 1150 top:30 0.85
         550 1150 top:30 0.85 medium
      end
      rest 30
    end

- `repeat N` runs the lines up to its `end` from 1 to 1000 times. Repeats nest up to four deep, each has to hold a shot, and indents mean nothing. A drill with a repeat may come to 100,000 shots, counting every round and skipped shots too. No drill may last more than 100 million years.
- `rest SECONDS` adds its time to the next ball's, even across rounds. Rests after the last ball add nothing.
- A shot's line has one setting for all its rounds. Two lines that read alike are planned separately.

`--max-speed SPEED` lets no ball leave faster than SPEED, which is from 1 to 20 m/s with up to two decimals. The plan then only uses settings that would keep to it with both wheels 4 rpm fast. So a fast shot goes over on a slower arc, to the same spot with the same spin, even if that adds a wait. It's skipped if no arc is slow enough, or if it names one that isn't. If `--max-speed` is given more than once, nothing runs, even if the values agree.

The plan has a row for each shot's line, and the drill's table has one each time that it comes up, under the same number. If the drill has a repeat, the plan's `times` is how often that is, and the drill's `round` gives the rounds from the outermost in, as in `2.13`.

In the plan, `top`, `bottom` and `roll` are what's really used, shortcut or not. `change` is how long the machine needs to get ready for a shot, and `wait` is how much longer that is than the shot's interval, with any rests and skipped shots' intervals just before it. Each is the longest over the shot's rounds. On the map, `o` is one ball, a digit is that many, and `*` is ten or more.

Under the plan's table, a `No setting` line gives the reason for each skipped shot. It ends with any other arcs on which that line would be thrown under the same speed limit, lowest first, as in `Try medium or high.` The shot is still skipped.

After any `No setting` lines, the plan warns of each ball that's planned to land less than 0.2 s after the one thrown just before it, or even before that one:

    Shot 2 lands less than 0.2 s after shot 1.

A ball lands at its planned release plus its setting's time in the air, so rests, skipped shots' intervals and forecast waits all count, in every round. Within 5 ms of 0.2 s, it may go either way. Each pair of shots gets one line, however often it comes up, sorted by the first number and then the second. A warning changes no setting, time or exit code.

The exit code is 0 if every shot has a setting, 1 if any has none, 2 if an option is bad or the drill can't be read or has a mistake, and 3 if the output couldn't be written. Time is simulated: a drill of 1,000 shots takes about a quarter of a second, or up to 0.6 s if they have no spin. Each line is solved only once, so 100,000 shots take about a second if they're rounds of a few lines, but far longer if every one has a line of its own. 100,000 different `none` lines have taken from 40 to 60 s, depending on their spots and the computer.

## The machine

| Part | Range | Fastest change | Tolerance |
|-|-|-|-|
| Each wheel | 6000 rpm either way | 5000 rpm a second | 4 rpm |
| Head | Pan ±40°, tilt -20° to 55°, roll ±90° | 120° a second | 0.05° |
| Feeder | | A ball every 0.4 s | |

A part has settled once it has been within tolerance for 20 ms. A ball takes 20 ms to pass between the wheels, which lose about 7.5% of their speed while the head and the feeder stand still.

## What's proved

These are about the simulated machine and ball. A setting is the two wheel speeds and three head angles that the plan gives a shot. `stet prove --list-claims` lists the claims.

- **Settling.** A ball only leaves once both wheels and all three angles have been within tolerance of its setting for 20 ms, and 0.4 s has passed since the last ball. No motor is made to change faster than the table above allows, and the wheels slow as each ball passes.
- **Order.** If a drill is accepted, each shot has the spot, spin, interval and arc of its line. The shots come up just as if every round were written out: as many, in that order, and with the same rests between them. No odd line break can hide a shot in a comment.
- **No dropped shots.** Each shot has one numbered row in the plan, and a row in the drill's table each time that it comes up. It's thrown, unless the search found no setting for it, or none that's slow enough. Then its row says that it was skipped.
- **The same ball.** A shot has the same setting in every round. If it names an arc, that's a setting that was found for that arc. How high the ball then passes over the net is only tested.
- **Warning first.** The drill doesn't start until the plan has been written, and the plan names just the shots that will be skipped. `--plan` never starts the drill.
- **Close landings.** The plan warns of just those balls that are planned to land less than 0.2 s after the last, in any round, with one line for each pair of shots and in order. That counts every rest, interval and forecast wait. It's only tested that the forecast and a ball's time in the air are right.
- **Arcs to try.** The arcs that the plan finds for a skipped shot are just those on which its line would be thrown under the same speed limit, lowest first. Writing them as `Try low or high.` is only tested.
- **Times and waits.** A ball is due after all the intervals and rests since the last ball, including skipped shots' intervals. It never leaves sooner, and it waits only while the machine isn't ready or the ball would miss. Its row shows when it really left, any wait, and the part that it waited for.
- **Landings.** Every ball, even one that's been slowed or uses a shortcut, clears the net and lands on the table, within 10 mm across and 25 mm in depth of its spot. Its row shows where, to the nearest millimeter. This holds because of the first two checks in the next section.
- **The speed limit.** No ball leaves faster than the limit. The limit rules out just the settings that would be too fast with both wheels 4 rpm fast. If that's all of a shot's settings, it's skipped as too fast, and a shot that had none anyway keeps its reason. Reading the limit from the command line, refusing a second one, and printing the right words for a reason, are only tested.
- **Settings and spin.** Every setting is within the machine's range, and has the difference between the wheels and the roll that its spin needs, even under a speed limit. A shortcut gives the same topspin and sidespin. It's only an extra choice, for a shot that has a setting without it.
- **Least waiting.** Among the settings that were found and are slow enough, no other choice of one for each line is forecast to wait less in all, counting every round. So no drill is planned to wait longer than it would without shortcuts. It's only tested that the forecast matches the real waits, and that a speed limit never keeps a shortcut and rules out the setting that it came from.
- **Output.** When nothing fails, the tool prints the plan for the drill that it read and then, without `--plan`, the results. The exit code is 1 if the plan skips a shot, and 0 if not. It's 2 or 3 if reading or writing fails, and always 3 if output is lost, even the help.
- **No hangs.** Planning and running a drill always come to an end, so no shot waits forever.
- **The parser.** No drill can crash it, unless memory runs out. It takes `stet release` to prove this one.

The rules above share three gaps:

- They take the physics on trust: the speed and spin that the wheels give a ball, its flight, whether it hits the net, and each spin's direction and roll. Those are only tested.
- They don't say that any drill is accepted, or that the search finds any setting. That's only tested too.
- Outside the parser, they don't rule out a crash, and they say nothing about the output of a run that has one.

## What's checked on every run

- A setting or a shortcut is only used if its flight clears the net and lands on the table, within 1 mm of the spot each way. It also has to stay 1 mm inside the sides and the far end after adding up how far each of the five tolerances would move it. A shot with no such setting is reported and skipped.
- That margin is an estimate, so each ball's flight is worked out from the real wheel speeds and head angles before it's let go. One that would miss is held while the motors close in on its setting. No drill that needs this has been found.
- The program stops, and doesn't give a wrong answer, if arithmetic overflows, an index or a number is out of range, a flight lasts a minute, or the planner meets changes that don't nest as repeats do.

It's proved that no setting escapes the first check, and no ball the second.

## What's only tested

- The flight, with its time in the air, and the ball's contact with the net, against plain versions in floats. Neither has been compared with a real ball.
- The speed and spin that the wheels give a ball, each spin's direction and roll, and that it curves the way that its name says.
- That the search finds a setting for ordinary shots that name no arc: up to 60 turns a second, at least 200 mm past the net and 25 mm inside the edges. Beyond those, that it finds shots that were built from a known setting on one of the three arcs.
- That a shot with no setting is given the right reason.
- That the margin is enough, so that a ball at the extremes of the tolerances needn't be held.
- That each setting offers every shortcut that passes the checks, and that a shortcut flies exactly as its setting does, and so at its speed.
- That the plan forecasts each wait to within a millisecond, and that among plans that wait equally it has the lowest arcs, and then the rolls nearest the usual ones.
- That the right file is read, that a drill with no mistakes is accepted, that one that's too large or too long, is nested too deep or has an empty repeat is refused, and which mistake is reported for a bad one.
- The rest of the output: the plan's `times`, spins, settings, changes and waits, the drill's `round`, `speed` and `off by`, when the extra columns appear, the map, the summary, the help, and how columns line up.
- That none of the stops above ever happens.
