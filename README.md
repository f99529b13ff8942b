# drill-robot

This tool is for a table tennis coach who wants a ball machine to play a varied drill at a steady pace. You list where each ball should land, with what spin and how soon after the last. The tool works out how to set the machine for each shot, and tells you before the drill starts about any that it can't throw. It then runs the drill, and shows where every ball landed and whether it had to wait.

The machine is simulated. It has two spinning wheels, a swiveling head and a feeder, and it needs time to change from one spin to another. So the tool plans the whole drill at once, to leave as little waiting as it can.

## Running a drill

A drill is a text file with one shot on each line. This one is drills/first.txt:

    # across  depth  spin     interval
      -450    1100   top:40   1.5      # deep to the backhand
       450    1100   top:40   1        # deep to the forehand
         0     350   back:35  0.6      # a short push, soon after

Its first shot lands 450 mm to the player's left and 1100 mm past the net, with 40 turns a second of topspin, and leaves the machine 1.5 s after the start. Build the tool, and give it the drill:

    stet build
    tmp/main drills/first.txt

It prints this:

    Plan for 3 shots

    shot  across  depth  spin     arc      top  bottom     pan   tilt  roll  change   wait
              mm     mm                    rpm     rpm     deg    deg   deg       s      s
       1    -450   1100  top:40   medium  4586    1386  -10.32   9.41     0   1.021      -
       2     450   1100  top:40   high    3980     780   10.32  16.53     0   0.400      -
       3       0    350  back:35  low      -47    2753    0.00  20.45     0   0.869  0.269

    Drill

    shot   time  speed  across  depth  off by  note
              s    m/s      mm     mm      mm
       1  1.500   9.38    -450   1100       0
       2  2.500   7.48     450   1100       0
       3  3.369   4.25       0    352       2  waited 0.269 s for the wheels

    ############### net ###############
     |               :               |
     |               :               |
     |               :               |
     |               o               |
     |               :               |
     |               :               |
     |               :               |
     |               :               |
     |               :               |
     |               :               |
     |               :               |
     |      o        :        o      |
     |               :               |
     |               :               |
     +-------------------------------+

    Threw 3 of 3 shots in 3.369 s. 1 had to wait, for 0.269 s in all.

The first table is the plan. It gives each shot's arc over the net and its *setting*, which is the speeds of the two wheels and the three angles of the head. The second table shows what happened, and the map marks where the balls landed. Here the last ball left late, because the wheels needed more than 0.6 s to change from topspin to backspin.

The [reference](#reference) below covers rounds, rests, speed limits and warnings.

## What's proved and what's only tested

In short, it's proved that the tool keeps your shots in order, drops none, and releases a ball only when the machine has settled. The physics is only tested, and has never been compared with a real ball.

### Proved

These hold for every drill, on the simulated machine. They take the second list on trust, and say nothing about a run that crashes. `stet prove --list-claims` lists the claims behind them.

- **Settling.** A ball only leaves once both wheels and all three angles have been within tolerance of its setting for 20 ms, and 0.4 s has passed since the last ball. No motor is made to change faster than [the machine](#the-machine) allows, and the wheels slow as each ball passes.
- **Order.** If a drill is accepted, each shot has the spot, spin, interval and arc of its line. The shots come up just as if every round were written out: as many, in that order, and with the same rests between them. No odd line break can hide a shot in a comment.
- **No dropped shots.** Each shot has one numbered row in the plan, and a row in the drill's table each time that it comes up. It's thrown if the search found a setting for it that's slow enough, and otherwise its row says that it was skipped.
- **Warning first.** The drill doesn't start until the plan has been written, and the plan names just the shots that will be skipped. `--plan` never starts the drill.
- **Times and waits.** A ball is due after all the intervals and rests since the last ball, including skipped shots' intervals. It never leaves sooner, and it waits only while the machine isn't ready or the ball would miss. Its row shows when it really left, any wait, and the part that it waited for.
- **Landings are checked on every run,** and no ball escapes the checks. A setting is only used if its flight lands within 1 mm of the spot each way, and stays 1 mm inside the sides and the far end after adding up how far each of the five tolerances would move it. Each ball's flight is then worked out again from the real wheels and head, and one that would miss is held until it wouldn't. So every ball clears the net and lands on the table, within 10 mm across and 25 mm in depth of its spot. Its row shows where, to the nearest millimeter.
- **Settings and spin.** Every setting is within the machine's range, and has the difference between the wheels and the roll that its spin needs, even under a speed limit. A [shortcut](#how-settings-are-chosen) gives the same topspin and sidespin, and is only an extra choice beside a setting that the search found.
- **The same ball.** A shot has the same setting in every round. If it names an arc, that's a setting that was found for that arc.
- **The speed limit.** No ball leaves faster than the limit that was read. The limit rules out just the settings that would be too fast with both wheels 4 rpm fast. If that's all of a shot's settings, it's skipped as too fast, and a shot that had none anyway keeps its reason.
- **Least waiting.** Among the settings that were found and are slow enough, no other choice of one for each line is forecast to wait less in all, counting every round. That includes every choice with no shortcuts.
- **Close landings.** The plan warns of just those balls that it forecasts to land less than 0.2 s after the last, in any round, with one line for each pair of shots and in order. That counts every rest, interval and forecast wait.
- **Arcs to try.** The arcs that the plan finds for a skipped shot are just those on which its line would be thrown under the same speed limit, lowest first.
- **Output.** When nothing fails, the tool prints the plan for the drill that it read and then, without `--plan`, the results. The exit code is 1 if the plan skips a shot, and 0 if not. It's 2 or 3 if reading or writing fails, and always 3 if output is lost, even the help.
- **No hangs.** Planning and running a drill always come to an end, so no shot waits forever.
- **The parser.** `stet release` also proves that no drill can crash the parser, unless memory runs out.

### Only tested

- **The physics.** A ball's flight, its time in the air and its contact with the net are compared with plain versions in floats. Tests also cover the speed and spin that the wheels give a ball, each spin's direction and roll, and that it curves the way that its name says.
- **Reading.** The right file and the right speed limit are read, and a second limit is refused. A drill with no mistakes is accepted. One that's too large or too long, is nested too deep or has an empty repeat is refused, and the right mistake is reported.
- **Finding settings.** The search finds a setting for ordinary shots that name no arc: up to 60 turns a second, at least 200 mm past the net and 25 mm inside the edges. Beyond those, it finds shots that were built from a known setting on one of the three arcs. A ball passes over the net at its arc's height, and a shot with no setting is given the right reason.
- **The margin.** A ball at the extremes of the tolerances still lands well, so it needn't be held. No drill has been found in which one is.
- **Shortcuts.** Each setting offers every shortcut that passes the checks. A shortcut flies exactly as its setting does, so a speed limit never keeps one and rules out the other.
- **Forecasts and ties.** The plan forecasts each wait to within a millisecond. Among plans that wait equally, it has the lowest arcs, and then the rolls nearest the usual ones.
- **The rest of the output.** That's the wording of a reason and of `Try low or high.`, the plan's `times`, spins, settings, changes and waits, the drill's `round`, `speed` and `off by`, when the extra columns appear, the map, the summary, the help, and how columns line up.
- **No crashes outside the parser.** The program stops, and doesn't give a wrong answer, if arithmetic overflows, an index or a number is out of range, a flight lasts a minute, or the planner meets changes that don't nest as repeats do. No tested drill causes any of those.

## Reference

### Drills

A drill has one shot on each line, and `#` starts a comment:

    # across  depth  spin          interval  arc
      -450    1100   top:40        1.5
       0       350   back-left:35  0.9       medium

| Column | Meaning |
|-|-|
| across | Millimeters to the player's right of the center line, from -762 to 762 |
| depth | Millimeters past the net, from 0 to 1370 |
| spin | `none`, or a kind and its turns per second. The kinds are `top`, `back`, `left`, `right`, `top-left`, `top-right`, `back-left` and `back-right`. A `left` ball curves to the player's left |
| interval | Seconds since the last ball left the machine, or since the start. A skipped shot's interval is added to the next ball's |
| arc | Optional: `low`, `medium` or `high`. Only that arc and its shortcuts are used, and the shot is skipped if it has no setting there |

Other lines give rounds and rests:

    rest 3
    repeat 3
      repeat 20
        -500 1150 top:30 0.85
         550 1150 top:30 0.85 medium
      end
      rest 30
    end

- `repeat N` runs the lines up to its `end` from 1 to 1000 times. Repeats nest up to four deep, each has to hold a shot, and indents mean nothing. A drill with a repeat may come to 100,000 shots, counting every round and skipped shots too. No drill may last more than 100 million years.
- `rest SECONDS` adds its time to the next ball's, even across rounds. Rests after the last ball add nothing.
- A shot's line has one setting for all its rounds. Two lines that read alike are planned separately.

drills/mixed.txt is a longer sample, and drills/mixed.out is what it prints.

### Options

    tmp/main [--plan] [--max-speed SPEED] [FILE]

The drill comes from FILE, or from standard input if no file is named, as in `echo '0 900 top:40 1' | tmp/main`. `--plan` prints the plan and doesn't run the drill, and `--help` prints a summary of the options and of a drill's lines.

`--max-speed SPEED` lets no ball leave faster than SPEED, which is from 1 to 20 m/s with up to two decimals. The plan then only uses settings that would keep to it with both wheels 4 rpm fast. So a fast shot goes over on a slower arc, to the same spot with the same spin, even if that adds a wait. It's skipped if no arc is slow enough, or if it names one that isn't. If `--max-speed` is given more than once, nothing runs, even if the values agree.

### The tables and the map

The plan has a row for each shot's line, and the drill's table has one each time that it comes up, under the same number. If the drill has a repeat, the plan's `times` is how often that is, and the drill's `round` gives the rounds from the outermost in, as in `2.13`.

In the plan, `top`, `bottom` and `roll` are what's really used, shortcut or not. `change` is how long the machine needs to get ready for a shot, and `wait` is how much longer that is than the shot's interval, with any rests and skipped shots' intervals just before it. Each is the longest over the shot's rounds. On the map, `o` is one ball, a digit is that many, and `*` is ten or more.

### Warnings

A shot with no setting is skipped, and the others still run. Under the plan's table, a `No setting` line gives the reason for each skipped shot. It ends with any other arcs on which that line would be thrown under the same speed limit, lowest first, as in `Try medium or high.` The shot is still skipped.

After any `No setting` lines, the plan warns of each ball that's planned to land less than 0.2 s after the one thrown just before it, or even before that one:

    Shot 2 lands less than 0.2 s after shot 1.

A ball lands at its planned release plus its setting's time in the air, so rests, skipped shots' intervals and forecast waits all count, in every round. Within 5 ms of 0.2 s, it may go either way. Each pair of shots gets one line, however often it comes up, sorted by the first number and then the second. A warning changes no setting, time or exit code.

### Exit codes

| Code | Meaning |
|-|-|
| 0 | Every shot has a setting |
| 1 | Some shot has none |
| 2 | An option is bad, or the drill can't be read or has a mistake, so nothing runs |
| 3 | The output couldn't be written |

### How settings are chosen

The tool finds wheel speeds and head angles by simulating each flight in fixed point, starting from a 588-byte table of guesses. Each shot can go over the net on a low, medium or high arc, or just on the one that you name, and a higher ball is slower.

Some shots also have *shortcuts*, which throw the same ball from another roll of the head. For `left` or `right`, that's the opposite roll with the wheels' speeds swapped. For `none`, it's a roll of ±45° or ±90°. Other spins have no shortcut. The tool picks the arcs and shortcuts together, over the whole drill, so as to leave the least waiting.

### The machine

| Part | Range | Fastest change | Tolerance |
|-|-|-|-|
| Each wheel | 6000 rpm either way | 5000 rpm a second | 4 rpm |
| Head | Pan ±40°, tilt -20° to 55°, roll ±90° | 120° a second | 0.05° |
| Feeder | | A ball every 0.4 s | |

A part has settled once it has been within tolerance for 20 ms. A ball takes 20 ms to pass between the wheels, which lose about 7.5% of their speed while the head and the feeder stand still.

### How long it takes

Time is simulated: a drill of 1,000 shots takes about a quarter of a second, or up to 0.6 s if they have no spin. Each line is solved only once, so 100,000 shots take about a second if they're rounds of a few lines, but far longer if every one has a line of its own. 100,000 different `none` lines have taken from 40 to 60 s, depending on their spots and the computer.
