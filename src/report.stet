// Writes a plan and a finished drill as tables for the coach.

import ./drill { Seconds, Shot }
import ./fixed { Vector, degree }
import ./flight { meter, millimeter }
import ./machine { Changeover }
import ./planner { Step }
import ./pose { rpm }
import ./session { Entry, Throw }
import ./solver { Obstacle, Setting }
import ./table_map
import ./text_table { Align, fits_on_a_line }

type Hundredths = Decimal(2)

fn rounded(value: Int, unit: Int) -> Int { value.sign() * ((value.abs() + unit / 2) / unit) }

fn whole(value: Int, unit: Int) -> Text { "{rounded(value, unit)}" }

fn two_places(value: Int, unit: Int) -> Text { "{Hundredths.units(rounded(value, unit / 100))}" }

fn seconds(ms: Int) -> Text { "{Seconds.units(ms)}" }

type Heading = Text where not it.has('\n')

data Column { title: Heading, unit: Heading = "", align: Align = :right }

fn table_text(columns: [Column], rows: List<List<Text>>) -> Text {
  proved require every row in rows { fits_on_a_line(row) }

  heading: List<List<Text>> = [
    columns.map(column => column.title),
    columns.map(column => column.unit),
  ]
  text_table.format(heading + rows, columns.map(column => column.align))
}

const plan_columns: List<Column> = [
  Column { title: "shot" },
  Column { title: "across", unit: "mm" },
  Column { title: "depth", unit: "mm" },
  Column { title: "spin", align: :left },
  Column { title: "arc", align: :left },
  Column { title: "top", unit: "rpm" },
  Column { title: "bottom", unit: "rpm" },
  Column { title: "pan", unit: "deg" },
  Column { title: "tilt", unit: "deg" },
  Column { title: "roll", unit: "deg" },
  Column { title: "change", unit: "s" },
  Column { title: "wait", unit: "s" },
]

pub fn plan_text(steps: [Step]) -> Text {
  claim every i, step in steps {
    if step.action is :skip(obstacle) { result.contains(warning(i + 1, obstacle)) }
  }

  rows = List.filled_by(steps.size, i => plan_row(i + 1, steps[i]))
  var text = "Plan for {steps.size.with_noun("shot")}\n\n{table_text(plan_columns, rows)}"
  if steps.any(step => step.action is :skip(_)) { text.add("\n") }
  for i, step in steps {
    if step.action is :skip(obstacle) { text.add(warning(i + 1, obstacle)) }
  }

  text
}

fn warning(number: Int, obstacle: Obstacle) -> Text {
  "No setting for shot {number}: {obstacle.message}.\n"
}

fn plan_row(number: Int, step: Step) -> List<Text> {
  claim fits_on_a_line(result)

  shot = step.shot
  asked: List<Text> = [
    "{number}",
    "{shot.spot.across_mm}",
    "{shot.spot.depth_mm}",
    shot.spin.label(),
  ]
  match step.action {
    :throw(setting, changeover) => asked + setting_cells(setting, changeover, shot.interval_ms)
    :skip(_) => asked + ["-"]
  }
}

fn setting_cells(setting: Setting, changeover: Changeover, interval_ms: u32) -> List<Text> {
  wait_ms = changeover.wait_ms(interval_ms)
  [
    setting.arc.name,
    whole(setting.pose.top, rpm),
    whole(setting.pose.bottom, rpm),
    two_places(setting.pose.pan, degree),
    two_places(setting.pose.tilt, degree),
    whole(setting.pose.roll, degree),
    seconds(changeover.ms),
    if wait_ms > 0 { seconds(wait_ms) } else { "-" },
  ]
}

const drill_columns: List<Column> = [
  Column { title: "shot" },
  Column { title: "time", unit: "s" },
  Column { title: "speed", unit: "m/s" },
  Column { title: "across", unit: "mm" },
  Column { title: "depth", unit: "mm" },
  Column { title: "off by", unit: "mm" },
  Column { title: "note", align: :left },
]

pub fn drill_text(entries: [Entry]) -> Text {
  rows = List.filled_by(entries.size, i => drill_row(i + 1, entries[i]))
  flights = entries.filter_map(entry => {
    if entry.outcome is :thrown(throw) { some(throw.flight) } else { none }
  })

  "Drill\n\n{table_text(drill_columns, rows)}\n{table_map.draw(flights)}\n{summary(entries)}"
}

fn drill_row(number: Int, entry: Entry) -> List<Text> {
  claim fits_on_a_line(result)

  match entry.outcome {
    :thrown(throw) => [
      "{number}",
      seconds(entry.at_ms),
      two_places(throw.pose.launch().speed, meter),
      whole(throw.flight.across, millimeter),
      whole(throw.flight.depth, millimeter),
      whole(distance_from_spot(throw, entry.shot), millimeter),
      note(throw),
    ]
    :skipped(_) => ["{number}", "-", "-", "-", "-", "-", "skipped, as it has no setting"]
  }
}

fn distance_from_spot(throw: Throw, shot: Shot) -> Int {
  Vector {
    x: throw.flight.across - shot.spot.across_mm * millimeter,
    y: throw.flight.depth - shot.spot.depth_mm * millimeter,
    z: 0,
  }.length()
}

fn note(throw: Throw) -> Text {
  var notes = List<Text>()
  if throw.wait_ms > 0 {
    notes.push("waited {seconds(throw.wait_ms)} s for the {throw.slowest.name}")
  }

  // A session is proved never to throw such a ball, but the report doesn't rely on that.
  if not throw.flight.is_good() { notes.push("hit the net or missed the table") }
  notes.join(", and ")
}

fn summary(entries: [Entry]) -> Text {
  var thrown = 0, waited = 0, total_wait_ms = 0, end_ms = 0
  for entry in entries {
    :thrown(throw) = entry.outcome else continue
    thrown += 1
    if throw.wait_ms > 0 { waited += 1 }
    total_wait_ms += throw.wait_ms
    end_ms = entry.at_ms
  }

  waits = if waited == 0 {
    "None had to wait."
  } else {
    "{waited.with_commas()} had to wait, for {seconds(total_wait_ms)} s in all."
  }

  "Threw {thrown.with_commas()} of {entries.size.with_noun("shot")} in {seconds(end_ms)} s. {waits}\n"
}

test two_places {
  12_345, 1000  => "12.35"
  -12_344, 1000 => "-12.34"
  -4, 1000      => "0.00"
  -50, 1000     => "-0.05"
}

test "a ball that isn't good is shown as such" {
  still = machine.Machine.new().pose
  throw = Throw { pose: still, flight: flight.fly(still.launch()), wait_ms: 5, slowest: :head }
  expect note(throw) == "waited 0.005 s for the head, and hit the net or missed the table"
}
