// Writes a plan and a finished drill as tables for the coach.

part warnings

import ./drill { Arc, Seconds, Shot, Turn }
import ./fixed { Vector, degree }
import ./flight { is_in_play, meter, millimeter }
import ./planner { CloseLanding, Forecast, Plan, Row }
import ./machine
import ./pose { rpm }
import ./session { Entry, Throw }
import ./solver { Obstacle, Setting }
import ./table_map
import ./text_table { Align, fits_on_a_line, shows }

type Hundredths = Decimal(2)

fn rounded(value: Int, unit: Int) -> Int {
  claim if unit > 0 { 2 * (result * unit - value).abs() <= unit }

  value.sign() * ((value.abs() + unit / 2) / unit)
}

fn whole(value: Int, unit: Int) -> Text { "{rounded(value, unit)}" }

fn two_places(value: Int, unit: Int) -> Text { "{Hundredths.units(rounded(value, unit / 100))}" }

fn seconds(ms: Int) -> Text { "{Seconds.units(ms)}" }

type Heading = Text where not it.has('\n')

data Column { title: Heading, unit: Heading = "", align: Align = :right }

// A table's rows begin after its title, a blank line and two lines of headings.
const first_row = 4

// Returns a table under its title, and then any more text after a blank line.
fn section(title: Str, columns: [Column], rows: List<List<Text>>, more: Str) -> Text {
  proved require not title.has('\n') and every row in rows { fits_on_a_line(row) }
  claim ends_rows_at(result, first_row + rows.size)
  claim every i, row in rows { shows(result.parts('\n')[first_row + i], row) }
  claim result.ends_with(more) and follows_rows(result, first_row + rows.size, more)

  heading: List<List<Text>> = [
    columns.map(column => column.title),
    columns.map(column => column.unit),
  ]
  table = text_table.format(heading + rows, columns.map(column => column.align))
  below: Text = if more.is_empty() { "" } else { "\n{more}" }
  proof parts_join(title, '\n', "\n" + table + below)
  "{title}\n\n{table}{below}"
}

// Whether this line of a text is blank, so that no further row follows.
spec fn ends_rows_at(text: [u8], line: Int) -> Bool { text.parts('\n').get(line) == "" }

// Whether there's just this much more after that blank line.
spec fn follows_rows(text: [u8], line: Int, more: [u8]) -> Bool {
  0 <= line < text.parts('\n').size
    and text.parts('\n')[line + 1..] == if more.size == 0 { [] } else { more.parts('\n') }
}

// Each table has one more column after `shot` if the drill has a repeat.
fn with_second<T: Copy>(take items: List<T>, take extra: T, has_repeat: Bool) -> List<T> {
  if has_repeat { items.insert(1, extra) }
  items
}

const plan_columns: List<Column> = [
  Column { title: "shot" },
  Column { title: "across", unit: "mm" },
  Column { title: "depth", unit: "mm" },
  Column { title: "spin", align: :left },
  Column { title: "arc", align: :left },
  Column { title: "top", unit: "rpm" },
  Column { title: "bottom", unit: "rpm" },
  Column { title: "pan", unit: "deg" },
  Column { title: "tilt", unit: "deg" },
  Column { title: "roll", unit: "deg" },
  Column { title: "change", unit: "s" },
  Column { title: "wait", unit: "s" },
]

pub fn plan_text(plan: Plan) -> Text {
  // Each shot has one row, in order.
  claim ends_rows_at(result, first_row + plan.rows.size)
  claim every i, row in plan.rows {
    shows(result.parts('\n')[first_row + i], plan_row(i + 1, row, plan.has_repeat))
  }

  // Below the table are the warnings, and nothing else.
  claim follows_rows(result, first_row + plan.rows.size, specified_warnings(plan))

  rows = List.filled_by(plan.rows.size, i => plan_row(i + 1, plan.rows[i], plan.has_repeat))
  columns = with_second(plan_columns, Column { title: "times" }, plan.has_repeat)
  section("Plan for {plan.rows.size.with_noun("shot")}", columns, rows, warnings(plan))
}

fn plan_row(number: Int, row: Row, has_repeat: Bool) -> List<Text> {
  claim fits_on_a_line(result)

  // It begins with the shot as it was asked for, and only has a setting if it will be thrown.
  spec extra = Int(has_repeat)
  claim result.size == extra + if row.action is :skip(_, _) { 5 } else { 12 }
  claim result[0] == signed_decimal(number)
    and result[extra + 1] == signed_decimal(row.shot.spot.across_mm)
    and result[extra + 2] == signed_decimal(row.shot.spot.depth_mm)

  shot = row.shot
  asked: List<Text> = [
    "{number}",
    "{shot.spot.across_mm}",
    "{shot.spot.depth_mm}",
    shot.spin.label(),
  ]
  cells = match row.action {
    :throw(setting) => asked + setting_cells(setting, row.forecast)
    :skip(_, _) => asked + ["-"]
  }

  with_second(cells, "{row.forecast.times}", has_repeat)
}

fn setting_cells(setting: Setting, forecast: Forecast) -> List<Text> {
  [
    setting.arc.name,
    whole(setting.pose.top, rpm),
    whole(setting.pose.bottom, rpm),
    two_places(setting.pose.pan, degree),
    two_places(setting.pose.tilt, degree),
    whole(setting.pose.roll, degree),
    seconds(forecast.change_ms),
    if forecast.wait_ms > 0 { seconds(forecast.wait_ms) } else { "-" },
  ]
}

const drill_columns: List<Column> = [
  Column { title: "shot" },
  Column { title: "time", unit: "s" },
  Column { title: "speed", unit: "m/s" },
  Column { title: "across", unit: "mm" },
  Column { title: "depth", unit: "mm" },
  Column { title: "off by", unit: "mm" },
  Column { title: "note", align: :left },
]

pub fn drill_text(entries: [Entry], has_repeat: Bool) -> Text {
  // Each entry has one row, in order.
  claim ends_rows_at(result, first_row + entries.size)
  claim every i, entry in entries {
    shows(result.parts('\n')[first_row + i], drill_row(entry, has_repeat))
  }

  rows = entries.map(entry => drill_row(entry, has_repeat))
  flights = entries.filter_map(entry => {
    if entry.outcome is :thrown(throw) { some(throw.flight) } else { none }
  })

  columns = with_second(drill_columns, Column { title: "round", align: :left }, has_repeat)
  section("Drill", columns, rows, "{table_map.draw(flights)}\n{summary(entries)}")
}

fn drill_row(entry: Entry, has_repeat: Bool) -> List<Text> {
  claim fits_on_a_line(result)

  // It has the shot's number, and then its time, its landing and any wait, or says it was skipped.
  spec extra = Int(has_repeat)
  claim result.size == extra + 7 and result[0] == signed_decimal(entry.turn.shot + 1)
  claim match entry.outcome {
    :thrown(throw) => result[extra + 1] == fixed_point_text(entry.at_ms, 3)
      and is_nearest_mm(result[extra + 3], throw.flight.across)
      and is_nearest_mm(result[extra + 4], throw.flight.depth)
      and if is_in_play(throw.flight) { result[extra + 6] == wait_note(throw) }
    :skipped(_) => result[extra + 6] == "skipped, as it has no setting"
  }

  number = entry.turn.shot + 1
  cells: List<Text> = match entry.outcome {
    :thrown(throw) => [
      "{number}",
      seconds(entry.at_ms),
      two_places(throw.pose.launch().speed, meter),
      whole(throw.flight.across, millimeter),
      whole(throw.flight.depth, millimeter),
      whole(distance_from_spot(throw, entry.shot), millimeter),
      note(throw),
    ]
    :skipped(_) => ["{number}", "-", "-", "-", "-", "-", "skipped, as it has no setting"]
  }

  with_second(cells, rounds_cell(entry.turn), has_repeat)
}

fn rounds_cell(turn: Turn) -> Text {
  if turn.is_in_repeat() { turn.rounds.map(round => "{round}").join(".") } else { "-" }
}

spec fn is_nearest_mm(cell: [u8], micrometers: Int) -> Bool {
  parsed_int(cell) is some(mm) and -500 <= mm * 1000 - micrometers <= 500
}

spec fn wait_note(throw: Throw) -> [u8] {
  if throw.wait_ms <= 0 { return "" }
  "waited " + fixed_point_text(throw.wait_ms, 3) + " s for the " + throw.slowest.name
}

fn distance_from_spot(throw: Throw, shot: Shot) -> Int {
  Vector {
    x: throw.flight.across - shot.spot.across_mm * millimeter,
    y: throw.flight.depth - shot.spot.depth_mm * millimeter,
    z: 0,
  }.length()
}

fn note(throw: Throw) -> Text {
  var notes = List<Text>()
  if throw.wait_ms > 0 {
    notes.push("waited {seconds(throw.wait_ms)} s for the {throw.slowest.name}")
  }

  // A session is proved never to throw such a ball, but the report doesn't rely on that.
  if not throw.flight.is_good() { notes.push("hit the net or missed the table") }
  notes.join(", and ")
}

fn summary(entries: [Entry]) -> Text {
  var thrown = 0, waited = 0, total_wait_ms = 0, end_ms = 0
  for entry in entries {
    :thrown(throw) = entry.outcome else continue
    thrown += 1
    if throw.wait_ms > 0 { waited += 1 }
    total_wait_ms += throw.wait_ms
    end_ms = entry.at_ms
  }

  waits = if waited == 0 {
    "None had to wait."
  } else {
    "{waited.with_commas()} had to wait, for {seconds(total_wait_ms)} s in all."
  }

  "Threw {thrown.with_commas()} of {entries.size.with_noun("shot")} in {seconds(end_ms)} s. {waits}\n"
}

test two_places {
  12_345, 1000  => "12.35"
  -12_344, 1000 => "-12.34"
  -4, 1000      => "0.00"
  -50, 1000     => "-0.05"
}

test "a ball that isn't good is shown as such" {
  still = machine.Machine.new().pose
  throw = Throw { pose: still, flight: flight.fly(still.launch()), wait_ms: 5, slowest: :head }
  expect note(throw) == "waited 0.005 s for the head, and hit the net or missed the table"
}
