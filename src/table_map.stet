// Draws the player's half of the table from the player's side, with a mark where each ball landed.

import ./court { half_length_mm, half_width_mm }
import ./flight { Flight, millimeter }

// A character is about twice as tall as it's wide, so this keeps the table's shape.
const columns = 31
const rows = 14

pub fn draw(flights: [Flight]) -> Text {
  var counts = [[0; columns]; rows]
  for flown in flights {
    if not flown.is_good() { continue }  // It has no place on the map, and its row says so.
    row = cell(flown.depth, half_length_mm * millimeter, rows)
    column =
      cell(flown.across + half_width_mm * millimeter, 2 * half_width_mm * millimeter, columns)
    counts[row][column] += 1
  }

  half_net = "#".repeat(columns / 2)
  var text = "{half_net} net {half_net}\n"
  for row in counts {
    text.add(" |")
    for column, count in row { text.add(mark(count, column == columns / 2)) }
    text.add("|\n")
  }

  text + " +{"-".repeat(columns)}+\n"
}

// Divides the positions from 0 to the length, inclusive, evenly among the cells.
fn cell(position: Int, length: Int, cells: Int) -> Int { position * cells / (length + 1) }

fn mark(count: Int, is_center_line: Bool) -> Text {
  match count {
    0 => if is_center_line { ":" } else { " " }
    1 => "o"
    2..=9 => "{count}"
    else => "*"
  }
}
