// A small table of first guesses, so that a search starts near its answer. The search itself fills
// the table as the program is built, so it can't fall out of step with the flight model.

import ./drill { Arc }
import ./fixed { cos, degree, scale }
import ./flight { millimeter }
import ./pose { rpm, twist_per_turn }
import ./search { Aim, Goal }

// For each arc, the table has a grid of shots down the center line, by depth and by topspin.
data Axis { first: Int, step: Int, size: Int }

const depths = Axis { first: 170 * millimeter, step: 200 * millimeter, size: 7 }
const twists = Axis { first: -90 * twist_per_turn, step: 30 * twist_per_turn, size: 7 }
const cells_per_arc = depths.size * twists.size

const blind_guess = Aim { drive: 1500 * rpm, pan: 0, tilt: 25 * degree }
const centidegree = degree / 100

// At four bytes a cell, the whole table takes 588 bytes.
data Cell { drive_rpm: i16, tilt_centidegrees: i16 }

const cells = solve_cells()

// A cell that can't be reached holds the aim where its search gave up, which is still a fair guess
// for the shots beside it.
fn solve_cells() -> List<Cell> {
  var aims = List<Aim>()
  for arc in Arc.all {
    for row in 0..depths.size {
      for column in 0..twists.size {
        goal = Goal {
          across: 0,
          depth: depths.value(row),
          clearance: arc.clearance_mm * millimeter,
          twist: twists.value(column),
          roll: 0,
        }

        // Starting from a neighbor keeps the build quick.
        neighbor = aims.get(aims.size - if column == 0 { twists.size } else { 1 })
        aims.push(search.refine(goal, neighbor else blind_guess).aim)
      }
    }
  }

  aims.map(aim => Cell {
    drive_rpm: i16(aim.drive / rpm),
    tilt_centidegrees: i16(aim.tilt / centidegree),
  })
}

fn Axis.value(self, index: Int) -> Int { @first + index * @step }

// Returns the first of the two nearest grid lines, and how far the value is toward the second as a
// ratio. For a value outside the grid, that's below 0 or above 1.
fn Axis.locate(self, value: Int) -> (Int, Int) {
  index = ((value - @first) / @step).clamp(0, @size - 2)
  (index, (value - @value(index)) * fixed.one / @step)
}

fn cell_aim(index: Int) -> Aim {
  cell = cells[index]
  Aim { drive: Int(cell.drive_rpm) * rpm, pan: 0, tilt: Int(cell.tilt_centidegrees) * centidegree }
}

fn blend(from: Aim, to: Aim, share: Int) -> Aim {
  Aim {
    drive: from.drive + scale(to.drive - from.drive, share),
    pan: from.pan + scale(to.pan - from.pan, share),
    tilt: from.tilt + scale(to.tilt - from.tilt, share),
  }
}

// Blends the four nearest cells. The guess ignores sidespin, which the search then corrects for.
pub fn first_guess(goal: Goal, arc: Arc) -> Aim {
  (row, depth_share) = depths.locate(goal.depth)
  (column, twist_share) = twists.locate(scale(goal.twist, cos(goal.roll)))
  near = Int(arc) * cells_per_arc + row * twists.size + column
  far = near + twists.size
  straight = blend(
    blend(cell_aim(near), cell_aim(near + 1), twist_share),
    blend(cell_aim(far), cell_aim(far + 1), twist_share),
    depth_share,
  )
  Aim { ..straight, pan: search.bearing(goal.across, goal.depth) }
}
