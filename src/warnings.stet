// The warnings under the plan's table. Each `specified_` function says what the code with the rest
// of its name has to write.
part of report

// The skipped shots come first, and then the close landings.
spec fn specified_warnings(plan: Plan) -> [u8] {
  specified_skip_warnings(plan.rows)
    + plan.close_landings.flat_map(close => specified_landing_warning(close))
}

spec fn specified_skip_warnings(rows: [Row]) -> [u8] {
  row = rows.last() else return []
  before = specified_skip_warnings(rows[..rows.size - 1])
  :skip(obstacle, arcs) = row.action else return before
  before + specified_skip_warning(rows.size, row.shot, obstacle, arcs)
}

spec fn specified_skip_warning(number: Int, shot: Shot, obstacle: Obstacle, arcs: [Arc]) -> [u8] {
  reason = obstacle.reason(shot.arc).bytes + "." + advice(arcs)
  "No setting for shot " + signed_decimal(number) + ": " + reason + "\n"
}

spec fn specified_landing_warning(close: CloseLanding) -> [u8] {
  "Shot "
    + signed_decimal(close.shot + 1)
    + " lands less than 0.2 s after shot "
    + signed_decimal(close.after + 1)
    + ".\n"
}

fn warnings(plan: Plan) -> Text {
  claim result == specified_warnings(plan)

  skip_warnings(plan.rows) + landing_warnings(plan.close_landings)
}

fn skip_warnings(rows: [Row]) -> Text {
  claim result == specified_skip_warnings(rows)

  var text = ""
  for i, row in rows {
    // The proof needs a long search without this.
    invariant text == specified_skip_warnings(rows[..i])

    // The specification works back from the last row.
    prove rows[..i + 1][..i] == rows[..i]
    :skip(obstacle, arcs) = row.action else continue
    text.add(skip_warning(i + 1, row.shot, obstacle, arcs))
  }

  text
}

fn skip_warning(number: Int, shot: Shot, obstacle: Obstacle, arcs: [Arc]) -> Text {
  claim result == specified_skip_warning(number, shot, obstacle, arcs)

  "No setting for shot {number}: {obstacle.reason(shot.arc)}.{advice(arcs)}\n"
}

fn advice(arcs: [Arc]) -> Text {
  if arcs.is_empty() { "" } else { " Try {arcs.map(arc => arc.name).join(" or ")}." }
}

fn landing_warnings(pairs: [CloseLanding]) -> Text {
  claim result == pairs.flat_map(close => specified_landing_warning(close))

  var text = ""
  for close in pairs { text.add(landing_warning(close)) }

  text
}

fn landing_warning(close: CloseLanding) -> Text {
  claim result == specified_landing_warning(close)

  "Shot {close.shot + 1} lands less than 0.2 s after shot {close.after + 1}.\n"
}
