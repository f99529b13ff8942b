import unicode

test "columns are as wide as their widest cell, and no line ends in a space" {
  rows: List<List<Text>> = [["n", "note"], ["", ""], ["100", "a b"], ["7"]]
  expect format(rows, [:right, :left]) == "  n  note\n\n100  a b\n  7\n"
}

table Cell | text: Str {
  empty    | ""
  dash     | "-"
  number   | "-12.50"
  words    | "waited for the head"
}

type CellRow = List<Cell> where it.size <= 4

test "it agrees with unicode.format_table" (cells: List<CellRow>, aligns: [Align; 4]) {
  rows = cells.map(row => row.map(cell => Text(cell.text)))
  their_aligns = aligns.map(align => if align is :left { unicode.Align.left } else { :right })
  expect format(rows, aligns) == unicode.format_table(rows, their_aligns)
}
