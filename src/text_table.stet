// Lines up rows of ASCII text in columns. unicode.format_table does the same, but makes no claims,
// so nothing could be proved about the rows that are printed.

pub type Align = left | right

const spaces_between = 2

// What a reader sees in some text, however it's spaced.
spec fn words_in(text: [u8]) -> List<List<u8>> { text.parts(' ').filter(word => word.size > 0) }

// Whether a line has the words of these cells, in order, and nothing else but spaces.
pub spec fn shows(line: [u8], cells: [Text]) -> Bool {
  opaque

  words_in(line) == cells.flat_map(cell => words_in(cell))
}

pub spec fn fits_on_a_line(cells: [Text]) -> Bool {
  every cell in cells { not cell.has('\n') }
}

// Each column is as wide as its widest cell. A row may leave out its last cells.
pub fn format(rows: [List<Text>], aligns: [Align]) -> Text {
  proved require every row in rows { fits_on_a_line(row) }

  // Each row becomes one line, in order, and every line is ended.
  claim result.parts('\n').size == rows.size + 1 and result.parts('\n')[rows.size] == ""
  claim every i, row in rows { shows(result.parts('\n')[i], row) }

  var widths = List.filled(aligns.size, 0)
  for row in rows {
    for column, cell in row { widths[column] = max(widths[column], cell.size) }
  }

  var text = ""
  for done, row in rows {
    invariant text.parts('\n').size == done + 1 and text.parts('\n')[done] == ""

    line = format_row(row, widths, aligns)
    proof line_is_added(text, line)
    text.add(line)
    text.push('\n')
  }

  text
}

// Spaces are only written before a cell, so that none ends the line.
fn format_row(cells: [Text], widths: [Int], aligns: [Align]) -> Text {
  claim shows(result, cells)
  claim if fits_on_a_line(cells) { not result.has('\n') }

  var line = "", spaces = 0
  for column, cell in cells {
    invariant line.is_empty() or spaces > 0
    invariant spaces >= 0
    invariant words_in(line) == cells[..column].flat_map(done => words_in(done))
    invariant if fits_on_a_line(cells) { not line.has('\n') }

    padding: Size = widths[column] - cell.size
    if aligns[column] is :right { spaces += padding }
    if not cell.is_empty() {
      proof spaces_separate_words(line, spaces, cell)
      line.add(" ".repeat(spaces))
      line.add(cell)
      spaces = 0
    }

    spaces += spaces_between + if aligns[column] is :left { padding } else { 0 }
  }

  line
}

proof fn spaces_separate_words(before: [u8], spaces: Int, after: [u8]) {
  require spaces > 0 or (spaces == 0 and before.size == 0)
  claim words_in(before + repeated_byte(' ', spaces) + after) == words_in(before) + words_in(after)
  decreases spaces

  if spaces > 0 {
    rest = repeated_byte(' ', spaces - 1) + after
    spaces_separate_words([], spaces - 1, after)
    parts_join(before, ' ', rest)
  }
}

proof fn line_is_added(text: [u8], line: [u8]) {
  require text.parts('\n').last() == "", not line.has('\n')
  claim (text + line + ['\n']).parts('\n')
    == text.parts('\n')[..text.parts('\n').size - 1] + [line, ""]
}
