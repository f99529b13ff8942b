// Compares all that the tool prints with a file in printouts/, and lets a test pick out the part
// that it's about.
import server/scenarios { CommandResult, run_command }
import ../main { with_tool }

const files = embed "printouts/"

pub type Printout { text: Text }

pub fn saved_printout(name: Str) -> Text {
  (_, bytes) = files.first_where(file => file.0 == "{name}.out") else panic("no such printout")
  bytes.utf8_lossy()
}

// Runs a drill, which is given without its last line's end, and expects just the bytes of
// printouts/NAME.out, with nothing on standard error.
pub fn expect_printout(name: Str, input: Str, args: Str = "", exit_code: u8 = 0) -> Printout {
  text = saved_printout(name)
  with_tool(() => {
    expect run_command(args, input: "{input}\n") == CommandResult { exit_code, stdout: text }
  })

  Printout { text }
}

pub fn Printout.plan_column(self, heading: Str) -> Text { @column("Plan for ", heading) }

pub fn Printout.drill_column(self, heading: Str) -> Text { @column("Drill", heading) }

// Returns a column's cells with spaces between them, and a dash where a row stops short of it.
fn Printout.column(self, title: Str, heading: Str) -> Text {
  paragraphs = @text.split_text("\n\n").list()
  at = paragraphs.find_where(paragraph => paragraph.starts_with(title)) else panic("no such table")
  lines = paragraphs[at + 1].lines()
  column = lines[0].words().list().find(heading) else panic("no such column")
  lines[2..].map(row => row.words().get(column) else "-").join(" ")
}

pub fn Printout.warnings(self) -> List<Str> {
  @text.lines().filter(line => line.starts_with("No setting ") or line.starts_with("Shot "))
}

pub fn Printout.summary(self) -> Str { @text.lines().last() else panic("nothing was printed") }
