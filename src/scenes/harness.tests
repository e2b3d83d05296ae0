// Helpers for the tests that run the real main on a simulated machine.
import csv
import server/scenarios { CommandResult, read_file, run_command, write_file }
import ../main as program

pub const header = "date,share,high,low,close,change\n"
pub const command = "table --confusions confusions --out out"

// The first two differ only in which kind of slip is the cheaper.
pub const cheap_digits = "scanned,printed,cost\n3,5,1\n5,3,1\nl,1,2\n"
pub const cheap_letter = "scanned,printed,cost\nl,1,1\n3,5,2\n5,3,2\n"
pub const more_digits = cheap_letter + "8,4,3\n4,8,3\n"
pub const sample_confusions: [u8] = embed "../../sample/confusions.csv"

// Acme's second close is really 20 5/8.
pub const repairable = header
  + "1962-05-28,Acme,21,19 15/16,20,-1/16\n"
  + "1962-05-29,Acme,2l,20,20 3/8,+5/8\n"
  + "1962-05-30,Acme,21,20,20¾,+⅛\n"

// Runs a test's commands on a machine that has this table and these confusions.
pub fn with_table(text: Str, confusions: [u8], scene: fn()) {
  files = [("table", text.bytes), ("confusions", confusions)]
  scenarios.run(program.main, autostart: false, files: files, scene)
}

// Runs the command with a file for each kind of declaration that's given. Leave out the headers.
pub fn run_declaring(
  splits: Str? = none,
  dividends: Str? = none,
  gaps: Str? = none,
) -> CommandResult {
  kinds = [
    ("splits", "date,share,new,old,rounding", splits),
    ("dividends", "date,share,amount,rounding", dividends),
    ("gaps", "date,reason,share", gaps),
  ]

  var arguments: Text = command
  for (kind, headings, declared) in kinds {
    rows = declared else continue
    write_file(kind, "{headings}\n{rows}\n")
    arguments.add(" --{kind} {kind}")
  }

  run_command(arguments)
}

pub fn refused(message: Str) -> CommandResult {
  CommandResult { exit_code: 2, stderr: "stock-repair: {message}\n" }
}

pub fn saved_text(name: Str) -> Text { read_file("out/{name}") else panic("{name} wasn't saved") }

// Returns the lines of a saved CSV file, after its header.
pub fn saved_rows(name: Str) -> List<Text> { saved_text(name).lines()[1..].map(line => copy line) }

// Returns these columns of each row, without the ' that keeps a spreadsheet from altering a cell.
pub fn saved_cells(name: Str, headings: [Str]) -> List<List<Text>> {
  rows = csv.rows(saved_text(name), ',') catch _ { panic("{name} isn't CSV") }
  expect rows.all(row => row.size == rows[0].size)
  rows[1..].map(row => headings.map(heading => {
    at = rows[0].find_where(cell => cell == heading) else panic("{name} has no {heading}")
    copy row[at].trim_prefix("'")
  }))
}

pub fn saved_column(name: Str, heading: Str) -> List<Text> {
  saved_cells(name, [heading]).map(row => row[0])
}

pub fn saved_change_from() -> List<Text> { saved_column("prices.csv", "change_from") }

// Returns the line of review.txt for each row that's in review.
pub fn lines_in_review() -> List<Text> {
  saved_text("review.txt").lines().filter(line => line.starts_with(">")).map(line => copy line)
}

// Returns what each of those lines says after the row's cells.
pub fn remarks_in_review() -> List<Text> {
  lines_in_review().filter_map(line => copy (try line.split_text("  ").last()).trim())
}
