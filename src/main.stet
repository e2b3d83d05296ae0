// stock-repair TABLE --confusions FILE --out FOLDER
//
// This is the only module that uses files. The others take text and return text.
import cli
import file_trees
import io
import system
import ./inputs { Mistake }
import ./passages
import ./readings { SwapLimit }
import ./repair { History }
import ./reports
import ./rules { Rules, default_review_cost }
import ./solver { ReviewCost }

// No file that's already there is changed or removed: the only write is of a folder that's new.
claim never uses files except [
  io.read,
  io.exists,
  file_trees.save_tree_with,
  file_trees.TreeWriter.add_file,
]

claim before file_trees.save_tree_with(_, options, _) { not options.replace_target }

// Repairs misread prices in a transcribed market table. Exits with 0 if every row is settled, 1 if
// some need review, 2 if an input is refused, and 3 if the results can't be saved.
data Options {
  transcription: cli.File,   // CSV of date, share, high, low, close, change
  confusions: cli.File,      // CSV of scanned, printed, cost
  splits: cli.File?,         // CSV of date, share, new, old, and optionally rounding
  dividends: cli.File?,      // CSV of date, share, amount, and optionally rounding
  gaps: cli.File?,           // CSV of date, reason (missing or no trading), and optionally share
  out: cli.File,             // a new folder for the results
  max_swaps: SwapLimit = 2,  // the most confusions in one cell
  // a repair has to cost less (default: 3 times the dearest cost, plus 1)
  review_cost: ReviewCost?,
}

Options is cli.Cli {
  transcription as "TABLE",
  confusions as "--confusions FILE",
  splits as "--splits FILE",
  dividends as "--dividends FILE",
  gaps as "--gaps FILE",
  out as "--out FOLDER"
}

// The ways that a run can fail. Each one holds the message for the user.
type Failure = refused(Text) | not_saved(Text)

fn run(options: Options) -> u8 {
  // What's saved is the table as it was read, and the repair of that same table by the user's
  // rules.
  claim before save(_, kept, saved) {
    (any io.read(path, _) returned bytes {
      path == options.transcription.path() and bytes == kept.bytes
    })
      and last inputs.shares(text) returned parsed
      and text == kept
      and last load_rules returned loaded
      and last repair.of_shares(given, used) returned repaired
      and identical(given, parsed)
      and identical(used, loaded)
      and identical(repaired, saved)
  }

  out = options.out.path()
  is_taken = io.exists(out) catch e { fail Failure.not_saved("{e.unquoted()}") }
  if is_taken { fail taken(out) }  // Saving would refuse it too, but only after all the work.

  table_path = options.transcription.path()
  transcription = read_text(table_path)
  shares = inputs.shares(transcription) catch e { fail refusal(table_path, e) }
  rules = load_rules(options)

  // One list of declarations may serve many tables, but a misspelled name shouldn't go unnoticed.
  for name in rules.unquoted_shares(shares) {
    Log.line("stock-repair: warning: {name} is declared, but isn't in the table")
  }

  histories = repair.of_shares(shares, rules)
  save(out, transcription, histories) catch e {
    fail if e.code == "exists" { taken(out) } else { Failure.not_saved("couldn't save {out}: {e}") }
  }

  Console.print(reports.summary(histories))
  if reports.count(histories, :review) > 0 { 1 } else { 0 }
}

fn load_rules(options: Options) -> Rules {
  // The user's limits are used as they were given.
  claim if succeeds { result.max_swaps == options.max_swaps }
  claim if succeeds and options.review_cost is some(cost) { result.review_cost == cost }

  confusions = load(options.confusions.path(), text => inputs.confusions(text))
  review_cost = options.review_cost else default_review_cost(confusions)
  var rules = Rules { confusions, max_swaps: options.max_swaps, review_cost }
  if options.splits is some(file) {
    rules.splits = load(file.path(), text => inputs.splits_by_share(text))
  }

  if options.dividends is some(file) {
    rules.dividends = load(file.path(), text => inputs.dividends_by_share(text))
  }

  if options.gaps is some(file) { rules.gaps = load(file.path(), text => inputs.gaps(text)) }

  rules
}

fn read_text(path: Path) -> Text {
  bytes = io.read(path) catch e { fail Failure.refused("{e.unquoted()}") }
  bytes.into_text() else fail Failure.refused("{path}: it isn't UTF-8")
}

fn load<T: Owned>(path: Path, parse: fn(Str) -> T fails Mistake) -> T {
  parse(read_text(path)) catch Mistake(e) { fail refusal(path, e) }
}

fn refusal(path: Path, mistake: Mistake) -> Failure {
  :refused("{path}, line {mistake.line}: {mistake.message}")
}

fn taken(out: Path) -> Failure {
  :refused("{out} already exists, and results only go in a new folder")
}

// The folder appears whole or not at all, and never replaces anything.
fn save(out: Path, transcription: Str, histories: [History]) {
  options = system.TreeOptions { max_total_bytes: Size.largest(), mode: 0o666 }
  file_trees.save_tree_with(out, options, (edit folder) => {
    folder.add_file("transcription.csv", add => add(transcription))
    folder.add_file("prices.csv", add => {
      add(reports.prices_header)
      for history in histories { add(reports.prices(history)) }
    })

    folder.add_file("repairs.csv", add => {
      add(reports.repairs_header)
      for history in histories { add(reports.repairs(history)) }
    })

    folder.add_file(
      "review.txt",
      add => for history in histories { add(passages.describe(history)) },
    )
  })
}

// Prints the message on standard error, with any control characters escaped, and returns the code.
fn report_error(exit_code: u8, message: Str) -> u8 {
  io.report(exit_code, "stock-repair: {system.unquoted_line(message)}")
}

pub fn main() -> u8 {
  options = cli.read<Options>("stock-repair", reject_repeats: true) catch e { return cli.report(e) }
  run(options) catch failure {
    match failure {
      :refused(message) => report_error(2, message)
      :not_saved(message) => report_error(3, message)
    }
  }
}
