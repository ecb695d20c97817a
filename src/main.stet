// The cookreview command: reads the schedule and the log, and saves the review.
import cli
import file_trees
import io
import system
import time
import ./cook_log { CookLog, LogReader }
import ./examine_csv
import ./outcome
import ./promises  // Nothing calls it, but this makes its claims part of the program.
import ./readings { TimeLimit }
import ./schedule { InvalidSchedule, Schedule }
import ./selection { Selection }
import ./settings { Settings }
import ./sheet
import ./summary
import ./thermometer { Tolerance }

// Files are only written by the call that saves a folder whole or not at all.
claim never uses files except [
  files.read,
  file_trees.save_tree_with,
  file_trees.TreeWriter.add_file,
]

// Checks each batch in a cannery's cooker log against the schedule, and lists the baskets that a
// qualified person must examine. Exits with 0 if there's nothing to examine, 1 if there is, 2 if
// the input was refused, and 3 if the review couldn't be written.
data Options {
  log: cli.FileOrDash,  // the cookers' log, or - for standard input
  schedule: cli.File,  // a CSV file with the columns product, can_size, min_celsius and minutes
  out: cli.File,  // a new folder for the review sheets and the list
  max_gap: TimeLimit = 60s,  // the longest time between two readings that isn't a gap
  max_silence: TimeLimit = 15m,  // the longest that a batch's records may stop before cooling
  tolerance: Tolerance?,  // check each recorder against the thermometer, to within this many C
  day: time.Date?,  // review only this day's batches and bad lines
}

Options is cli.Cli {
  log as "LOG",
  schedule as "--schedule FILE",
  out as "--out FOLDER",
  tolerance as "--tolerance DEGREES",
  day as "--day YYYY-MM-DD"
}

fn Options.settings(self) -> Settings {
  Settings { max_gap: @max_gap, max_silence: @max_silence, tolerance: @tolerance }
}

// Each case holds the message for the user.
type Failure = refused(Text) | not_written(Text)

fn read_schedule(file: cli.File) -> Schedule {
  text = io.read_text(file.path()) catch e { fail Failure.refused(e.unquoted()) }
  schedule.parse(text) catch InvalidSchedule(e) {
    fail Failure.refused("{file.text()}: line {e.line}: {e.message}")
  }
}

fn read_log(file: cli.FileOrDash) -> CookLog {
  var reader = LogReader.new()
  io.reader_or_stdin(file.path()).each_line(line => reader.add_line(line)) catch e {
    fail Failure.refused(e.unquoted())
  }

  // An export that failed mustn't look like a day on which everything passed.
  log = reader.finish()
  if log.batches.is_empty() and log.bad_lines.is_empty() {
    fail Failure.refused("{file.text()}: the log has no batches")
  }

  log
}

// The folder appears whole or not at all. It's never one that's in use, since an earlier review may
// have been signed, and its leftover sheets would be taken for this one's.
fn save_review(folder: cli.File, shown: Selection, summary_text: Str) {
  options = system.TreeOptions {
    max_total_bytes: Size.largest(),
    max_entries: Size.largest(),
    mode: 0o666,
    allow_empty_target: true,
  }

  file_trees.save_tree_with(folder.path(), options, (edit tree) => {
    tree.add_file("summary.txt", add => add(summary_text))
    tree.add_file("examine.csv", add => add(examine_csv.text(shown)))
    for entry in shown.batches {
      page = sheet.text(entry, shown.settings)
      tree.add_file("batch-{entry.number.zero_pad(4)}.txt", add => add(page))
    }
  }) catch e {
    if e.code == "exists" {
      fail Failure.not_written("{folder.text()}: it's already there, so name a new folder")
    }

    fail Failure.not_written("the review couldn't be saved: {e.operator_message()}")
  }
}

// Returns whether all is clear.
fn run(options: Options) -> Bool {
  // A summary is never printed for a review that wasn't saved.
  claim before io.write_stdout(_) { save_review returned _ }

  plan = read_schedule(options.schedule)
  log = read_log(options.log)
  whole = outcome.assess(log, plan, options.settings())
  shown = selection.select(whole, options.day)
  if options.day is some(day) and shown.is_empty() {
    fail Failure.refused("{options.log.text()}: the log has no batches on {day}")
  }

  summary_text = summary.text(shown)
  save_review(options.out, shown, summary_text)
  io.write_stdout(summary_text) catch e {
    fail Failure.not_written("the review was saved, but not printed: {e.unquoted()}")
  }

  shown.is_all_clear()
}

fn report_error(exit_code: u8, message: Str) -> u8 {
  io.report(exit_code, "cookreview: {system.unquoted_line(message)}")
}

fn main() -> u8 {
  options = cli.read<Options>("cookreview") catch e { return cli.report(e) }
  is_all_clear = run(options) catch failure {
    return match failure {
      :refused(message) => report_error(2, message)
      :not_written(message) => report_error(3, message)
    }
  }

  if is_all_clear { 0 } else { 1 }
}
