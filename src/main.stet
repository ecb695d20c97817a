// The cookreview command: reads the schedule and the log, and reports the review.
import cli
import io
import system
import ./cook_log { CookLog, LogReader }
import ./outcome { Outcome }
import ./schedule { InvalidSchedule, Schedule }
import ./summary

// Checks each batch in a cannery's cooker log against the schedule, and lists the baskets that a
// qualified person must examine. Exits with 0 if there's nothing to examine, 1 if there is, 2 if
// the input was refused, and 3 if the review couldn't be written.
data Options {
  log: cli.FileOrDash,    // the cookers' log, or - for standard input
  schedule: cli.File,     // a CSV file with the columns product, can_size, min_celsius and minutes
  max_gap: MaxGap = 60s,  // the longest time between two readings that isn't a gap
}

type MaxGap = Duration where it > 0s, "has to be more than 0s"

Options is cli.Cli { log as "LOG", schedule as "--schedule FILE" }

// Each case holds the message for the user.
type Failure = refused(Text) | not_written(Text)

fn read_schedule(file: cli.File) -> Schedule {
  text = io.read_text(file.path()) catch e { fail Failure.refused(e.unquoted()) }
  schedule.parse(text) catch InvalidSchedule(e) {
    fail Failure.refused("{file.text()}: line {e.line}: {e.message}")
  }
}

fn read_log(file: cli.FileOrDash) -> CookLog {
  var reader = LogReader.new()
  io.reader_or_stdin(file.path()).each_line(line => reader.add_line(line)) catch e {
    fail Failure.refused(e.unquoted())
  }

  // An export that failed mustn't look like a day on which everything passed.
  log = reader.finish()
  if log.batches.is_empty() and log.bad_lines.is_empty() {
    fail Failure.refused("{file.text()}: the log has no batches")
  }

  log
}

fn run(options: Options) -> Outcome {
  plan = read_schedule(options.schedule)
  result = outcome.assess(read_log(options.log), plan, options.max_gap)
  io.write_stdout(summary.text(result)) catch e {
    fail Failure.not_written("the summary wasn't printed in full: {e.unquoted()}")
  }

  result
}

fn report_error(exit_code: u8, message: Str) -> u8 {
  io.report(exit_code, "cookreview: {system.unquoted_line(message)}")
}

fn main() -> u8 {
  options = cli.read<Options>("cookreview") catch e { return cli.report(e) }
  result = run(options) catch failure {
    return match failure {
      :refused(message) => report_error(2, message)
      :not_written(message) => report_error(3, message)
    }
  }

  if result.is_all_clear() { 0 } else { 1 }
}
