// Compares the whole command with a slow model of SPEC.md, which calls none of the program's code.
// Unlike any_log_model.tests, it reads no log. It writes a well-formed one from batches that it
// already knows, so it can't share a mistake in how batches are rebuilt.
import csv
import time
import server/scenarios { read_file, run_command }
import ../test_helpers/whole_command { with_plan }

const plan =
  "product,can_size,min_celsius,minutes\npeas,A2,121,1\npeas,A10,121,2\ncorn,A2,118,1.5\n"

table Can    | label: Str | minimum: Int | seconds: Int {
  small_peas | "peas,A2"  | 121          | 60
  large_peas | "peas,A10" | 121          | 120
  corn       | "corn,A2"  | 118          | 90
}

// Most cases are good ones, so that a fair share of the batches pass.
table Heat | celsius: Int {
  exact    | 121
  hot      | 122
  hotter   | 125
  warm     | 118
  cold     | 117
}

table Pause | seconds: Int {
  full      | 60
  half      | 30
  most      | 59
  short     | 2
  gap       | 61
}

type Ending = cooled_and_done | cooled | aborted | done_uncooled

// An operator's reading, if there is one, is taken a second before the recorder's.
data Sample { pause: Pause, heat: Heat, by_hand: Heat? }
type Samples = List<Sample> where it.size <= 12

data Run {
  is_second_cooker: Bool,
  can: Can,
  other_can: Can?,
  samples: Samples,
  ending: Ending,
  is_left_hot: Bool,
}

type Runs = List<Run> where 1 <= it.size <= 6

fn Run.cans(self) -> List<Can> {
  if @other_can is some(other) { [@can, other] } else { [@can] }
}

// Tries every pair of readings as the two ends of the stretch.
fn is_enough(samples: [Sample], can: Can) -> Bool {
  for first in 0..samples.size {
    for last in first + 1..samples.size {
      later = samples[first + 1..last + 1]
      is_unbroken = samples[first].heat.celsius >= can.minimum
        and later.all(sample => sample.heat.celsius >= can.minimum and sample.pause.seconds <= 60)
        and not later.any(sample => sample.by_hand is some(heat) and heat.celsius < can.minimum)
      if is_unbroken and later.sum(sample => sample.pause.seconds) >= can.seconds { return true }
    }
  }

  false
}

// A cooker that's still above 100 C after `done` is a bad line.
fn Run.is_hot_with_no_batch(self) -> Bool { @is_left_hot and @ending != :cooled }

fn expected_baskets(runs: [Run]) -> List<Text> {
  var names = List<Text>()
  for number, run in runs {
    is_completed = run.ending is :cooled_and_done | :cooled
    if is_completed and run.cans().all(can => is_enough(run.samples, can)) { continue }
    for place in 0..run.cans().size { names.push("B{number}-{place}") }
  }

  names.sorted()
}

// The two cookers run side by side, so their lines are interleaved.
fn write_log(runs: [Run], is_manual_late: Bool) -> Text {
  var lines = List<(Int, Text)>(), clocks = [0, 0]
  for number, run in runs {
    cooker = if run.is_second_cooker { 1 } else { 0 }
    edit now = clocks[cooker]
    for place, can in run.cans() {
      lines.push((now, "R{cooker},LOAD,B{number}-{place},{can.label}"))
    }

    lines.push((now, "R{cooker},PHASE,heat"))
    lines.push((now, "R{cooker},TEMP,125"))
    lines.push((now, "R{cooker},PHASE,cook"))
    for sample in run.samples {
      now += sample.pause.seconds
      if sample.by_hand is some(heat) {
        lines.push((now - 1, "R{cooker},MANUAL,{heat.celsius},Ann"))
      }

      lines.push((now, "R{cooker},TEMP,{sample.heat.celsius}"))
    }

    phases: List<Str> = match run.ending {
      :cooled_and_done => ["cool", "done"]
      :cooled => ["cool"]
      :aborted => ["abort", "cool", "done"]
      :done_uncooled => ["done"]
    }

    for phase in phases {
      lines.push((now, "R{cooker},PHASE,{phase}"))
      now += 30
      celsius = if phase == "done" and not run.is_left_hot { 100 } else { 125 }
      lines.push((now, "R{cooker},TEMP,{celsius}"))
    }
  }

  lines.sort_by(line => (is_manual_late and line.1.contains("MANUAL"), line.0))
  lines.map(((second, rest)) => "{time.format(Moment.from_seconds(second))},{rest}\n").join("")
}

// Returns the exit code and the rows of examine.csv, without its header.
fn review_log(log: [u8]) -> (Int, List<List<Text>>) {
  var answer = (0, List<List<Text>>())
  with_plan(plan, () => {
    exit_code = run_command("--schedule plan --out review -", log).exit_code
    rows = csv.rows(read_file("review/examine.csv") else "missing", ',')
    answer = (exit_code, copy rows[1..])
  })

  answer
}

test "the listed baskets are the model's" (runs: Runs, is_manual_late: Bool) with scenarios {
  (exit_code, rows) = review_log(write_log(runs, is_manual_late))
  bad_lines = List.filled(runs.count(run => run.is_hot_with_no_batch()), Text(""))
  expected = bad_lines + expected_baskets(runs)  // A bad line's row has no basket.
  expect rows.map(row => row[3]).sorted() == expected
  expect exit_code == if expected.is_empty() { 0 } else { 1 }
}
