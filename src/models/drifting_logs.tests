// Compares the whole command with any_log_model.tests, when it's given a tolerance.
import time
import server/scenarios
import ../test_helpers/random_logs { draw_log }
import ../test_helpers/reports { Report, actual_report, expect_model_review }
import ./any_log_model { Degrees }

const tolerances: List<Degrees> = [0, 0.5, 1, 5]
const fixed_seeds = 300

test "an untidy log with checks gets the model's review" (seed: u64, has_pause: Bool, choice: u8)
    with scenarios {
  expect_model_review(
    draw_log(seed, has_pause, has_checks: true),
    tolerances[Int(choice) % tolerances.size],
  )
}

fn fixed_log(seed: Int) -> Text { draw_log(u64(seed), has_pause: false, has_checks: true) }

test "so does each of a fixed set of them" with scenarios {
  set_time_limit(120s)
  expect_model_review(fixed_log(each(0..fixed_seeds)), 0.5)
}

test "in that set, batches pass, and each of the thermometer's findings is at times the only one" {
  set_time_limit(120s)
  batches =
    List.filled_by(fixed_seeds, fixed_log).flat_map(log => any_log_model.answer(log, 0.5).batches)
  expect batches.count(batch => batch.passes) >= 30
  reasons = batches.flat_map(batch => batch.listed).map(entry => entry.reason)
  for alone in [
    "the recorder read above the thermometer",
    "no thermometer reading confirms the recorder",
    "the recorder read high at its next check",
  ] {
    expect (alone, reasons.has(alone)) == (alone, true)
  }
}

fn stretches(report: Report) -> List<List<Text>> {
  report.sheets.map(lines => lines.filter(line => line.contains("Longest stretch")))
}

test "a tolerance takes nothing off the list, and changes no longest stretch" (seed: u64)
    with scenarios {
  log = draw_log(seed, has_pause: false, has_checks: true)
  (before, after) = (actual_report(log), actual_report(log, 0.5))
  expect before.list.all(row => after.list.any(other => other[0] == row[0]))
  expect stretches(after) == stretches(before)
}

table Row | text: Str {
  load    | "LOAD,B,peas,A2"
  heat    | "PHASE,heat"
  cook    | "PHASE,cook"
  cool    | "PHASE,cool"
  done    | "PHASE,done"
  hot     | "TEMP,122"
  hotter  | "TEMP,123"
  lower   | "MANUAL,121,Ann"
  same    | "MANUAL,122,Ann"
  higher  | "MANUAL,123,Ann"
}

// With so few choices, shared times and overlapping phases and batches are common.
table Wait | seconds: Int {
  no_time  | 0
  second   | 1
  gap      | 60
  set_back | -60
}

type Steps = List<(Wait, Row)> where it.size <= 24

// The steps follow a cook that has been confirmed only at its start.
fn check_steps(steps: [(Wait, Row)]) {
  start: List<(Wait, Row)> = [
    (:no_time, :load),
    (:no_time, :cook),
    (:no_time, :hot),
    (:no_time, :same),
    (:gap, :hot),
  ]
  var now = Moment.epoch(), log = ""
  for (wait, row) in start + steps {
    now += wait.seconds * 1s
    log.add("{time.format(now)},R1,{row.text}\n")
  }

  expect_model_review(log, 0.5)
}

test "any lines, at any distance apart, get the model's checks" (steps: Steps) with scenarios {
  check_steps(steps)
}

test "so do two manual readings around the start of the next batch's cook" with scenarios {
  set_time_limit(120s)
  check_steps([
    (:no_time, :cool),
    (each(Wait.no_time, Wait.gap), :load),
    (:no_time, :cook),
    (:no_time, :hot),
    (each(Wait.all), each(Row.lower, Row.same, Row.higher)),
    (each(Wait.all), each(Row.lower, Row.same, Row.higher)),
    (:gap, :cool),
  ])
}
