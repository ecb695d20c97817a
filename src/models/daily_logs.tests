// Compares each day's review with any_log_model.tests, and with the whole log's review.
import random
import time
import server/scenarios { read_file, run_command }
import ../test_helpers/random_logs { draw_log }
import ../test_helpers/reports { expect_model_review }
import ../test_helpers/whole_command { with_files }
import ./any_log_model { Degrees }

// Rewrites an untidy log's times so that midnight falls a few minutes into it. They're the same
// moments, and some lines have another offset than the rest.
fn log_over_midnight(seed: u64) -> Text {
  var rng = random.new(seed)
  usual = -rng.between(1, 8)
  draw_log(seed, has_pause: false, has_checks: true)
    .lines()
    .map(line => {
      written = line.cut(',').0
      at = time.parse(written) else return line
      offset = if rng.below(8) == 0 { [-360, 0, 330][rng.below(3)] } else { usual }
      "{time.Timestamp.of(at).format_with_offset(offset)}{line[written.size..]}"
    })
    .join("\n")
}

// All that such a log can have, with its wrong years.
const days: List<Text> = [
  "1968-12-31", "1969-01-01", "1969-12-31", "1970-01-01", "9969-12-31", "9970-01-01",
]

const fixed_seeds = 60

fn check_against_model(seed: u64, tolerance: Degrees?) {
  log = log_over_midnight(seed)
  for day in days { expect_model_review(log, tolerance, day) }
}

test "each day of an untidy log gets the model's review" (seed: u64, has_tolerance: Bool)
    with scenarios {
  set_time_limit(120s)
  check_against_model(seed, if has_tolerance { 0.5 } else { none })
}

test "so does each day of a fixed set of them" with scenarios {
  set_time_limit(120s)
  check_against_model(u64(each(0..fixed_seeds)), 0.5)
}

test "in that set, the days around midnight often both have batches, and differ in bad lines" {
  set_time_limit(120s)
  pairs = List.filled_by(fixed_seeds, seed => log_over_midnight(u64(seed))).map(log => {
    (any_log_model.answer(log, none, "1969-12-31"), any_log_model.answer(log, none, "1970-01-01"))
  })

  expect pairs.count(((eve, next)) => eve.batches.size > 0 and next.batches.size > 0) >= 30
  expect pairs.count(((eve, next)) => eve.bad_lines != next.bad_lines) >= 30
  expect pairs.any(((eve, next)) => eve.bad_lines.any(line => next.bad_lines.has(line)))
}

// Each is a minute into the next batch's cook, but they aren't all written with the same date.
const check_times: List<Str> = ["2027-01-08T23:02:00-06:00", "2027-01-09T05:02:00Z"]

test "so does each day of a batch with any check of its own, and any two in its cooker's next"
    with scenarios {
  set_time_limit(120s)
  own_check = each("01:00Z,R1,MANUAL,122", "02:00Z,R1,MANUAL,122", "01:00Z,R1,MANUAL,121")
  log = """
    2027-01-07T06:00:00Z,R1,LOAD,B1,peas,A2
    2027-01-07T06:01:00Z,R1,PHASE,cook
    2027-01-07T06:01:00Z,R1,TEMP,122
    2027-01-07T06:02:00Z,R1,TEMP,122
    2027-01-07T06:{own_check},Ann
    2027-01-07T06:02:00Z,R1,PHASE,{each("cool", "abort")}
    2027-01-08T23:00:00-06:00,R1,LOAD,B2,peas,A2
    2027-01-08T23:01:00-06:00,R1,PHASE,cook
    2027-01-08T23:02:00-06:00,R1,TEMP,122
    {check_times[each(0..check_times.size)]},R1,MANUAL,{each(121, 122, 123)},Ann
    {check_times[each(0..check_times.size)]},R1,MANUAL,{each(121, 122)},Bo
    """
  for day in ["2027-01-08", "2027-01-09"] { expect_model_review(log, 0.5, day) }
}

fn list_in(folder: Str) -> List<Text> {
  (read_file("{folder}/examine.csv") else "").lines().map(row => Text(row))
}

test "between them, the days have each sheet unchanged, a pass once, and just the whole list" (
  seed: u64,
) with scenarios {
  set_time_limit(120s)
  log = log_over_midnight(seed)
  with_files(any_log_model.plan, log, () => {
    command = "--schedule plan --tolerance 0.5 log"
    whole = run_command("{command} --out whole")
    codes = days.map(day => run_command("{command} --out {day} --day {day}").exit_code)
    expect codes.has(1) == (whole.exit_code == 1)
    expect Set.of(days.flat_map(day => list_in(day))) == Set.of(list_in("whole"))

    batch_count = whole.stdout.cut(' ').0.to_int() else panic("the summary starts with a count")
    for number in 1..=batch_count {
      name = "batch-{number.zero_pad(4)}.txt"
      sheet = read_file("whole/{name}") else panic("each batch has a sheet")
      copies = days.filter_map(day => read_file("{day}/{name}"))
      expect Set.of(copies) == Set.of([sheet])
      if sheet.contains("\nResult: passed\n") { expect copies.size == 1 }
    }
  })
}

table Row    | text: Str {
  load       | "T06:00:00Z,R1,LOAD,B,peas,A2"
  heat       | "T06:00:00Z,R1,PHASE,heat"
  done       | "T06:00:00Z,R2,PHASE,done"
  cold       | "T23:00:00-06:00,R2,TEMP,20"
  hot        | "T23:00:00-06:00,R2,TEMP,121"
  by_hand    | "T06:00:00Z,R1,MANUAL,110,Ann"
  unreadable | "T06:00:00Z,R1,TEMP,ERR"
  no_offset  | "T06:00:00,R1,MANUAL,110,Ann"
  bare       | ""
}

table Start | text: Str {
  seventh   | "2027-01-07"
  eighth    | "2027-01-08"
  ninth     | "2027-01-09"
  unreal    | "2027-02-30"
  nothing   | ""
}

type Rows = List<(Start, Row)> where it.size <= 12

fn check_rows(rows: [(Start, Row)]) {
  log = rows.map(((start, row)) => "{start.text}{row.text}\n").join("")
  for day in ["2027-01-07", "2027-01-08", "2027-01-09"] { expect_model_review(log, none, day) }
}

test "any lines, with any dates or none, get the model's review of each day" (rows: Rows)
    with scenarios {
  set_time_limit(120s)
  check_rows(rows)
}

test "so does a bad line with any date or none, and any line between it and the day before"
    with scenarios {
  set_time_limit(120s)
  check_rows([
    (:seventh, each(Row.cold, Row.hot)),
    (:eighth, each(Row.all)),
    (each(Start.all), :no_offset),
    (:ninth, each(Row.load, Row.unreadable)),
  ])
}
