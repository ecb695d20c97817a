// Compares the whole command with the model in plain_review.tests, on logs in which things go
// wrong.
import csv
import printf
import random { Rng }
import time
import server/scenarios { count_files_containing, read_file, run_command }
import ./test_helpers/whole_command { with_plan }
import ./plain_review { Answer, Degrees, Verdict }

fn pick(edit rng: Rng, items: [Str]) -> Text { items[rng.below(items.size)] }

data Line { second: Int, cooker: Text, rest: Text }

fn Line.text(self) -> Text {
  "{time.format(Moment.from_seconds(@second))},{@cooker},{@rest}"
}

const products: List<Str> = [
  "peas,A2", "peas,A2", "peas,A2", "peas,A2", "corn,A2", "corn,A2", "peas,A10", "kale,A2",
]

const temperatures: List<Str> = [
  "121", "121", "121", "121", "121.5", "122", "122", "125", "125", "120.999", "118", "117.999",
]

// Most batches are run properly, so that one mishap is often all that stands in a batch's way.
const courses: List<Str> = [
  "heat cook cool done",
  "heat cook cool done",
  "heat cook cool done",
  "cook cool",
  "cook cool",
  "cook cook cool cool done done",
  "heat cook heat cook cool done",
  "cook cool cook cool done",
  "cook cool heat",
  "cook abort cool done",
  "cook cool abort",
  "cook done",
  "heat cook",
]

fn cooker_lines(edit rng: Rng, cooker: Str) -> List<Line> {
  var lines = List<Line>(), second = 0
  for _ in 0..rng.between(1, 3) {
    for _ in 0..rng.between(1, 2) {
      rest = "LOAD,B{rng.below(9)},{pick(edit rng, products)}"
      lines.push(Line { second, cooker, rest })
    }

    for phase in pick(edit rng, courses).words() {
      lines.push(Line { second, cooker, rest: "PHASE,{phase}" })
      for _ in 0..if phase == "cook" { rng.between(2, 6) } else { rng.below(3) } {
        second += [0, 1, 30, 30, 59, 60, 60, 60, 60, 61][rng.below(10)]
        lines.push(Line { second, cooker, rest: "TEMP,{pick(edit rng, temperatures)}" })
        if rng.below(6) == 0 {
          rest = "MANUAL,{pick(edit rng, temperatures)},Ann"
          lines.push(Line { second: second + rng.between(-1, 1), cooker, rest })
        }
      }
    }

    second += 30 * rng.below(3)
  }

  lines
}

const stray_records: List<Str> = [
  "LOAD,extra,peas,A2",
  "PHASE,heat",
  "PHASE,cook",
  "PHASE,done",
  "TEMP,110",
  "MANUAL,110,Bo",
  "LOAD,,peas,A2",
  "PHASE,boil",
  "TEMP,ERR",
  "MANUAL,low,Bo",
  "MANUAL,110",
]

type Mishap = lost | repeated | moved | cut_short | joined | blank | inserted | late | wrong_date

fn suffer(edit rng: Rng, edit log: List<Text>, lines: [Line]) {
  at = rng.below(log.size)
  like = lines[min(at, lines.size - 1)]
  extra = Line { ..like, rest: pick(edit rng, stray_records) }
  match Mishap.all[rng.below(Mishap.all.size)] {
    :lost => log.remove(at)
    :repeated => log.insert(rng.between(at, log.size), log[at])
    :moved => {
      line = log.remove(at)
      log.insert(rng.below(log.size + 1), line)
    }
    :cut_short => log[at] = log[at].first_bytes(rng.below(log[at].size + 1))
    :joined => log[at] += extra.text()
    :blank => log.insert(at, " ")
    :inserted => log.insert(at, extra.text())
    :late => log.push(extra.text())
    :wrong_date => log[at] = log[at].replace("1970", pick(edit rng, ["1969", "9970"]))
  }
}

// Most pauses come to about as long as a silence may last.
fn pause(edit rng: Rng, edit lines: List<Line>) {
  seconds = [840, 841, 900, 901, 10_800][rng.below(5)]
  from = rng.below(lines.size)
  for edit line in lines[from..] { line.second += seconds }
}

// Most of the recorder's readings are checked to within half a degree, or to just more.
fn add_checks(edit rng: Rng, edit lines: List<Line>) {
  errors: List<Degrees> = [0, 0, 0, 0.5, 0.5, 0.501, 2, -0.001, -0.5, -0.501]
  for line in copy lines {
    recorded = Degrees.read(line.rest.strip_prefix("TEMP,") else continue) else continue
    if rng.below(3) > 0 { continue }
    second = line.second + [-1, 0, 0, 0, 0, 1, 60, 61][rng.below(8)]
    rest = "MANUAL,{recorded + errors[rng.below(errors.size)]},Cy"
    lines.push(Line { ..line, second, rest })
  }
}

pub fn draw_log(seed: u64, has_pause: Bool, has_checks: Bool = false) -> Text {
  var rng = random.new(seed)
  var lines = cooker_lines(edit rng, "R1") + cooker_lines(edit rng, "R2")
  if has_checks { add_checks(edit rng, edit lines) }
  lines.sort_by(line => line.second)
  if has_pause { pause(edit rng, edit lines) }
  var log = lines.map(line => line.text())
  for _ in 0..rng.below(5) { suffer(edit rng, edit log, lines) }
  log.join("\n")
}

// What a review says, as far as the model speaks of it.
pub data Report {
  exit_code: Int,
  totals: Text,
  list: List<List<Text>>,    // The rows of examine.csv. Of a bad line's, just its number.
  sheets: List<List<Text>>,  // Heading, result, findings, bad lines, stretches, silences, checks.
  cookers: List<Text>,       // The rows of the summary's thermometer checks.
}

fn sheet_lines(batch: Verdict) -> List<Text> {
  var lines: List<Text> = [
    "Cook review: batch {batch.number}",
    "Cooker: {printf.replace_control_chars(batch.cooker)}",
    "Result: {if batch.passes { "passed" } else { "EXAMINE" }}",
  ]
  lines.append(batch.findings.map(finding => "  - {finding}"))
  lines.append(batch.bad_lines.map(line => "bad line {line}"))
  lines.append(batch.stretches.map(length => "  Longest stretch: {length}"))
  lines + batch.silences + batch.thermometer
}

pub fn expected_report(answer: Answer) -> Report {
  if answer.day is not none and answer.batches.is_empty() and answer.bad_lines.is_empty() {
    return Report { exit_code: 2, totals: "", list: [], sheets: [], cookers: [] }
  }

  var baskets = List<List<Text>>(), empty_batches = List<List<Text>>()
  for batch in answer.batches {
    for entry in batch.listed {
      place: List<Text> = ["{entry.line}", "{batch.number}", batch.cooker]
      baskets.push(place + [entry.basket, entry.product, entry.can_size, entry.reason])
    }

    if not batch.passes and batch.listed.is_empty() {
      reason = batch.findings.join("; ")
      empty_batches.push(["{batch.began}", "{batch.number}", batch.cooker, "", "", "", reason])
    }
  }

  list = baskets + empty_batches + answer.bad_lines.map(line => ["{line}"])
  totals = "{answer.batches.size.with_noun("batch", "batches")}, "
    + "{answer.batches.count(batch => batch.passes)} passed. "
    + "{baskets.size.with_noun("basket", "baskets")} to examine. "
    + "{answer.bad_lines.size.with_noun("bad line", "bad lines")}"
  sheets = answer.batches.map(batch => sheet_lines(batch))
  Report {
    exit_code: if list.is_empty() { 0 } else { 1 },
    totals: answer.day.map(day => "{day}: {totals}.") else "{totals} in the log.",
    list,
    sheets,
    cookers: answer.cookers,
  }
}

fn read_sheet(page: Str) -> List<Text> {
  var lines = List<Text>()
  for line in page.lines() {
    if line.strip_prefix("Bad lines (see summary.txt): ") is some(ranges) {
      for range in ranges.split(',') {
        ends = range.trim().split('-').filter_map(end => end.to_int())
        for number in ends[0]..=ends[ends.size - 1] { lines.push("bad line {number}") }
      }
    } else if ["Cook", "Result:", "  - ", "  Longest"].any(start => line.starts_with(start)) {
      lines.push(line)
    }
  }

  for cells in table_rows(page, "Silences of more than 15 min") {
    times = cells[1..3].map(cell => time.parse(cell) else panic("a silence has two times"))
    lines.push("{cells[0]} {times[0]} {times[1]} {cells[3..].join(" ")}")
  }

  for line in page.lines() {
    if line.strip_prefix("Last agreeing check: ") is some(rest) {
      lines.push("{time.parse(rest.cut(' ').0) else panic("a check has a time")}")
    } else if line.starts_with("Next check") {
      lines.push(line.cut_text("(line ").1 else panic("a check has a line"))
    }
  }

  lines + table_rows(page, "Thermometer checks")
    .map(cells => "{cells[0]} {cells.last_items(3).join(" ")}")
}

// Returns the words of each row in the table under a heading.
fn table_rows(page: Str, heading: Str) -> List<List<Text>> {
  rest = page.cut_text("\n{heading}").1 else return []
  lines = rest.cut_text("\n\n").0.lines()
  if lines[0].ends_with(": none") { return [] }
  lines[2..].map(row => row.words().map(word => Text(word)))
}

pub fn actual_report(log: [u8], tolerance: Degrees? = none, day: Text? = none) -> Report {
  options = (tolerance.map(allowed => "--tolerance {allowed} ") else "")
    + (day.map(date => "--day {date} ") else "")
  var report: Report? = none
  with_plan(plain_review.plan, () => {
    result = run_command("{options}--schedule plan --out review -", log)
    rows = csv.rows(read_file("review/examine.csv") else "missing", ',')
    list = rows[1..].map(row => {
      row.first_items(if row[1] == "" { 1 } else { row.size })
        .map(cell => csv.unescape_formula(cell))
    })

    sheet_count = count_files_containing("Cook review: batch ")
    var sheets = List<List<Text>>(), number = 0
    while sheets.size < sheet_count {
      number += 1
      page = read_file("review/batch-{number.zero_pad(4)}.txt") else continue
      expect page.starts_with("Cook review: batch {number}\n")
      sheets.push(read_sheet(page))
    }

    totals = result.stdout.cut('\n').0
    cookers = table_rows(result.stdout, "Thermometer checks").map(cells => cells.join(" "))
    report = Report { exit_code: result.exit_code, totals, list, sheets, cookers }
  })

  report else panic("the scenario ran")
}

const fixed_seeds = 300

test "an untidy log gets the model's review" (seed: u64, has_pause: Bool) with scenarios {
  log = draw_log(seed, has_pause)
  expect actual_report(log) == expected_report(plain_review.answer(log))
}

test "so does each of a fixed set of them" with scenarios {
  set_time_limit(120s)
  log = draw_log(u64(each(0..fixed_seeds)), each(false, true))
  expect actual_report(log) == expected_report(plain_review.answer(log))
}

fn fixed_batches(has_pause: Bool) -> List<Verdict> {
  List
    .filled_by(fixed_seeds, seed => u64(seed))
    .flat_map(seed => plain_review.answer(draw_log(seed, has_pause)).batches)
}

// A rule that's never the only reason for a listing could be missing from the program unnoticed.
test "in that set, batches pass, and each reason is at times the only one" {
  set_time_limit(120s)
  batches = fixed_batches(has_pause: false)
  expect batches.count(batch => batch.passes) >= 100
  reasons = batches.flat_map(batch => batch.listed).map(entry => entry.reason)
  for alone in [
    "no completed cook",
    "heated again after cooling",
    "loaded while the batch before was still heating or cooking",
    "the log has lines that can't be trusted",
    "not in the schedule",
    "another product in the batch didn't pass",
    "held 121 C for 59 s, needs 1 min",
    "aborted",
  ] {
    expect (alone, reasons.has(alone)) == (alone, true)
  }

  expect batches.any(batch => batch.findings == ["no baskets are recorded"])
  expect fixed_batches(has_pause: true)
    .flat_map(batch => batch.listed)
    .any(entry => entry.reason == "the log fell silent for too long")
}
