// Puts the command's review and the model's in one shape, so that they can be compared.
import csv
import printf
import time
import server/scenarios { count_files_containing, read_file, run_command }
import ../models/any_log_model { Answer, Degrees, Verdict }
import ./whole_command { with_plan }

// What a review says, as far as the model speaks of it.
pub data Report {
  exit_code: Int,
  totals: Text,
  list: List<List<Text>>,    // The rows of examine.csv. Of a bad line's, just its number.
  sheets: List<List<Text>>,  // Heading, result, findings, bad lines, stretches, silences, checks.
  cookers: List<Text>,       // The rows of the summary's thermometer checks.
}

fn sheet_lines(batch: Verdict) -> List<Text> {
  var lines: List<Text> = [
    "Cook review: batch {batch.number}",
    "Cooker: {printf.replace_control_chars(batch.cooker)}",
    "Result: {if batch.passes { "passed" } else { "EXAMINE" }}",
  ]
  lines.append(batch.findings.map(finding => "  - {finding}"))
  lines.append(batch.bad_lines.map(line => "bad line {line}"))
  lines.append(batch.stretches.map(length => "  Longest stretch: {length}"))
  lines + batch.silences + batch.thermometer
}

pub fn expected_report(answer: Answer) -> Report {
  if answer.day is not none and answer.batches.is_empty() and answer.bad_lines.is_empty() {
    return Report { exit_code: 2, totals: "", list: [], sheets: [], cookers: [] }
  }

  var baskets = List<List<Text>>(), empty_batches = List<List<Text>>()
  for batch in answer.batches {
    for entry in batch.listed {
      place: List<Text> = ["{entry.line}", "{batch.number}", batch.cooker]
      baskets.push(place + [entry.basket, entry.product, entry.can_size, entry.reason])
    }

    if not batch.passes and batch.listed.is_empty() {
      reason = batch.findings.join("; ")
      empty_batches.push(["{batch.began}", "{batch.number}", batch.cooker, "", "", "", reason])
    }
  }

  list = baskets + empty_batches + answer.bad_lines.map(line => ["{line}"])
  totals = "{answer.batches.size.with_noun("batch", "batches")}, "
    + "{answer.batches.count(batch => batch.passes)} passed. "
    + "{baskets.size.with_noun("basket", "baskets")} to examine. "
    + "{answer.bad_lines.size.with_noun("bad line", "bad lines")}"
  sheets = answer.batches.map(batch => sheet_lines(batch))
  Report {
    exit_code: if list.is_empty() { 0 } else { 1 },
    totals: answer.day.map(day => "{day}: {totals}.") else "{totals} in the log.",
    list,
    sheets,
    cookers: answer.cookers,
  }
}

fn read_sheet(page: Str) -> List<Text> {
  var lines = List<Text>()
  for line in page.lines() {
    if line.strip_prefix("Bad lines (see summary.txt): ") is some(ranges) {
      for range in ranges.split(',') {
        ends = range.trim().split('-').filter_map(end => end.to_int())
        for number in ends[0]..=ends[ends.size - 1] { lines.push("bad line {number}") }
      }
    } else if ["Cook", "Result:", "  - ", "  Longest"].any(start => line.starts_with(start)) {
      lines.push(line)
    }
  }

  for cells in table_rows(page, "Silences of more than 15 min") {
    times = cells[1..3].map(cell => time.parse(cell) else panic("a silence has two times"))
    lines.push("{cells[0]} {times[0]} {times[1]} {cells[3..].join(" ")}")
  }

  for line in page.lines() {
    if line.strip_prefix("Last agreeing check: ") is some(rest) {
      lines.push("{time.parse(rest.cut(' ').0) else panic("a check has a time")}")
    } else if line.starts_with("Next check") {
      lines.push(line.cut_text("(line ").1 else panic("a check has a line"))
    }
  }

  lines + table_rows(page, "Thermometer checks")
    .map(cells => "{cells[0]} {cells.last_items(3).join(" ")}")
}

// Returns the words of each row in the table under a heading.
fn table_rows(page: Str, heading: Str) -> List<List<Text>> {
  rest = page.cut_text("\n{heading}").1 else return []
  lines = rest.cut_text("\n\n").0.lines()
  if lines[0].ends_with(": none") { return [] }
  lines[2..].map(row => row.words().map(word => Text(word)))
}

pub fn actual_report(log: [u8], tolerance: Degrees? = none, day: Text? = none) -> Report {
  options = (tolerance.map(allowed => "--tolerance {allowed} ") else "")
    + (day.map(date => "--day {date} ") else "")
  var report: Report? = none
  with_plan(any_log_model.plan, () => {
    result = run_command("{options}--schedule plan --out review -", log)
    rows = csv.rows(read_file("review/examine.csv") else "missing", ',')
    list = rows[1..].map(row => {
      row.first_items(if row[1] == "" { 1 } else { row.size })
        .map(cell => csv.unescape_formula(cell))
    })

    // A bad line can put any words in the other files, but not at the start of a line.
    sheet_count = count_files_containing("\nReviewed by: ")
    var sheets = List<List<Text>>(), number = 0
    while sheets.size < sheet_count {
      number += 1
      page = read_file("review/batch-{number.zero_pad(4)}.txt") else continue
      expect page.starts_with("Cook review: batch {number}\n")
      sheets.push(read_sheet(page))
    }

    totals = result.stdout.cut('\n').0
    cookers = table_rows(result.stdout, "Thermometer checks").map(cells => cells.join(" "))
    report = Report { exit_code: result.exit_code, totals, list, sheets, cookers }
  })

  report else panic("the scenario ran")
}

pub fn expect_model_review(log: [u8], tolerance: Degrees? = none, day: Text? = none) {
  expect actual_report(log, tolerance, day)
    == expected_report(any_log_model.answer(log, tolerance, day))
}
