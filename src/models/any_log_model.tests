// A slow model of the rules in README.md and NOTES.md, which calls none of the program's code.
// Unlike well_formed_model.tests, it takes any bytes as a log, and rebuilds the batches from them.
import csv
import time

pub const plan =
  "product,can_size,min_celsius,minutes\npeas,A2,121,1\npeas,A10,121,2\ncorn,A2,118,1.5\n"

pub type Degrees = Decimal(3)

data Need { minimum: Degrees, hold: Duration }

table need_of(product: Str, can_size: Str) -> Need? {
  "peas" | "A2"  => Need { minimum: 121, hold: 60s }
  "peas" | "A10" => Need { minimum: 121, hold: 120s }
  "corn" | "A2"  => Need { minimum: 118, hold: 90s }
  _      | _     => none
}

// A line that could be read.
data Entry { line: Int, at: Moment, cooker: Text, kind: Text, values: List<Text> }

// A bad line that puts batches in doubt, with as much as it reliably says.
data Doubt { line: Int, times: List<Moment>, cooker: Text? = none }

// A batch's LOAD, PHASE and TEMP lines. `until` is the line that ended it.
data Run { entries: List<Entry>, is_loaded_mid_cook: Bool = false, until: Int? = none }

pub data Listing { line: Int, basket: Text, product: Text, can_size: Text, reason: Text }

pub data Verdict {
  number: Int,
  cooker: Text,
  began: Int,
  passes: Bool,
  findings: List<Text>,
  stretches: List<Text>,  // The longest for each product that's in the schedule.
  silences: List<Text>,
  thermometer: List<Text>,  // The two checks behind a finding about the next, and then its own.
  overturned_on: Int?,      // The line of the second of those two.
  bad_lines: List<Int>,
  listed: List<Listing>,
}

// `cookers` has the rows of the summary's thermometer checks.
pub data Answer { batches: List<Verdict>, bad_lines: List<Int>, cookers: List<Text>, day: Text? }

fn temperature(text: Str) -> Degrees? {
  celsius = try Degrees.read(text)
  if -50 <= celsius <= 200 { celsius } else { none }
}

fn Entry.celsius(self) -> Degrees { temperature(@values[0]) else panic("it was read before") }
fn Entry.is_phase(self, name: Str) -> Bool { @kind == "PHASE" and @values[0] == name }

fn read_time(bytes: [u8]) -> Moment? {
  (time.Timestamp.parse(try bytes.utf8()) catch _ { return none }).moment()
}

// Tries every part of a line as a time, and keeps the longest from each start.
fn every_time(bytes: [u8]) -> List<Moment> {
  var times = List<Moment>()
  for start in 0..bytes.size {
    for end in reverse start..=bytes.size {
      times.push(read_time(bytes[start..end]) else continue)
      break
    }
  }

  times
}

// Copies the real date that a line starts with.
fn written_date(line: [u8]) -> Text? {
  chars = line.utf8_lossy().char_list()
  start = try chars.find_where(c => c != '"' and c != '\u{feff}' and not c.is_space())
  date = chars[start..].first_items(10).map(c => "{c}").join("")
  if read_time("{date}T00:00:00Z") is none { none } else { date }
}

// `sound` has the numbers of the LOAD, PHASE and TEMP lines that aren't bad.
fn is_reported_on(day: Text, bad: Int, sound: [Int], lines: [List<u8>]) -> Bool {
  neighbours = [sound.last_where(line => line < bad), sound.first_where(line => line > bad)]
  beside = neighbours.filter_map(line => written_date(lines[(try line) - 1]))
  date = written_date(lines[bad - 1]) else return beside.is_empty() or beside.has(day)
  day == date or (beside.has(day) and not beside.has(date))
}

fn doubt_on(line: Int, bytes: [u8], cooker: Text? = none) -> Doubt {
  Doubt { line, times: every_time(bytes), cooker }
}

fn read_entry(line: Int, bytes: [u8]) -> Entry {
  text = bytes.utf8() else fail doubt_on(line, bytes)
  rows = csv.rows(text, ',') catch _ { fail doubt_on(line, bytes) }
  if rows.size != 1 { fail doubt_on(line, bytes) }
  cells = rows[0].map(cell => Text(cell.trim()))
  at = read_time(cells[0]) else fail doubt_on(line, bytes)
  if cells.size < 3 or cells[1] == "" { fail doubt_on(line, bytes) }
  is_readable = match cells[2..] {
    ["LOAD", basket, _, _] => basket != ""
    ["PHASE", name] => name is "heat" | "cook" | "cool" | "abort" | "done"
    ["TEMP", value] | ["MANUAL", value, _] => temperature(value) is not none
    else => fail doubt_on(line, bytes)
  }

  if not is_readable { fail doubt_on(line, bytes, cells[1]) }
  Entry { line, at, cooker: cells[1], kind: cells[2], values: copy cells[3..] }
}

pub fn is_record(bytes: [u8]) -> Bool {
  _ = read_entry(1, bytes) catch _ { return false }
  true
}

fn Run.cooker(self) -> Text { @entries[0].cooker }
fn Run.of_kind(self, kind: Str) -> List<Entry> { @entries.filter(entry => entry.kind == kind) }

fn Run.changes(self) -> List<Entry> {
  @of_kind("PHASE").chunks_by(entry => entry.values[0][..]).map(same => same[0])
}

fn Run.was_running(self, at: Moment) -> Bool {
  @entries.any(entry => entry.at <= at) and @entries.any(entry => at <= entry.at)
}

fn split_into_runs(entries: [Entry]) -> List<Run> {
  var runs = List<Run>()
  for entry in entries {
    at = runs.find_where(run => run.cooker() == entry.cooker and run.until is none) else {
      if entry.kind != "TEMP" and not entry.is_phase("done") { runs.push(Run { entries: [entry] }) }
      continue
    }

    if entry.kind == "LOAD" and runs[at].changes().last() is some(last) {
      is_loaded_mid_cook = last.is_phase("heat") or last.is_phase("cook")
      runs[at].until = entry.line
      runs.push(Run { entries: [entry], is_loaded_mid_cook })
    } else {
      runs[at].entries.push(entry)
      if entry.is_phase("done") { runs[at].until = entry.line }
    }
  }

  runs
}

// Tries every pair of the recorder's readings as the two ends.
fn longest(run: Run, by_hand: [Entry], minimum: Degrees, until: Moment? = none) -> Duration? {
  recorded = run.of_kind("TEMP")
  low = (recorded + by_hand).filter(entry => entry.celsius() < minimum)
  var lengths = List<Duration>()
  for first, start in recorded {
    phase = run.changes().last_where(change => change.line < start.line) else continue
    if not phase.is_phase("cook") { continue }
    for last in first + 1..recorded.size {
      end = recorded[last]
      if until is some(limit) and end.at > limit { break }
      if not (0s <= end.at - recorded[last - 1].at <= 60s) { break }
      if run.changes().any(change => start.line < change.line < end.line) { break }
      if not low.any(entry => start.at <= entry.at <= end.at) { lengths.push(end.at - start.at) }
    }
  }

  lengths.max()
}

fn in_words(length: Duration) -> Text {
  (minutes, seconds) = (length.seconds() / 60, length.seconds() % 60)
  if seconds == 0 { return "{minutes} min" }
  if minutes == 0 { "{seconds} s" } else { "{minutes} min {seconds} s" }
}

// Gives each as the line where it began, its two times and its length.
fn long_silences(run: Run) -> List<Text> {
  heard = run.entries.filter(entry => entry.kind != "PHASE" or run.changes().has(entry))
  var found = List<Text>()
  for at in 1..heard.size {
    (from, to) = (heard[at - 1], heard[at])
    if from.is_phase("cool") { break }
    length = to.at - from.at
    if length > 15m {
      found.push("{from.line} {from.at} {to.at} {in_words(length)}")
    }
  }

  found
}

fn findings(run: Run, is_in_doubt: Bool) -> List<Text> {
  phases = run.changes().map(change => change.values[0]).join(" ")
  after_cooling = phases.cut_text("cool").1 else ""
  is_reheated = after_cooling.contains("heat") or after_cooling.contains("cook")
  waiting =
    run.entries[..run.entries.find_where(entry => entry.kind == "PHASE") else run.entries.size]
  is_hot_early = waiting.any(entry => entry.kind == "TEMP" and entry.celsius() > 100)
  possible: List<(Bool, Text)> = [
    (run.of_kind("LOAD").is_empty(), "no baskets are recorded"),
    (not phases.contains("cook cool"), "no completed cook"),
    (phases.contains("abort"), "aborted"),
    (is_reheated, "heated again after cooling"),
    (run.is_loaded_mid_cook, "loaded while the batch before was still heating or cooking"),
    (is_in_doubt, "the log has lines that can't be trusted"),
    (not long_silences(run).is_empty(), "the log fell silent for too long"),
    (is_hot_early, "the cooker was above 100 C before its first phase"),
  ]
  possible.filter(pair => pair.0).map(pair => pair.1)
}

// `batch` is a position among the runs.
data Check { batch: Int, manual: Entry, difference: Degrees, result: Text }

// Tries every cook phase with every one of the recorder's readings.
fn recorder_at(run: Run, at: Moment) -> Degrees? {
  changes = run.changes()
  var usable = List<Entry>()
  for cook in changes.filter(change => change.is_phase("cook")) {
    next = changes.first_where(change => change.line > cook.line)
    if at < cook.at or at > (next?.at else at) { continue }
    usable.append(run.of_kind("TEMP").filter(entry => {
      cook.line < entry.line <= (next?.line else entry.line) and at - 60s <= entry.at <= at
    }))
  }

  latest = try usable.map(entry => entry.at).max()
  usable.filter(entry => entry.at == latest).map(entry => entry.celsius()).min()
}

fn Run.manual_readings(self, by_hand: [Entry]) -> List<Entry> {
  by_hand.filter(entry => entry.cooker == @cooker() and @was_running(entry.at))
}

// Returns them by batch, then by time, and then by line.
fn all_checks(runs: [Run], by_hand: [Entry], tolerance: Degrees) -> List<Check> {
  var checks = List<Check>()
  for batch, run in runs {
    for manual in run.manual_readings(by_hand).sorted_by(entry => (entry.at, entry.line)) {
      difference = (recorder_at(run, manual.at) else continue) - manual.celsius()
      result = if difference.abs() <= tolerance {
        "agrees"
      } else if difference > 0 {
        "high"
      } else {
        "low"
      }

      checks.push(Check { batch, manual, difference, result })
    }
  }

  checks
}

fn signed(difference: Degrees) -> Text {
  "{if difference > 0 { "+" } else { "" }}{difference.text().without_trailing_zeros()} C"
}

// What the thermometer adds to a batch's verdict.
data Opinion { findings: List<Text> = [], lines: List<Text> = [], overturned_on: Int? = none }

fn opinion_of(batch: Int, run: Run, by_hand: [Entry], checks: [Check]) -> Opinion {
  own = checks.filter(check => check.batch == batch)
  lines = own.map(check => "{check.manual.line} {signed(check.difference)} {check.result}")
  if own.any(check => check.result == "high") {
    return Opinion { findings: ["the recorder read above the thermometer"], lines }
  }

  agreed = own.last_where(check => check.result == "agrees")?.manual.at
    else return Opinion { findings: ["no thermometer reading confirms the recorder"], lines }
  later = checks.filter(check => {
    check.batch > batch and check.manual.cooker == run.cooker() and check.result != "low"
  })

  high = later.first_where(check => {
    check.batch == later[0].batch
      and check.manual.at == later[0].manual.at
      and check.result == "high"
  }) else return Opinion { lines }

  is_spared = run.of_kind("LOAD").all(load => {
    need_of(load.values[1], load.values[2]) is some(need)
      and (longest(run, by_hand, need.minimum, agreed) else 0s) >= need.hold
  })

  if is_spared { return Opinion { lines } }
  named: List<Text> = ["{agreed}", "{high.manual.line}), in batch {high.batch + 1}"]
  Opinion {
    findings: ["the recorder read high at its next check"],
    lines: named + lines,
    overturned_on: high.manual.line,
  }
}

fn cooker_rows(batches: [Verdict], checks: [Check]) -> List<Text> {
  counted = checks.filter(check => batches.any(batch => batch.number == check.batch + 1))
  Set.of(batches.map(batch => batch.cooker)).map(cooker => {
    own = counted.filter(check => check.manual.cooker == cooker)
    counts = ["agrees", "high", "low"].map(result => "{own.count(check => check.result == result)}")
    var worst = "none"
    if own.map(check => check.difference.abs()).max() is some(most) {
      worst = signed(if own.any(check => check.difference == most) { most } else { -most })
    }

    "{cooker} {counts.join(" ")} {worst}"
  })
}

fn judge(number: Int, run: Run, by_hand: [Entry], bad_lines: [Int], opinion: Opinion) -> Verdict {
  found = findings(run, not bad_lines.is_empty()) + opinion.findings
  var stretches = Map<List<Text>, Text>(), listed = List<Listing>(), passes = found.is_empty()
  for load in run.of_kind("LOAD") {
    [basket, product, can_size] = load.values else panic("it was read before")
    var reasons = copy found
    if need_of(product, can_size) is some(need) {
      length = longest(run, by_hand, need.minimum)
      stretches[[product, can_size]] = length.map(some_time => in_words(some_time)) else "none"
      held = length else 0s
      if held < need.hold {
        minimum = need.minimum.text().without_trailing_zeros()
        reasons.push("held {minimum} C for {in_words(held)}, needs {in_words(need.hold)}")
      }
    } else {
      reasons.push("not in the schedule")
    }

    passes = passes and reasons.is_empty()
    if reasons.is_empty() { reasons.push("another product in the batch didn't pass") }
    listed.push(Listing { line: load.line, basket, product, can_size, reason: reasons.join("; ") })
  }

  Verdict {
    number,
    cooker: run.cooker(),
    began: run.entries[0].line,
    passes,
    findings: found,
    stretches: stretches.values(),
    silences: long_silences(run),
    thermometer: opinion.lines,
    overturned_on: opinion.overturned_on,
    bad_lines: copy bad_lines,
    listed: if passes { [] } else { listed },
  }
}

fn counts_against(doubt: Doubt, run: Run, earlier: [Run]) -> Bool {
  if doubt.cooker is some(cooker) and cooker != run.cooker() { return false }
  if doubt.times.any(at => run.was_running(at)) { return true }
  if run.until is some(until) and doubt.line > until { return false }
  earlier.all(other => {
    other.cooker() != run.cooker() or other.changes().all(change => change.line < doubt.line)
  })
}

// Returns the first line of each run of readings above 100 C from a cooker with no batch.
fn hot_with_no_batch(own: [Entry], runs: [Run]) -> List<Int> {
  outside = own.filter(entry => not runs.any(run => run.entries.has(entry)))
  hot = outside.filter(entry => entry.kind == "TEMP" and entry.celsius() > 100)
  telling = own.filter(entry => entry.kind == "TEMP" or not outside.has(entry))
  hot.filter_map(entry => {
    before = telling.last_where(other => other.cooker == entry.cooker and other.line < entry.line)
    if before is some(previous) and hot.has(previous) { none } else { entry.line }
  })
}

// Returns the lines whose days' reviews have the batch.
fn dating_lines(batch: Verdict, run: Run) -> List<Int> {
  if batch.passes { return [batch.began] }
  own = (run.of_kind("LOAD") + run.changes() + run.of_kind("TEMP")).map(entry => entry.line)
  if batch.overturned_on is some(check) { own + [check] } else { own }
}

pub fn answer(log: [u8], tolerance: Degrees? = none, day: Text? = none) -> Answer {
  lines = log.replace("\r\n", "\n").split('\n').map(bytes => copy bytes)
  var own = List<Entry>(), by_hand = List<Entry>(), doubts = List<Doubt>(), line = 0
  for bytes in lines {
    line += 1
    if bytes.trim().is_empty() { continue }
    entry = read_entry(line, bytes) catch doubt {
      doubts.push(doubt)
      continue
    }

    if entry.kind == "MANUAL" {
      by_hand.push(entry)
      continue
    }

    if own.any(earlier => earlier.cooker == entry.cooker and earlier.at > entry.at) {
      doubts.push(Doubt { line, times: [entry.at], cooker: entry.cooker })
    }

    own.push(entry)
  }

  runs = split_into_runs(own)
  checks = tolerance.map(allowed => all_checks(runs, by_hand, allowed))
  var batches = List<Verdict>(), strays = copy by_hand
  for at, run in runs {
    during = run.manual_readings(by_hand)
    strays.retain(entry => not during.has(entry))
    against = doubts.filter(doubt => counts_against(doubt, run, runs[..at]))
    opinion = checks.map(all => opinion_of(at, run, during, all)) else Opinion {}
    batches.push(judge(at + 1, run, during, against.map(doubt => doubt.line), opinion))
  }

  var bad_lines = doubts.map(doubt => doubt.line) + strays.map(entry => entry.line)
  for hot in hot_with_no_batch(own, runs) { bad_lines.push_unique(hot) }
  if day is some(date) {
    batches.retain(batch => {
      dating_lines(batch, runs[batch.number - 1])
        .any(number => written_date(lines[number - 1]) == date)
    })

    sound = own.map(entry => entry.line).filter(number => not bad_lines.has(number))
    bad_lines.retain(number => is_reported_on(date, number, sound, lines))
  }

  cookers = checks.map(all => cooker_rows(batches, all)) else []
  Answer { batches, bad_lines: bad_lines.sorted(), cookers, day }
}

test "the model finds a stretch, a shortfall and a bad line" {
  result = answer("""
    2027-01-08T06:00:00Z,R1,LOAD,B1,corn,A2
    2027-01-08T06:01:00Z,R1,PHASE,cook
    2027-01-08T06:01:00Z,R1,TEMP,121
    2027-01-08T06:02:00Z,R1,TEMP,121
    2027-01-08T06:02:00Z,R2,TEMP,ERR
    2027-01-08T06:03:00Z,R1,PHASE,cool
    """)
  expect result.bad_lines == [5]
  expect result.batches.flat_map(batch => batch.listed).map(entry => entry.reason)
    == ["held 118 C for 1 min, needs 1 min 30 s"]
}
