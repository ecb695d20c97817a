import time
import ./readings { Stamp }
import ./test_helpers/logs { read_lines }

// Each line starts with a number of seconds, and is about the cooker R1, which is loaded at 0.
// Returns each check's second, with the recorder's reading.
fn compared(lines: [Str], max_gap: TimeLimit = 60s) -> List<(Int, Celsius)> {
  loaded: List<Str> = ["0 LOAD,B1,peas,A2"]
  log = read_lines((loaded + lines).map(line => {
    (second, some(rest)) = line.cut(' ') else panic("a line has two parts")
    at = Moment.from_seconds(second.to_int() else panic("a line starts with a number"))
    "{time.format(at)},R1,{rest}"
  }))

  checks(log.batches[0], max_gap).map(check => (check.manual.stamp.at.seconds(), check.recorder))
}

fn agreement_of(recorder: Celsius, celsius: Celsius, tolerance: Tolerance) -> Agreement {
  manual = ManualReading { stamp: Stamp { line: 1, at: Moment.epoch() }, celsius, operator: "Ann" }
  Check { manual, recorder }.agreement(tolerance)
}

test agreement_of {
  121.8, 121.3, 0.5   => :agrees
  121.8, 121.299, 0.5 => :high
  121.8, 122.3, 0.5   => :agrees
  121.8, 122.301, 0.5 => :low
  121, 121, 0         => :agrees
  121, 120.999, 0     => :high
  200, -50, 5         => :high
  -50, 200, 5         => :low
}

test "a check is within a cook phase, with both of its ends included" {
  (second, is_check) = each((9, false), (10, true), (20, true), (21, false))
  found = compared([
    "5 TEMP,100",
    "10 PHASE,cook",
    "10 TEMP,121",
    "20 PHASE,cool",
    "20 TEMP,110",
    "30 PHASE,done",
    "{second} MANUAL,121,Ann",
  ])
  expect found == if is_check { [(second, 121)] } else { [] }
}

test "a cook that never ended has checks too, and a repeated `cook` doesn't begin another" {
  expect compared(["0 PHASE,cook", "0 TEMP,121", "5 PHASE,cook", "9 MANUAL,1,A", "10 TEMP,122"])
    == [(9, 121)]
}

test "the recorder's reading is at most a gap before the manual one, and never after it" {
  log: List<Str> = [
    "0 PHASE,cook",
    "9 MANUAL,121,Ann",
    "10 TEMP,121",
    "71 MANUAL,121,Ann",
    "70 MANUAL,121,Ann",
    "99 PHASE,cool",
  ]
  expect compared(log) == [(70, 121)]
  expect compared(log, 61s) == [(70, 121), (71, 121)]
  expect compared(log, 59s) == []
}

test "the recorder's reading has to be from the same cook phase" {
  expect compared([
    "0 PHASE,cook",
    "0 TEMP,121",
    "10 PHASE,heat",
    "15 TEMP,122",
    "20 PHASE,cook",
    "25 MANUAL,121,Ann",
    "30 TEMP,123",
  ]) == []
}

test "the latest reading is used, and the colder of two at one time" {
  (first, second) = each(("121", "123"), ("123", "121"))
  expect compared([
    "0 PHASE,cook",
    "0 TEMP,100",
    "10 MANUAL,121,Ann",
    "10 TEMP,{first}",
    "10 TEMP,{second}",
  ]) == [(10, 121)]
}

test "a manual reading where two cook phases meet is one check" {
  expect compared([
    "0 PHASE,cook",
    "10 TEMP,121",
    "10 PHASE,heat",
    "10 PHASE,cook",
    "10 TEMP,122",
    "10 MANUAL,121,Ann",
    "11 MANUAL,121,Ann",
    "20 PHASE,cool",
  ]) == [(10, 121), (11, 122)]
}

test "a misdated reading is only compared once its own phase has begun" {
  expect compared([
    "0 PHASE,cook",
    "0 TEMP,121",
    "20 PHASE,heat",
    "30 PHASE,cook",
    "5 TEMP,122",
    "10 MANUAL,121,Ann",
    "25 MANUAL,121,Ann",
    "30 MANUAL,121,Ann",
  ]) == [(10, 121), (30, 122)]
}
