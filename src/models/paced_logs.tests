// Compares the whole command with any_log_model.tests, on any lines in any order. The waits between
// them are around the longest silence, and the readings are around 100 C.
import time
import server/scenarios
import ../test_helpers/reports { expect_model_review }

pub table Row | text: Str {
  load        | "R1,LOAD,B,peas,A2"
  heat        | "R1,PHASE,heat"
  cook        | "R1,PHASE,cook"
  cool        | "R1,PHASE,cool"
  abort       | "R1,PHASE,abort"
  done        | "R1,PHASE,done"
  hot         | "R1,TEMP,121"
  just_hot    | "R1,TEMP,100.001"
  boiling     | "R1,TEMP,100"
  by_hand     | "R1,MANUAL,20,Ann"
  unreadable  | "R1,TEMP,ERR"
  other       | "R2,TEMP,20"
  other_hot   | "R2,TEMP,121"
}

// Two waits can add up to the longest silence that's allowed, or to just more.
pub table Wait | seconds: Int {
  no_time      | 0
  second       | 1
  minute       | 60
  half         | 450
  full         | 900
  too_long     | 901
  set_back     | -450
}

type Steps = List<(Wait, Row)> where it.size <= 20

pub fn check_paced_log(steps: [(Wait, Row)]) {
  var now = Moment.epoch()
  var log = "{time.format(now)},{Row.load.text}\n"
  for (wait, row) in steps {
    now += wait.seconds * 1s
    log.add("{time.format(now)},{row.text}\n")
  }

  expect_model_review(log)
}

test "any lines, at any distance apart, get the model's review" (steps: Steps) with scenarios {
  check_paced_log(steps)
}
