// Runs the whole command on logs that have lost the record of a cook.
import time
import server/scenarios { CommandResult, read_file, run_command }
import ./test_helpers/reports { expect_model_review }
import ./test_helpers/whole_command { beans_plan, command, expect_review, with_files }

// B1 has one minute of its two, and the cook at 09:00 may be another batch's.
const silent_in_cook = """
  2027-01-08T06:00:00-06:00,R1,LOAD,B1,beans,300x407
  2027-01-08T06:01:00-06:00,R1,PHASE,cook
  2027-01-08T06:01:00-06:00,R1,TEMP,121.5
  2027-01-08T06:02:00-06:00,R1,TEMP,121.5
  2027-01-08T09:00:00-06:00,R1,TEMP,121.5
  2027-01-08T09:01:00-06:00,R1,TEMP,121.5
  2027-01-08T09:02:00-06:00,R1,TEMP,121.5
  2027-01-08T09:02:00-06:00,R1,PHASE,cool
  2027-01-08T09:10:00-06:00,R1,PHASE,done
  """

test "a basket doesn't pass on a cook that comes after a long silence" with scenarios {
  stdout = """
    1 batch, 0 passed. 1 basket to examine. 0 bad lines in the log.

    Batches
      Batch  Cooker  Began                      Baskets  Result
      1      R1      2027-01-08T06:00:00-06:00  1        EXAMINE

    Baskets to examine
      Batch  Cooker  Basket  Product  Can size  Reason
      1      R1      B1      beans    300x407   the log fell silent for too long

    Bad lines: none

    """
  expect_review(beans_plan, silent_in_cook, "", CommandResult { exit_code: 1, stdout })
}

test "a silence between two baskets lists both, ahead of a product's own shortfall" with scenarios {
  log = """
    2027-01-08T06:00:00-06:00,R1,LOAD,B1,beans,603x700
    2027-01-08T09:00:00-06:00,R1,LOAD,B2,beans,300x407
    2027-01-08T09:01:00-06:00,R1,PHASE,heat
    2027-01-08T09:05:00-06:00,R1,PHASE,cook
    2027-01-08T09:05:00-06:00,R1,TEMP,121.5
    2027-01-08T09:06:00-06:00,R1,TEMP,121.5
    2027-01-08T09:07:00-06:00,R1,TEMP,121.5
    2027-01-08T09:07:00-06:00,R1,PHASE,cool
    2027-01-08T09:10:00-06:00,R1,PHASE,done
    """
  stdout = """
    1 batch, 0 passed. 2 baskets to examine. 0 bad lines in the log.

    Batches
      Batch  Cooker  Began                      Baskets  Result
      1      R1      2027-01-08T06:00:00-06:00  2        EXAMINE

    Baskets to examine
      Batch  Cooker  Basket  Product  Can size  Reason
      1      R1      B1      beans    603x700   the log fell silent for too long; held 121.1 C for 2 min, needs 3 min
      1      R1      B2      beans    300x407   the log fell silent for too long

    Bad lines: none

    """
  expect_review(beans_plan, log, "", CommandResult { exit_code: 1, stdout })
}

test "a silence may last 15 minutes, and a manual reading or a repeated phase doesn't end it"
    with scenarios {
  log = """
    2027-01-08T06:00:00-06:00,R1,LOAD,B1,beans,300x407
    2027-01-08T06:00:00-06:00,R1,PHASE,heat
    2027-01-08T06:00:00-06:00,R2,LOAD,B2,beans,300x407
    2027-01-08T06:00:00-06:00,R2,PHASE,heat
    2027-01-08T06:07:00-06:00,R2,MANUAL,110,A. Ortiz
    2027-01-08T06:08:00-06:00,R2,PHASE,heat
    2027-01-08T06:15:00-06:00,R1,PHASE,cook
    2027-01-08T06:15:00-06:00,R1,TEMP,121.5
    2027-01-08T06:15:01-06:00,R2,PHASE,cook
    2027-01-08T06:15:01-06:00,R2,TEMP,121.5
    2027-01-08T06:16:00-06:00,R1,TEMP,121.5
    2027-01-08T06:16:01-06:00,R2,TEMP,121.5
    2027-01-08T06:17:00-06:00,R1,TEMP,121.5
    2027-01-08T06:17:00-06:00,R1,PHASE,cool
    2027-01-08T06:17:01-06:00,R2,TEMP,121.5
    2027-01-08T06:17:01-06:00,R2,PHASE,cool
    2027-01-08T06:25:00-06:00,R2,PHASE,done
    2027-01-08T08:00:00-06:00,R1,PHASE,done
    """
  stdout = """
    2 batches, 1 passed. 1 basket to examine. 0 bad lines in the log.

    Batches
      Batch  Cooker  Began                      Baskets  Result
      1      R1      2027-01-08T06:00:00-06:00  1        passed
      2      R2      2027-01-08T06:00:00-06:00  1        EXAMINE

    Baskets to examine
      Batch  Cooker  Basket  Product  Can size  Reason
      2      R2      B2      beans    300x407   the log fell silent for too long

    Bad lines: none

    """
  expect_review(beans_plan, log, "", CommandResult { exit_code: 1, stdout })
}

test "--max-silence can allow a longer silence" with scenarios {
  stdout = """
    1 batch, 1 passed. 0 baskets to examine. 0 bad lines in the log.

    Batches
      Batch  Cooker  Began                      Baskets  Result
      1      R1      2027-01-08T06:00:00-06:00  1        passed

    Baskets to examine: none

    Bad lines: none

    """
  expect_review(beans_plan, silent_in_cook, "--max-silence 3h", CommandResult { stdout })
}

// The cook is enough, and six minutes pass before the cooling.
const silent_before_cooling = """
  2027-01-08T06:00:00-06:00,R1,LOAD,B1,beans,300x407
  2027-01-08T06:01:00-06:00,R1,PHASE,cook
  2027-01-08T06:01:00-06:00,R1,TEMP,121.5
  2027-01-08T06:02:00-06:00,R1,TEMP,121.5
  2027-01-08T06:03:00-06:00,R1,TEMP,121.5
  2027-01-08T06:09:00-06:00,R1,PHASE,cool
  2027-01-08T06:10:00-06:00,R1,PHASE,done
  """

test "or only a shorter one, up to the line that begins the cooling" with scenarios {
  stdout = """
    1 batch, 0 passed. 1 basket to examine. 0 bad lines in the log.

    Batches
      Batch  Cooker  Began                      Baskets  Result
      1      R1      2027-01-08T06:00:00-06:00  1        EXAMINE

    Baskets to examine
      Batch  Cooker  Basket  Product  Can size  Reason
      1      R1      B1      beans    300x407   the log fell silent for too long

    Bad lines: none

    """
  with_files(beans_plan, silent_before_cooling, () => {
    expect run_command("--max-silence 5m {command}") == CommandResult { exit_code: 1, stdout }
    expect read_file("review/batch-0001.txt") is some(page)
      and page.contains("Silences of more than 5 min\n")
  })
}

test "--max-silence is refused as --max-gap is" with scenarios {
  limit = each("0s", "-1m", "15", "soon")
  with_files(beans_plan, silent_before_cooling, () => {
    stderr = run_command("--max-gap {limit} {command}").stderr.replace("max-gap", "max-silence")
    expect stderr.contains("--max-silence")
    expect run_command("--max-silence {limit} {command}") == CommandResult { exit_code: 2, stderr }
  })
}

test "neither --max-silence nor --max-gap affects the other" with scenarios {
  (options, reason) = each(
    ("--max-gap 4h", "the log fell silent for too long"),
    ("--max-silence 30s", "the log fell silent for too long"),
    ("--max-silence 4h --max-gap 30s", "held 121.1 C for 0 min, needs 2 min"),
  )
  with_files(beans_plan, silent_in_cook, () => {
    expect run_command("{options} {command}").stdout.contains("300x407   {reason}\n")
  })
}

test "by default, the least time over 15 minutes is too long a silence" with scenarios {
  (fraction, exit_code) = each(("", 0), (".000001", 1))
  with_files(
    beans_plan,
    silent_before_cooling.replace("06:09:00", "06:18:00{fraction}").replace("06:10", "06:20"),
    () => { expect run_command(command).exit_code == exit_code },
  )
}

test "an empty cooker above 100 C is reported once for each run, and against no batch"
    with scenarios {
  log = """
    2027-01-08T06:00:00-06:00,R1,LOAD,B1,beans,300x407
    2027-01-08T06:01:00-06:00,R1,PHASE,cook
    2027-01-08T06:01:00-06:00,R1,TEMP,121.5
    2027-01-08T06:02:00-06:00,R1,TEMP,121.5
    2027-01-08T06:03:00-06:00,R1,TEMP,121.5
    2027-01-08T06:03:00-06:00,R1,PHASE,cool
    2027-01-08T06:10:00-06:00,R1,PHASE,done
    2027-01-08T06:19:00-06:00,R1,TEMP,100
    2027-01-08T06:20:00-06:00,R1,TEMP,121.5
    2027-01-08T06:20:30-06:00,R2,TEMP,20
    2027-01-08T06:21:00-06:00,R1,TEMP,121.5
    2027-01-08T06:22:00-06:00,R1,TEMP,100
    2027-01-08T06:40:00-06:00,R1,TEMP,100.001
    2027-01-08T06:41:00-06:00,R1,TEMP,121.5
    2027-01-08T07:00:00-06:00,R1,LOAD,B2,beans,300x407
    2027-01-08T07:01:00-06:00,R1,PHASE,cook
    2027-01-08T07:01:00-06:00,R1,TEMP,121.5
    2027-01-08T07:02:00-06:00,R1,TEMP,121.5
    2027-01-08T07:03:00-06:00,R1,TEMP,121.5
    2027-01-08T07:03:00-06:00,R1,PHASE,cool
    2027-01-08T07:10:00-06:00,R1,PHASE,done
    2027-01-08T07:20:00-06:00,R1,TEMP,119
    """
  stdout = """
    2 batches, 2 passed. 0 baskets to examine. 3 bad lines in the log.

    Batches
      Batch  Cooker  Began                      Baskets  Result
      1      R1      2027-01-08T06:00:00-06:00  1        passed
      2      R1      2027-01-08T07:00:00-06:00  1        passed

    Baskets to examine: none

    Bad lines
      Line  Fault                                    Text
      9     the cooker is above 100 C with no batch  2027-01-08T06:20:00-06:00,R1,TEMP,121.5
      13    the cooker is above 100 C with no batch  2027-01-08T06:40:00-06:00,R1,TEMP,100.001
      22    the cooker is above 100 C with no batch  2027-01-08T07:20:00-06:00,R1,TEMP,119

    """
  expect_review(beans_plan, log, "", CommandResult { exit_code: 1, stdout })
}

test "a hot reading that's out of order is reported just as that, and a log needs no batch for it"
    with scenarios {
  log = """
    2027-01-08T06:00:00-06:00,R1,TEMP,121.5
    2027-01-08T06:00:00-06:00,R2,TEMP,20
    2027-01-08T06:01:00-06:00,R1,TEMP,121.5
    2027-01-08T05:59:00-06:00,R2,TEMP,118
    2027-01-08T06:02:00-06:00,R2,TEMP,118
    """
  stdout = """
    0 batches, 0 passed. 0 baskets to examine. 2 bad lines in the log.

    Batches: none

    Baskets to examine: none

    Bad lines
      Line  Fault                                                              Text
      1     the cooker is above 100 C with no batch                            2027-01-08T06:00:00-06:00,R1,TEMP,121.5
      4     its time is before that of an earlier record from the same cooker  2027-01-08T05:59:00-06:00,R2,TEMP,118

    """
  expect_review(beans_plan, log, "", CommandResult { exit_code: 1, stdout })
}

table Row    | text: Str {
  load       | "R1,LOAD,B,peas,A2"
  heat       | "R1,PHASE,heat"
  cook       | "R1,PHASE,cook"
  cool       | "R1,PHASE,cool"
  abort      | "R1,PHASE,abort"
  done       | "R1,PHASE,done"
  hot        | "R1,TEMP,121"
  just_hot   | "R1,TEMP,100.001"
  boiling    | "R1,TEMP,100"
  by_hand    | "R1,MANUAL,20,Ann"
  unreadable | "R1,TEMP,ERR"
  other      | "R2,TEMP,20"
  other_hot  | "R2,TEMP,121"
}

// Two waits can add up to the longest silence that's allowed, or to just more.
table Wait | seconds: Int {
  no_time  | 0
  second   | 1
  minute   | 60
  half     | 450
  full     | 900
  too_long | 901
  set_back | -450
}

type Steps = List<(Wait, Row)> where it.size <= 20

fn check_against_model(steps: [(Wait, Row)]) {
  var now = Moment.epoch()
  var log = "{time.format(now)},{Row.load.text}\n"
  for (wait, row) in steps {
    now += wait.seconds * 1s
    log.add("{time.format(now)},{row.text}\n")
  }

  expect_model_review(log)
}

test "any lines, at any distance apart, get the model's review" (steps: Steps) with scenarios {
  check_against_model(steps)
}

test "so does a silence in each phase, with each kind of line in it and at its end" with scenarios {
  set_time_limit(120s)
  phase = each(Row.load, Row.heat, Row.cook, Row.cool, Row.abort)
  wait = each(Wait.no_time, Wait.second)
  check_against_model([(:no_time, phase), (:full, each(Row.all)), (wait, each(Row.all))])
}

test "so does an empty cooker that's hot twice, with any two lines between" with scenarios {
  set_time_limit(120s)
  wait = each(Wait.second, Wait.set_back)
  check_against_model([
    (:full, :done),
    (:second, :just_hot),
    (wait, each(Row.all)),
    (:full, each(Row.all)),
    (:second, :hot),
  ])
}

test "so does a good cook, with any two lines between its basket and its first phase"
    with scenarios {
  set_time_limit(120s)
  waiting: List<(Wait, Row)> = [
    (each(Wait.no_time, Wait.half), each(Row.all)),
    (:no_time, each(Row.all)),
  ]
  cook: List<(Wait, Row)> = [(:no_time, :cook), (:no_time, :hot), (:minute, :hot), (:second, :cool)]
  check_against_model(waiting + cook)
}
