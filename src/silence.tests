// Runs the whole command on batches whose records fell silent.
import server/scenarios { CommandResult, read_file, run_command }
import ./models/paced_logs { Row, Wait, check_paced_log }
import ./test_helpers/whole_command { beans_plan, command, expect_review, with_files }

// B1 has one minute of its two, and the cook at 09:00 may be another batch's.
const silent_in_cook = """
  2027-01-08T06:00:00-06:00,R1,LOAD,B1,beans,300x407
  2027-01-08T06:01:00-06:00,R1,PHASE,cook
  2027-01-08T06:01:00-06:00,R1,TEMP,121.5
  2027-01-08T06:02:00-06:00,R1,TEMP,121.5
  2027-01-08T09:00:00-06:00,R1,TEMP,121.5
  2027-01-08T09:01:00-06:00,R1,TEMP,121.5
  2027-01-08T09:02:00-06:00,R1,TEMP,121.5
  2027-01-08T09:02:00-06:00,R1,PHASE,cool
  2027-01-08T09:10:00-06:00,R1,PHASE,done
  """

test "a basket doesn't pass on a cook that comes after a long silence" with scenarios {
  stdout = """
    1 batch, 0 passed. 1 basket to examine. 0 bad lines in the log.

    Batches
      Batch  Cooker  Began                      Baskets  Result
      1      R1      2027-01-08T06:00:00-06:00  1        EXAMINE

    Baskets to examine
      Batch  Cooker  Basket  Product  Can size  Reason
      1      R1      B1      beans    300x407   the log fell silent for too long

    Bad lines: none

    """
  expect_review(beans_plan, silent_in_cook, "", CommandResult { exit_code: 1, stdout })
}

test "a silence between two baskets lists both, ahead of a product's own shortfall" with scenarios {
  log = """
    2027-01-08T06:00:00-06:00,R1,LOAD,B1,beans,603x700
    2027-01-08T09:00:00-06:00,R1,LOAD,B2,beans,300x407
    2027-01-08T09:01:00-06:00,R1,PHASE,heat
    2027-01-08T09:05:00-06:00,R1,PHASE,cook
    2027-01-08T09:05:00-06:00,R1,TEMP,121.5
    2027-01-08T09:06:00-06:00,R1,TEMP,121.5
    2027-01-08T09:07:00-06:00,R1,TEMP,121.5
    2027-01-08T09:07:00-06:00,R1,PHASE,cool
    2027-01-08T09:10:00-06:00,R1,PHASE,done
    """
  stdout = """
    1 batch, 0 passed. 2 baskets to examine. 0 bad lines in the log.

    Batches
      Batch  Cooker  Began                      Baskets  Result
      1      R1      2027-01-08T06:00:00-06:00  2        EXAMINE

    Baskets to examine
      Batch  Cooker  Basket  Product  Can size  Reason
      1      R1      B1      beans    603x700   the log fell silent for too long; held 121.1 C for 2 min, needs 3 min
      1      R1      B2      beans    300x407   the log fell silent for too long

    Bad lines: none

    """
  expect_review(beans_plan, log, "", CommandResult { exit_code: 1, stdout })
}

test "a silence may last 15 minutes, and a manual reading or a repeated phase doesn't end it"
    with scenarios {
  log = """
    2027-01-08T06:00:00-06:00,R1,LOAD,B1,beans,300x407
    2027-01-08T06:00:00-06:00,R1,PHASE,heat
    2027-01-08T06:00:00-06:00,R2,LOAD,B2,beans,300x407
    2027-01-08T06:00:00-06:00,R2,PHASE,heat
    2027-01-08T06:07:00-06:00,R2,MANUAL,110,A. Ortiz
    2027-01-08T06:08:00-06:00,R2,PHASE,heat
    2027-01-08T06:15:00-06:00,R1,PHASE,cook
    2027-01-08T06:15:00-06:00,R1,TEMP,121.5
    2027-01-08T06:15:01-06:00,R2,PHASE,cook
    2027-01-08T06:15:01-06:00,R2,TEMP,121.5
    2027-01-08T06:16:00-06:00,R1,TEMP,121.5
    2027-01-08T06:16:01-06:00,R2,TEMP,121.5
    2027-01-08T06:17:00-06:00,R1,TEMP,121.5
    2027-01-08T06:17:00-06:00,R1,PHASE,cool
    2027-01-08T06:17:01-06:00,R2,TEMP,121.5
    2027-01-08T06:17:01-06:00,R2,PHASE,cool
    2027-01-08T06:25:00-06:00,R2,PHASE,done
    2027-01-08T08:00:00-06:00,R1,PHASE,done
    """
  stdout = """
    2 batches, 1 passed. 1 basket to examine. 0 bad lines in the log.

    Batches
      Batch  Cooker  Began                      Baskets  Result
      1      R1      2027-01-08T06:00:00-06:00  1        passed
      2      R2      2027-01-08T06:00:00-06:00  1        EXAMINE

    Baskets to examine
      Batch  Cooker  Basket  Product  Can size  Reason
      2      R2      B2      beans    300x407   the log fell silent for too long

    Bad lines: none

    """
  expect_review(beans_plan, log, "", CommandResult { exit_code: 1, stdout })
}

test "--max-silence can allow a longer silence" with scenarios {
  stdout = """
    1 batch, 1 passed. 0 baskets to examine. 0 bad lines in the log.

    Batches
      Batch  Cooker  Began                      Baskets  Result
      1      R1      2027-01-08T06:00:00-06:00  1        passed

    Baskets to examine: none

    Bad lines: none

    """
  expect_review(beans_plan, silent_in_cook, "--max-silence 3h", CommandResult { stdout })
}

// The cook is enough, and six minutes pass before the cooling.
const silent_before_cooling = """
  2027-01-08T06:00:00-06:00,R1,LOAD,B1,beans,300x407
  2027-01-08T06:01:00-06:00,R1,PHASE,cook
  2027-01-08T06:01:00-06:00,R1,TEMP,121.5
  2027-01-08T06:02:00-06:00,R1,TEMP,121.5
  2027-01-08T06:03:00-06:00,R1,TEMP,121.5
  2027-01-08T06:09:00-06:00,R1,PHASE,cool
  2027-01-08T06:10:00-06:00,R1,PHASE,done
  """

test "or only a shorter one, up to the line that begins the cooling" with scenarios {
  stdout = """
    1 batch, 0 passed. 1 basket to examine. 0 bad lines in the log.

    Batches
      Batch  Cooker  Began                      Baskets  Result
      1      R1      2027-01-08T06:00:00-06:00  1        EXAMINE

    Baskets to examine
      Batch  Cooker  Basket  Product  Can size  Reason
      1      R1      B1      beans    300x407   the log fell silent for too long

    Bad lines: none

    """
  with_files(beans_plan, silent_before_cooling, () => {
    expect run_command("--max-silence 5m {command}") == CommandResult { exit_code: 1, stdout }
    expect read_file("review/batch-0001.txt") is some(page)
      and page.contains("Silences of more than 5 min\n")
  })
}

test "--max-silence is refused as --max-gap is" with scenarios {
  limit = each("0s", "-1m", "15", "soon")
  with_files(beans_plan, silent_before_cooling, () => {
    stderr = run_command("--max-gap {limit} {command}").stderr.replace("max-gap", "max-silence")
    expect stderr.contains("--max-silence")
    expect run_command("--max-silence {limit} {command}") == CommandResult { exit_code: 2, stderr }
  })
}

test "neither --max-silence nor --max-gap affects the other" with scenarios {
  (options, reason) = each(
    ("--max-gap 4h", "the log fell silent for too long"),
    ("--max-silence 30s", "the log fell silent for too long"),
    ("--max-silence 4h --max-gap 30s", "held 121.1 C for 0 min, needs 2 min"),
  )
  with_files(beans_plan, silent_in_cook, () => {
    expect run_command("{options} {command}").stdout.contains("300x407   {reason}\n")
  })
}

test "by default, the least time over 15 minutes is too long a silence" with scenarios {
  (fraction, exit_code) = each(("", 0), (".000001", 1))
  with_files(
    beans_plan,
    silent_before_cooling.replace("06:09:00", "06:18:00{fraction}").replace("06:10", "06:20"),
    () => { expect run_command(command).exit_code == exit_code },
  )
}

test "a silence in each phase, with any line in it and at its end, gets the model's review"
    with scenarios {
  set_time_limit(120s)
  phase = each(Row.load, Row.heat, Row.cook, Row.cool, Row.abort)
  wait = each(Wait.no_time, Wait.second)
  check_paced_log([(:no_time, phase), (:full, each(Row.all)), (wait, each(Row.all))])
}
