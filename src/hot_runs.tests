// Tests the reports of a cooker that's above 100 C with no batch.
import server/scenarios { CommandResult }
import ./models/paced_logs { Row, Wait, check_paced_log }
import ./test_helpers/logs { doubts_by_batch, faults, log_with, read_log }
import ./test_helpers/whole_command { beans_plan, expect_review }

test "a run of hot readings outlasts a manual reading, a done and a line that can't be read" {
  between = each("06:01,R1,MANUAL,20,Ann", "06:01,R1,PHASE,done", "06:01,R1,TEMP,ERR")
  log = read_log("06:00,R1,TEMP,121\n{between}\n06:02,R1,TEMP,121")
  expect faults(log).filter(pair => pair.0 != 2) == [(1, :hot_and_empty)]
}

test "an empty cooker's hot reading counts against a batch only if it's out of order" {
  expect doubts_by_batch(log_with(4, "06:30,R1,TEMP,121")) == [[], [], []]
  expect faults(log_with(4, "06:30,R1,TEMP,121")) == [(4, :hot_and_empty)]
  expect doubts_by_batch(log_with(4, "06:29,R1,TEMP,121")) == [[4], [], [4]]
  expect faults(log_with(4, "06:29,R1,TEMP,121")) == [(4, :out_of_order)]
}

test "an empty cooker above 100 C is reported once for each run, and against no batch"
    with scenarios {
  log = """
    2027-01-08T06:00:00-06:00,R1,LOAD,B1,beans,300x407
    2027-01-08T06:01:00-06:00,R1,PHASE,cook
    2027-01-08T06:01:00-06:00,R1,TEMP,121.5
    2027-01-08T06:02:00-06:00,R1,TEMP,121.5
    2027-01-08T06:03:00-06:00,R1,TEMP,121.5
    2027-01-08T06:03:00-06:00,R1,PHASE,cool
    2027-01-08T06:10:00-06:00,R1,PHASE,done
    2027-01-08T06:19:00-06:00,R1,TEMP,100
    2027-01-08T06:20:00-06:00,R1,TEMP,121.5
    2027-01-08T06:20:30-06:00,R2,TEMP,20
    2027-01-08T06:21:00-06:00,R1,TEMP,121.5
    2027-01-08T06:22:00-06:00,R1,TEMP,100
    2027-01-08T06:40:00-06:00,R1,TEMP,100.001
    2027-01-08T06:41:00-06:00,R1,TEMP,121.5
    2027-01-08T07:00:00-06:00,R1,LOAD,B2,beans,300x407
    2027-01-08T07:01:00-06:00,R1,PHASE,cook
    2027-01-08T07:01:00-06:00,R1,TEMP,121.5
    2027-01-08T07:02:00-06:00,R1,TEMP,121.5
    2027-01-08T07:03:00-06:00,R1,TEMP,121.5
    2027-01-08T07:03:00-06:00,R1,PHASE,cool
    2027-01-08T07:10:00-06:00,R1,PHASE,done
    2027-01-08T07:20:00-06:00,R1,TEMP,119
    """
  stdout = """
    2 batches, 2 passed. 0 baskets to examine. 3 bad lines in the log.

    Batches
      Batch  Cooker  Began                      Baskets  Result
      1      R1      2027-01-08T06:00:00-06:00  1        passed
      2      R1      2027-01-08T07:00:00-06:00  1        passed

    Baskets to examine: none

    Bad lines
      Line  Fault                                    Text
      9     the cooker is above 100 C with no batch  2027-01-08T06:20:00-06:00,R1,TEMP,121.5
      13    the cooker is above 100 C with no batch  2027-01-08T06:40:00-06:00,R1,TEMP,100.001
      22    the cooker is above 100 C with no batch  2027-01-08T07:20:00-06:00,R1,TEMP,119

    """
  expect_review(beans_plan, log, "", CommandResult { exit_code: 1, stdout })
}

test "a hot reading that's out of order is reported just as that, and a log needs no batch for it"
    with scenarios {
  log = """
    2027-01-08T06:00:00-06:00,R1,TEMP,121.5
    2027-01-08T06:00:00-06:00,R2,TEMP,20
    2027-01-08T06:01:00-06:00,R1,TEMP,121.5
    2027-01-08T05:59:00-06:00,R2,TEMP,118
    2027-01-08T06:02:00-06:00,R2,TEMP,118
    """
  stdout = """
    0 batches, 0 passed. 0 baskets to examine. 2 bad lines in the log.

    Batches: none

    Baskets to examine: none

    Bad lines
      Line  Fault                                                              Text
      1     the cooker is above 100 C with no batch                            2027-01-08T06:00:00-06:00,R1,TEMP,121.5
      4     its time is before that of an earlier record from the same cooker  2027-01-08T05:59:00-06:00,R2,TEMP,118

    """
  expect_review(beans_plan, log, "", CommandResult { exit_code: 1, stdout })
}

test "an empty cooker that's hot twice, with any two lines between, gets the model's review"
    with scenarios {
  set_time_limit(120s)
  wait = each(Wait.second, Wait.set_back)
  check_paced_log([
    (:full, :done),
    (:second, :just_hot),
    (wait, each(Row.all)),
    (:full, each(Row.all)),
    (:second, :hot),
  ])
}
