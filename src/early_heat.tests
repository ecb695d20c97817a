// Runs the whole command on batches that were above 100 C before their first phase.
import server/scenarios { CommandResult }
import ./models/paced_logs { Row, Wait, check_paced_log }
import ./test_helpers/whole_command { expect_review, peas_plan }

test "a basket that was heated with no phase doesn't pass on the next load's cook" with scenarios {
  log = """
    2027-01-08T05:00:00-06:00,R1,LOAD,U1,peas,A2
    2027-01-08T05:01:00-06:00,R1,TEMP,30
    2027-01-08T05:06:00-06:00,R1,TEMP,122
    2027-01-08T05:07:00-06:00,R1,TEMP,122
    2027-01-08T05:08:00-06:00,R1,TEMP,122
    2027-01-08T05:20:00-06:00,R1,TEMP,30
    2027-01-08T05:30:00-06:00,R1,TEMP,30
    2027-01-08T05:40:00-06:00,R1,TEMP,30
    2027-01-08T05:50:00-06:00,R1,TEMP,30
    2027-01-08T06:00:00-06:00,R1,LOAD,B2,peas,A2
    2027-01-08T06:01:00-06:00,R1,PHASE,heat
    2027-01-08T06:04:00-06:00,R1,PHASE,cook
    2027-01-08T06:04:00-06:00,R1,TEMP,122
    2027-01-08T06:05:00-06:00,R1,TEMP,122
    2027-01-08T06:06:00-06:00,R1,TEMP,122
    2027-01-08T06:07:00-06:00,R1,TEMP,122
    2027-01-08T06:08:00-06:00,R1,TEMP,122
    2027-01-08T06:09:00-06:00,R1,TEMP,122
    2027-01-08T06:09:00-06:00,R1,PHASE,cool
    2027-01-08T06:19:00-06:00,R1,PHASE,done
    2027-01-08T07:00:00-06:00,R2,LOAD,B3,peas,A2
    2027-01-08T07:00:00-06:00,R2,TEMP,100
    2027-01-08T07:00:00-06:00,R2,MANUAL,101,Op
    2027-01-08T07:01:00-06:00,R2,PHASE,heat
    2027-01-08T07:04:00-06:00,R2,PHASE,cook
    2027-01-08T07:04:00-06:00,R2,TEMP,122
    2027-01-08T07:05:00-06:00,R2,TEMP,122
    2027-01-08T07:06:00-06:00,R2,TEMP,122
    2027-01-08T07:07:00-06:00,R2,TEMP,122
    2027-01-08T07:08:00-06:00,R2,TEMP,122
    2027-01-08T07:09:00-06:00,R2,TEMP,122
    2027-01-08T07:09:00-06:00,R2,PHASE,cool
    2027-01-08T07:19:00-06:00,R2,PHASE,done
    """
  stdout = """
    2 batches, 1 passed. 2 baskets to examine. 0 bad lines in the log.

    Batches
      Batch  Cooker  Began                      Baskets  Result
      1      R1      2027-01-08T05:00:00-06:00  2        EXAMINE
      2      R2      2027-01-08T07:00:00-06:00  1        passed

    Baskets to examine
      Batch  Cooker  Basket  Product  Can size  Reason
      1      R1      U1      peas     A2        the cooker was above 100 C before its first phase
      1      R1      B2      peas     A2        the cooker was above 100 C before its first phase

    Bad lines: none

    """
  expect_review(peas_plan, log, "", CommandResult { exit_code: 1, stdout })
}

test "heat with no phase at all is given after a silence, and before the thermometer"
    with scenarios {
  log = """
    2027-01-08T05:00:00-06:00,R1,LOAD,U1,peas,A2
    2027-01-08T05:16:00-06:00,R1,TEMP,100.001
    """
  stdout = """
    1 batch, 0 passed. 1 basket to examine. 0 bad lines in the log.

    Batches
      Batch  Cooker  Began                      Baskets  Result
      1      R1      2027-01-08T05:00:00-06:00  1        EXAMINE

    Baskets to examine
      Batch  Cooker  Basket  Product  Can size  Reason
      1      R1      U1      peas     A2        no completed cook; the log fell silent for too long; the cooker was above 100 C before its first phase; no thermometer reading confirms the recorder; held 121 C for 0 min, needs 5 min

    Thermometer checks
      Cooker  Agreed  High  Low  Worst
      R1      0       0     0    none

    Bad lines: none

    """
  expect_review(peas_plan, log, "--tolerance 0.5", CommandResult { exit_code: 1, stdout })
}

test "a good cook, with any two lines before its first phase, gets the model's review"
    with scenarios {
  set_time_limit(120s)
  waiting: List<(Wait, Row)> = [
    (each(Wait.no_time, Wait.half), each(Row.all)),
    (:no_time, each(Row.all)),
  ]
  cook: List<(Wait, Row)> = [(:no_time, :cook), (:no_time, :hot), (:minute, :hot), (:second, :cool)]
  check_paced_log(waiting + cook)
}
