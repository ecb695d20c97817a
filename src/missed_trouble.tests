// Runs the whole command on trouble that a review could easily miss.
import server/scenarios { CommandResult }
import ./test_helpers/whole_command { expect_review, peas_plan }

test "a day lists its undercooked basket, though the batch began the day before" with scenarios {
  log = """
    2027-01-07T06:00:00-06:00,R2,LOAD,B1,peas,A2
    2027-01-07T06:01:00-06:00,R2,PHASE,heat
    2027-01-07T06:04:00-06:00,R2,PHASE,cook
    2027-01-07T06:04:00-06:00,R2,TEMP,122
    2027-01-07T06:05:00-06:00,R2,TEMP,122
    2027-01-07T06:06:00-06:00,R2,TEMP,122
    2027-01-07T06:06:00-06:00,R2,PHASE,cool
    2027-01-07T06:16:00-06:00,R2,PHASE,done
    2027-01-07T16:00:00-06:00,R1,LOAD,B2,peas,A2
    2027-01-07T23:55:00-06:00,R2,LOAD,B3,peas,A2
    2027-01-07T23:56:00-06:00,R2,PHASE,heat
    2027-01-07T23:59:00-06:00,R2,PHASE,cook
    2027-01-07T23:59:00-06:00,R2,TEMP,122
    2027-01-08T00:00:00-06:00,R2,TEMP,122
    2027-01-08T00:01:00-06:00,R2,TEMP,122
    2027-01-08T00:02:00-06:00,R2,TEMP,122
    2027-01-08T00:03:00-06:00,R2,TEMP,122
    2027-01-08T00:04:00-06:00,R2,TEMP,122
    2027-01-08T00:04:00-06:00,R2,PHASE,cool
    2027-01-08T00:14:00-06:00,R2,PHASE,done
    2027-01-08T07:00:00-06:00,R1,LOAD,U1,peas,A2
    2027-01-08T07:01:00-06:00,R1,PHASE,heat
    2027-01-08T07:04:00-06:00,R1,PHASE,cook
    2027-01-08T07:04:00-06:00,R1,TEMP,122
    2027-01-08T07:05:00-06:00,R1,TEMP,122
    2027-01-08T07:06:00-06:00,R1,TEMP,122
    2027-01-08T07:06:00-06:00,R1,PHASE,cool
    2027-01-08T07:16:00-06:00,R1,PHASE,done
    2027-01-08T08:00:00-06:00,R2,LOAD,B4,peas,A2
    2027-01-08T08:01:00-06:00,R2,PHASE,heat
    2027-01-08T08:04:00-06:00,R2,PHASE,cook
    2027-01-08T08:04:00-06:00,R2,TEMP,122
    2027-01-08T08:05:00-06:00,R2,TEMP,122
    2027-01-08T08:06:00-06:00,R2,TEMP,122
    2027-01-08T08:07:00-06:00,R2,TEMP,122
    2027-01-08T08:08:00-06:00,R2,TEMP,122
    2027-01-08T08:09:00-06:00,R2,TEMP,122
    2027-01-08T08:09:00-06:00,R2,PHASE,cool
    2027-01-08T08:19:00-06:00,R2,PHASE,done
    """
  stdout = """
    2027-01-08: 2 batches, 1 passed. 2 baskets to examine. 0 bad lines.

    Batches
      Batch  Cooker  Began                      Baskets  Result
      2      R1      2027-01-07T16:00:00-06:00  2        EXAMINE
      4      R2      2027-01-08T08:00:00-06:00  1        passed

    Baskets to examine
      Batch  Cooker  Basket  Product  Can size  Reason
      2      R1      B2      peas     A2        the log fell silent for too long; held 121 C for 2 min, needs 5 min
      2      R1      U1      peas     A2        the log fell silent for too long; held 121 C for 2 min, needs 5 min

    Bad lines: none

    """
  expect_review(peas_plan, log, "--day 2027-01-08", CommandResult { exit_code: 1, stdout })
}

test "or though its LOAD line has the wrong year" with scenarios {
  log = """
    2026-01-08T07:00:00-06:00,R1,LOAD,U1,peas,A2
    2027-01-08T07:01:00-06:00,R1,PHASE,heat
    2027-01-08T07:04:00-06:00,R1,PHASE,cook
    2027-01-08T07:04:00-06:00,R1,TEMP,122
    2027-01-08T07:05:00-06:00,R1,TEMP,122
    2027-01-08T07:06:00-06:00,R1,TEMP,122
    2027-01-08T07:06:00-06:00,R1,PHASE,cool
    2027-01-08T07:16:00-06:00,R1,PHASE,done
    2027-01-08T08:00:00-06:00,R2,LOAD,B2,peas,A2
    2027-01-08T08:01:00-06:00,R2,PHASE,heat
    2027-01-08T08:04:00-06:00,R2,PHASE,cook
    2027-01-08T08:04:00-06:00,R2,TEMP,122
    2027-01-08T08:05:00-06:00,R2,TEMP,122
    2027-01-08T08:06:00-06:00,R2,TEMP,122
    2027-01-08T08:07:00-06:00,R2,TEMP,122
    2027-01-08T08:08:00-06:00,R2,TEMP,122
    2027-01-08T08:09:00-06:00,R2,TEMP,122
    2027-01-08T08:09:00-06:00,R2,PHASE,cool
    2027-01-08T08:19:00-06:00,R2,PHASE,done
    """
  stdout = """
    2027-01-08: 2 batches, 1 passed. 1 basket to examine. 0 bad lines.

    Batches
      Batch  Cooker  Began                      Baskets  Result
      1      R1      2026-01-08T07:00:00-06:00  1        EXAMINE
      2      R2      2027-01-08T08:00:00-06:00  1        passed

    Baskets to examine
      Batch  Cooker  Basket  Product  Can size  Reason
      1      R1      U1      peas     A2        the log fell silent for too long; held 121 C for 2 min, needs 5 min

    Bad lines: none

    """
  expect_review(peas_plan, log, "--day 2027-01-08", CommandResult { exit_code: 1, stdout })
}

test "a day's high check brings in the earlier batch that it overturns, and no other"
    with scenarios {
  log = """
    2027-01-07T21:00:00-06:00,R1,LOAD,B1,peas,A2
    2027-01-07T21:01:00-06:00,R1,PHASE,heat
    2027-01-07T21:04:00-06:00,R1,PHASE,cook
    2027-01-07T21:04:00-06:00,R1,TEMP,122
    2027-01-07T21:05:00-06:00,R1,TEMP,122
    2027-01-07T21:05:00-06:00,R1,MANUAL,122,Op
    2027-01-07T21:06:00-06:00,R1,TEMP,122
    2027-01-07T21:07:00-06:00,R1,TEMP,122
    2027-01-07T21:08:00-06:00,R1,TEMP,122
    2027-01-07T21:09:00-06:00,R1,TEMP,122
    2027-01-07T21:09:00-06:00,R1,PHASE,cool
    2027-01-07T21:19:00-06:00,R1,PHASE,done
    2027-01-07T22:00:00-06:00,R2,LOAD,B2,peas,A2
    2027-01-07T22:01:00-06:00,R2,PHASE,heat
    2027-01-07T22:04:00-06:00,R2,PHASE,cook
    2027-01-07T22:04:00-06:00,R2,TEMP,122
    2027-01-07T22:05:00-06:00,R2,TEMP,122
    2027-01-07T22:06:00-06:00,R2,TEMP,122
    2027-01-07T22:07:00-06:00,R2,TEMP,122
    2027-01-07T22:08:00-06:00,R2,TEMP,122
    2027-01-07T22:09:00-06:00,R2,TEMP,122
    2027-01-07T22:09:00-06:00,R2,MANUAL,122,Op
    2027-01-07T22:09:00-06:00,R2,PHASE,cool
    2027-01-07T22:19:00-06:00,R2,PHASE,done
    2027-01-08T06:00:00-06:00,R1,LOAD,B3,peas,A2
    2027-01-08T06:01:00-06:00,R1,PHASE,heat
    2027-01-08T06:04:00-06:00,R1,PHASE,cook
    2027-01-08T06:04:00-06:00,R1,TEMP,122
    2027-01-08T06:05:00-06:00,R1,TEMP,122
    2027-01-08T06:05:00-06:00,R1,MANUAL,121,Op
    2027-01-08T06:06:00-06:00,R1,TEMP,122
    2027-01-08T06:07:00-06:00,R1,TEMP,122
    2027-01-08T06:08:00-06:00,R1,TEMP,122
    2027-01-08T06:09:00-06:00,R1,TEMP,122
    2027-01-08T06:09:00-06:00,R1,PHASE,cool
    2027-01-08T06:19:00-06:00,R1,PHASE,done
    2027-01-08T07:00:00-06:00,R2,LOAD,B4,peas,A2
    2027-01-08T07:01:00-06:00,R2,PHASE,heat
    2027-01-08T07:04:00-06:00,R2,PHASE,cook
    2027-01-08T07:04:00-06:00,R2,TEMP,122
    2027-01-08T07:05:00-06:00,R2,TEMP,122
    2027-01-08T07:05:00-06:00,R2,MANUAL,121,Op
    2027-01-08T07:06:00-06:00,R2,TEMP,122
    2027-01-08T07:07:00-06:00,R2,TEMP,122
    2027-01-08T07:08:00-06:00,R2,TEMP,122
    2027-01-08T07:09:00-06:00,R2,TEMP,122
    2027-01-08T07:09:00-06:00,R2,PHASE,cool
    2027-01-08T07:19:00-06:00,R2,PHASE,done
    """
  stdout = """
    2027-01-08: 3 batches, 0 passed. 3 baskets to examine. 0 bad lines.

    Batches
      Batch  Cooker  Began                      Baskets  Result
      1      R1      2027-01-07T21:00:00-06:00  1        EXAMINE
      3      R1      2027-01-08T06:00:00-06:00  1        EXAMINE
      4      R2      2027-01-08T07:00:00-06:00  1        EXAMINE

    Baskets to examine
      Batch  Cooker  Basket  Product  Can size  Reason
      1      R1      B1      peas     A2        the recorder read high at its next check
      3      R1      B3      peas     A2        the recorder read above the thermometer
      4      R2      B4      peas     A2        the recorder read above the thermometer

    Thermometer checks
      Cooker  Agreed  High  Low  Worst
      R1      1       1     0    +1 C
      R2      0       1     0    +1 C

    Bad lines: none

    """
  expect_review(peas_plan, log, "--day 2027-01-08 --tolerance 0.5", CommandResult {
    exit_code: 1,
    stdout,
  })
}

test "a schedule with 12.1 for 121 is refused, so a cold cook can't pass" with scenarios {
  log = """
    2027-01-08T06:00:00-06:00,R1,LOAD,U1,peas,A2
    2027-01-08T06:01:00-06:00,R1,PHASE,heat
    2027-01-08T06:04:00-06:00,R1,PHASE,cook
    2027-01-08T06:04:00-06:00,R1,TEMP,20
    2027-01-08T06:05:00-06:00,R1,TEMP,20
    2027-01-08T06:06:00-06:00,R1,TEMP,20
    2027-01-08T06:07:00-06:00,R1,TEMP,20
    2027-01-08T06:08:00-06:00,R1,TEMP,20
    2027-01-08T06:09:00-06:00,R1,TEMP,20
    2027-01-08T06:09:00-06:00,R1,PHASE,cool
    2027-01-08T06:19:00-06:00,R1,PHASE,done
    """
  stderr = "cookreview: plan: line 2: min_celsius has to be a number from 100 to 200, "
    + "with up to 3 decimals\n"
  expect_review(peas_plan.replace("121", "12.1"), log, "", CommandResult { exit_code: 2, stderr })
}

test "a bad line with a wrong date, or none, is in the day of the lines around it" with scenarios {
  log = """
    2027-01-07T06:00:00-06:00,R1,LOAD,B1,peas,A2
    2027-01-07T06:01:00-06:00,R1,PHASE,heat
    2027-01-07T06:04:00-06:00,R1,PHASE,cook
    2027-01-07T06:04:00-06:00,R1,TEMP,122
    2027-01-07T06:05:00-06:00,R1,TEMP,122
    2027-01-07T06:06:00-06:00,R1,TEMP,122
    2027-01-07T06:07:00-06:00,R1,TEMP,122
    2027-01-07T06:08:00-06:00,R1,TEMP,122
    2027-01-07T06:09:00-06:00,R1,TEMP,122
    2027-01-07T06:09:00-06:00,R1,PHASE,cool
    2027-01-07T06:19:00-06:00,R1,PHASE,done
    2027-01-07T07:00:00-06:00,R2,TEMP,ERR
    2027-01-08T06:00:00-06:00,R1,LOAD,B2,peas,A2
    2027-01-08T06:01:00-06:00,R1,PHASE,heat
    2027-01-08T06:04:00-06:00,R1,PHASE,cook
    2027-01-08T06:04:00-06:00,R1,TEMP,122
    2027-01-08T06:05:00-06:00,R1,TEMP,122
    2027-01-08T06:06:00-06:00,R1,TEMP,122
    2026-01-08T06:06:00-06:00,R1,MANUAL,110,Op
    2027-01-08T06:07:00-06:00,R1,TEMP,122
    2027-01-08T06:08:00-06:00,R1,TEMP,122
    2027-01-08T06:09:00-06:00,R1,TEMP,122
    2027-01-08T06:09:00-06:00,R1,PHASE,cool
    2027-01-08T06:19:00-06:00,R1,PHASE,done
    garbled
    2027-01-09T06:00:00-06:00,R1,LOAD,B3,peas,A2
    2027-01-09T06:01:00-06:00,R1,PHASE,heat
    2027-01-09T06:04:00-06:00,R1,PHASE,cook
    2027-01-09T06:04:00-06:00,R1,TEMP,122
    2027-01-09T06:05:00-06:00,R1,TEMP,122
    2027-01-09T06:06:00-06:00,R1,TEMP,122
    2027-01-08T09:00:00,R1,MANUAL,110,Op
    2027-01-09T06:07:00-06:00,R1,TEMP,122
    2027-01-09T06:08:00-06:00,R1,TEMP,122
    2027-01-09T06:09:00-06:00,R1,TEMP,122
    2027-01-09T06:09:00-06:00,R1,PHASE,cool
    2027-01-09T06:19:00-06:00,R1,PHASE,done
    """
  stdout = """
    2027-01-08: 1 batch, 1 passed. 0 baskets to examine. 3 bad lines.

    Batches
      Batch  Cooker  Began                      Baskets  Result
      2      R1      2027-01-08T06:00:00-06:00  1        passed

    Baskets to examine: none

    Bad lines
      Line  Fault                                          Text
      19    this manual reading falls in no batch          2026-01-08T06:06:00-06:00,R1,MANUAL,110,Op
      25    it doesn't start with a time and a UTC offset  garbled
      32    it doesn't start with a time and a UTC offset  2027-01-08T09:00:00,R1,MANUAL,110,Op

    """
  expect_review(peas_plan, log, "--day 2027-01-08", CommandResult { exit_code: 1, stdout })
}

test "last week's garbled lines don't keep a day from being clear" with scenarios {
  log = """
    2027-01-01T06:00:00-06:00,R1,LOAD,B1,peas,A2
    2027-01-01T06:01:00-06:00,R1,PHASE,heat
    2027-01-01T06:04:00-06:00,R1,PHASE,cook
    2027-01-01T06:04:00-06:00,R1,TEMP,122
    garbled
    2027-01-01T06:05:00-06:00,R1,TEMP,122
    2027-01-01T06:05:00,R1,MANUAL,121,Op
    2027-01-01T06:06:00-06:00,R1,TEMP,122
    2027-01-01T06:07:00-06:00,R1,TEMP,122
    2027-01-01T06:08:00-06:00,R1,TEMP,122
    2027-01-01T06:09:00-06:00,R1,TEMP,122
    2027-01-01T06:09:00-06:00,R1,PHASE,cool
    2027-01-01T06:19:00-06:00,R1,PHASE,done
    2027-01-08T06:00:00-06:00,R1,LOAD,B2,beets,A2
    2027-01-08T06:01:00-06:00,R1,PHASE,heat
    2027-01-08T06:04:00-06:00,R1,PHASE,cook
    2027-01-08T06:04:00-06:00,R1,TEMP,100
    2027-01-08T06:05:00-06:00,R1,TEMP,100
    2027-01-08T06:06:00-06:00,R1,TEMP,100
    2027-01-08T06:07:00-06:00,R1,TEMP,100
    2027-01-08T06:08:00-06:00,R1,TEMP,100
    2027-01-08T06:09:00-06:00,R1,TEMP,100
    2027-01-08T06:09:00-06:00,R1,PHASE,cool
    2027-01-08T06:19:00-06:00,R1,PHASE,done
    """
  stdout = """
    2027-01-08: 1 batch, 1 passed. 0 baskets to examine. 0 bad lines.

    Batches
      Batch  Cooker  Began                      Baskets  Result
      2      R1      2027-01-08T06:00:00-06:00  1        passed

    Baskets to examine: none

    Bad lines: none

    """
  expect_review(peas_plan + "beets,A2,100,5\n", log, "--day 2027-01-08", CommandResult { stdout })
}
