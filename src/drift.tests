// Runs the whole command with a tolerance.
import csv
import server/scenarios { CommandResult, read_file, run_command }
import ./test_helpers/whole_command { beans_plan, command, expect_review, saved, with_files }

// The thermometer reads far below R1's recorder, agrees with R2's, and isn't read for R3.
const three_cookers = """
  2027-01-08T06:00:00-06:00,R1,LOAD,B1,beans,300x407
  2027-01-08T06:00:00-06:00,R2,LOAD,B2,beans,300x407
  2027-01-08T06:00:00-06:00,R3,LOAD,B3,beans,300x407
  2027-01-08T06:01:00-06:00,R1,PHASE,cook
  2027-01-08T06:01:00-06:00,R1,TEMP,121.5
  2027-01-08T06:01:00-06:00,R1,MANUAL,112,A. Ortiz
  2027-01-08T06:01:00-06:00,R2,PHASE,cook
  2027-01-08T06:01:00-06:00,R2,TEMP,121.5
  2027-01-08T06:01:00-06:00,R3,PHASE,cook
  2027-01-08T06:01:00-06:00,R3,TEMP,121.5
  2027-01-08T06:02:00-06:00,R1,TEMP,121.5
  2027-01-08T06:02:00-06:00,R2,TEMP,121.5
  2027-01-08T06:02:00-06:00,R2,MANUAL,121.5,A. Ortiz
  2027-01-08T06:02:00-06:00,R3,TEMP,121.5
  2027-01-08T06:03:00-06:00,R1,TEMP,121.5
  2027-01-08T06:03:00-06:00,R2,TEMP,121.5
  2027-01-08T06:03:00-06:00,R2,PHASE,cool
  2027-01-08T06:03:00-06:00,R3,TEMP,121.5
  2027-01-08T06:03:00-06:00,R3,PHASE,cool
  2027-01-08T06:04:00-06:00,R1,TEMP,121.5
  2027-01-08T06:05:00-06:00,R1,TEMP,121.5
  2027-01-08T06:05:00-06:00,R1,MANUAL,112,A. Ortiz
  2027-01-08T06:05:00-06:00,R1,PHASE,cool
  2027-01-08T06:05:00-06:00,R2,PHASE,done
  2027-01-08T06:05:00-06:00,R3,PHASE,done
  2027-01-08T06:07:00-06:00,R1,PHASE,done
  """

test "a batch is listed if its recorder read high, or was never confirmed" with scenarios {
  stdout = """
    3 batches, 1 passed. 2 baskets to examine. 0 bad lines in the log.

    Batches
      Batch  Cooker  Began                      Baskets  Result
      1      R1      2027-01-08T06:00:00-06:00  1        EXAMINE
      2      R2      2027-01-08T06:00:00-06:00  1        passed
      3      R3      2027-01-08T06:00:00-06:00  1        EXAMINE

    Baskets to examine
      Batch  Cooker  Basket  Product  Can size  Reason
      1      R1      B1      beans    300x407   the recorder read above the thermometer
      3      R3      B3      beans    300x407   no thermometer reading confirms the recorder

    Thermometer checks
      Cooker  Agreed  High  Low  Worst
      R1      0       2     0    +9.5 C
      R2      1       0     0    0 C
      R3      0       0     0    none

    Bad lines: none

    """
  expect_review(beans_plan, three_cookers, "--tolerance 0.5", CommandResult {
    exit_code: 1,
    stdout,
  })
}

test "without a tolerance, the recorder isn't checked" with scenarios {
  stdout = """
    3 batches, 3 passed. 0 baskets to examine. 0 bad lines in the log.

    Batches
      Batch  Cooker  Began                      Baskets  Result
      1      R1      2027-01-08T06:00:00-06:00  1        passed
      2      R2      2027-01-08T06:00:00-06:00  1        passed
      3      R3      2027-01-08T06:00:00-06:00  1        passed

    Baskets to examine: none

    Bad lines: none

    """
  expect_review(beans_plan, three_cookers, "", CommandResult { stdout })
}

test "a tolerance is from 0 to 5, with up to three decimals" with scenarios {
  with_files(beans_plan, three_cookers, () => {
    tolerance = each("5.001", "-0.001", "0.0001", "0.5C", "0,5", "NaN", "", "9".repeat(30))
    result = run_command("--tolerance={tolerance} {command}")
    expect result.exit_code == 2 and result.stdout == "" and result.stderr.contains("--tolerance")
    expect read_file("review/summary.txt") is none
  })
}

test "both of those ends are allowed" with scenarios {
  with_files(beans_plan, three_cookers, () => {
    result = run_command("--tolerance {each("0", "0.001", ".5", "0.5000", "5")} {command}")
    expect result.exit_code == 1 and result.stdout.starts_with("3 batches, 1 passed.")
  })
}

test "a difference of just the tolerance agrees, and a low check neither lists nor confirms"
    with scenarios {
  log = """
    2027-01-08T06:00:00-06:00,R1,LOAD,B1,beans,300x407
    2027-01-08T06:00:00-06:00,R2,LOAD,B2,beans,300x407
    2027-01-08T06:00:00-06:00,R3,LOAD,B3,beans,300x407
    2027-01-08T06:00:00-06:00,R4,LOAD,B4,beans,300x407
    2027-01-08T06:01:00-06:00,R1,PHASE,cook
    2027-01-08T06:01:00-06:00,R1,TEMP,121.8
    2027-01-08T06:01:00-06:00,R2,PHASE,cook
    2027-01-08T06:01:00-06:00,R2,TEMP,121.8
    2027-01-08T06:01:00-06:00,R2,MANUAL,121.8,A. Ortiz
    2027-01-08T06:01:00-06:00,R3,PHASE,cook
    2027-01-08T06:01:00-06:00,R3,TEMP,121.8
    2027-01-08T06:01:00-06:00,R4,PHASE,cook
    2027-01-08T06:01:00-06:00,R4,TEMP,121.8
    2027-01-08T06:01:00-06:00,R4,MANUAL,123,A. Ortiz
    2027-01-08T06:02:00-06:00,R1,TEMP,121.8
    2027-01-08T06:02:00-06:00,R1,MANUAL,121.3,A. Ortiz
    2027-01-08T06:02:00-06:00,R2,TEMP,121.8
    2027-01-08T06:02:00-06:00,R2,MANUAL,121.299,A. Ortiz
    2027-01-08T06:02:00-06:00,R3,TEMP,121.8
    2027-01-08T06:02:00-06:00,R3,MANUAL,122.301,A. Ortiz
    2027-01-08T06:02:00-06:00,R4,TEMP,121.8
    2027-01-08T06:02:00-06:00,R4,MANUAL,121.7,A. Ortiz
    2027-01-08T06:03:00-06:00,R1,TEMP,121.8
    2027-01-08T06:03:00-06:00,R1,MANUAL,122.3,A. Ortiz
    2027-01-08T06:03:00-06:00,R1,PHASE,cool
    2027-01-08T06:03:00-06:00,R2,TEMP,121.8
    2027-01-08T06:03:00-06:00,R2,PHASE,cool
    2027-01-08T06:03:00-06:00,R3,TEMP,121.8
    2027-01-08T06:03:00-06:00,R3,PHASE,cool
    2027-01-08T06:03:00-06:00,R4,TEMP,121.8
    2027-01-08T06:03:00-06:00,R4,PHASE,cool
    2027-01-08T06:05:00-06:00,R1,PHASE,done
    2027-01-08T06:05:00-06:00,R2,PHASE,done
    2027-01-08T06:05:00-06:00,R3,PHASE,done
    2027-01-08T06:05:00-06:00,R4,PHASE,done
    """
  stdout = """
    4 batches, 2 passed. 2 baskets to examine. 0 bad lines in the log.

    Batches
      Batch  Cooker  Began                      Baskets  Result
      1      R1      2027-01-08T06:00:00-06:00  1        passed
      2      R2      2027-01-08T06:00:00-06:00  1        EXAMINE
      3      R3      2027-01-08T06:00:00-06:00  1        EXAMINE
      4      R4      2027-01-08T06:00:00-06:00  1        passed

    Baskets to examine
      Batch  Cooker  Basket  Product  Can size  Reason
      2      R2      B2      beans    300x407   the recorder read above the thermometer
      3      R3      B3      beans    300x407   no thermometer reading confirms the recorder

    Thermometer checks
      Cooker  Agreed  High  Low  Worst
      R1      2       0     0    +0.5 C
      R2      1       1     0    +0.501 C
      R3      0       0     1    -0.501 C
      R4      1       0     1    -1.2 C

    Bad lines: none

    """
  expect_review(beans_plan, log, "--tolerance 0.5", CommandResult { exit_code: 1, stdout })
}

test "only a manual reading in a cook, with a recent reading from that cook, is a check"
    with scenarios {
  log = """
    2027-01-08T06:00:00-06:00,R1,LOAD,B1,beans,300x407
    2027-01-08T06:00:00-06:00,R1,PHASE,heat
    2027-01-08T06:00:00-06:00,R2,LOAD,B2,beans,300x407
    2027-01-08T06:00:00-06:00,R3,LOAD,B3,beans,300x407
    2027-01-08T06:00:50-06:00,R1,TEMP,119
    2027-01-08T06:00:50-06:00,R1,MANUAL,110,A. Ortiz
    2027-01-08T06:01:00-06:00,R1,PHASE,cook
    2027-01-08T06:01:00-06:00,R2,PHASE,cook
    2027-01-08T06:01:00-06:00,R2,TEMP,121.8
    2027-01-08T06:01:00-06:00,R3,PHASE,cook
    2027-01-08T06:01:00-06:00,R3,TEMP,121.8
    2027-01-08T06:01:05-06:00,R1,MANUAL,119,A. Ortiz
    2027-01-08T06:02:00-06:00,R1,TEMP,121.8
    2027-01-08T06:02:00-06:00,R2,TEMP,121.8
    2027-01-08T06:02:00-06:00,R3,TEMP,121.8
    2027-01-08T06:02:00-06:00,R3,TEMP,123
    2027-01-08T06:03:00-06:00,R1,TEMP,121.8
    2027-01-08T06:03:00-06:00,R2,TEMP,121.8
    2027-01-08T06:03:00-06:00,R3,TEMP,121.8
    2027-01-08T06:03:00-06:00,R3,PHASE,cool
    2027-01-08T06:04:00-06:00,R1,TEMP,121.8
    2027-01-08T06:04:01-06:00,R2,MANUAL,121.8,A. Ortiz
    2027-01-08T06:04:30-06:00,R1,PHASE,cool
    2027-01-08T06:04:31-06:00,R1,MANUAL,115,A. Ortiz
    2027-01-08T06:05:00-06:00,R3,PHASE,done
    2027-01-08T06:06:00-06:00,R2,TEMP,121.8
    2027-01-08T06:06:00-06:00,R2,PHASE,cool
    2027-01-08T06:08:00-06:00,R1,PHASE,done
    2027-01-08T06:08:00-06:00,R2,PHASE,done
    2027-01-08T06:04:30-06:00,R1,MANUAL,121.6,A. Ortiz
    2027-01-08T06:02:30-06:00,R3,MANUAL,121.5,A. Ortiz
    """
  stdout = """
    3 batches, 2 passed. 1 basket to examine. 0 bad lines in the log.

    Batches
      Batch  Cooker  Began                      Baskets  Result
      1      R1      2027-01-08T06:00:00-06:00  1        passed
      2      R2      2027-01-08T06:00:00-06:00  1        EXAMINE
      3      R3      2027-01-08T06:00:00-06:00  1        passed

    Baskets to examine
      Batch  Cooker  Basket  Product  Can size  Reason
      2      R2      B2      beans    300x407   no thermometer reading confirms the recorder

    Thermometer checks
      Cooker  Agreed  High  Low  Worst
      R1      1       0     0    +0.2 C
      R2      0       0     0    none
      R3      1       0     0    +0.3 C

    Bad lines: none

    """
  expect_review(beans_plan, log, "--tolerance 0.5", CommandResult { exit_code: 1, stdout })
}

test "the finding comes after a batch's others, and an agreeing check can still break a stretch"
    with scenarios {
  log = """
    2027-01-08T06:00:00-06:00,R1,LOAD,B1,beans,300x407
    2027-01-08T06:00:00-06:00,R2,LOAD,B2,beans,300x407
    2027-01-08T06:01:00-06:00,R1,PHASE,cook
    2027-01-08T06:01:00-06:00,R1,TEMP,121.2
    2027-01-08T06:02:00-06:00,R1,TEMP,121.2
    2027-01-08T06:02:30-06:00,R1,MANUAL,121,A. Ortiz
    2027-01-08T06:03:00-06:00,R1,TEMP,121.2
    2027-01-08T06:04:00-06:00,R1,TEMP,121.2
    2027-01-08T06:04:00-06:00,R1,PHASE,cool
    2027-01-08T06:06:00-06:00,R1,PHASE,done
    2027-01-08T06:20:00-06:00,R2,PHASE,cook
    2027-01-08T06:20:00-06:00,R2,TEMP,121.8
    2027-01-08T06:21:00-06:00,R2,TEMP,121.8
    2027-01-08T06:21:00-06:00,R2,MANUAL,121.4,A. Ortiz
    """
  stdout = """
    2 batches, 0 passed. 2 baskets to examine. 0 bad lines in the log.

    Batches
      Batch  Cooker  Began                      Baskets  Result
      1      R1      2027-01-08T06:00:00-06:00  1        EXAMINE
      2      R2      2027-01-08T06:00:00-06:00  1        EXAMINE

    Baskets to examine
      Batch  Cooker  Basket  Product  Can size  Reason
      1      R1      B1      beans    300x407   held 121.1 C for 1 min, needs 2 min
      2      R2      B2      beans    300x407   no completed cook; the log fell silent for too long; the recorder read above the thermometer; held 121.1 C for 1 min, needs 2 min

    Thermometer checks
      Cooker  Agreed  High  Low  Worst
      R1      1       0     0    +0.2 C
      R2      0       1     0    +0.4 C

    Bad lines: none

    """
  expect_review(beans_plan, log, "--tolerance 0.2", CommandResult { exit_code: 1, stdout })
}

test "the worst difference is the positive one of two that are as far from zero" with scenarios {
  (first, second) = each(("122.5", "120.5"), ("120.5", "122.5"))
  log = """
    2027-01-08T06:00:00Z,R9,TEMP,20
    2027-01-08T06:00:00Z,R2,PHASE,cook
    2027-01-08T06:00:00Z,R2,TEMP,121.5
    2027-01-08T06:00:00Z,R2,MANUAL,{first},Ann
    2027-01-08T06:00:00Z,R1,PHASE,cook
    2027-01-08T06:01:00Z,R2,PHASE,done
    2027-01-08T06:02:00Z,R2,PHASE,cook
    2027-01-08T06:02:00Z,R2,TEMP,121.5
    2027-01-08T06:02:00Z,R2,MANUAL,{second},Ann
    """
  with_files(beans_plan, log, () => {
    expect run_command("--tolerance 0.5 {command}").stdout.contains("""
      Thermometer checks
        Cooker  Agreed  High  Low  Worst
        R2      0       1     1    +1 C
        R1      0       0     0    none

      """)
  })
}

test "with no batches, there are no thermometer checks" with scenarios {
  with_files(beans_plan, "2027-01-08T06:00:00Z,R1,MANUAL,121,Ann", () => {
    expect run_command("--tolerance 0.5 {command}").stdout
      .contains("\n\nThermometer checks: none\n\nBad lines\n")
  })
}

test "a high check lists the batch before, past any with only low checks, and no batch after"
    with scenarios {
  log = """
    2027-01-08T06:00:00-06:00,R1,LOAD,B1,beans,300x407
    2027-01-08T06:00:00-06:00,R2,LOAD,B2,beans,300x407
    2027-01-08T06:01:00-06:00,R1,PHASE,cook
    2027-01-08T06:01:00-06:00,R1,TEMP,121.8
    2027-01-08T06:01:00-06:00,R2,PHASE,cook
    2027-01-08T06:01:00-06:00,R2,TEMP,121.8
    2027-01-08T06:01:00-06:00,R2,MANUAL,121.7,A. Ortiz
    2027-01-08T06:02:00-06:00,R1,TEMP,121.8
    2027-01-08T06:02:00-06:00,R2,TEMP,121.8
    2027-01-08T06:02:59-06:00,R1,MANUAL,121.7,A. Ortiz
    2027-01-08T06:03:00-06:00,R1,TEMP,121.8
    2027-01-08T06:03:00-06:00,R2,TEMP,121.8
    2027-01-08T06:03:00-06:00,R2,MANUAL,121.7,A. Ortiz
    2027-01-08T06:04:00-06:00,R1,TEMP,121.8
    2027-01-08T06:04:00-06:00,R1,PHASE,cool
    2027-01-08T06:04:00-06:00,R2,TEMP,121.8
    2027-01-08T06:04:00-06:00,R2,PHASE,cool
    2027-01-08T06:06:00-06:00,R1,PHASE,done
    2027-01-08T06:06:00-06:00,R2,PHASE,done
    2027-01-08T06:10:00-06:00,R1,LOAD,B3,beans,300x407
    2027-01-08T06:10:00-06:00,R2,LOAD,B4,beans,300x407
    2027-01-08T06:11:00-06:00,R1,PHASE,cook
    2027-01-08T06:11:00-06:00,R1,TEMP,121.8
    2027-01-08T06:11:00-06:00,R2,PHASE,cook
    2027-01-08T06:11:00-06:00,R2,TEMP,121.8
    2027-01-08T06:12:00-06:00,R1,TEMP,121.8
    2027-01-08T06:12:00-06:00,R1,MANUAL,123,A. Ortiz
    2027-01-08T06:12:00-06:00,R2,TEMP,121.8
    2027-01-08T06:12:00-06:00,R2,MANUAL,121.2,A. Ortiz
    2027-01-08T06:13:00-06:00,R1,TEMP,121.8
    2027-01-08T06:13:00-06:00,R1,PHASE,cool
    2027-01-08T06:13:00-06:00,R2,TEMP,121.8
    2027-01-08T06:13:00-06:00,R2,PHASE,cool
    2027-01-08T06:15:00-06:00,R1,PHASE,done
    2027-01-08T06:15:00-06:00,R2,PHASE,done
    2027-01-08T06:20:00-06:00,R1,LOAD,B5,beans,300x407
    2027-01-08T06:20:00-06:00,R2,LOAD,B6,beans,300x407
    2027-01-08T06:21:00-06:00,R1,PHASE,cook
    2027-01-08T06:21:00-06:00,R1,TEMP,121.8
    2027-01-08T06:21:00-06:00,R2,PHASE,cook
    2027-01-08T06:21:00-06:00,R2,TEMP,121.8
    2027-01-08T06:22:00-06:00,R1,TEMP,121.8
    2027-01-08T06:22:00-06:00,R1,MANUAL,121.2,A. Ortiz
    2027-01-08T06:22:00-06:00,R2,TEMP,121.8
    2027-01-08T06:22:00-06:00,R2,MANUAL,121.7,A. Ortiz
    2027-01-08T06:23:00-06:00,R1,TEMP,121.8
    2027-01-08T06:23:00-06:00,R1,PHASE,cool
    2027-01-08T06:23:00-06:00,R2,TEMP,121.8
    2027-01-08T06:23:00-06:00,R2,PHASE,cool
    2027-01-08T06:25:00-06:00,R1,PHASE,done
    2027-01-08T06:25:00-06:00,R2,PHASE,done
    """
  stdout = """
    6 batches, 2 passed. 4 baskets to examine. 0 bad lines in the log.

    Batches
      Batch  Cooker  Began                      Baskets  Result
      1      R1      2027-01-08T06:00:00-06:00  1        EXAMINE
      2      R2      2027-01-08T06:00:00-06:00  1        passed
      3      R1      2027-01-08T06:10:00-06:00  1        EXAMINE
      4      R2      2027-01-08T06:10:00-06:00  1        EXAMINE
      5      R1      2027-01-08T06:20:00-06:00  1        EXAMINE
      6      R2      2027-01-08T06:20:00-06:00  1        passed

    Baskets to examine
      Batch  Cooker  Basket  Product  Can size  Reason
      1      R1      B1      beans    300x407   the recorder read high at its next check
      3      R1      B3      beans    300x407   no thermometer reading confirms the recorder
      4      R2      B4      beans    300x407   the recorder read above the thermometer
      5      R1      B5      beans    300x407   the recorder read above the thermometer

    Thermometer checks
      Cooker  Agreed  High  Low  Worst
      R1      1       1     1    -1.2 C
      R2      3       1     0    +0.6 C

    Bad lines: none

    """
  expect_review(beans_plan, log, "--tolerance 0.5", CommandResult { exit_code: 1, stdout })
}

test "a batch is spared only if every product had its cook by its last agreeing check"
    with scenarios {
  log = """
    2027-01-08T06:00:00-06:00,R1,LOAD,B1,beans,300x407
    2027-01-08T06:00:00-06:00,R1,LOAD,B2,beans,603x700
    2027-01-08T06:00:00-06:00,R2,LOAD,B3,beans,300x407
    2027-01-08T06:00:00-06:00,R3,LOAD,B4,beans,300x407
    2027-01-08T06:01:00-06:00,R1,PHASE,cook
    2027-01-08T06:01:00-06:00,R1,TEMP,121.8
    2027-01-08T06:01:00-06:00,R2,PHASE,cook
    2027-01-08T06:01:00-06:00,R2,TEMP,121.8
    2027-01-08T06:01:00-06:00,R2,MANUAL,121.7,A. Ortiz
    2027-01-08T06:01:00-06:00,R3,PHASE,cook
    2027-01-08T06:01:00-06:00,R3,TEMP,121.8
    2027-01-08T06:02:00-06:00,R1,TEMP,121.8
    2027-01-08T06:02:00-06:00,R2,TEMP,121.8
    2027-01-08T06:02:00-06:00,R3,TEMP,121.8
    2027-01-08T06:03:00-06:00,R1,TEMP,121.8
    2027-01-08T06:03:00-06:00,R1,MANUAL,121.7,A. Ortiz
    2027-01-08T06:03:00-06:00,R2,TEMP,121.8
    2027-01-08T06:03:00-06:00,R2,PHASE,cool
    2027-01-08T06:04:00-06:00,R1,TEMP,121.8
    2027-01-08T06:04:00-06:00,R1,PHASE,cool
    2027-01-08T06:04:00-06:00,R3,TEMP,121.8
    2027-01-08T06:05:00-06:00,R2,PHASE,done
    2027-01-08T06:05:00-06:00,R3,TEMP,121.8
    2027-01-08T06:05:00-06:00,R3,MANUAL,121.7,A. Ortiz
    2027-01-08T06:06:00-06:00,R1,PHASE,done
    2027-01-08T06:06:00-06:00,R3,TEMP,121.8
    2027-01-08T06:06:00-06:00,R3,PHASE,cool
    2027-01-08T06:08:00-06:00,R3,PHASE,done
    2027-01-08T06:10:00-06:00,R1,LOAD,B5,beans,300x407
    2027-01-08T06:10:00-06:00,R2,LOAD,B6,beans,300x407
    2027-01-08T06:10:00-06:00,R3,LOAD,B7,beans,300x407
    2027-01-08T06:11:00-06:00,R1,PHASE,cook
    2027-01-08T06:11:00-06:00,R1,TEMP,121.8
    2027-01-08T06:11:00-06:00,R2,PHASE,cook
    2027-01-08T06:11:00-06:00,R2,TEMP,121.8
    2027-01-08T06:11:00-06:00,R3,PHASE,cook
    2027-01-08T06:11:00-06:00,R3,TEMP,121.8
    2027-01-08T06:12:00-06:00,R1,TEMP,121.8
    2027-01-08T06:12:00-06:00,R1,MANUAL,121.7,A. Ortiz
    2027-01-08T06:12:00-06:00,R1,MANUAL,121.2,A. Ortiz
    2027-01-08T06:12:00-06:00,R2,TEMP,121.8
    2027-01-08T06:12:00-06:00,R3,TEMP,121.8
    2027-01-08T06:12:00-06:00,R3,MANUAL,121.2,A. Ortiz
    2027-01-08T06:13:00-06:00,R1,TEMP,121.8
    2027-01-08T06:13:00-06:00,R1,PHASE,cool
    2027-01-08T06:13:00-06:00,R2,TEMP,121.8
    2027-01-08T06:13:00-06:00,R2,MANUAL,121.2,A. Ortiz
    2027-01-08T06:13:00-06:00,R2,PHASE,cool
    2027-01-08T06:13:00-06:00,R3,TEMP,121.8
    2027-01-08T06:13:00-06:00,R3,PHASE,cool
    2027-01-08T06:15:00-06:00,R1,PHASE,done
    2027-01-08T06:15:00-06:00,R2,PHASE,done
    2027-01-08T06:15:00-06:00,R3,PHASE,done
    2027-01-08T06:11:00-06:00,R2,MANUAL,121.7,A. Ortiz
    """
  stdout = """
    6 batches, 1 passed. 6 baskets to examine. 0 bad lines in the log.

    Batches
      Batch  Cooker  Began                      Baskets  Result
      1      R1      2027-01-08T06:00:00-06:00  2        EXAMINE
      2      R2      2027-01-08T06:00:00-06:00  1        passed
      3      R3      2027-01-08T06:00:00-06:00  1        EXAMINE
      4      R1      2027-01-08T06:10:00-06:00  1        EXAMINE
      5      R2      2027-01-08T06:10:00-06:00  1        EXAMINE
      6      R3      2027-01-08T06:10:00-06:00  1        EXAMINE

    Baskets to examine
      Batch  Cooker  Basket  Product  Can size  Reason
      1      R1      B1      beans    300x407   the recorder read high at its next check
      1      R1      B2      beans    603x700   the recorder read high at its next check
      3      R3      B4      beans    300x407   the recorder read high at its next check
      4      R1      B5      beans    300x407   the recorder read above the thermometer
      5      R2      B6      beans    300x407   the recorder read above the thermometer
      6      R3      B7      beans    300x407   the recorder read above the thermometer

    Thermometer checks
      Cooker  Agreed  High  Low  Worst
      R1      2       1     0    +0.6 C
      R2      2       1     0    +0.6 C
      R3      1       1     0    +0.6 C

    Bad lines: none

    """
  expect_review(beans_plan, log, "--tolerance 0.5", CommandResult { exit_code: 1, stdout })
}

// Returns why a basket is listed, if the lines of its cook are followed by a batch with a high
// check. Each line starts with a time such as 06:30.
fn reason_before_high_check(lines: [Str]) -> Text? {
  first: List<Str> = ["06:00,LOAD,B1,beans,300x407", "06:00,PHASE,cook"]
  last: List<Str> = [
    "06:10,PHASE,cool", "07:00,PHASE,done", "07:00,PHASE,cook", "07:01,TEMP,122",
    "07:01,MANUAL,121,Bo",
  ]
  log = (first + lines + last).map(line => "2027-01-08T{line[..5]}:00Z,R1{line[5..]}\n")
  var reason: Text? = none
  with_files(beans_plan, log.join(""), () => {
    expect run_command("--tolerance 0.5 {command}").exit_code == 1
    rows = csv.rows(saved("examine.csv"), ',')
    reason = rows.first_where(row => row[3] == "B1").map(row => row[6])
  })

  reason
}

const read_high_next = "the recorder read high at its next check"

test "it's the last agreeing check by time that spares a batch, and not a later low one"
    with scenarios {
  cook: List<Str> = ["06:00,TEMP,122", "06:01,TEMP,122", "06:02,TEMP,122"]
  expect reason_before_high_check(cook + ["06:02,MANUAL,122,Ann", "06:01,MANUAL,122,Ann"]) is none
  expect reason_before_high_check(cook + ["06:01,MANUAL,122,Ann", "06:02,MANUAL,123,Ann"])
    == read_high_next
}

test "a cold manual reading still breaks the stretch that would spare a batch" with scenarios {
  expect reason_before_high_check([
    "06:00,TEMP,121.1",
    "06:00,MANUAL,121,Ann",
    "06:01,TEMP,122",
    "06:02,TEMP,122",
    "06:02,MANUAL,122,Ann",
    "06:03,TEMP,122",
  ]) == read_high_next
}

test "so does a misdated reading from after the check" with scenarios {
  expect reason_before_high_check([
    "06:00,TEMP,122",
    "06:01,TEMP,122",
    "06:05,TEMP,122",
    "06:02,TEMP,122",
    "06:02,MANUAL,122,Ann",
  ])
    == "the log has lines that can't be trusted; {read_high_next}; held 121.1 C for 1 min, needs 2 min"
}

test "a sheet shows its checks, and the later one that listed it" with scenarios {
  log = """
    2027-01-08T06:00:00-06:00,R1,LOAD,B1,beans,300x407
    2027-01-08T06:01:00-06:00,R1,PHASE,cook
    2027-01-08T06:01:00-06:00,R1,TEMP,121.8
    2027-01-08T06:02:00-06:00,R1,TEMP,121.8
    2027-01-08T06:02:30-06:00,R1,MANUAL,121.7,Ann
    2027-01-08T06:03:00-06:00,R1,TEMP,121.8
    2027-01-08T06:03:00-06:00,R1,MANUAL,123,Bo
    2027-01-08T06:03:00-06:00,R1,PHASE,cool
    2027-01-08T06:10:00-06:00,R1,LOAD,B2,beans,300x407
    2027-01-08T06:11:00-06:00,R1,PHASE,done
    2027-01-08T06:20:00-06:00,R1,PHASE,cook
    2027-01-08T06:20:00-06:00,R1,TEMP,121.8
    2027-01-08T06:20:00-06:00,R1,MANUAL,121.8,Ann
    2027-01-08T06:20:00-06:00,R1,MANUAL,121.2,Bo
    2027-01-08T06:20:00-06:00,R1,MANUAL,120,Cy
    2027-01-08T06:01:00-06:00,R1,MANUAL,121.8,Cy
    """
  with_files(beans_plan, log, () => {
    expect run_command("--tolerance 0.25 {command}").exit_code == 1
    (first, second, third) =
      (saved("batch-0001.txt"), saved("batch-0002.txt"), saved("batch-0003.txt"))
    expect first.contains("""
      Result: EXAMINE
        - the recorder read high at its next check
      Last agreeing check: 2027-01-08T06:02:30-06:00 (line 5)
      Next check, high:    2027-01-08T06:20:00-06:00 (line 14), in batch 3

      """)
    expect first.contains("""
      Thermometer checks, with a tolerance of 0.25 C
        Line  Time                       Operator  Reading  Recorder  Difference  Result
        16    2027-01-08T06:01:00-06:00  Cy        121.8 C  121.8 C   0 C         agrees
        5     2027-01-08T06:02:30-06:00  Ann       121.7 C  121.8 C   +0.1 C      agrees
        7     2027-01-08T06:03:00-06:00  Bo        123 C    121.8 C   -1.2 C      low

      Reviewed by:
      """)
    expect second.contains("\nThermometer checks, with a tolerance of 0.25 C: none\n")
    expect not second.contains("Next check")
    expect third.contains("Bo        121.2 C  121.8 C   +0.6 C      high\n")
    expect saved("examine.csv")
      .contains("no completed cook; the recorder read above the thermometer")
  })
}
