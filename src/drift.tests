// Runs the whole command with a tolerance.
import server/scenarios { CommandResult, read_file, run_command }
import ./main

const plan = "product,can_size,min_celsius,minutes\nbeans,300x407,121.1,2\nbeans,603x700,121.1,3\n"

const command = "--schedule plan --out review log"

fn with_log(log: Str, scene: fn()) {
  scenarios.run(main.main, autostart: false, files: [("plan", plan), ("log", log)], scene)
}

fn expect_to_examine(log: Str, tolerance: Str, stdout: Text) {
  with_log(log, () => {
    expect run_command("--tolerance {tolerance} {command}")
      == CommandResult { exit_code: 1, stdout }
  })
}

// The thermometer reads far below R1's recorder, agrees with R2's, and isn't read for R3.
const three_cookers = """
  2027-01-08T06:00:00-06:00,R1,LOAD,B1,beans,300x407
  2027-01-08T06:00:00-06:00,R2,LOAD,B2,beans,300x407
  2027-01-08T06:00:00-06:00,R3,LOAD,B3,beans,300x407
  2027-01-08T06:01:00-06:00,R1,PHASE,cook
  2027-01-08T06:01:00-06:00,R1,TEMP,121.5
  2027-01-08T06:01:00-06:00,R1,MANUAL,112,A. Ortiz
  2027-01-08T06:01:00-06:00,R2,PHASE,cook
  2027-01-08T06:01:00-06:00,R2,TEMP,121.5
  2027-01-08T06:01:00-06:00,R3,PHASE,cook
  2027-01-08T06:01:00-06:00,R3,TEMP,121.5
  2027-01-08T06:02:00-06:00,R1,TEMP,121.5
  2027-01-08T06:02:00-06:00,R2,TEMP,121.5
  2027-01-08T06:02:00-06:00,R2,MANUAL,121.5,A. Ortiz
  2027-01-08T06:02:00-06:00,R3,TEMP,121.5
  2027-01-08T06:03:00-06:00,R1,TEMP,121.5
  2027-01-08T06:03:00-06:00,R2,TEMP,121.5
  2027-01-08T06:03:00-06:00,R2,PHASE,cool
  2027-01-08T06:03:00-06:00,R3,TEMP,121.5
  2027-01-08T06:03:00-06:00,R3,PHASE,cool
  2027-01-08T06:04:00-06:00,R1,TEMP,121.5
  2027-01-08T06:05:00-06:00,R1,TEMP,121.5
  2027-01-08T06:05:00-06:00,R1,MANUAL,112,A. Ortiz
  2027-01-08T06:05:00-06:00,R1,PHASE,cool
  2027-01-08T06:05:00-06:00,R2,PHASE,done
  2027-01-08T06:05:00-06:00,R3,PHASE,done
  2027-01-08T06:07:00-06:00,R1,PHASE,done
  """

test "a batch is listed if its recorder read high, or was never confirmed" with scenarios {
  stdout = """
    3 batches, 1 passed. 2 baskets to examine. 0 bad lines in the log.

    Batches
      Batch  Cooker  Began                      Baskets  Result
      1      R1      2027-01-08T06:00:00-06:00  1        EXAMINE
      2      R2      2027-01-08T06:00:00-06:00  1        passed
      3      R3      2027-01-08T06:00:00-06:00  1        EXAMINE

    Baskets to examine
      Batch  Cooker  Basket  Product  Can size  Reason
      1      R1      B1      beans    300x407   the recorder read above the thermometer
      3      R3      B3      beans    300x407   no thermometer reading confirms the recorder

    Thermometer checks
      Cooker  Agreed  High  Low  Worst
      R1      0       2     0    +9.5 C
      R2      1       0     0    0 C
      R3      0       0     0    none

    Bad lines: none

    """
  expect_to_examine(three_cookers, "0.5", stdout)
}

test "without a tolerance, the recorder isn't checked" with scenarios {
  stdout = """
    3 batches, 3 passed. 0 baskets to examine. 0 bad lines in the log.

    Batches
      Batch  Cooker  Began                      Baskets  Result
      1      R1      2027-01-08T06:00:00-06:00  1        passed
      2      R2      2027-01-08T06:00:00-06:00  1        passed
      3      R3      2027-01-08T06:00:00-06:00  1        passed

    Baskets to examine: none

    Bad lines: none

    """
  with_log(three_cookers, () => { expect run_command(command) == CommandResult { stdout } })
}

test "a tolerance is from 0 to 5, with up to three decimals" with scenarios {
  with_log(three_cookers, () => {
    tolerance = each("5.001", "-0.001", "0.0001", "0.5C", "0,5", "NaN", "", "9".repeat(30))
    result = run_command("--tolerance={tolerance} {command}")
    expect result.exit_code == 2 and result.stdout == "" and result.stderr.contains("--tolerance")
    expect read_file("review/summary.txt") is none
  })
}

test "both of those ends are allowed" with scenarios {
  with_log(three_cookers, () => {
    result = run_command("--tolerance {each("0", "0.001", ".5", "0.5000", "5")} {command}")
    expect result.exit_code == 1 and result.stdout.starts_with("3 batches, 1 passed.")
  })
}

test "a difference of just the tolerance agrees, and a low check neither lists nor confirms"
    with scenarios {
  log = """
    2027-01-08T06:00:00-06:00,R1,LOAD,B1,beans,300x407
    2027-01-08T06:00:00-06:00,R2,LOAD,B2,beans,300x407
    2027-01-08T06:00:00-06:00,R3,LOAD,B3,beans,300x407
    2027-01-08T06:00:00-06:00,R4,LOAD,B4,beans,300x407
    2027-01-08T06:01:00-06:00,R1,PHASE,cook
    2027-01-08T06:01:00-06:00,R1,TEMP,121.8
    2027-01-08T06:01:00-06:00,R2,PHASE,cook
    2027-01-08T06:01:00-06:00,R2,TEMP,121.8
    2027-01-08T06:01:00-06:00,R2,MANUAL,121.8,A. Ortiz
    2027-01-08T06:01:00-06:00,R3,PHASE,cook
    2027-01-08T06:01:00-06:00,R3,TEMP,121.8
    2027-01-08T06:01:00-06:00,R4,PHASE,cook
    2027-01-08T06:01:00-06:00,R4,TEMP,121.8
    2027-01-08T06:01:00-06:00,R4,MANUAL,123,A. Ortiz
    2027-01-08T06:02:00-06:00,R1,TEMP,121.8
    2027-01-08T06:02:00-06:00,R1,MANUAL,121.3,A. Ortiz
    2027-01-08T06:02:00-06:00,R2,TEMP,121.8
    2027-01-08T06:02:00-06:00,R2,MANUAL,121.299,A. Ortiz
    2027-01-08T06:02:00-06:00,R3,TEMP,121.8
    2027-01-08T06:02:00-06:00,R3,MANUAL,122.301,A. Ortiz
    2027-01-08T06:02:00-06:00,R4,TEMP,121.8
    2027-01-08T06:02:00-06:00,R4,MANUAL,121.7,A. Ortiz
    2027-01-08T06:03:00-06:00,R1,TEMP,121.8
    2027-01-08T06:03:00-06:00,R1,MANUAL,122.3,A. Ortiz
    2027-01-08T06:03:00-06:00,R1,PHASE,cool
    2027-01-08T06:03:00-06:00,R2,TEMP,121.8
    2027-01-08T06:03:00-06:00,R2,PHASE,cool
    2027-01-08T06:03:00-06:00,R3,TEMP,121.8
    2027-01-08T06:03:00-06:00,R3,PHASE,cool
    2027-01-08T06:03:00-06:00,R4,TEMP,121.8
    2027-01-08T06:03:00-06:00,R4,PHASE,cool
    2027-01-08T06:05:00-06:00,R1,PHASE,done
    2027-01-08T06:05:00-06:00,R2,PHASE,done
    2027-01-08T06:05:00-06:00,R3,PHASE,done
    2027-01-08T06:05:00-06:00,R4,PHASE,done
    """
  stdout = """
    4 batches, 2 passed. 2 baskets to examine. 0 bad lines in the log.

    Batches
      Batch  Cooker  Began                      Baskets  Result
      1      R1      2027-01-08T06:00:00-06:00  1        passed
      2      R2      2027-01-08T06:00:00-06:00  1        EXAMINE
      3      R3      2027-01-08T06:00:00-06:00  1        EXAMINE
      4      R4      2027-01-08T06:00:00-06:00  1        passed

    Baskets to examine
      Batch  Cooker  Basket  Product  Can size  Reason
      2      R2      B2      beans    300x407   the recorder read above the thermometer
      3      R3      B3      beans    300x407   no thermometer reading confirms the recorder

    Thermometer checks
      Cooker  Agreed  High  Low  Worst
      R1      2       0     0    +0.5 C
      R2      1       1     0    +0.501 C
      R3      0       0     1    -0.501 C
      R4      1       0     1    -1.2 C

    Bad lines: none

    """
  expect_to_examine(log, "0.5", stdout)
}

test "only a manual reading in a cook, with a recent reading from that cook, is a check"
    with scenarios {
  log = """
    2027-01-08T06:00:00-06:00,R1,LOAD,B1,beans,300x407
    2027-01-08T06:00:00-06:00,R1,PHASE,heat
    2027-01-08T06:00:00-06:00,R2,LOAD,B2,beans,300x407
    2027-01-08T06:00:00-06:00,R3,LOAD,B3,beans,300x407
    2027-01-08T06:00:50-06:00,R1,TEMP,119
    2027-01-08T06:00:50-06:00,R1,MANUAL,110,A. Ortiz
    2027-01-08T06:01:00-06:00,R1,PHASE,cook
    2027-01-08T06:01:00-06:00,R2,PHASE,cook
    2027-01-08T06:01:00-06:00,R2,TEMP,121.8
    2027-01-08T06:01:00-06:00,R3,PHASE,cook
    2027-01-08T06:01:00-06:00,R3,TEMP,121.8
    2027-01-08T06:01:05-06:00,R1,MANUAL,119,A. Ortiz
    2027-01-08T06:02:00-06:00,R1,TEMP,121.8
    2027-01-08T06:02:00-06:00,R2,TEMP,121.8
    2027-01-08T06:02:00-06:00,R3,TEMP,121.8
    2027-01-08T06:02:00-06:00,R3,TEMP,123
    2027-01-08T06:03:00-06:00,R1,TEMP,121.8
    2027-01-08T06:03:00-06:00,R2,TEMP,121.8
    2027-01-08T06:03:00-06:00,R3,TEMP,121.8
    2027-01-08T06:03:00-06:00,R3,PHASE,cool
    2027-01-08T06:04:00-06:00,R1,TEMP,121.8
    2027-01-08T06:04:01-06:00,R2,MANUAL,121.8,A. Ortiz
    2027-01-08T06:04:30-06:00,R1,PHASE,cool
    2027-01-08T06:04:31-06:00,R1,MANUAL,115,A. Ortiz
    2027-01-08T06:05:00-06:00,R3,PHASE,done
    2027-01-08T06:06:00-06:00,R2,TEMP,121.8
    2027-01-08T06:06:00-06:00,R2,PHASE,cool
    2027-01-08T06:08:00-06:00,R1,PHASE,done
    2027-01-08T06:08:00-06:00,R2,PHASE,done
    2027-01-08T06:04:30-06:00,R1,MANUAL,121.6,A. Ortiz
    2027-01-08T06:02:30-06:00,R3,MANUAL,121.5,A. Ortiz
    """
  stdout = """
    3 batches, 2 passed. 1 basket to examine. 0 bad lines in the log.

    Batches
      Batch  Cooker  Began                      Baskets  Result
      1      R1      2027-01-08T06:00:00-06:00  1        passed
      2      R2      2027-01-08T06:00:00-06:00  1        EXAMINE
      3      R3      2027-01-08T06:00:00-06:00  1        passed

    Baskets to examine
      Batch  Cooker  Basket  Product  Can size  Reason
      2      R2      B2      beans    300x407   no thermometer reading confirms the recorder

    Thermometer checks
      Cooker  Agreed  High  Low  Worst
      R1      1       0     0    +0.2 C
      R2      0       0     0    none
      R3      1       0     0    +0.3 C

    Bad lines: none

    """
  expect_to_examine(log, "0.5", stdout)
}

test "the finding comes after a batch's others, and an agreeing check can still break a stretch"
    with scenarios {
  log = """
    2027-01-08T06:00:00-06:00,R1,LOAD,B1,beans,300x407
    2027-01-08T06:00:00-06:00,R2,LOAD,B2,beans,300x407
    2027-01-08T06:01:00-06:00,R1,PHASE,cook
    2027-01-08T06:01:00-06:00,R1,TEMP,121.2
    2027-01-08T06:02:00-06:00,R1,TEMP,121.2
    2027-01-08T06:02:30-06:00,R1,MANUAL,121,A. Ortiz
    2027-01-08T06:03:00-06:00,R1,TEMP,121.2
    2027-01-08T06:04:00-06:00,R1,TEMP,121.2
    2027-01-08T06:04:00-06:00,R1,PHASE,cool
    2027-01-08T06:06:00-06:00,R1,PHASE,done
    2027-01-08T06:20:00-06:00,R2,PHASE,cook
    2027-01-08T06:20:00-06:00,R2,TEMP,121.8
    2027-01-08T06:21:00-06:00,R2,TEMP,121.8
    2027-01-08T06:21:00-06:00,R2,MANUAL,121.4,A. Ortiz
    """
  stdout = """
    2 batches, 0 passed. 2 baskets to examine. 0 bad lines in the log.

    Batches
      Batch  Cooker  Began                      Baskets  Result
      1      R1      2027-01-08T06:00:00-06:00  1        EXAMINE
      2      R2      2027-01-08T06:00:00-06:00  1        EXAMINE

    Baskets to examine
      Batch  Cooker  Basket  Product  Can size  Reason
      1      R1      B1      beans    300x407   held 121.1 C for 1 min, needs 2 min
      2      R2      B2      beans    300x407   no completed cook; the log fell silent for too long; the recorder read above the thermometer; held 121.1 C for 1 min, needs 2 min

    Thermometer checks
      Cooker  Agreed  High  Low  Worst
      R1      1       0     0    +0.2 C
      R2      0       1     0    +0.4 C

    Bad lines: none

    """
  expect_to_examine(log, "0.2", stdout)
}

test "the worst difference is the positive one of two that are as far from zero" with scenarios {
  (first, second) = each(("122.5", "120.5"), ("120.5", "122.5"))
  log = """
    2027-01-08T06:00:00Z,R9,TEMP,20
    2027-01-08T06:00:00Z,R2,PHASE,cook
    2027-01-08T06:00:00Z,R2,TEMP,121.5
    2027-01-08T06:00:00Z,R2,MANUAL,{first},Ann
    2027-01-08T06:00:00Z,R1,PHASE,cook
    2027-01-08T06:01:00Z,R2,PHASE,done
    2027-01-08T06:02:00Z,R2,PHASE,cook
    2027-01-08T06:02:00Z,R2,TEMP,121.5
    2027-01-08T06:02:00Z,R2,MANUAL,{second},Ann
    """
  with_log(log, () => {
    expect run_command("--tolerance 0.5 {command}").stdout.contains("""
      Thermometer checks
        Cooker  Agreed  High  Low  Worst
        R2      0       1     1    +1 C
        R1      0       0     0    none

      """)
  })
}

test "with no batches, there are no thermometer checks" with scenarios {
  with_log("2027-01-08T06:00:00Z,R1,MANUAL,121,Ann", () => {
    expect run_command("--tolerance 0.5 {command}").stdout
      .contains("\n\nThermometer checks: none\n\nBad lines\n")
  })
}
