// Runs the whole command on one day of a log. neighbours.tests has which bad lines a day gets.
import csv
import server/scenarios { CommandResult, read_file, run_command }
import ./test_helpers/logs { three_days }
import ./test_helpers/whole_command {
  beans_plan, command, expect_review, peas_plan, saved, two_sizes_plan, with_files,
}

test "a day's review has just its own batches, with their numbers in the whole log" with scenarios {
  stdout = """
    2027-01-08: 2 batches, 1 passed. 1 basket to examine. 0 bad lines.

    Batches
      Batch  Cooker  Began                      Baskets  Result
      2      R1      2027-01-08T06:00:00-06:00  1        passed
      3      R2      2027-01-08T06:10:00-06:00  1        EXAMINE

    Baskets to examine
      Batch  Cooker  Basket  Product  Can size  Reason
      3      R2      B3      beans    603x700   held 121.1 C for 2 min, needs 3 min

    Bad lines: none

    """
  expect_review(beans_plan, three_days, "--day 2027-01-08", CommandResult { exit_code: 1, stdout })
}

test "a day with no batches and no bad lines is refused" with scenarios {
  with_files(beans_plan, three_days, () => {
    stderr = "cookreview: log: the log has no batches on 2027-01-10\n"
    expect run_command("--day 2027-01-10 {command}") == CommandResult { exit_code: 2, stderr }
    expect read_file("review/summary.txt") is none
  })
}

test "so is anything but a real date, written as 2027-01-08" with scenarios {
  day = each(
    "2027-02-30",
    "2027-02-29",
    "2027-13-08",
    "2027-1-8",
    "27-01-08",
    "20270108",
    "2027/01/08",
    "+2027-01-08",
    "2027-01-08T06:00:00Z",
    "2027-01",
    "today",
    "",
  )
  with_files(beans_plan, three_days, () => {
    result = run_command("--day={day} {command}")
    expect result.exit_code == 2 and result.stdout == "" and result.stderr.contains("--day")
    expect read_file("review/summary.txt") is none
  })
}

const over_midnight = """
  2027-01-08T23:58:00-06:00,R1,LOAD,B1,beans,300x407
  2027-01-08T23:59:00-06:00,R1,PHASE,cook
  2027-01-08T23:59:00-06:00,R1,TEMP,121.5
  2027-01-09T00:00:00-06:00,R1,TEMP,121.5
  2027-01-09T00:00:00-06:00,R2,LOAD,B2,beans,603x700
  2027-01-09T00:01:00-06:00,R1,TEMP,121.5
  2027-01-09T00:01:00-06:00,R1,PHASE,cool
  2027-01-09T00:01:00-06:00,R2,PHASE,cook
  2027-01-09T00:01:00-06:00,R2,TEMP,121.5
  2027-01-09T00:02:00-06:00,R2,TEMP,121.5
  2027-01-09T00:03:00-06:00,R1,PHASE,done
  2027-01-09T00:03:00-06:00,R2,TEMP,121.5
  2027-01-09T00:03:00-06:00,R2,PHASE,cool
  2027-01-09T00:05:00-06:00,R2,PHASE,done
  """

test "a batch that passes, and runs past midnight, belongs to the day that it began"
    with scenarios {
  stdout = """
    2027-01-08: 1 batch, 1 passed. 0 baskets to examine. 0 bad lines.

    Batches
      Batch  Cooker  Began                      Baskets  Result
      1      R1      2027-01-08T23:58:00-06:00  1        passed

    Baskets to examine: none

    Bad lines: none

    """
  expect_review(beans_plan, over_midnight, "--day 2027-01-08", CommandResult { stdout })
}

test "the next day has none of it, but has a batch that began at midnight" with scenarios {
  stdout = """
    2027-01-09: 1 batch, 0 passed. 1 basket to examine. 0 bad lines.

    Batches
      Batch  Cooker  Began                      Baskets  Result
      2      R2      2027-01-09T00:00:00-06:00  1        EXAMINE

    Baskets to examine
      Batch  Cooker  Basket  Product  Can size  Reason
      2      R2      B2      beans    603x700   held 121.1 C for 2 min, needs 3 min

    Bad lines: none

    """
  expect_review(beans_plan, over_midnight, "--day 2027-01-09", CommandResult {
    exit_code: 1,
    stdout,
  })
}

test "each batch's date is read in its own UTC offset" with scenarios {
  log = """
    2027-01-08T00:30:00+02:00,R3,LOAD,B3,beans,300x407
    2027-01-08T00:31:00+02:00,R3,PHASE,cook
    2027-01-08T00:31:00+02:00,R3,TEMP,121.5
    2027-01-08T00:32:00+02:00,R3,TEMP,121.5
    2027-01-08T00:33:00+02:00,R3,TEMP,121.5
    2027-01-08T00:33:00+02:00,R3,PHASE,cool
    2027-01-08T00:35:00+02:00,R3,PHASE,done
    2027-01-09T01:00:00Z,R2,LOAD,B1,beans,300x407
    2027-01-09T01:01:00Z,R2,PHASE,cook
    2027-01-09T01:01:00Z,R2,TEMP,121.5
    2027-01-09T01:02:00Z,R2,TEMP,121.5
    2027-01-09T01:03:00Z,R2,TEMP,121.5
    2027-01-09T01:03:00Z,R2,PHASE,cool
    2027-01-09T01:05:00Z,R2,PHASE,done
    2027-01-08T23:30:00-06:00,R1,LOAD,B2,beans,300x407
    2027-01-08T23:31:00-06:00,R1,PHASE,cook
    2027-01-08T23:31:00-06:00,R1,TEMP,121.5
    2027-01-08T23:32:00-06:00,R1,TEMP,121.5
    2027-01-08T23:33:00-06:00,R1,TEMP,121.5
    2027-01-08T23:33:00-06:00,R1,PHASE,cool
    2027-01-08T23:35:00-06:00,R1,PHASE,done
    """
  stdout = """
    2027-01-08: 2 batches, 2 passed. 0 baskets to examine. 0 bad lines.

    Batches
      Batch  Cooker  Began                      Baskets  Result
      1      R3      2027-01-08T00:30:00+02:00  1        passed
      3      R1      2027-01-08T23:30:00-06:00  1        passed

    Baskets to examine: none

    Bad lines: none

    """
  expect_review(beans_plan, log, "--day 2027-01-08", CommandResult { stdout })
}

test "the next day's check can list a batch, but isn't counted in the table" with scenarios {
  log = """
    2027-01-08T22:00:00-06:00,R1,LOAD,B1,beans,300x407
    2027-01-08T22:01:00-06:00,R1,PHASE,cook
    2027-01-08T22:01:00-06:00,R1,TEMP,121.5
    2027-01-08T22:01:00-06:00,R1,MANUAL,121.4,A. Ortiz
    2027-01-08T22:02:00-06:00,R1,TEMP,121.5
    2027-01-08T22:03:00-06:00,R1,TEMP,121.5
    2027-01-08T22:03:00-06:00,R1,PHASE,cool
    2027-01-08T22:05:00-06:00,R1,PHASE,done
    2027-01-08T22:10:00-06:00,R2,LOAD,B2,beans,300x407
    2027-01-08T22:11:00-06:00,R2,PHASE,cook
    2027-01-08T22:11:00-06:00,R2,TEMP,121.5
    2027-01-08T22:12:00-06:00,R2,TEMP,121.5
    2027-01-08T22:13:00-06:00,R2,TEMP,121.5
    2027-01-08T22:13:00-06:00,R2,MANUAL,121.7,A. Ortiz
    2027-01-08T22:13:00-06:00,R2,PHASE,cool
    2027-01-08T22:15:00-06:00,R2,PHASE,done
    2027-01-09T06:00:00-06:00,R1,LOAD,B3,beans,300x407
    2027-01-09T06:01:00-06:00,R1,PHASE,cook
    2027-01-09T06:01:00-06:00,R1,TEMP,121.5
    2027-01-09T06:01:00-06:00,R1,MANUAL,120.5,A. Ortiz
    2027-01-09T06:02:00-06:00,R1,TEMP,121.5
    2027-01-09T06:03:00-06:00,R1,TEMP,121.5
    2027-01-09T06:03:00-06:00,R1,PHASE,cool
    2027-01-09T06:05:00-06:00,R1,PHASE,done
    2027-01-09T06:10:00-06:00,R3,LOAD,B4,beans,300x407
    2027-01-09T06:11:00-06:00,R3,PHASE,cook
    2027-01-09T06:11:00-06:00,R3,TEMP,121.5
    2027-01-09T06:12:00-06:00,R3,TEMP,121.5
    2027-01-09T06:13:00-06:00,R3,TEMP,121.5
    2027-01-09T06:13:00-06:00,R3,MANUAL,121.5,A. Ortiz
    2027-01-09T06:13:00-06:00,R3,PHASE,cool
    2027-01-09T06:15:00-06:00,R3,PHASE,done
    """
  stdout = """
    2027-01-08: 2 batches, 1 passed. 1 basket to examine. 0 bad lines.

    Batches
      Batch  Cooker  Began                      Baskets  Result
      1      R1      2027-01-08T22:00:00-06:00  1        EXAMINE
      2      R2      2027-01-08T22:10:00-06:00  1        passed

    Baskets to examine
      Batch  Cooker  Basket  Product  Can size  Reason
      1      R1      B1      beans    300x407   the recorder read high at its next check

    Thermometer checks
      Cooker  Agreed  High  Low  Worst
      R1      1       0     0    +0.1 C
      R2      1       0     0    -0.2 C

    Bad lines: none

    """
  expect_review(beans_plan, log, "--day 2027-01-08 --tolerance 0.5", CommandResult {
    exit_code: 1,
    stdout,
  })
}

test "a day's folder has just its own sheets and rows, as the whole log's has them" with scenarios {
  // The 8th's last batch has no baskets, and a line from after midnight puts it in doubt.
  log = """
    {three_days}
    2027-01-07T23:00:00-06:00,R3,PHASE,heat
    2027-01-07T23:01:00-06:00,R3,TEMP,ERR
    2027-01-08T23:58:00-06:00,R4,PHASE,heat
    2027-01-08T23:59:00-06:00,R4,TEMP,ERR
    2027-01-09T00:00:00-06:00,R4,TEMP,ERR
    """
  with_files(beans_plan, log, () => {
    expect run_command(command.replace("review", "whole")).exit_code == 1
    result = run_command("--day 2027-01-08 {command}")
    expect result.exit_code == 1 and saved("summary.txt") == result.stdout
    for number in 1..=6 {
      name = "batch-000{number}.txt"
      whole = read_file("whole/{name}") else panic("the whole log has six batches")
      expect read_file("review/{name}") == if number is 2 | 3 | 6 { whole } else { none }
    }

    rows = csv.rows(saved("examine.csv"), ',')
    expect rows.map(row => "{row[0]} {row[1]}") == ["line batch", "15 3", "31 6", "32 ", "33 "]
    expect rows.all(row => csv.rows(read_file("whole/examine.csv") else "", ',').has(row))
  })
}

test "a listed batch is whole in each day on which it was loaded" with scenarios {
  log = """
    2027-01-08T23:59:00-06:00,R1,LOAD,B1,beans,300x407
    2027-01-09T00:01:00-06:00,R1,LOAD,B2,beans,300x407
    """
  day = each("2027-01-08", "2027-01-09")
  with_files(beans_plan, log, () => {
    expect run_command("--day {day} {command}").exit_code == 1
    expect csv.rows(saved("examine.csv"), ',')[1..].map(row => row[3]) == ["B1", "B2"]
  })
}

test "or changed phase or was recorded, but for no other line, and on no day between"
    with scenarios {
  (rest, exit_code) = each(
    ("PHASE,cook", 1),
    ("PHASE,done", 1),
    ("TEMP,20", 1),
    ("PHASE,heat", 2),
    ("MANUAL,20,Ann", 2),
  )
  log = """
    2027-01-06T06:00:00-06:00,R1,LOAD,B1,beans,300x407
    2027-01-06T06:01:00-06:00,R1,PHASE,heat
    2027-01-08T23:59:00-06:00,R1,{rest}
    2027-01-09T06:00:00-06:00,R1,TEMP,20
    """
  with_files(beans_plan, log, () => {
    expect run_command("--day 2027-01-07 {command}").exit_code == 2
    expect run_command("--day 2027-01-08 {command}").exit_code == exit_code
  })
}

test "a low reading that's entered the next day still lists its batch" with scenarios {
  with_files(beans_plan, "{over_midnight}\n2027-01-09T00:00:30-06:00,R1,MANUAL,110,Ann", () => {
    expect run_command("--day 2027-01-08 {command}").stdout.lines()[0]
      == "2027-01-08: 1 batch, 0 passed. 1 basket to examine. 0 bad lines."
  })
}

test "but it doesn't bring that batch into the next day's review" with scenarios {
  log = """
    2027-01-07T06:00:00-06:00,R1,LOAD,B1,peas,A2
    2027-01-07T06:01:00-06:00,R1,PHASE,cook
    2027-01-07T06:01:00-06:00,R1,TEMP,121.5
    2027-01-07T06:02:00-06:00,R1,TEMP,121.5
    2027-01-07T06:03:00-06:00,R1,TEMP,121.5
    2027-01-07T06:04:00-06:00,R1,PHASE,cool
    2027-01-07T06:05:00-06:00,R1,PHASE,done
    2027-01-08T06:00:00-06:00,R1,LOAD,B2,peas,A2
    2027-01-08T06:01:00-06:00,R1,PHASE,cook
    2027-01-08T06:01:00-06:00,R1,TEMP,121.5
    2027-01-08T06:02:00-06:00,R1,TEMP,121.5
    2027-01-08T06:03:00-06:00,R1,TEMP,121.5
    2027-01-08T06:04:00-06:00,R1,PHASE,cool
    2027-01-08T06:05:00-06:00,R1,PHASE,done
    2027-01-07T06:02:00-06:00,R1,MANUAL,110,Op
    """
  stdout = """
    2027-01-08: 1 batch, 1 passed. 0 baskets to examine. 0 bad lines.

    Batches
      Batch  Cooker  Began                      Baskets  Result
      2      R1      2027-01-08T06:00:00-06:00  1        passed

    Baskets to examine: none

    Bad lines: none

    """
  expect_review(two_sizes_plan, log, "--day 2027-01-08", CommandResult { stdout })
}

test "a day lists its undercooked basket, though the batch began the day before" with scenarios {
  log = """
    2027-01-07T06:00:00-06:00,R2,LOAD,B1,peas,A2
    2027-01-07T06:01:00-06:00,R2,PHASE,heat
    2027-01-07T06:04:00-06:00,R2,PHASE,cook
    2027-01-07T06:04:00-06:00,R2,TEMP,122
    2027-01-07T06:05:00-06:00,R2,TEMP,122
    2027-01-07T06:06:00-06:00,R2,TEMP,122
    2027-01-07T06:06:00-06:00,R2,PHASE,cool
    2027-01-07T06:16:00-06:00,R2,PHASE,done
    2027-01-07T16:00:00-06:00,R1,LOAD,B2,peas,A2
    2027-01-07T23:55:00-06:00,R2,LOAD,B3,peas,A2
    2027-01-07T23:56:00-06:00,R2,PHASE,heat
    2027-01-07T23:59:00-06:00,R2,PHASE,cook
    2027-01-07T23:59:00-06:00,R2,TEMP,122
    2027-01-08T00:00:00-06:00,R2,TEMP,122
    2027-01-08T00:01:00-06:00,R2,TEMP,122
    2027-01-08T00:02:00-06:00,R2,TEMP,122
    2027-01-08T00:03:00-06:00,R2,TEMP,122
    2027-01-08T00:04:00-06:00,R2,TEMP,122
    2027-01-08T00:04:00-06:00,R2,PHASE,cool
    2027-01-08T00:14:00-06:00,R2,PHASE,done
    2027-01-08T07:00:00-06:00,R1,LOAD,U1,peas,A2
    2027-01-08T07:01:00-06:00,R1,PHASE,heat
    2027-01-08T07:04:00-06:00,R1,PHASE,cook
    2027-01-08T07:04:00-06:00,R1,TEMP,122
    2027-01-08T07:05:00-06:00,R1,TEMP,122
    2027-01-08T07:06:00-06:00,R1,TEMP,122
    2027-01-08T07:06:00-06:00,R1,PHASE,cool
    2027-01-08T07:16:00-06:00,R1,PHASE,done
    2027-01-08T08:00:00-06:00,R2,LOAD,B4,peas,A2
    2027-01-08T08:01:00-06:00,R2,PHASE,heat
    2027-01-08T08:04:00-06:00,R2,PHASE,cook
    2027-01-08T08:04:00-06:00,R2,TEMP,122
    2027-01-08T08:05:00-06:00,R2,TEMP,122
    2027-01-08T08:06:00-06:00,R2,TEMP,122
    2027-01-08T08:07:00-06:00,R2,TEMP,122
    2027-01-08T08:08:00-06:00,R2,TEMP,122
    2027-01-08T08:09:00-06:00,R2,TEMP,122
    2027-01-08T08:09:00-06:00,R2,PHASE,cool
    2027-01-08T08:19:00-06:00,R2,PHASE,done
    """
  stdout = """
    2027-01-08: 2 batches, 1 passed. 2 baskets to examine. 0 bad lines.

    Batches
      Batch  Cooker  Began                      Baskets  Result
      2      R1      2027-01-07T16:00:00-06:00  2        EXAMINE
      4      R2      2027-01-08T08:00:00-06:00  1        passed

    Baskets to examine
      Batch  Cooker  Basket  Product  Can size  Reason
      2      R1      B2      peas     A2        the log fell silent for too long; held 121 C for 2 min, needs 5 min
      2      R1      U1      peas     A2        the log fell silent for too long; held 121 C for 2 min, needs 5 min

    Bad lines: none

    """
  expect_review(peas_plan, log, "--day 2027-01-08", CommandResult { exit_code: 1, stdout })
}

test "or though its LOAD line has the wrong year" with scenarios {
  log = """
    2026-01-08T07:00:00-06:00,R1,LOAD,U1,peas,A2
    2027-01-08T07:01:00-06:00,R1,PHASE,heat
    2027-01-08T07:04:00-06:00,R1,PHASE,cook
    2027-01-08T07:04:00-06:00,R1,TEMP,122
    2027-01-08T07:05:00-06:00,R1,TEMP,122
    2027-01-08T07:06:00-06:00,R1,TEMP,122
    2027-01-08T07:06:00-06:00,R1,PHASE,cool
    2027-01-08T07:16:00-06:00,R1,PHASE,done
    2027-01-08T08:00:00-06:00,R2,LOAD,B2,peas,A2
    2027-01-08T08:01:00-06:00,R2,PHASE,heat
    2027-01-08T08:04:00-06:00,R2,PHASE,cook
    2027-01-08T08:04:00-06:00,R2,TEMP,122
    2027-01-08T08:05:00-06:00,R2,TEMP,122
    2027-01-08T08:06:00-06:00,R2,TEMP,122
    2027-01-08T08:07:00-06:00,R2,TEMP,122
    2027-01-08T08:08:00-06:00,R2,TEMP,122
    2027-01-08T08:09:00-06:00,R2,TEMP,122
    2027-01-08T08:09:00-06:00,R2,PHASE,cool
    2027-01-08T08:19:00-06:00,R2,PHASE,done
    """
  stdout = """
    2027-01-08: 2 batches, 1 passed. 1 basket to examine. 0 bad lines.

    Batches
      Batch  Cooker  Began                      Baskets  Result
      1      R1      2026-01-08T07:00:00-06:00  1        EXAMINE
      2      R2      2027-01-08T08:00:00-06:00  1        passed

    Baskets to examine
      Batch  Cooker  Basket  Product  Can size  Reason
      1      R1      U1      peas     A2        the log fell silent for too long; held 121 C for 2 min, needs 5 min

    Bad lines: none

    """
  expect_review(peas_plan, log, "--day 2027-01-08", CommandResult { exit_code: 1, stdout })
}

test "a day's high check brings in the earlier batch that it overturns, and no other"
    with scenarios {
  log = """
    2027-01-07T21:00:00-06:00,R1,LOAD,B1,peas,A2
    2027-01-07T21:01:00-06:00,R1,PHASE,heat
    2027-01-07T21:04:00-06:00,R1,PHASE,cook
    2027-01-07T21:04:00-06:00,R1,TEMP,122
    2027-01-07T21:05:00-06:00,R1,TEMP,122
    2027-01-07T21:05:00-06:00,R1,MANUAL,122,Op
    2027-01-07T21:06:00-06:00,R1,TEMP,122
    2027-01-07T21:07:00-06:00,R1,TEMP,122
    2027-01-07T21:08:00-06:00,R1,TEMP,122
    2027-01-07T21:09:00-06:00,R1,TEMP,122
    2027-01-07T21:09:00-06:00,R1,PHASE,cool
    2027-01-07T21:19:00-06:00,R1,PHASE,done
    2027-01-07T22:00:00-06:00,R2,LOAD,B2,peas,A2
    2027-01-07T22:01:00-06:00,R2,PHASE,heat
    2027-01-07T22:04:00-06:00,R2,PHASE,cook
    2027-01-07T22:04:00-06:00,R2,TEMP,122
    2027-01-07T22:05:00-06:00,R2,TEMP,122
    2027-01-07T22:06:00-06:00,R2,TEMP,122
    2027-01-07T22:07:00-06:00,R2,TEMP,122
    2027-01-07T22:08:00-06:00,R2,TEMP,122
    2027-01-07T22:09:00-06:00,R2,TEMP,122
    2027-01-07T22:09:00-06:00,R2,MANUAL,122,Op
    2027-01-07T22:09:00-06:00,R2,PHASE,cool
    2027-01-07T22:19:00-06:00,R2,PHASE,done
    2027-01-08T06:00:00-06:00,R1,LOAD,B3,peas,A2
    2027-01-08T06:01:00-06:00,R1,PHASE,heat
    2027-01-08T06:04:00-06:00,R1,PHASE,cook
    2027-01-08T06:04:00-06:00,R1,TEMP,122
    2027-01-08T06:05:00-06:00,R1,TEMP,122
    2027-01-08T06:05:00-06:00,R1,MANUAL,121,Op
    2027-01-08T06:06:00-06:00,R1,TEMP,122
    2027-01-08T06:07:00-06:00,R1,TEMP,122
    2027-01-08T06:08:00-06:00,R1,TEMP,122
    2027-01-08T06:09:00-06:00,R1,TEMP,122
    2027-01-08T06:09:00-06:00,R1,PHASE,cool
    2027-01-08T06:19:00-06:00,R1,PHASE,done
    2027-01-08T07:00:00-06:00,R2,LOAD,B4,peas,A2
    2027-01-08T07:01:00-06:00,R2,PHASE,heat
    2027-01-08T07:04:00-06:00,R2,PHASE,cook
    2027-01-08T07:04:00-06:00,R2,TEMP,122
    2027-01-08T07:05:00-06:00,R2,TEMP,122
    2027-01-08T07:05:00-06:00,R2,MANUAL,121,Op
    2027-01-08T07:06:00-06:00,R2,TEMP,122
    2027-01-08T07:07:00-06:00,R2,TEMP,122
    2027-01-08T07:08:00-06:00,R2,TEMP,122
    2027-01-08T07:09:00-06:00,R2,TEMP,122
    2027-01-08T07:09:00-06:00,R2,PHASE,cool
    2027-01-08T07:19:00-06:00,R2,PHASE,done
    """
  stdout = """
    2027-01-08: 3 batches, 0 passed. 3 baskets to examine. 0 bad lines.

    Batches
      Batch  Cooker  Began                      Baskets  Result
      1      R1      2027-01-07T21:00:00-06:00  1        EXAMINE
      3      R1      2027-01-08T06:00:00-06:00  1        EXAMINE
      4      R2      2027-01-08T07:00:00-06:00  1        EXAMINE

    Baskets to examine
      Batch  Cooker  Basket  Product  Can size  Reason
      1      R1      B1      peas     A2        the recorder read high at its next check
      3      R1      B3      peas     A2        the recorder read above the thermometer
      4      R2      B4      peas     A2        the recorder read above the thermometer

    Thermometer checks
      Cooker  Agreed  High  Low  Worst
      R1      1       1     0    +1 C
      R2      0       1     0    +1 C

    Bad lines: none

    """
  expect_review(peas_plan, log, "--day 2027-01-08 --tolerance 0.5", CommandResult {
    exit_code: 1,
    stdout,
  })
}
