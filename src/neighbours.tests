// Runs the whole command to see which days' reviews have a bad line.
import server/scenarios { CommandResult, run_command }
import ./test_helpers/logs { three_days }
import ./test_helpers/whole_command {
  beans_plan, command, expect_review, peas_plan, saved, with_files,
}

test "a day's review has just its own bad lines" with scenarios {
  log = """
    2027-01-08T06:00:00-06:00,R1,LOAD,B1,beans,300x407
    2027-01-08T06:01:00-06:00,R1,PHASE,cook
    2027-01-08T06:01:00-06:00,R1,TEMP,121.5
    2027-01-08T06:02:00-06:00,R1,TEMP,ERR
    2027-01-08T06:03:00-06:00,R1,TEMP,121.5
    2027-01-08T06:04:00-06:00,R1,TEMP,121.5
    2027-01-08T06:05:00-06:00,R1,TEMP,121.5
    2027-01-08T06:05:00-06:00,R1,PHASE,cool
    2027-01-08T06:07:00-06:00,R1,PHASE,done
    2027-01-09T06:00:00-06:00,R1,LOAD,B2,beans,300x407
    2027-01-09T06:01:00-06:00,R1,PHASE,cook
    2027-01-09T06:01:00-06:00,R1,TEMP,121.5
    2027-01-09T06:02:00-06:00,R1,TEMP,121.5
    2027-01-09T06:03:00-06:00,R1,TEMP,121.5
    2027-01-09T06:03:00-06:00,R1,PHASE,cool
    2027-01-09T06:05:00-06:00,R1,PHASE,done
    2027-01-09T07:00:00-06:00,R2,TEMP,121.5
    """
  stdout = """
    2027-01-09: 1 batch, 1 passed. 0 baskets to examine. 1 bad line.

    Batches
      Batch  Cooker  Began                      Baskets  Result
      2      R1      2027-01-09T06:00:00-06:00  1        passed

    Baskets to examine: none

    Bad lines
      Line  Fault                                    Text
      17    the cooker is above 100 C with no batch  2027-01-09T07:00:00-06:00,R2,TEMP,121.5

    """
  expect_review(beans_plan, log, "--day 2027-01-09", CommandResult { exit_code: 1, stdout })
}

// Returns the days, from the 6th to the 10th, whose reviews have the line as their only bad one.
fn days_with(line: Str, log: Str) -> List<Int> {
  var days = List<Int>()
  for day in 6..=10 {
    with_files(beans_plan, log, () => {
      result = run_command("--day 2027-01-{day.zero_pad(2)} {command}")
      if not result.stdout.contains(line) { return }
      expect result.exit_code == 1 and result.stdout.lines()[0].ends_with(" 1 bad line.")
      expect saved("examine.csv").contains(line)
      days.push(day)
    })
  }

  days
}

fn before_the_8th(line: Str) -> Text {
  first = "2027-01-08T06:00:00-06:00,R1,LOAD"
  three_days.replace(first, "{line}\n{first}")
}

test "a bad line with no date is in its neighbours' days, or in every day's if it has none"
    with scenarios {
  line = each(
    "#!?",
    "2027-02-30T06:02:00Z,R1,MANUAL,110,Ann",
    "??2027-01-06T06:02:00-06:00,R1,MANUAL,110,Ann",
  )
  expect days_with(line, "{line}\n{three_days}") == [7]
  expect days_with(line, before_the_8th(line)) == [7, 8]
  expect days_with(line, "{three_days}\n{line}") == [9]
  expect days_with(line, line) == [6, 7, 8, 9, 10]
}

test "one with a date is in that day's, and in its neighbours' too if neither has that date"
    with scenarios {
  (day, days) = each((7, "7"), (8, "8"), (9, "7 8 9"), (6, "6 7 8"))
  line = "2027-01-0{day}{each("?", "T12:00:00,R1,MANUAL,110,Ann", "T15:00:00Z,R1,MANUAL,110,Ann")}"
  expect days_with(line, before_the_8th(line)).map(found => "{found}").join(" ") == days
  expect days_with(line, line) == [day]
}

test "a day with nothing but a bad line is reviewed, whatever its fault" with scenarios {
  rest = each("R9,TEMP,ERR", "R9,TEMP,121", "R9,MANUAL,110,Ann", "R1,TEMP,20", `R9,"TEMP`)
  with_files(beans_plan, "{three_days}\n2027-01-06T23:30:00-06:00,{rest}", () => {
    result = run_command("--day 2027-01-06 {command}")
    expect result.exit_code == 1
    expect result.stdout.lines()[0]
      == "2027-01-06: 0 batches, 0 passed. 0 baskets to examine. 1 bad line."
  })
}

test "another day's bad line only changes the exit code if it's out of place" with scenarios {
  line = "2027-01-08T23:30:00-06:00,R9,TEMP,ERR"
  (log, exit_code) = each((before_the_8th(line), 0), ("{three_days}\n{line}", 1))
  with_files(beans_plan, log, () => {
    expect run_command("--day 2027-01-09 {command}").exit_code == exit_code
  })
}

test "a bad line with a wrong date, or none, is in the day of the lines around it" with scenarios {
  log = """
    2027-01-07T06:00:00-06:00,R1,LOAD,B1,peas,A2
    2027-01-07T06:01:00-06:00,R1,PHASE,heat
    2027-01-07T06:04:00-06:00,R1,PHASE,cook
    2027-01-07T06:04:00-06:00,R1,TEMP,122
    2027-01-07T06:05:00-06:00,R1,TEMP,122
    2027-01-07T06:06:00-06:00,R1,TEMP,122
    2027-01-07T06:07:00-06:00,R1,TEMP,122
    2027-01-07T06:08:00-06:00,R1,TEMP,122
    2027-01-07T06:09:00-06:00,R1,TEMP,122
    2027-01-07T06:09:00-06:00,R1,PHASE,cool
    2027-01-07T06:19:00-06:00,R1,PHASE,done
    2027-01-07T07:00:00-06:00,R2,TEMP,ERR
    2027-01-08T06:00:00-06:00,R1,LOAD,B2,peas,A2
    2027-01-08T06:01:00-06:00,R1,PHASE,heat
    2027-01-08T06:04:00-06:00,R1,PHASE,cook
    2027-01-08T06:04:00-06:00,R1,TEMP,122
    2027-01-08T06:05:00-06:00,R1,TEMP,122
    2027-01-08T06:06:00-06:00,R1,TEMP,122
    2026-01-08T06:06:00-06:00,R1,MANUAL,110,Op
    2027-01-08T06:07:00-06:00,R1,TEMP,122
    2027-01-08T06:08:00-06:00,R1,TEMP,122
    2027-01-08T06:09:00-06:00,R1,TEMP,122
    2027-01-08T06:09:00-06:00,R1,PHASE,cool
    2027-01-08T06:19:00-06:00,R1,PHASE,done
    garbled
    2027-01-09T06:00:00-06:00,R1,LOAD,B3,peas,A2
    2027-01-09T06:01:00-06:00,R1,PHASE,heat
    2027-01-09T06:04:00-06:00,R1,PHASE,cook
    2027-01-09T06:04:00-06:00,R1,TEMP,122
    2027-01-09T06:05:00-06:00,R1,TEMP,122
    2027-01-09T06:06:00-06:00,R1,TEMP,122
    2027-01-08T09:00:00,R1,MANUAL,110,Op
    2027-01-09T06:07:00-06:00,R1,TEMP,122
    2027-01-09T06:08:00-06:00,R1,TEMP,122
    2027-01-09T06:09:00-06:00,R1,TEMP,122
    2027-01-09T06:09:00-06:00,R1,PHASE,cool
    2027-01-09T06:19:00-06:00,R1,PHASE,done
    """
  stdout = """
    2027-01-08: 1 batch, 1 passed. 0 baskets to examine. 3 bad lines.

    Batches
      Batch  Cooker  Began                      Baskets  Result
      2      R1      2027-01-08T06:00:00-06:00  1        passed

    Baskets to examine: none

    Bad lines
      Line  Fault                                          Text
      19    this manual reading falls in no batch          2026-01-08T06:06:00-06:00,R1,MANUAL,110,Op
      25    it doesn't start with a time and a UTC offset  garbled
      32    it doesn't start with a time and a UTC offset  2027-01-08T09:00:00,R1,MANUAL,110,Op

    """
  expect_review(peas_plan, log, "--day 2027-01-08", CommandResult { exit_code: 1, stdout })
}

test "last week's garbled lines don't keep a day from being clear" with scenarios {
  log = """
    2027-01-01T06:00:00-06:00,R1,LOAD,B1,peas,A2
    2027-01-01T06:01:00-06:00,R1,PHASE,heat
    2027-01-01T06:04:00-06:00,R1,PHASE,cook
    2027-01-01T06:04:00-06:00,R1,TEMP,122
    garbled
    2027-01-01T06:05:00-06:00,R1,TEMP,122
    2027-01-01T06:05:00,R1,MANUAL,121,Op
    2027-01-01T06:06:00-06:00,R1,TEMP,122
    2027-01-01T06:07:00-06:00,R1,TEMP,122
    2027-01-01T06:08:00-06:00,R1,TEMP,122
    2027-01-01T06:09:00-06:00,R1,TEMP,122
    2027-01-01T06:09:00-06:00,R1,PHASE,cool
    2027-01-01T06:19:00-06:00,R1,PHASE,done
    2027-01-08T06:00:00-06:00,R1,LOAD,B2,beets,A2
    2027-01-08T06:01:00-06:00,R1,PHASE,heat
    2027-01-08T06:04:00-06:00,R1,PHASE,cook
    2027-01-08T06:04:00-06:00,R1,TEMP,100
    2027-01-08T06:05:00-06:00,R1,TEMP,100
    2027-01-08T06:06:00-06:00,R1,TEMP,100
    2027-01-08T06:07:00-06:00,R1,TEMP,100
    2027-01-08T06:08:00-06:00,R1,TEMP,100
    2027-01-08T06:09:00-06:00,R1,TEMP,100
    2027-01-08T06:09:00-06:00,R1,PHASE,cool
    2027-01-08T06:19:00-06:00,R1,PHASE,done
    """
  stdout = """
    2027-01-08: 1 batch, 1 passed. 0 baskets to examine. 0 bad lines.

    Batches
      Batch  Cooker  Began                      Baskets  Result
      2      R1      2027-01-08T06:00:00-06:00  1        passed

    Baskets to examine: none

    Bad lines: none

    """
  expect_review(peas_plan + "beets,A2,100,5\n", log, "--day 2027-01-08", CommandResult { stdout })
}
