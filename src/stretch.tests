import server/scenarios { CommandResult, run_command }
import ./readings { ManualReading, Stamp }
import ./test_helpers/logs { good_log }
import ./test_helpers/whole_command {
  command, expect_review, peas_and_corn_plan, two_sizes_plan, with_files,
}

fn stamp(second: Int) -> Stamp { Stamp { line: 1, at: Moment.epoch() + second * 1s } }

fn hot(second: Int, cook: Int? = 1) -> Reading {
  Reading { stamp: stamp(second), celsius: 121, cook }
}

fn cold(second: Int) -> Reading { Reading { stamp: stamp(second), celsius: 120.999, cook: 1 } }

fn by_hand(second: Int, celsius: Celsius) -> ManualReading {
  ManualReading { stamp: stamp(second), celsius, operator: "Ann" }
}

fn credited(take recorded: List<Reading>, take manual: List<ManualReading> = []) -> Duration? {
  longest(Readings { recorded, manual }, 121, 60s)?.length
}

test "a stretch runs from its first reading to its last" {
  expect credited([]) is none
  expect credited([hot(0)]) is none
  expect credited([cold(0), hot(60), hot(120), hot(150), cold(180)]) == 90s
}

test "a gap never counts" {
  expect credited([hot(0), hot(60)]) == 60s
  expect credited([hot(0), hot(61)]) is none
  expect credited([hot(0), hot(30), hot(600), hot(640)]) == 40s
  expect credited([hot(0), hot(60), hot(9_000_000_000)]) == 60s
}

test "separate stretches aren't added, and the earlier of two equal ones is chosen" {
  recorded: List<Reading> = [hot(0), hot(60), cold(70), hot(80), hot(140)]
  expect longest(Readings { recorded }, 121, 60s) == Stretch { first: 0, last: 1, length: 60s }
}

test "only time within one cook phase counts" {
  expect credited([hot(0, none), hot(60, none), hot(120), hot(130), hot(180, none)]) == 10s
  expect credited([hot(0, 1), hot(20, 1), hot(40, 2), hot(70, 2)]) == 30s
}

test "a manual reading can break a stretch, but can't bridge a gap" {
  expect credited([hot(0), hot(60), hot(120), hot(150)], [by_hand(90, 121)]) == 150s
  expect credited([hot(0), hot(60), hot(120), hot(150)], [by_hand(90, 120)]) == 60s
  expect credited([hot(0), hot(120)], [by_hand(60, 125)]) is none
}

test "of two readings at the same time, the colder one is believed" {
  expect credited([hot(0), hot(60), cold(60), hot(60), hot(120)]) is none
  expect credited([hot(0), hot(60), hot(120)], [by_hand(60, 120)]) is none
}

test "time that's logged twice isn't counted twice" {
  expect credited([hot(0), hot(60), hot(0), hot(60)]) == 60s
  expect credited([hot(0), hot(60), hot(60), hot(120)]) == 120s
}

test "--max-gap says how long a wait between readings is a gap" with scenarios {
  with_files(peas_and_corn_plan, good_log, () => {
    expect run_command("{command} --max-gap 0s").exit_code == 2
    result = run_command("{command} --max-gap 59s")
    expect result.exit_code == 1 and result.stdout.contains("held 121 C for 30 s, needs 1 min 30 s")
  })
}

test "by default, the least time over a minute is a gap" with scenarios {
  with_files(peas_and_corn_plan, good_log.replace("06:02:00+", "06:02:00.000001+"), () => {
    result = run_command(command)
    expect result.exit_code == 1 and result.stdout.contains("held 121 C for 29.999999 s")
  })
}

// R1 has 90 seconds between two readings, R2 a low manual one, and R3 waits 7 minutes for its cook.
const near_the_limits = """
  2027-01-08T06:00:00-06:00,R1,LOAD,B1,peas,A2
  2027-01-08T06:01:00-06:00,R1,PHASE,cook
  2027-01-08T06:01:00-06:00,R1,TEMP,121
  2027-01-08T06:02:00-06:00,R1,TEMP,121
  2027-01-08T06:03:30-06:00,R1,TEMP,121
  2027-01-08T06:04:30-06:00,R1,TEMP,121
  2027-01-08T06:05:00-06:00,R1,PHASE,cool
  2027-01-08T06:06:00-06:00,R1,PHASE,done
  2027-01-08T07:00:00-06:00,R2,LOAD,B2,peas,A2
  2027-01-08T07:01:00-06:00,R2,PHASE,cook
  2027-01-08T07:01:00-06:00,R2,TEMP,121.5
  2027-01-08T07:02:00-06:00,R2,TEMP,121.5
  2027-01-08T07:03:00-06:00,R2,TEMP,121.5
  2027-01-08T07:04:00-06:00,R2,PHASE,cool
  2027-01-08T07:05:00-06:00,R2,PHASE,done
  2027-01-08T07:01:30-06:00,R2,MANUAL,120.999,Op
  2027-01-08T07:54:00-06:00,R3,LOAD,B3,peas,A2
  2027-01-08T08:01:00-06:00,R3,PHASE,cook
  2027-01-08T08:01:00-06:00,R3,TEMP,121
  2027-01-08T08:02:00-06:00,R3,TEMP,121
  2027-01-08T08:03:00-06:00,R3,TEMP,121
  2027-01-08T08:03:00-06:00,R3,MANUAL,121,Op
  2027-01-08T08:04:00-06:00,R3,PHASE,cool
  """

test "a gap or a low manual reading lists a batch that was otherwise hot enough" with scenarios {
  stdout = """
    3 batches, 1 passed. 2 baskets to examine. 0 bad lines in the log.

    Batches
      Batch  Cooker  Began                      Baskets  Result
      1      R1      2027-01-08T06:00:00-06:00  1        EXAMINE
      2      R2      2027-01-08T07:00:00-06:00  1        EXAMINE
      3      R3      2027-01-08T07:54:00-06:00  1        passed

    Baskets to examine
      Batch  Cooker  Basket  Product  Can size  Reason
      1      R1      B1      peas     A2        held 121 C for 1 min, needs 2 min
      2      R2      B2      peas     A2        held 121 C for 1 min, needs 2 min

    Bad lines: none

    """
  expect_review(two_sizes_plan, near_the_limits, "", CommandResult { exit_code: 1, stdout })
}

test "the gap, the silence and the tolerance each go by their own option" with scenarios {
  stdout = """
    3 batches, 1 passed. 2 baskets to examine. 0 bad lines in the log.

    Batches
      Batch  Cooker  Began                      Baskets  Result
      1      R1      2027-01-08T06:00:00-06:00  1        passed
      2      R2      2027-01-08T07:00:00-06:00  1        EXAMINE
      3      R3      2027-01-08T07:54:00-06:00  1        EXAMINE

    Baskets to examine
      Batch  Cooker  Basket  Product  Can size  Reason
      2      R2      B2      peas     A2        the recorder read above the thermometer; held 121 C for 1 min, needs 2 min
      3      R3      B3      peas     A2        the log fell silent for too long

    Thermometer checks
      Cooker  Agreed  High  Low  Worst
      R1      1       0     0    -0.2 C
      R2      0       1     0    +0.501 C
      R3      1       0     0    0 C

    Bad lines: none

    """
  log = "{near_the_limits}\n2027-01-08T06:04:30-06:00,R1,MANUAL,121.2,Op"
  options = "--max-gap 90s --max-silence 6m --tolerance 0.2"
  expect_review(two_sizes_plan, log, options, CommandResult { exit_code: 1, stdout })
}
