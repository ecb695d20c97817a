import server/scenarios { run_command }
import ./readings { ManualReading, Stamp }
import ./test_helpers/logs { good_log }
import ./test_helpers/whole_command { command, peas_and_corn_plan, with_files }

fn stamp(second: Int) -> Stamp { Stamp { line: 1, at: Moment.epoch() + second * 1s } }

fn hot(second: Int, cook: Int? = 1) -> Reading {
  Reading { stamp: stamp(second), celsius: 121, cook }
}

fn cold(second: Int) -> Reading { Reading { stamp: stamp(second), celsius: 120.999, cook: 1 } }

fn by_hand(second: Int, celsius: Celsius) -> ManualReading {
  ManualReading { stamp: stamp(second), celsius, operator: "Ann" }
}

fn credited(take recorded: List<Reading>, take manual: List<ManualReading> = []) -> Duration? {
  longest(Readings { recorded, manual }, 121, 60s)?.length
}

test "a stretch runs from its first reading to its last" {
  expect credited([]) is none
  expect credited([hot(0)]) is none
  expect credited([cold(0), hot(60), hot(120), hot(150), cold(180)]) == 90s
}

test "a gap never counts" {
  expect credited([hot(0), hot(60)]) == 60s
  expect credited([hot(0), hot(61)]) is none
  expect credited([hot(0), hot(30), hot(600), hot(640)]) == 40s
  expect credited([hot(0), hot(60), hot(9_000_000_000)]) == 60s
}

test "separate stretches aren't added, and the earlier of two equal ones is chosen" {
  recorded: List<Reading> = [hot(0), hot(60), cold(70), hot(80), hot(140)]
  expect longest(Readings { recorded }, 121, 60s) == Stretch { first: 0, last: 1, length: 60s }
}

test "only time within one cook phase counts" {
  expect credited([hot(0, none), hot(60, none), hot(120), hot(130), hot(180, none)]) == 10s
  expect credited([hot(0, 1), hot(20, 1), hot(40, 2), hot(70, 2)]) == 30s
}

test "a manual reading can break a stretch, but can't bridge a gap" {
  expect credited([hot(0), hot(60), hot(120), hot(150)], [by_hand(90, 121)]) == 150s
  expect credited([hot(0), hot(60), hot(120), hot(150)], [by_hand(90, 120)]) == 60s
  expect credited([hot(0), hot(120)], [by_hand(60, 125)]) is none
}

test "of two readings at the same time, the colder one is believed" {
  expect credited([hot(0), hot(60), cold(60), hot(60), hot(120)]) is none
  expect credited([hot(0), hot(60), hot(120)], [by_hand(60, 120)]) is none
}

test "time that's logged twice isn't counted twice" {
  expect credited([hot(0), hot(60), hot(0), hot(60)]) == 60s
  expect credited([hot(0), hot(60), hot(60), hot(120)]) == 120s
}

test "--max-gap says how long a wait between readings is a gap" with scenarios {
  with_files(peas_and_corn_plan, good_log, () => {
    expect run_command("{command} --max-gap 0s").exit_code == 2
    result = run_command("{command} --max-gap 59s")
    expect result.exit_code == 1 and result.stdout.contains("held 121 C for 30 s, needs 1 min 30 s")
  })
}

test "by default, the least time over a minute is a gap" with scenarios {
  with_files(peas_and_corn_plan, good_log.replace("06:02:00+", "06:02:00.000001+"), () => {
    result = run_command(command)
    expect result.exit_code == 1 and result.stdout.contains("held 121 C for 29.999999 s")
  })
}
