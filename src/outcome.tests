import server/scenarios { CommandResult, run_command }
import ./selection
import ./test_helpers/logs { read_lines, usual_settings }
import ./test_helpers/whole_command { two_sizes_plan, with_plan }

const plan = schedule.parse("product,can_size,min_celsius,minutes\npeas,A2,121,1\ncorn,A2,121,2\n")

const good_batch: List<Text> = [
  "2027-01-08T06:00:00Z,R1,LOAD,B1,peas,A2",
  "2027-01-08T06:00:00Z,R1,LOAD,B2,peas,A2",
  "2027-01-08T06:01:00Z,R1,PHASE,cook",
  "2027-01-08T06:01:00Z,R1,TEMP,121",
  "2027-01-08T06:02:00Z,R1,TEMP,121",
  "2027-01-08T06:02:00Z,R1,PHASE,cool",
]

fn outcome_of(lines: [Text]) -> Outcome { assess(read_lines(lines), plan, usual_settings) }

fn listed_names(lines: [Text]) -> List<Text> {
  outcome_of(lines).listed.map(entry => entry.basket.id)
}

fn is_all_clear(lines: [Text]) -> Bool {
  whole = outcome_of(lines)
  selection.select(whole, none).is_all_clear()
}

test "a completed cook lists nothing" {
  expect listed_names(good_batch) == []
  expect is_all_clear(good_batch)
}

test "wherever the log stops short of cooling, the baskets are listed" {
  lines = good_batch[..each(2..good_batch.size)]
  expect listed_names(lines) == ["B1", "B2"]
  expect not is_all_clear(lines)
}

test "one product that falls short lists the whole batch" {
  expect listed_names(good_batch.map(line => line.replace("B2,peas", "B2,corn"))) == ["B1", "B2"]
}

test "a batch with no baskets, or a bad line, isn't all clear" {
  expect not is_all_clear(good_batch[2..])
  expect not is_all_clear(["#!?"])
}

test "in a mixed batch, each listed basket has its own reason" with scenarios {
  log = """
    2027-01-08T06:00:00-06:00,R1,LOAD,B1,peas,A10
    2027-01-08T06:00:00-06:00,R1,LOAD,B2,peas,A2
    2027-01-08T06:01:00-06:00,R1,PHASE,cook
    2027-01-08T06:01:00-06:00,R1,TEMP,121.5
    2027-01-08T06:02:00-06:00,R1,TEMP,121.5
    2027-01-08T06:03:00-06:00,R1,TEMP,121.5
    2027-01-08T06:04:00-06:00,R1,PHASE,cool
    2027-01-08T06:05:00-06:00,R1,PHASE,done
    2027-01-08T07:00:00-06:00,R2,LOAD,B3,kale,A2
    2027-01-08T07:00:00-06:00,R2,LOAD,B4,peas,A2
    2027-01-08T07:01:00-06:00,R2,PHASE,cook
    2027-01-08T07:01:00-06:00,R2,TEMP,121.5
    2027-01-08T07:02:00-06:00,R2,TEMP,121.5
    2027-01-08T07:03:00-06:00,R2,TEMP,121.5
    2027-01-08T07:04:00-06:00,R2,PHASE,cool
    2027-01-08T07:05:00-06:00,R2,PHASE,done
    """
  stdout = """
    2 batches, 0 passed. 4 baskets to examine. 0 bad lines in the log.

    Batches
      Batch  Cooker  Began                      Baskets  Result
      1      R1      2027-01-08T06:00:00-06:00  2        EXAMINE
      2      R2      2027-01-08T07:00:00-06:00  2        EXAMINE

    Baskets to examine
      Batch  Cooker  Basket  Product  Can size  Reason
      1      R1      B1      peas     A10       held 121 C for 2 min, needs 3 min
      1      R1      B2      peas     A2        another product in the batch didn't pass
      2      R2      B3      kale     A2        not in the schedule
      2      R2      B4      peas     A2        another product in the batch didn't pass

    Bad lines: none

    """
  with_plan(two_sizes_plan, () => {
    expect run_command("--schedule plan --out review -", log)
      == CommandResult { exit_code: 1, stdout }
  })
}
