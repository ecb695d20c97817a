import ./selection
import ./test_helpers/logs { read_lines }

const plan = schedule.parse("product,can_size,min_celsius,minutes\npeas,A2,121,1\ncorn,A2,121,2\n")

const good_batch: List<Text> = [
  "2027-01-08T06:00:00Z,R1,LOAD,B1,peas,A2",
  "2027-01-08T06:00:00Z,R1,LOAD,B2,peas,A2",
  "2027-01-08T06:01:00Z,R1,PHASE,cook",
  "2027-01-08T06:01:00Z,R1,TEMP,121",
  "2027-01-08T06:02:00Z,R1,TEMP,121",
  "2027-01-08T06:02:00Z,R1,PHASE,cool",
]

fn outcome_of(lines: [Text]) -> Outcome { assess(read_lines(lines), plan, 1m, 15m) }

fn listed_names(lines: [Text]) -> List<Text> {
  outcome_of(lines).listed.map(entry => entry.basket.id)
}

fn is_all_clear(lines: [Text]) -> Bool {
  whole = outcome_of(lines)
  selection.select(whole, none).is_all_clear(whole)
}

test "a completed cook lists nothing" {
  expect listed_names(good_batch) == []
  expect is_all_clear(good_batch)
}

test "wherever the log stops short of cooling, the baskets are listed" {
  lines = good_batch[..each(2..good_batch.size)]
  expect listed_names(lines) == ["B1", "B2"]
  expect not is_all_clear(lines)
}

test "one product that falls short lists the whole batch" {
  expect listed_names(good_batch.map(line => line.replace("B2,peas", "B2,corn"))) == ["B1", "B2"]
}

test "a batch with no baskets, or a bad line, isn't all clear" {
  expect not is_all_clear(good_batch[2..])
  expect not is_all_clear(["#!?"])
}
