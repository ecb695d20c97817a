// Damages the log of an undercooked batch, and checks that its baskets stay on the list.
import server/scenarios
import ../test_helpers/reports { actual_report, expected_report }
import ./any_log_model

// Without its large cans, or without either of its low readings, this batch would pass.
const near_miss = """
  2027-01-08T06:00:00Z,R1,LOAD,large,peas,A10
  2027-01-08T06:00:00Z,R1,LOAD,small,peas,A2
  2027-01-08T06:01:00Z,R1,PHASE,cook
  2027-01-08T06:01:00Z,R1,TEMP,121
  2027-01-08T06:02:00Z,R1,TEMP,121
  2027-01-08T06:02:15Z,R1,TEMP,110
  2027-01-08T06:02:30Z,R1,TEMP,121
  2027-01-08T06:03:30Z,R1,TEMP,121
  2027-01-08T06:03:45Z,R1,MANUAL,110,Ann
  2027-01-08T06:04:30Z,R1,TEMP,121
  2027-01-08T06:05:00Z,R1,PHASE,cool
  """

const low_readings = [6, 9]

test "a line that's cut short never lets an undercooked basket off the list" with scenarios {
  var lines = near_miss.lines()
  at = each(0..lines.size)
  lines[at] = lines[at].first_bytes(each(1, 20, 23, 26, 29, 31, 36, 40))
  report = actual_report(lines.join("\n"))
  expect report.exit_code == 1
  for number, name in ["large", "small"] {
    expect report.list.any(row => row[0] == "{number + 1}" and (row.get(3) == name or number == at))
  }
}

fn check_damage(position: Int, new_byte: u8) {
  var log = copy near_miss.bytes
  log[position] = new_byte
  report = actual_report(log)
  expect report == expected_report(any_log_model.answer(log))

  // Damage can turn a low reading into another sound record, such as a reading of 130 or one from
  // R2. The log then tells of a good cook, and only the model says what's right.
  line = near_miss.bytes[..position].count(byte => byte == '\n') + 1
  damaged = log.split('\n').list()[line - 1]
  if low_readings.has(line) and any_log_model.is_record(damaged) { return }

  // If the large basket's own line is damaged, what's left of that line is listed in its place.
  first_line = if log[0] == '\n' { "2" } else { "1" }
  names = report.list.filter_map(row => row.get(3))
  expect report.exit_code == 1
  expect names.has("large") or (line == 1 and report.list.any(row => row[0] == first_line))
  expect names.has("small") or line <= 2
}

test "a damaged byte never lets an undercooked basket off the list" (position: u16, new_byte: u8)
    with scenarios {
  check_damage(Int(position) % near_miss.size, new_byte)
}

test "nor does any kind of byte at any position" with scenarios {
  set_time_limit(120s)
  kinds: [u8] = ['0', '3', '9', 'X', ' ', ',', '"', '\n', '\r', 0xff]
  check_damage(each(0..near_miss.size), kinds[each(0..kinds.size)])
}

// This batch passes, and is over, before an operator's low reading of it is entered.
const finished = """
  2027-01-08T06:00:00Z,R1,LOAD,small,peas,A2
  2027-01-08T06:01:00Z,R1,PHASE,cook
  2027-01-08T06:01:00Z,R1,TEMP,121
  2027-01-08T06:02:00Z,R1,TEMP,121
  2027-01-08T06:02:00Z,R1,PHASE,cool
  2027-01-08T06:03:00Z,R1,PHASE,done

  """

// Each is the same moment of that cook, to the second.
const spellings: List<Str> = [
  "2027-01-08T06:01:30Z",
  "2027-01-08t06:01:30.25z",
  "2027-01-08 11:31:30+05:30",
  "2027-01-08T11:31:30.0000000000001+0530",
  "2027-01-07T23:01:30-07",
]

fn check_late_reading(before: [u8], written_time: Str, after: [u8]) {
  log = concat([finished, before, written_time, ",R1,MANUAL,110", after])
  report = actual_report(log)
  expect report == expected_report(any_log_model.answer(log))
  expect report.list.any(row => row.get(3) == "small")
}

test "a late low reading lists the batch of its time, whatever else is on its line" (
  before: List<u8>,
  spelling: u8,
  after: List<u8>,
) with scenarios {
  set_time_limit(120s)
  check_late_reading(before, spellings[Int(spelling) % spellings.size], after)
}

test "so does one that runs on from any part of another line" with scenarios {
  other = `2027-01-08T09:00:00+01:00,R2,MANUAL,20,"Lee, A."`
  before = other[..each(0..=other.size)]
  check_late_reading(before, spellings[each(0..spellings.size)], ",Ann")
}

test "so does one that starts with a sheet's own words" with scenarios {
  before = each("Cook review: batch ", "Reviewed by: ")
  after = "Basketscit isn't a LOAD, PHASE, TEMP or MANUAL record with the right number of values"
  check_late_reading(before, spellings[0], after)
}
