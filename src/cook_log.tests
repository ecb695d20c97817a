import server/scenarios { CommandResult, run_command, write_file }
import ./test_helpers/logs { good_log, read_lines }
import ./test_helpers/whole_command {
  command, expect_review, peas_and_corn_plan, two_sizes_plan, with_files,
}

// A line that starts with a time such as 06:30 is given a date and an offset.
fn read_log(text: Str) -> CookLog {
  read_lines(text.lines().map(line => {
    if line.get(2) == ':' { "2027-01-08T{line[..5]}:00Z{line[5..]}" } else { Text(line) }
  }))
}

fn manual_lines(log: CookLog) -> List<List<Int>> {
  log.batches.map(batch => batch.readings.manual.map(reading => reading.stamp.line))
}

test "each type of line reaches its batch, and blank lines are counted" {
  log = read_log("""
    06:00,R1,LOAD,B1,peas,A2

    06:01,R1,PHASE,cook
    06:02,R1,TEMP,121
    06:02,R1,MANUAL,121.5,Ann
    """)
  expect log.batches.size == 1
  batch = log.batches[0]
  expect batch.baskets.map(basket => basket.id) == ["B1"]
  expect batch.readings.recorded.map(reading => (reading.stamp.line, reading.cook)) == [(4, 3)]
  expect batch.readings.manual.map(reading => (reading.celsius, reading.operator))
    == [(121.5, "Ann")]
}

test "a manual reading goes to the batch of its own time and cooker, wherever it is in the log" {
  log = read_log("""
    07:05,R1,MANUAL,121,Ann
    06:00,R1,LOAD,B1,peas,A2
    06:00,R2,LOAD,B2,peas,A2
    06:30,R1,PHASE,done
    07:00,R1,LOAD,B3,peas,A2
    06:30,R1,MANUAL,110,Ann
    06:00,R1,MANUAL,110,Ann
    07:30,R1,PHASE,done
    07:30,R2,PHASE,done
    06:10,R2,MANUAL,110,Bo
    """)
  expect manual_lines(log) == [[7, 6], [10], [1]]
}

fn doubts(log: CookLog) -> List<List<Int>> { log.batches.map(batch => batch.bad_lines) }
fn faults(log: CookLog) -> List<(Int, Fault)> { log.bad_lines.map(bad => (bad.line, bad.fault)) }

// R1 runs two batches and R2 one, with `extra` put in at the given line.
fn log_with(line: Int, extra: Str) -> CookLog {
  var lines: List<Str> = [
    "06:00,R1,LOAD,B1,peas,A2",
    "06:00,R2,LOAD,B2,peas,A2",
    "06:30,R1,PHASE,done",
    "07:00,R1,LOAD,B3,peas,A2",
    "07:10,R2,PHASE,done",
    "07:30,R1,PHASE,done",
  ]
  lines.insert(line - 1, extra)
  read_log(lines.join("\n"))
}

test "a bad value puts only its own cooker's batch in doubt" {
  log = log_with(3, "06:10,R1,TEMP,ERR")
  expect doubts(log) == [[3], [], []]
  expect faults(log) == [(3, :bad_temperature)]
}

test "a garbled line puts each cooker's current or next batch in doubt" {
  expect doubts(log_with(1, "#!?")) == [[1], [1], []]
  expect doubts(log_with(3, "#!?")) == [[3], [3], []]
  expect doubts(log_with(4, "#!?")) == [[], [4], [4]]
  expect doubts(log_with(7, "#!?")) == [[], [], []]
  expect faults(log_with(7, "#!?")) == [(7, :bad_time)]
}

test "a late line also puts the batch of its own time in doubt" {
  expect doubts(log_with(7, "06:10,R1,MANUAL,low,Ann")) == [[7], [], []]
  expect doubts(log_with(7, "06:10,R1,MANUAL,110")) == [[7], [7], []]
  expect doubts(log_with(7, "06:10,R1,TEMP,110")) == [[7], [], []]
  expect faults(log_with(7, "06:10,R1,TEMP,110")) == [(7, :out_of_order)]
}

test "cookers needn't be in order with each other" {
  expect faults(log_with(5, "06:05,R2,TEMP,110")) == []
}

test "after a clock is set back, every record is reported until it catches up" {
  log = read_log("""
    06:00,R1,LOAD,B1,peas,A2
    06:30,R1,TEMP,121
    06:10,R1,LOAD,B2,peas,A2
    06:20,R1,TEMP,121
    06:30,R1,TEMP,121
    """)
  expect faults(log) == [(3, :out_of_order), (4, :out_of_order)]
  expect doubts(log) == [[3, 4]]
  expect log.batches[0].baskets.size == 2
}

test "where a batch has no done, a garbled line could belong to it or to the next" {
  log = read_log("""
    06:00,R1,LOAD,B1,peas,A2
    06:30,R1,PHASE,cool
    #!?
    06:50,R1,TEMP,40
    07:00,R1,LOAD,B2,peas,A2
    #!?
    """)
  expect doubts(log) == [[3], [3, 6]]
}

test "a manual reading that falls in no batch is reported" {
  log = log_with(3, each("06:45,R1,MANUAL,110,Ann", "06:10,r1,MANUAL,110,Ann"))
  expect faults(log) == [(3, :in_no_batch)]
  expect doubts(log) == [[], [], []]
}

test "late bad lines each reach the batch of their own time, in whatever order they were entered" {
  late: List<Text> = [
    "06:10,R1,MANUAL,low,Ann", "06:45,R1,MANUAL,low,Ann", "07:20,R1,MANUAL,low,Ann",
  ]
  order = each([0, 1, 2], [0, 2, 1], [1, 0, 2], [1, 2, 0], [2, 0, 1], [2, 1, 0])
  log = log_with(7, order.map(at => late[at]).join("\n"))
  lines = [0, 2].map(at => 7 + (order.find(at) else panic("an order has all three")))
  expect doubts(log) == [[lines[0]], [], [lines[1]]]
}

test "a late bad line counts from a batch's first moment to its last" {
  expect doubts(log_with(7, "{each("06:00", "06:30")},R1,MANUAL,low,Ann")) == [[7], [], []]
  expect doubts(log_with(7, "{each("05:59", "06:31")},R1,MANUAL,low,Ann")) == [[], [], []]
}

test "bad lines are listed in the log's order, whenever they were found to be bad" {
  log = read_log("""
    05:30,R1,MANUAL,110,Ann
    05:10,R2,MANUAL,110,Bo
    06:00,R1,LOAD,B1,peas,A2
    #!?
    05:20,R1,MANUAL,110,Ann
    05:50,R1,TEMP,40
    """)
  expect faults(log)
    == [(1, :in_no_batch), (2, :in_no_batch), (4, :bad_time), (5, :in_no_batch), (6, :out_of_order)]
}

test "a run of hot readings outlasts a manual reading, a done and a line that can't be read" {
  between = each("06:01,R1,MANUAL,20,Ann", "06:01,R1,PHASE,done", "06:01,R1,TEMP,ERR")
  log = read_log("06:00,R1,TEMP,121\n{between}\n06:02,R1,TEMP,121")
  expect faults(log).filter(pair => pair.0 != 2) == [(1, :hot_and_empty)]
}

test "an empty cooker's hot reading counts against a batch only if it's out of order" {
  expect doubts(log_with(4, "06:30,R1,TEMP,121")) == [[], [], []]
  expect faults(log_with(4, "06:30,R1,TEMP,121")) == [(4, :hot_and_empty)]
  expect doubts(log_with(4, "06:29,R1,TEMP,121")) == [[4], [], [4]]
  expect faults(log_with(4, "06:29,R1,TEMP,121")) == [(4, :out_of_order)]
}

test "a late low reading that can't be read still lists the batch of its own time" with scenarios {
  done = "2027-01-08T06:04:00+01:00,R1,PHASE,done\n"
  idle = "2027-01-08T09:00:00+01:00,R1,TEMP,20"
  low = "2027-01-08T06:01:30+01:00,R1,MANUAL,110,"
  ending = each(
    concat([low, "Jos", [0xe9]]),  // José, in Latin-1.
    concat([low, `Ann "Annie" Lee`]),
    concat([idle, low, "Ann"]),  // The operators' file was added to one with no last line break.
  )
  with_files(peas_and_corn_plan, "", () => {
    write_file("log", concat([good_log, "\n", done, ending]))
    expect run_command(command).stdout.lines()[0]
      == "1 batch, 0 passed. 1 basket to examine. 1 bad line in the log."
  })
}

test "each bad line is shown with its fault, and lists the batches that it could be about"
    with scenarios {
  log = """
    2027-01-08T06:00:00-06:00,R1,LOAD,B1,peas,A2
    2027-01-08T06:01:00-06:00,R1,PHASE,cook
    2027-01-08T06:01:00-06:00,R1,TEMP,121.5
    2027-01-08T06:01:00-06:00,R2,TEMP,ERR
    2027-01-08T06:01:00-06:00,R2,PHASE,boil
    2027-01-08T06:01:00-06:00,R2,LOAD,,peas,A2
    2027-01-08T06:02:00-06:00,R1,TEMP,121.5
    2027-01-08T06:03:00-06:00,R1,TEMP,121.5
    2027-01-08T06:04:00-06:00,R1,PHASE,cool
    2027-01-08T06:05:00-06:00,R1,PHASE,done
    2027-01-08T07:00:00-06:00,R2,LOAD,B2,peas,A2
    2027-01-08T07:01:00-06:00,R2,PHASE,cook
    2027-01-08T07:01:00-06:00,R2,TEMP,121.5
    2027-01-08T07:02:00-06:00,R2,TEMP,121.5
    2027-01-08T07:03:00-06:00,R2,TEMP,121.5
    2027-01-08T07:04:00-06:00,R2,PHASE,cool
    2027-01-08T07:05:00-06:00,R2,PHASE,done
    2027-01-08T08:00:00-06:00,,TEMP,20
    2027-01-08T08:01:00-06:00,R2,TEMP
    2027-01-08T09:00:00-06:00,R3,LOAD,B3,peas,A2
    2027-01-08T09:01:00-06:00,R3,PHASE,cook
    2027-01-08T09:01:00-06:00,R3,TEMP,121.5
    2027-01-08T09:02:00-06:00,R3,TEMP,121.5
    2027-01-08T09:03:00-06:00,R3,TEMP,121.5
    2027-01-08T09:04:00-06:00,R3,PHASE,cool
    2027-01-08T09:05:00-06:00,R3,PHASE,done
    """
  stdout = """
    3 batches, 1 passed. 2 baskets to examine. 5 bad lines in the log.

    Batches
      Batch  Cooker  Began                      Baskets  Result
      1      R1      2027-01-08T06:00:00-06:00  1        passed
      2      R2      2027-01-08T07:00:00-06:00  1        EXAMINE
      3      R3      2027-01-08T09:00:00-06:00  1        EXAMINE

    Baskets to examine
      Batch  Cooker  Basket  Product  Can size  Reason
      2      R2      B2      peas     A2        the log has lines that can't be trusted
      3      R3      B3      peas     A2        the log has lines that can't be trusted

    Bad lines
      Line  Fault                                                                          Text
      4     the temperature isn't a number from -50 to 200, with up to 3 decimals          2027-01-08T06:01:00-06:00,R2,TEMP,ERR
      5     the phase isn't heat, cook, cool, abort or done                                2027-01-08T06:01:00-06:00,R2,PHASE,boil
      6     it names no basket                                                             2027-01-08T06:01:00-06:00,R2,LOAD,,peas,A2
      18    it names no cooker                                                             2027-01-08T08:00:00-06:00,,TEMP,20
      19    it isn't a LOAD, PHASE, TEMP or MANUAL record with the right number of values  2027-01-08T08:01:00-06:00,R2,TEMP

    """
  expect_review(two_sizes_plan, log, "", CommandResult { exit_code: 1, stdout })
}
