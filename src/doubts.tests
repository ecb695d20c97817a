import server/scenarios { CommandResult, run_command, write_file }
import ./test_helpers/logs { doubts_by_batch, faults, good_log, log_with, read_log }
import ./test_helpers/whole_command {
  command, expect_review, peas_and_corn_plan, two_sizes_plan, with_files,
}

test "a bad value puts only its own cooker's batch in doubt" {
  log = log_with(3, "06:10,R1,TEMP,ERR")
  expect doubts_by_batch(log) == [[3], [], []]
  expect faults(log) == [(3, :bad_temperature)]
}

test "a garbled line puts each cooker's current or next batch in doubt" {
  expect doubts_by_batch(log_with(1, "#!?")) == [[1], [1], []]
  expect doubts_by_batch(log_with(3, "#!?")) == [[3], [3], []]
  expect doubts_by_batch(log_with(4, "#!?")) == [[], [4], [4]]
  expect doubts_by_batch(log_with(7, "#!?")) == [[], [], []]
  expect faults(log_with(7, "#!?")) == [(7, :bad_time)]
}

test "a late line also puts the batch of its own time in doubt" {
  expect doubts_by_batch(log_with(7, "06:10,R1,MANUAL,low,Ann")) == [[7], [], []]
  expect doubts_by_batch(log_with(7, "06:10,R1,MANUAL,110")) == [[7], [7], []]
  expect doubts_by_batch(log_with(7, "06:10,R1,TEMP,110")) == [[7], [], []]
  expect faults(log_with(7, "06:10,R1,TEMP,110")) == [(7, :out_of_order)]
}

test "where a batch has no done, a garbled line could belong to it or to the next" {
  log = read_log("""
    06:00,R1,LOAD,B1,peas,A2
    06:30,R1,PHASE,cool
    #!?
    06:50,R1,TEMP,40
    07:00,R1,LOAD,B2,peas,A2
    #!?
    """)
  expect doubts_by_batch(log) == [[3], [3, 6]]
}

test "late bad lines each reach the batch of their own time, in whatever order they were entered" {
  late: List<Text> = [
    "06:10,R1,MANUAL,low,Ann", "06:45,R1,MANUAL,low,Ann", "07:20,R1,MANUAL,low,Ann",
  ]
  order = each([0, 1, 2], [0, 2, 1], [1, 0, 2], [1, 2, 0], [2, 0, 1], [2, 1, 0])
  log = log_with(7, order.map(at => late[at]).join("\n"))
  lines = [0, 2].map(at => 7 + (order.find(at) else panic("an order has all three")))
  expect doubts_by_batch(log) == [[lines[0]], [], [lines[1]]]
}

test "a late bad line counts from a batch's first moment to its last" {
  expect doubts_by_batch(log_with(7, "{each("06:00", "06:30")},R1,MANUAL,low,Ann")) == [[7], [], []]
  expect doubts_by_batch(log_with(7, "{each("05:59", "06:31")},R1,MANUAL,low,Ann")) == [[], [], []]
}

test "a late low reading that can't be read still lists the batch of its own time" with scenarios {
  done = "2027-01-08T06:04:00+01:00,R1,PHASE,done\n"
  idle = "2027-01-08T09:00:00+01:00,R1,TEMP,20"
  low = "2027-01-08T06:01:30+01:00,R1,MANUAL,110,"
  ending = each(
    concat([low, "Jos", [0xe9]]),  // José, in Latin-1.
    concat([low, `Ann "Annie" Lee`]),
    concat([idle, low, "Ann"]),  // The operators' file was added to one with no last line break.
  )
  with_files(peas_and_corn_plan, "", () => {
    write_file("log", concat([good_log, "\n", done, ending]))
    expect run_command(command).stdout.lines()[0]
      == "1 batch, 0 passed. 1 basket to examine. 1 bad line in the log."
  })
}

test "each bad line is shown with its fault, and lists the batches that it could be about"
    with scenarios {
  log = """
    2027-01-08T06:00:00-06:00,R1,LOAD,B1,peas,A2
    2027-01-08T06:01:00-06:00,R1,PHASE,cook
    2027-01-08T06:01:00-06:00,R1,TEMP,121.5
    2027-01-08T06:01:00-06:00,R2,TEMP,ERR
    2027-01-08T06:01:00-06:00,R2,PHASE,boil
    2027-01-08T06:01:00-06:00,R2,LOAD,,peas,A2
    2027-01-08T06:02:00-06:00,R1,TEMP,121.5
    2027-01-08T06:03:00-06:00,R1,TEMP,121.5
    2027-01-08T06:04:00-06:00,R1,PHASE,cool
    2027-01-08T06:05:00-06:00,R1,PHASE,done
    2027-01-08T07:00:00-06:00,R2,LOAD,B2,peas,A2
    2027-01-08T07:01:00-06:00,R2,PHASE,cook
    2027-01-08T07:01:00-06:00,R2,TEMP,121.5
    2027-01-08T07:02:00-06:00,R2,TEMP,121.5
    2027-01-08T07:03:00-06:00,R2,TEMP,121.5
    2027-01-08T07:04:00-06:00,R2,PHASE,cool
    2027-01-08T07:05:00-06:00,R2,PHASE,done
    2027-01-08T08:00:00-06:00,,TEMP,20
    2027-01-08T08:01:00-06:00,R2,TEMP
    2027-01-08T09:00:00-06:00,R3,LOAD,B3,peas,A2
    2027-01-08T09:01:00-06:00,R3,PHASE,cook
    2027-01-08T09:01:00-06:00,R3,TEMP,121.5
    2027-01-08T09:02:00-06:00,R3,TEMP,121.5
    2027-01-08T09:03:00-06:00,R3,TEMP,121.5
    2027-01-08T09:04:00-06:00,R3,PHASE,cool
    2027-01-08T09:05:00-06:00,R3,PHASE,done
    """
  stdout = """
    3 batches, 1 passed. 2 baskets to examine. 5 bad lines in the log.

    Batches
      Batch  Cooker  Began                      Baskets  Result
      1      R1      2027-01-08T06:00:00-06:00  1        passed
      2      R2      2027-01-08T07:00:00-06:00  1        EXAMINE
      3      R3      2027-01-08T09:00:00-06:00  1        EXAMINE

    Baskets to examine
      Batch  Cooker  Basket  Product  Can size  Reason
      2      R2      B2      peas     A2        the log has lines that can't be trusted
      3      R3      B3      peas     A2        the log has lines that can't be trusted

    Bad lines
      Line  Fault                                                                          Text
      4     the temperature isn't a number from -50 to 200, with up to 3 decimals          2027-01-08T06:01:00-06:00,R2,TEMP,ERR
      5     the phase isn't heat, cook, cool, abort or done                                2027-01-08T06:01:00-06:00,R2,PHASE,boil
      6     it names no basket                                                             2027-01-08T06:01:00-06:00,R2,LOAD,,peas,A2
      18    it names no cooker                                                             2027-01-08T08:00:00-06:00,,TEMP,20
      19    it isn't a LOAD, PHASE, TEMP or MANUAL record with the right number of values  2027-01-08T08:01:00-06:00,R2,TEMP

    """
  expect_review(two_sizes_plan, log, "", CommandResult { exit_code: 1, stdout })
}
