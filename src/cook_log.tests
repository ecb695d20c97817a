import ./test_helpers/logs { faults, read_log }

test "each type of line reaches its batch, and blank lines are counted" {
  log = read_log("""
    06:00,R1,LOAD,B1,peas,A2

    06:01,R1,PHASE,cook
    06:02,R1,TEMP,121
    06:02,R1,MANUAL,121.5,Ann
    """)
  expect log.batches.size == 1
  batch = log.batches[0]
  expect batch.baskets.map(basket => basket.id) == ["B1"]
  expect batch.readings.recorded.map(reading => (reading.stamp.line, reading.cook)) == [(4, 3)]
  expect batch.readings.manual.map(reading => (reading.celsius, reading.operator))
    == [(121.5, "Ann")]
}

test "bad lines are listed in the log's order, whenever they were found to be bad" {
  log = read_log("""
    05:30,R1,MANUAL,110,Ann
    05:10,R2,MANUAL,110,Bo
    06:00,R1,LOAD,B1,peas,A2
    #!?
    05:20,R1,MANUAL,110,Ann
    05:50,R1,TEMP,40
    """)
  expect faults(log)
    == [(1, :in_no_batch), (2, :in_no_batch), (4, :bad_time), (5, :in_no_batch), (6, :out_of_order)]
}
