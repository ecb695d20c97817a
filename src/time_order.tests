import ./test_helpers/logs { doubts_by_batch, faults, log_with, read_log }

test "cookers needn't be in order with each other" {
  expect faults(log_with(5, "06:05,R2,TEMP,110")) == []
}

test "after a clock is set back, every record is reported until it catches up" {
  log = read_log("""
    06:00,R1,LOAD,B1,peas,A2
    06:30,R1,TEMP,121
    06:10,R1,LOAD,B2,peas,A2
    06:20,R1,TEMP,121
    06:30,R1,TEMP,121
    """)
  expect faults(log) == [(3, :out_of_order), (4, :out_of_order)]
  expect doubts_by_batch(log) == [[3, 4]]
  expect log.batches[0].baskets.size == 2
}
