import ./cook_log { CookLog }
import ./test_helpers/logs { doubts_by_batch, faults, log_with, read_log }

fn manual_lines(log: CookLog) -> List<List<Int>> {
  log.batches.map(batch => batch.readings.manual.map(reading => reading.stamp.line))
}

test "a manual reading goes to the batch of its own time and cooker, wherever it is in the log" {
  log = read_log("""
    07:05,R1,MANUAL,121,Ann
    06:00,R1,LOAD,B1,peas,A2
    06:00,R2,LOAD,B2,peas,A2
    06:30,R1,PHASE,done
    07:00,R1,LOAD,B3,peas,A2
    06:30,R1,MANUAL,110,Ann
    06:00,R1,MANUAL,110,Ann
    07:30,R1,PHASE,done
    07:30,R2,PHASE,done
    06:10,R2,MANUAL,110,Bo
    """)
  expect manual_lines(log) == [[7, 6], [10], [1]]
}

test "a manual reading that falls in no batch is reported" {
  log = log_with(3, each("06:45,R1,MANUAL,110,Ann", "06:10,r1,MANUAL,110,Ann"))
  expect faults(log) == [(3, :in_no_batch)]
  expect doubts_by_batch(log) == [[], [], []]
}
