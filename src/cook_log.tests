// A line that starts with a time such as 06:30 is given a date and an offset.
fn read_log(text: Str) -> CookLog {
  var reader = LogReader.new()
  for line in text.lines() {
    full: Text = if line.get(2) == ':' { "2027-01-08T{line[..5]}:00Z{line[5..]}" } else { line }
    reader.add_line(full)
  }

  reader.finish()
}

fn manual_lines(log: CookLog) -> List<List<Int>> {
  log.batches.map(batch => batch.readings.manual.map(reading => reading.stamp.line))
}

test "each type of line reaches its batch, and blank lines are counted" {
  log = read_log("""
    06:00,R1,LOAD,B1,peas,A2

    06:01,R1,PHASE,cook
    06:02,R1,TEMP,121
    06:02,R1,MANUAL,121.5,Ann
    """)
  expect log.batches.size == 1
  batch = log.batches[0]
  expect batch.baskets.map(basket => basket.id) == ["B1"]
  expect batch.readings.recorded.map(reading => (reading.stamp.line, reading.cook)) == [(4, 3)]
  expect batch.readings.manual.map(reading => (reading.celsius, reading.operator))
    == [(121.5, "Ann")]
}

test "a manual reading goes to the batch of its own time and cooker, wherever it is in the log" {
  log = read_log("""
    07:05,R1,MANUAL,121,Ann
    06:00,R1,LOAD,B1,peas,A2
    06:00,R2,LOAD,B2,peas,A2
    06:30,R1,PHASE,done
    07:00,R1,LOAD,B3,peas,A2
    06:30,R1,MANUAL,110,Ann
    06:00,R1,MANUAL,110,Ann
    07:30,R1,PHASE,done
    07:30,R2,PHASE,done
    06:10,R2,MANUAL,110,Bo
    """)
  expect manual_lines(log) == [[7, 6], [10], [1]]
}
