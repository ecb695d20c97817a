// Logs that several files' tests use, and ways to read one without running the command.
import ../cook_log { CookLog, LogReader }
import ../records { Fault }
import ../settings { Settings }

pub fn read_lines(lines: [Text]) -> CookLog {
  var reader = LogReader.new()
  for line in lines { reader.add_line(line) }
  reader.finish()
}

// A line that starts with a time such as 06:30 is given a date and an offset.
pub fn read_log(text: Str) -> CookLog {
  read_lines(text.lines().map(line => {
    if line.get(2) == ':' { "2027-01-08T{line[..5]}:00Z{line[5..]}" } else { Text(line) }
  }))
}

// R1 runs two batches and R2 one, with `extra` put in at the given line.
pub fn log_with(line: Int, extra: Str) -> CookLog {
  var lines: List<Str> = [
    "06:00,R1,LOAD,B1,peas,A2",
    "06:00,R2,LOAD,B2,peas,A2",
    "06:30,R1,PHASE,done",
    "07:00,R1,LOAD,B3,peas,A2",
    "07:10,R2,PHASE,done",
    "07:30,R1,PHASE,done",
  ]
  lines.insert(line - 1, extra)
  read_log(lines.join("\n"))
}

pub fn doubts_by_batch(log: CookLog) -> List<List<Int>> {
  log.batches.map(batch => batch.bad_lines)
}

pub fn faults(log: CookLog) -> List<(Int, Fault)> {
  log.bad_lines.map(bad => (bad.line, bad.fault))
}

// For `beans_plan`. B1 and B3 fall short, and B2 and B4 pass.
pub const three_days = """
  2027-01-07T06:00:00-06:00,R1,LOAD,B1,beans,603x700
  2027-01-07T06:01:00-06:00,R1,PHASE,cook
  2027-01-07T06:01:00-06:00,R1,TEMP,121.5
  2027-01-07T06:02:00-06:00,R1,TEMP,121.5
  2027-01-07T06:03:00-06:00,R1,TEMP,121.5
  2027-01-07T06:03:00-06:00,R1,PHASE,cool
  2027-01-07T06:05:00-06:00,R1,PHASE,done
  2027-01-08T06:00:00-06:00,R1,LOAD,B2,beans,300x407
  2027-01-08T06:01:00-06:00,R1,PHASE,cook
  2027-01-08T06:01:00-06:00,R1,TEMP,121.5
  2027-01-08T06:02:00-06:00,R1,TEMP,121.5
  2027-01-08T06:03:00-06:00,R1,TEMP,121.5
  2027-01-08T06:03:00-06:00,R1,PHASE,cool
  2027-01-08T06:05:00-06:00,R1,PHASE,done
  2027-01-08T06:10:00-06:00,R2,LOAD,B3,beans,603x700
  2027-01-08T06:11:00-06:00,R2,PHASE,cook
  2027-01-08T06:11:00-06:00,R2,TEMP,121.5
  2027-01-08T06:12:00-06:00,R2,TEMP,121.5
  2027-01-08T06:13:00-06:00,R2,TEMP,121.5
  2027-01-08T06:13:00-06:00,R2,PHASE,cool
  2027-01-08T06:15:00-06:00,R2,PHASE,done
  2027-01-09T06:00:00-06:00,R1,LOAD,B4,beans,300x407
  2027-01-09T06:01:00-06:00,R1,PHASE,cook
  2027-01-09T06:01:00-06:00,R1,TEMP,121.5
  2027-01-09T06:02:00-06:00,R1,TEMP,121.5
  2027-01-09T06:03:00-06:00,R1,TEMP,121.5
  2027-01-09T06:03:00-06:00,R1,PHASE,cool
  2027-01-09T06:05:00-06:00,R1,PHASE,done
  """

// For `peas_and_corn_plan`. B1 has just the cook that it needs.
pub const good_log = """
  2027-01-08T06:00:00+01:00,R1,LOAD,B1,peas,A2
  2027-01-08T06:01:00+01:00,R1,PHASE,cook
  2027-01-08T06:01:00+01:00,R1,TEMP,121
  2027-01-08T06:02:00+01:00,R1,TEMP,121.5
  2027-01-08T06:02:30+01:00,R1,TEMP,121.2
  2027-01-08T06:03:00+01:00,R1,PHASE,cool
  """

pub const usual_settings = Settings { max_gap: 1m, max_silence: 15m }
