// Logs that several files' tests use, and ways to read one without running the command.
import ../cook_log { CookLog, LogReader }
import ../settings { Settings }

pub fn read_lines(lines: [Text]) -> CookLog {
  var reader = LogReader.new()
  for line in lines { reader.add_line(line) }
  reader.finish()
}

// For `beans_plan`. B1 and B3 fall short, and B2 and B4 pass.
pub const three_days = """
  2027-01-07T06:00:00-06:00,R1,LOAD,B1,beans,603x700
  2027-01-07T06:01:00-06:00,R1,PHASE,cook
  2027-01-07T06:01:00-06:00,R1,TEMP,121.5
  2027-01-07T06:02:00-06:00,R1,TEMP,121.5
  2027-01-07T06:03:00-06:00,R1,TEMP,121.5
  2027-01-07T06:03:00-06:00,R1,PHASE,cool
  2027-01-07T06:05:00-06:00,R1,PHASE,done
  2027-01-08T06:00:00-06:00,R1,LOAD,B2,beans,300x407
  2027-01-08T06:01:00-06:00,R1,PHASE,cook
  2027-01-08T06:01:00-06:00,R1,TEMP,121.5
  2027-01-08T06:02:00-06:00,R1,TEMP,121.5
  2027-01-08T06:03:00-06:00,R1,TEMP,121.5
  2027-01-08T06:03:00-06:00,R1,PHASE,cool
  2027-01-08T06:05:00-06:00,R1,PHASE,done
  2027-01-08T06:10:00-06:00,R2,LOAD,B3,beans,603x700
  2027-01-08T06:11:00-06:00,R2,PHASE,cook
  2027-01-08T06:11:00-06:00,R2,TEMP,121.5
  2027-01-08T06:12:00-06:00,R2,TEMP,121.5
  2027-01-08T06:13:00-06:00,R2,TEMP,121.5
  2027-01-08T06:13:00-06:00,R2,PHASE,cool
  2027-01-08T06:15:00-06:00,R2,PHASE,done
  2027-01-09T06:00:00-06:00,R1,LOAD,B4,beans,300x407
  2027-01-09T06:01:00-06:00,R1,PHASE,cook
  2027-01-09T06:01:00-06:00,R1,TEMP,121.5
  2027-01-09T06:02:00-06:00,R1,TEMP,121.5
  2027-01-09T06:03:00-06:00,R1,TEMP,121.5
  2027-01-09T06:03:00-06:00,R1,PHASE,cool
  2027-01-09T06:05:00-06:00,R1,PHASE,done
  """

// For `peas_and_corn_plan`. B1 has just the cook that it needs.
pub const good_log = """
  2027-01-08T06:00:00+01:00,R1,LOAD,B1,peas,A2
  2027-01-08T06:01:00+01:00,R1,PHASE,cook
  2027-01-08T06:01:00+01:00,R1,TEMP,121
  2027-01-08T06:02:00+01:00,R1,TEMP,121.5
  2027-01-08T06:02:30+01:00,R1,TEMP,121.2
  2027-01-08T06:03:00+01:00,R1,PHASE,cool
  """

pub const usual_settings = Settings { max_gap: 1m, max_silence: 15m }
