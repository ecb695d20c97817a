// Reads a log as the command does, for tests that look at what's made of it.
import ../cook_log { CookLog, LogReader }

pub fn read_lines(lines: [Text]) -> CookLog {
  var reader = LogReader.new()
  for line in lines { reader.add_line(line) }
  reader.finish()
}
