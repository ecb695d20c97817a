// Reads one line of the cookers' log: TIME,COOKER,TYPE, and then the values for that type.
import csv
import time
import ./readings { Celsius, Stamp }
import ./schedule { Product }

const digits = ascii_set("0123456789")
const padding = ascii_set_where(c => c.is_space() or c == '"')

pub type Phase = heat | cook | cool | abort | done

pub type Event =
  | load(basket: Text, product: Product)
  | phase(Phase)
  | temperature(Celsius)
  | manual(celsius: Celsius, operator: Text)

pub data Record { stamp: Stamp, cooker: Text, event: Event }

pub table Fault   | message: Str {
  not_text        | "it isn't one row of comma-separated UTF-8 text"
  bad_time        | "it doesn't start with a time and a UTC offset"
  no_cooker       | "it names no cooker"
  bad_shape       | "it isn't a LOAD, PHASE, TEMP or MANUAL record with the right number of values"
  no_basket       | "it names no basket"
  bad_phase       | "the phase isn't heat, cook, cool, abort or done"
  bad_temperature | "the temperature isn't a number from -50 to 200, with up to 3 decimals"
  out_of_order    | "its time is before that of an earlier record from the same cooker"
  in_no_batch     | "this manual reading falls in no batch"
  hot_and_empty   | "the cooker is above 100 C with no batch"
}

// A line that can't be trusted.
pub data BadLine {
  line: Int,
  text: Text,
  fault: Fault,
  times: List<Moment>,   // It may have none, or several if lines ran together.
  cooker: Text? = none,  // This is none where the line doesn't reliably say.
}

// Returns the real date that the line starts with, whatever follows. Any other date in it may be
// another line's.
pub fn BadLine.date(self) -> time.Date? {
  unmarked = @text.replace("\u{feff}", " ")
  time.Date.parse(unmarked.bytes.trim_chars(padding).first_items("2027-01-08".size))
}

// What a line of the log was read as. Only claims keep a list of these.
pub type Line = blank | bad(BadLine) | record(Record)

pub fn parse(line: Int, bytes: [u8]) -> Record {
  claim if succeeds { result.stamp.line == line }
  claim if fails BadLine(bad) { bad.line == line }

  cells = split_cells(bytes) else fail unreadable(line, bytes, :not_text)
  stamp = parse_stamp(line, cells[0]) else fail unreadable(line, bytes, :bad_time)
  parse_cells(stamp, cells[1..]) catch Fault(fault) {
    // A line of the wrong shape may be two that ran together, so it could be about any cooker.
    cooker: Text? = if fault is :no_cooker | :bad_shape { none } else { cells[1] }
    fail unreadable(line, bytes, fault, cooker)
  }
}

fn unreadable(line: Int, bytes: [u8], fault: Fault, cooker: Text? = none) -> BadLine {
  var times = List<Moment>()
  for start in 0..bytes.size {
    if leading_stamp(line, bytes[start..]) is some(stamp) { times.push(stamp.at) }
  }

  BadLine { line, text: bytes.utf8_lossy(), fault, times, cooker }
}

// Returns the longest time that the bytes begin with, whatever follows it.
fn leading_stamp(line: Int, bytes: [u8]) -> Stamp? {
  seconds_end = "2027-01-08T06:00:00".size
  if bytes.size <= seconds_end or bytes[4] != '-' or bytes[7] != '-' { return none }

  offset_start = if bytes[seconds_end] == '.' {
    bytes.skip(seconds_end + 1, digits)
  } else {
    seconds_end
  }

  for end in reverse offset_start..=min(offset_start + "+01:00".size, bytes.size) {
    text = bytes[..end].utf8() else continue
    if parse_stamp(line, text) is some(stamp) { return stamp }
  }

  none
}

// Each line is read by itself, so that a stray quote can't swallow the lines after it.
fn split_cells(bytes: [u8]) -> List<Text>? {
  rows = csv.rows(try bytes.utf8(), ',') catch csv.ParseError(_) { return none }
  [row] = rows else return none
  row.map(cell => cell.trim())
}

fn parse_stamp(line: Int, text: Str) -> Stamp? {
  (timestamp, offset) = time.Timestamp.parse_zoned(text) catch _ { return none }
  Stamp { line, at: timestamp.moment(), offset }
}

fn parse_cells(stamp: Stamp, cells: [Text]) -> Record {
  cooker = cells.first() else fail Fault.no_cooker
  if cooker.is_empty() { fail Fault.no_cooker }
  event: Event = match cells[1..] {
    ["LOAD", "", _, _] => fail Fault.no_basket
    // A blank product is still a loaded basket. It's in no schedule, so the basket will be listed.
    ["LOAD", basket, name, can_size] => :load(basket, Product { name, can_size })
    ["PHASE", name] => :phase(Phase.from_name(name) else fail Fault.bad_phase)
    ["TEMP", value] => :temperature(parse_temperature(value))
    ["MANUAL", value, operator] => :manual(parse_temperature(value), operator)
    else => fail Fault.bad_shape
  }

  Record { stamp, cooker, event }
}

fn parse_temperature(text: Str) -> Celsius {
  readings.parse_celsius(text) else fail Fault.bad_temperature
}
