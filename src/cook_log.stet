// Turns the lines of the cookers' log into batches.
import ./batches { Basket, Batch, PhaseChange, Rebuilder }
import ./readings { ManualReading }
import ./records { Record }

pub data CookLog { batches: List<Batch> }

// Operators may enter their readings late, so `manual` holds each cooker's until the log has ended.
pub type LogReader {
  lines_read: Int = 0,
  rebuilder: Rebuilder,
  manual: Map<Text, List<ManualReading>> = Map(),
}

pub fn LogReader.new() -> LogReader { LogReader { rebuilder: Rebuilder.new() } }

pub fn LogReader.add_line(edit self, bytes: [u8]) {
  @lines_read += 1
  if bytes.trim().is_empty() { return }
  @add_record(records.parse(@lines_read, bytes))
}

fn LogReader.add_record(edit self, record: Record) {
  Record { stamp, cooker, event } = record
  match event {
    :load(id, product) => @rebuilder.load(cooker, Basket { id, product, loaded: stamp })
    :phase(phase) => @rebuilder.change_phase(cooker, PhaseChange { phase, stamp })
    :temperature(celsius) => @rebuilder.record_temperature(cooker, stamp, celsius)
    :manual(celsius, operator) => {
      @manual.get_or_insert(cooker, []).push(ManualReading { stamp, celsius, operator })
    }
  }
}

pub fn LogReader.finish(take self) -> CookLog {
  var all = (take @rebuilder).finish(), manual = take @manual
  for _, edit taken in manual { taken.sort_by(reading => reading.stamp.at) }
  for edit batch in all {
    taken = manual.get(batch.cooker) else continue
    batch.readings.manual = copy during(batch, taken, reading => reading.stamp.at)
  }

  CookLog { batches: all }
}

// Returns the items from the batch's start to its end inclusive. They have to be in order of time.
fn during<T>(batch: Batch, items: [T], time_of: fn(T) -> Moment) -> [T] {
  from = items.partition_point(item => time_of(item) < batch.start)
  to = items.partition_point(item => time_of(item) <= batch.end)
  items[from..to]
}
