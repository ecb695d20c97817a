// Rebuilds each cooker's batches from records that are interleaved with the other cookers'.
part proofs/batches

import ./faithful { are_batches_of, is_faithful, is_next_line, is_numbered }
import ./readings { Reading, Readings, Stamp }
import ./records { Line, Phase, Record }
import ./schedule { Product }

// One bad line is enough to list a batch, and the summary has them all. Without a limit, a wrong
// clock that made the batches overlap would give each of them most of the log.
pub const max_bad_lines = 100

pub data Basket { id: Text, product: Product, loaded: Stamp }
pub data PhaseChange { phase: Phase, stamp: Stamp }

pub data Batch {
  cooker: Text,
  began: Stamp,   // Its first basket, or its first phase if it has no baskets.
  start: Moment,  // The earliest and the latest time of its records.
  end: Moment,
  baskets: List<Basket> = [],
  phases: List<PhaseChange> = [],
  readings: Readings = Readings {},
  is_loaded_mid_cook: Bool = false,  // The batch before it was still heating or cooking.
  ended_on: Int? = none,  // The line of its `done`, or else of the next batch's first basket.
  bad_lines: List<Int> = [],  // The lines that put it in doubt, up to `max_bad_lines`.
}

// The number that people know a batch by, from its position among the whole log's.
pub fn number_at(position: Size) -> Int { position + 1 }

// Returns none while the batch is still being loaded.
pub fn Batch.phase(self) -> Phase? { @phases.last()?.phase }

// `lines` is the log before this record.
fn Batch.add(edit self, record: Record, lines: ProofOnly<List<Line>>) {
  proved require is_next_line(record, lines), can_take(self, record, lines)
  claim is_faithful(self, lines + [:record(record)])
  claim @cooker == old @cooker and @began == old @began
  claim @is_loaded_mid_cook == old @is_loaded_mid_cook and @readings.manual == old @readings.manual
  claim @ended_on == if record.event == :phase(:done) { record.stamp.line } else { none }

  stamp = record.stamp
  @start = min(@start, stamp.at)
  @end = max(@end, stamp.at)
  match record.event {
    :load(id, product) => @baskets.push(Basket { id, product, loaded: stamp })
    :phase(phase) => {
      if @phase() != phase { @phases.push(PhaseChange { phase, stamp }) }
      if phase == :done { @ended_on = stamp.line }
    }
    :temperature(celsius) => {
      cook: Int? = if @phases.last() is some(change) and change.phase == :cook {
        change.stamp.line
      } else {
        none
      }

      @readings.recorded.push(Reading { stamp, celsius, cook })
    }
    :manual(_, _) => panic("a manual reading is placed by its time, once the log has been read")
  }
}

// `open` has the position in `batches` of the batch that's in each cooker now.
pub type Rebuilder { pub readonly batches: List<Batch> = [], open: Map<Text, Size> = Map() }
  claim every cooker, at in @open { at < @batches.size and @batches[at].cooker == cooker }
  claim every at, batch in @batches { (batch.ended_on is none) == (@open.get(batch.cooker) == at) }
  claim every batch in @batches { batch.readings.manual.is_empty() }

pub fn Rebuilder.new() -> Rebuilder {
  claim result.batches.is_empty()

  Rebuilder {}
}

pub fn Rebuilder.has_open_batch(self, cooker: Str) -> Bool { @open.has(cooker) }

// Takes a basket, a phase or a recorder's reading. `lines` is the log before it.
pub fn Rebuilder.add(edit self, record: Record, lines: ProofOnly<List<Line>>) {
  proved require record.event is not :manual(_, _)
  proved require is_next_line(record, lines), are_batches_of(@batches, lines)
  claim are_batches_of(@batches, lines + [:record(record)])
  claim every cooker: Text {
    @has_open_batch(cooker)
      == if cooker == record.cooker and record.event is not :temperature(_) {
        faithful.needs_batch(record)
      } else {
        (old self).has_open_batch(cooker)
      }
  }

  spec before = @batches
  at = match @open.get(record.cooker) {
    some(current) if record.event is :load(_, _) and not @batches[current].phases.is_empty() => {
      is_loaded_mid_cook = @batches[current].phase() is some(:heat | :cook)
      @batches[current].ended_on = record.stamp.line
      begin(edit @batches, edit @open, record, is_loaded_mid_cook)
    }
    some(current) => current
    // An empty cooker's temperatures belong to no batch.
    none if record.event is :temperature(_) | :phase(:done) => {
      proof pass_over(@batches, lines, :record(record))
      return
    }
    // A cooker that starts with no baskets still gets a batch, since their records may be missing.
    none => begin(edit @batches, edit @open, record, is_loaded_mid_cook: false)
  }

  @batches[at].add(record, lines)
  if record.event == :phase(:done) { _ = @open.swap_remove(record.cooker) }
  proof if at < before.size {
    joins(before, @batches, lines, record, at)
  } else {
    begins(before, @batches, lines, record)
  }
}

fn begin(
  edit batches: List<Batch>,
  edit open: Map<Text, Size>,
  record: Record,
  is_loaded_mid_cook: Bool,
) -> Size {
  Record { stamp, cooker, .. } = record
  at = batches.size
  batches.push(Batch { cooker, began: stamp, start: stamp.at, end: stamp.at, is_loaded_mid_cook })
  open[cooker] = at
  at
}

// Returns the batches in the order that they began, whether or not they ended.
pub fn Rebuilder.finish(take self) -> List<Batch> {
  claim result == old @batches

  take @batches
}

// Returns the range of the items from the batch's start to its end inclusive. They have to be in
// order of time.
pub fn Batch.range_during<T>(self, items: [T], time_of: fn(T) -> Moment) -> (Int, Int) {
  first = items.partition_point(item => time_of(item) < @start)
  end = items.partition_point(item => time_of(item) <= @end)
  (first, end)
}
