// Why the batches stay faithful to the log as it grows.
part of batches

// Whether a batch was begun for this record, and has nothing in it yet.
spec fn is_begun_by(batch: Batch, record: Record) -> Bool {
  batch.began == record.stamp
    and batch.start == record.stamp.at
    and batch.end == record.stamp.at
    and batch.baskets.size == 0
    and batch.phases.size == 0
    and batch.readings.recorded.size == 0
    and faithful.needs_batch(record)
}

spec fn can_take(batch: Batch, record: Record, lines: [Line]) -> Bool {
  batch.cooker == record.cooker
    and batch.ended_on is none
    and record.event is not :manual(_, _)
    and (is_begun_by(batch, record) or is_faithful(batch, lines))
    and if record.event is :load(_, _) { batch.phases.size == 0 }
}

// A line that's in no batch changes none of them.
pub proof fn pass_over(batches: [Batch], lines: [Line], line: Line) {
  require is_numbered(lines), are_batches_of(batches, lines)
  require if line is :record(record) {
    record.stamp.line == lines.size + 1
      and not faithful.needs_batch(record)
      and every batch in batches { not faithful.belongs(record, batch) }
  }

  claim are_batches_of(batches, lines + [line])
}

proof fn stays_faithful(batch: Batch, lines: [Line], line: Line) {
  require is_faithful(batch, lines)
  require if line is :record(record) { not faithful.belongs(record, batch) }
  claim is_faithful(batch, lines + [line])
}

spec fn is_open(batch: Batch, cooker: Text) -> Bool {
  batch.cooker == cooker and batch.ended_on is none
}

// Whether a batch is the record's own, and is right about the log up to that record.
spec fn has_taken(batch: Batch, record: Record, lines: [Line]) -> Bool {
  is_faithful(batch, lines + [:record(record)])
    and batch.cooker == record.cooker
    and record.event is not :manual(_, _)
    and batch.ended_on == if record.event == :phase(:done) { record.stamp.line } else { none }
}

proof fn lies_within(batch: Batch, lines: [Line]) {
  require is_faithful(batch, lines)
  claim 1 <= batch.began.line <= lines.size
  claim if batch.ended_on is some(end) { end <= lines.size }
}

// The record goes into the batch that's in its cooker.
proof fn joins(before: [Batch], after: [Batch], lines: [Line], record: Record, at: Int) {
  require is_next_line(record, lines), are_batches_of(before, lines)
  require 0 <= at < before.size == after.size
  require every i in 0..before.size { is_open(before[i], record.cooker) == (i == at) }
  require every i in 0..before.size { i == at or after[i] == before[i] }
  require has_taken(after[at], record, lines), after[at].began == before[at].began
  require after[at].is_loaded_mid_cook == before[at].is_loaded_mid_cook

  spec longer = lines + [:record(record)]
  claim are_batches_of(after, longer)

  prove every batch in before {
    1 <= batch.began.line <= lines.size and if batch.ended_on is some(end) { end <= lines.size }
  } by {
    lies_within(batch, lines)
  }

  prove every i in 0..after.size {
    if i != at { is_faithful(after[i], longer) }
  } by {
    stays_faithful(before[i], lines, :record(record))
  }
}

proof fn ends(batch: Batch, lines: [Line], record: Record) {
  require is_next_line(record, lines), is_faithful(batch, lines), is_open(batch, record.cooker)
  require record.event is :load(_, _), batch.phases.size > 0
  claim is_faithful(Batch { ..batch, ended_on: record.stamp.line }, lines + [:record(record)])
}

// The record begins a new batch, and ends any that was in its cooker.
proof fn begins(before: [Batch], after: [Batch], lines: [Line], record: Record) {
  require is_next_line(record, lines), are_batches_of(before, lines)
  require after.size == before.size + 1
  require every i, batch in before {
    if is_open(batch, record.cooker) {
      record.event is :load(_, _)
        and batch.phases.size > 0
        and after[i] == Batch { ..batch, ended_on: record.stamp.line }
    } else {
      after[i] == batch
    }
  }

  spec newest = after[before.size]

  require has_taken(newest, record, lines), newest.began == record.stamp
  require newest.is_loaded_mid_cook == any batch in before {
    is_open(batch, record.cooker)
      and batch.phases.last() is some(change)
      and change.phase is :heat | :cook
  }

  spec longer = lines + [:record(record)]
  claim are_batches_of(after, longer)

  prove every batch in before {
    1 <= batch.began.line <= lines.size and if batch.ended_on is some(end) { end <= lines.size }
  }

  prove every i in 0..before.size { is_faithful(after[i], longer) } by {
    if is_open(before[i], record.cooker) { ends(before[i], lines, record) }
  }
}
