// What it means for batches to be the ones that a log tells of. This is only used in claims.
import ./batches { Basket, Batch, PhaseChange }
import ./readings { ManualReading, Reading, Stamp }
import ./records { Event, Line, Record }

// Whether each line knows its own number, counting from 1.
pub spec fn is_numbered(lines: [Line]) -> Bool {
  every at, line in lines {
    match line {
      :blank => true
      :bad(bad) => bad.line == at + 1
      :record(record) => record.stamp.line == at + 1
    }
  }
}

// Whether the line that a record names is that very record.
pub spec fn is_logged(lines: [Line], record: Record) -> Bool {
  1 <= record.stamp.line <= lines.size and lines[record.stamp.line - 1] == :record(record)
}

// Whether a record is its cooker's own, and lies from the batch's first line to its end.
pub spec fn belongs(record: Record, batch: Batch) -> Bool {
  record.cooker == batch.cooker
    and record.event is not :manual(_, _)
    and batch.began.line <= record.stamp.line
    and match batch.ended_on {
      none => true
      some(end) =>
        record.stamp.line < end or (record.stamp.line == end and record.event == :phase(:done))
    }
}

// The change of phase that's in force on a line.
pub spec fn change_on(phases: [PhaseChange], line: Int) -> PhaseChange? {
  at = phases.find_last_where(change => change.stamp.line <= line) else return none
  phases[at]
}

// The line on which the cook began, if the cooker is cooking on this one.
pub spec fn cook_on(phases: [PhaseChange], line: Int) -> Int? {
  if change_on(phases, line) is some(change) and change.phase == :cook {
    change.stamp.line
  } else {
    none
  }
}

// Whether the batch has what a record says. A repeated phase is held by the change that it repeats.
pub spec fn holds(batch: Batch, record: Record) -> Bool {
  stamp = record.stamp
  batch.start <= stamp.at <= batch.end and match record.event {
    :load(id, product) => batch.baskets.has(Basket { id, product, loaded: stamp })
    :phase(phase) => change_on(batch.phases, stamp.line) is some(change) and change.phase == phase
    :temperature(celsius) => batch.readings.recorded.has(Reading {
      stamp,
      celsius,
      cook: cook_on(batch.phases, stamp.line),
    })
    :manual(_, _) => false
  }
}

pub spec fn loses_nothing(batch: Batch, lines: [Line]) -> Bool {
  every line in lines {
    if line is :record(record) and belongs(record, batch) { holds(batch, record) }
  }
}

pub spec fn is_own(batch: Batch, lines: [Line], stamp: Stamp, event: Event) -> Bool {
  record = Record { stamp, cooker: batch.cooker, event }
  is_logged(lines, record) and belongs(record, batch)
}

pub spec fn invents_nothing(batch: Batch, lines: [Line]) -> Bool {
  (every basket in batch.baskets {
    is_own(batch, lines, basket.loaded, :load(basket.id, basket.product))
  })
    and (every change in batch.phases { is_own(batch, lines, change.stamp, :phase(change.phase)) })
    and every reading in batch.readings.recorded {
      is_own(batch, lines, reading.stamp, :temperature(reading.celsius))
        and reading.cook == cook_on(batch.phases, reading.stamp.line)
    }
}

// Whether the batch's first and last moments are those of records of its own.
pub spec fn is_snug(batch: Batch, lines: [Line]) -> Bool {
  (any line in lines {
    line is :record(record) and belongs(record, batch) and record.stamp.at == batch.start
  })
    and any line in lines {
      line is :record(record) and belongs(record, batch) and record.stamp.at == batch.end
    }
}

// Whether all is in the log's order, with nothing twice, and no basket after the first phase.
pub spec fn keeps_order(batch: Batch) -> Bool {
  Batch { baskets, phases, readings, .. } = batch
  (every later, basket in baskets {
    every earlier in 0..later { baskets[earlier].loaded.line < basket.loaded.line }
  })
    and (every later, change in phases {
      every earlier in 0..later { phases[earlier].stamp.line < change.stamp.line }
    })
    and (every later, reading in readings.recorded {
      every earlier in 0..later { readings.recorded[earlier].stamp.line < reading.stamp.line }
    })
    and (every basket in baskets {
      every change in phases { basket.loaded.line < change.stamp.line }
    })
    and every at in 1..phases.size { phases[at - 1].phase != phases[at].phase }
}

// A batch begins with a basket or with a phase other than `done`. Only `done` ends it, or a basket
// that's loaded after its first phase.
pub spec fn has_right_ends(batch: Batch, lines: [Line]) -> Bool {
  (if batch.baskets.size > 0 {
    batch.began == batch.baskets[0].loaded
  } else {
    batch.phases.size > 0
      and batch.began == batch.phases[0].stamp
      and batch.phases[0].phase != :done
  })
    and (every change in batch.phases {
      if change.phase == :done { batch.ended_on == change.stamp.line }
    })
    and if batch.ended_on is some(end) {
      1 <= end <= lines.size
        and lines[end - 1] is :record(record)
        and record.cooker == batch.cooker
        and batch.phases.size > 0
        and record.event is :phase(:done) | :load(_, _)
    }
}

pub spec fn is_faithful(batch: Batch, lines: [Line]) -> Bool {
  opaque
  loses_nothing(batch, lines)
    and invents_nothing(batch, lines)
    and is_snug(batch, lines)
    and keeps_order(batch)
    and has_right_ends(batch, lines)
}

// Whether the record is on the line that follows these.
pub spec fn is_next_line(record: Record, lines: [Line]) -> Bool {
  is_numbered(lines) and record.stamp.line == lines.size + 1
}

// Only a temperature or a `done` can come from an empty cooker.
pub spec fn needs_batch(record: Record) -> Bool {
  record.event is :load(_, _) | :phase(:heat | :cook | :cool | :abort)
}

pub spec fn miss_nothing(batches: [Batch], lines: [Line]) -> Bool {
  opaque
  every line in lines {
    if line is :record(record) and needs_batch(record) {
      any batch in batches { belongs(record, batch) }
    }
  }
}

// Whether they're in the order that they began, and a cooker has just one at a time.
pub spec fn take_turns(batches: [Batch]) -> Bool {
  opaque
  every at, batch in batches {
    every before in 0..at {
      batches[before].began.line < batch.began.line
        and if batches[before].cooker == batch.cooker {
          batches[before].ended_on is some(end) and end <= batch.began.line
        }
    }
  }
}

// Whether the batch's first basket ended an earlier batch that was still heating or cooking.
pub spec fn cuts_short(batch: Batch, earlier: Batch) -> Bool {
  earlier.cooker == batch.cooker
    and earlier.ended_on == batch.began.line
    and earlier.phases.last() is some(change)
    and change.phase is :heat | :cook
}

pub spec fn mark_mid_cook_loads(batches: [Batch]) -> Bool {
  opaque
  every at, batch in batches {
    batch.is_loaded_mid_cook == any before in 0..at { cuts_short(batch, batches[before]) }
  }
}

pub spec fn are_batches_of(batches: [Batch], lines: [Line]) -> Bool {
  (every batch in batches { is_faithful(batch, lines) })
    and miss_nothing(batches, lines)
    and take_turns(batches)
    and mark_mid_cook_loads(batches)
}

pub spec fn was_running(batch: Batch, record: Record) -> Bool {
  batch.cooker == record.cooker and batch.start <= record.stamp.at <= batch.end
}

pub spec fn manual_record(cooker: Text, reading: ManualReading) -> Record {
  Record { stamp: reading.stamp, cooker, event: :manual(reading.celsius, reading.operator) }
}

// Whether the batch has just the manual readings of its own cooker and time, wherever they are in
// the log.
pub spec fn has_manual_readings(batch: Batch, lines: [Line]) -> Bool {
  every reading: ManualReading {
    batch.readings.manual.has(reading)
      == (is_logged(lines, manual_record(batch.cooker, reading))
        and batch.start <= reading.stamp.at <= batch.end)
  }
}

// Whether two batches differ only in their manual readings and bad lines.
pub spec fn is_same_cook(a: Batch, b: Batch) -> Bool {
  a.readings.recorded == b.readings.recorded
    and a == Batch { ..b, readings: a.readings, bad_lines: a.bad_lines }
}
