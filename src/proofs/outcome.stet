// Why the log's own lines vouch for each basket that isn't listed.
part of outcome

proof fn listed_or_cooked(
  lines: [Line],
  all: [Batch],
  listed: [Listed],
  load: Record,
  plan: Schedule,
  max_gap: Duration,
) {
  require faithful.is_numbered(lines), faithful.are_batches_of(all, lines)
  require lines.has(:record(load)), load.event is :load(_, _)
  require every at, batch in all {
    every basket in batch.baskets {
      listed.has(Listed { batch: at, basket }) or review.should_pass(batch, plan, max_gap)
    }
  }

  claim is_listed(listed, load) or evidence.has_completed_cook(lines, load)

  prove any batch in all { faithful.belongs(load, batch) }

  if all.find_where(batch => faithful.belongs(load, batch)) is some(at) {
    prove faithful.holds(all[at], load)
    if review.should_pass(all[at], plan, max_gap) { completes(lines, all[at], load) }
  }
}

spec fn is_loaded_into(lines: [Line], batch: Batch, load: Record) -> Bool {
  faithful.is_numbered(lines)
    and faithful.is_faithful(batch, lines)
    and load.event is :load(id, product)
    and load.cooker == batch.cooker
    and batch.baskets.has(Basket { id, product, loaded: load.stamp })
}

// A line between two of a batch's own is in it too.
proof fn is_held(lines: [Line], batch: Batch, line: Int) {
  require faithful.is_numbered(lines), faithful.is_faithful(batch, lines)
  require batch.began.line <= line, if batch.ended_on is some(end) { line < end }
  claim if evidence.record_on(lines, line, batch.cooker) is some(record)
      and record.event is not :manual(_, _) {
    record.stamp.line == line and faithful.holds(batch, record)
  }
}

proof fn stays(lines: [Line], batch: Batch, load: Record, last: Int) {
  require is_loaded_into(lines, batch, load),
    every change in batch.phases { change.phase != :abort }
  require if batch.ended_on is some(end) { last < end }
  claim evidence.stays_in(lines, load, last)

  prove batch.began.line <= load.stamp.line
  prove every line in load.stamp.line..=last {
    if evidence.record_on(lines, line, batch.cooker) is some(record)
        and record.event is not :manual(_, _) {
      record.stamp.line == line and faithful.holds(batch, record)
    }
  } by {
    is_held(lines, batch, line)
  }
}

proof fn cooks_until(lines: [Line], batch: Batch, cook: Int, end: Int) {
  require faithful.is_numbered(lines), faithful.is_faithful(batch, lines)
  require 0 <= cook < batch.phases.size, batch.phases[cook].phase == :cook
  require every later in cook + 1..batch.phases.size { end <= batch.phases[later].stamp.line }
  require if batch.ended_on is some(last) { end <= last }

  spec first = batch.phases[cook].stamp.line
  claim evidence.cooks(lines, batch.cooker, first, end)

  prove batch.began.line <= first
  prove every line in first..end {
    if evidence.record_on(lines, line, batch.cooker)?.event is some(:phase(phase)) {
      phase == :cook
    }
  } by {
    is_held(lines, batch, line)
    prove faithful.change_on(batch.phases, line) == batch.phases[cook]
  }
}

proof fn completes(lines: [Line], batch: Batch, load: Record) {
  require is_loaded_into(lines, batch, load), review.is_completed(batch.phases)
  claim evidence.has_completed_cook(lines, load)

  phases = batch.phases
  prove every at in 1..phases.size {
    if phases[at - 1].phase == :cook and phases[at].phase == :cool {
      1 <= phases[at - 1].stamp.line <= lines.size
        and 1 <= phases[at].stamp.line <= lines.size
        and evidence.is_completed_on(lines, load, phases[at - 1].stamp.line, phases[at].stamp.line)
    }
  } by {
    stays(lines, batch, load, phases[at].stamp.line)
    cooks_until(lines, batch, at - 1, phases[at].stamp.line)
  }
}
