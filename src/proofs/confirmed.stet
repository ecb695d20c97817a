// Why a completed batch's checks are those that the log's own lines show.
part of promises

proof fn listed_or_confirmed(
  log: CookLog,
  listed: [Listed],
  load: Record,
  max_gap: TimeLimit,
  tolerance: Tolerance,
) {
  require log.lines.has(:record(load)), load.event is :load(_, _)
  require every at, batch in log.batches {
    every basket in batch.baskets {
      listed.has(Listed { batch: at, basket })
        or (review.is_completed(batch.phases) and drift.is_confirmed(batch, max_gap, tolerance))
    }
  }

  claim is_listed(listed, load) or evidence.has_confirmed_cook(log.lines, load, max_gap, tolerance)

  all = log.batches
  if all.find_where(batch => faithful.belongs(load, batch)) is some(at) {
    prove faithful.holds(all[at], load)
    if review.is_completed(all[at].phases) and drift.is_confirmed(all[at], max_gap, tolerance) {
      confirmed_on_lines(log.lines, all[at], load, max_gap, tolerance)
    }
  }
}

spec fn is_cooked_in(lines: [Line], batch: Batch, load: Record) -> Bool {
  is_loaded_into(lines, batch, load) and review.is_completed(batch.phases)
}

proof fn change_is_line(lines: [Line], batch: Batch, at: Int) {
  require faithful.is_numbered(lines),
    faithful.is_faithful(batch, lines),
    0 <= at < batch.phases.size

  spec change = batch.phases[at]
  claim evidence.record_on(lines, change.stamp.line, batch.cooker)
    == Record { stamp: change.stamp, cooker: batch.cooker, event: :phase(change.phase) }
  claim batch.start <= change.stamp.at <= batch.end
}

// Each of the batch's cook phases is on the log's lines, and so is the change that ends it.
proof fn cook_is_on_lines(lines: [Line], batch: Batch, load: Record, at: Int) {
  spec phases = batch.phases

  require is_cooked_in(lines, batch, load), 0 <= at < phases.size, phases[at].phase == :cook

  claim at + 1 < phases.size
    and evidence.is_cook_of(lines, load, phases[at].stamp.line, phases[at + 1].stamp.line)

  change_is_new(lines, batch, at)
  stays(lines, batch, load, phases[at + 1].stamp.line)
}

proof fn staying_is_within(lines: [Line], batch: Batch, load: Record, last: Int) {
  require is_loaded_into(lines, batch, load), evidence.stays_in(lines, load, last)
  claim batch.began.line <= load.stamp.line
  claim if batch.ended_on is some(end) { last < end }
}

// And the lines show no others.
proof fn cook_is_in_batch(lines: [Line], batch: Batch, load: Record, cook: Int, end: Int) {
  spec phases = batch.phases

  require is_cooked_in(lines, batch, load), evidence.is_cook_of(lines, load, cook, end)

  claim any at in 0..phases.size - 1 {
    phases[at].phase == :cook and phases[at].stamp.line == cook and phases[at + 1].stamp.line == end
  }

  staying_is_within(lines, batch, load, end)
  prove faithful.change_on(phases, cook) is some(change) and change.phase == :cook
  if phases.find_last_where(change => change.stamp.line <= cook) is some(at) {
    cook_is_on_lines(lines, batch, load, at)
  }
}

proof fn comparable_is_recent(
  lines: [Line],
  batch: Batch,
  load: Record,
  max_gap: TimeLimit,
  now: Moment,
  at: Int,
) {
  spec phases = batch.phases
  spec recorded = batch.readings.recorded

  require is_cooked_in(lines, batch, load), 0 <= at < recorded.size
  require thermometer.is_comparable(recorded[at], now, batch, max_gap)

  claim evidence.is_recent(lines, load, max_gap, now, recorded[at].stamp.line)
  claim batch.start <= now <= batch.end

  reading_is_line(lines, batch, at)
  if phases.find_last_where(change => change.stamp.line <= recorded[at].stamp.line) is some(cook) {
    cook_is_on_lines(lines, batch, load, cook)
    change_is_line(lines, batch, cook)
    change_is_line(lines, batch, cook + 1)
  }
}

spec fn has_comparable(batch: Batch, max_gap: TimeLimit, now: Moment, line: Int) -> Bool {
  any reading in batch.readings.recorded {
    reading.stamp.line == line and thermometer.is_comparable(reading, now, batch, max_gap)
  }
}

proof fn recent_is_comparable(
  lines: [Line],
  batch: Batch,
  load: Record,
  max_gap: TimeLimit,
  now: Moment,
  line: Int,
) {
  require is_cooked_in(lines, batch, load), evidence.is_recent(lines, load, max_gap, now, line)
  claim has_comparable(batch, max_gap, now, line)

  phases = batch.phases
  prove every cook in 1..line {
    every end in line + 1..=lines.size {
      if evidence.is_cook_of(lines, load, cook, end)
          and evidence.time_on(lines, cook, load.cooker)
            <= now
            <= evidence.time_on(lines, end, load.cooker) {
        has_comparable(batch, max_gap, now, line)
      }
    }
  } by {
    cook_is_in_batch(lines, batch, load, cook, end)
    thermometer.cooks_are_known(lines, batch)
    if phases.find_where(change => change.stamp.line == cook) is some(at) {
      change_is_line(lines, batch, at)
      change_is_line(lines, batch, at + 1)
      if evidence.record_on(lines, line, load.cooker) is some(record)
          and record.event is :temperature(celsius) {
        prove faithful.holds(batch, record)
      }
    }
  }
}

spec fn is_compared_with(batch: Batch, max_gap: TimeLimit, now: Moment, celsius: Celsius) -> Bool {
  any reading in batch.readings.recorded {
    reading.celsius == celsius and thermometer.is_latest(reading, now, batch, max_gap)
  }
}

proof fn shows_the_latest(
  lines: [Line],
  batch: Batch,
  load: Record,
  max_gap: TimeLimit,
  now: Moment,
  celsius: Celsius,
) {
  require is_cooked_in(lines, batch, load)
  claim evidence.shows(lines, load, max_gap, now, celsius)
    == is_compared_with(batch, max_gap, now, celsius)
  claim if is_compared_with(batch, max_gap, now, celsius) { batch.start <= now <= batch.end }

  prove every at, reading in batch.readings.recorded {
    if thermometer.is_comparable(reading, now, batch, max_gap) {
      evidence.is_recent(lines, load, max_gap, now, reading.stamp.line)
        and evidence.record_on(lines, reading.stamp.line, load.cooker) == Record {
          stamp: reading.stamp,
          cooker: load.cooker,
          event: :temperature(reading.celsius),
        }
        and batch.start <= now <= batch.end
    }
  } by {
    comparable_is_recent(lines, batch, load, max_gap, now, at)
  }

  prove every line in 1..=lines.size {
    if evidence.is_recent(lines, load, max_gap, now, line) {
      has_comparable(batch, max_gap, now, line)
    }
  } by {
    recent_is_comparable(lines, batch, load, max_gap, now, line)
  }
}

proof fn check_is_on_lines(
  lines: [Line],
  batch: Batch,
  load: Record,
  max_gap: TimeLimit,
  check: Check,
) {
  require is_cooked_in(lines, batch, load), faithful.has_manual_readings(batch, lines)
  claim is_check(check, batch, max_gap)
    == (faithful.is_logged(lines, faithful.manual_record(load.cooker, check.manual))
      and evidence.shows(lines, load, max_gap, check.at(), check.recorder))

  shows_the_latest(lines, batch, load, max_gap, check.at(), check.recorder)
}

proof fn confirmed_on_lines(
  lines: [Line],
  batch: Batch,
  load: Record,
  max_gap: TimeLimit,
  tolerance: Tolerance,
) {
  require is_cooked_in(lines, batch, load), faithful.has_manual_readings(batch, lines)
  require drift.is_confirmed(batch, max_gap, tolerance)
  claim evidence.has_confirmed_cook(lines, load, max_gap, tolerance)

  prove every check: Check {
    if is_check(check, batch, max_gap) {
      evidence.record_on(lines, check.manual.stamp.line, load.cooker)
          == faithful.manual_record(load.cooker, check.manual)
        and evidence.shows(lines, load, max_gap, check.at(), check.recorder)
    }
  }

  prove every line in 1..=lines.size {
    every celsius: Celsius {
      if evidence.record_on(lines, line, load.cooker) is some(record)
          and record.event is :manual(by_hand, _)
          and evidence.shows(lines, load, max_gap, record.stamp.at, celsius) {
        celsius <= by_hand + tolerance
      }
    }
  } by {
    if evidence.record_on(lines, line, load.cooker) is some(record)
        and record.event is :manual(by_hand, operator) {
      manual = ManualReading { stamp: record.stamp, celsius: by_hand, operator }
      check_is_on_lines(lines, batch, load, max_gap, Check { manual, recorder: celsius })
    }
  }
}
