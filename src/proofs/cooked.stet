// Why the log's own lines vouch for each basket that isn't listed.
part of promises

proof fn listed_or_cooked(
  log: CookLog,
  listed: [Listed],
  load: Record,
  plan: Schedule,
  settings: Settings,
) {
  require log.lines.has(:record(load)), load.event is :load(_, _)
  require every at, batch in log.batches {
    every basket in batch.baskets {
      listed.has(Listed { batch: at, basket })
        or review.passes_without_thermometer(batch, plan, settings)
    }
  }

  claim is_listed(listed, load) or evidence.vouches_for(log.lines, load, plan, settings)

  lines = log.lines
  all = log.batches
  if all.find_where(batch => faithful.belongs(load, batch)) is some(at) {
    prove faithful.holds(all[at], load)
    if review.passes_without_thermometer(all[at], plan, settings) {
      completes(lines, all[at], load)
      is_undoubted(lines, all, at)
      cooks_enough(lines, all[at], load, plan, settings)
      loaded_together(lines, all, at, load)
      follows(lines, all[at], load, settings.max_silence)
      waits(lines, all[at], load)
    }
  }
}

spec fn is_loaded_into(lines: [Line], batch: Batch, load: Record) -> Bool {
  faithful.is_numbered(lines)
    and faithful.is_faithful(batch, lines)
    and load.event is :load(id, product)
    and load.cooker == batch.cooker
    and batch.baskets.has(Basket { id, product, loaded: load.stamp })
}

proof fn stays(lines: [Line], batch: Batch, load: Record, last: Int) {
  require is_loaded_into(lines, batch, load),
    every change in batch.phases { change.phase != :abort }
  require if batch.ended_on is some(end) { last < end }
  claim evidence.stays_in(lines, load, last)
}

proof fn cooks_until(lines: [Line], batch: Batch, cook: Int, end: Int) {
  require faithful.is_numbered(lines), faithful.is_faithful(batch, lines)
  require 0 <= cook < batch.phases.size, batch.phases[cook].phase == :cook
  require every later in cook + 1..batch.phases.size { end <= batch.phases[later].stamp.line }
  require if batch.ended_on is some(last) { end <= last }

  spec first = batch.phases[cook].stamp.line
  claim evidence.cooks(lines, batch.cooker, first, end)
}

proof fn completes(lines: [Line], batch: Batch, load: Record) {
  require is_loaded_into(lines, batch, load), review.is_completed(batch.phases)
  claim evidence.has_completed_cook(lines, load)

  phases = batch.phases
  prove every at in 1..phases.size {
    if phases[at - 1].phase == :cook and phases[at].phase == :cool {
      1 <= phases[at - 1].stamp.line <= lines.size
        and 1 <= phases[at].stamp.line <= lines.size
        and evidence.is_completed_on(lines, load, phases[at - 1].stamp.line, phases[at].stamp.line)
    }
  } by {
    stays(lines, batch, load, phases[at].stamp.line)
  }
}

spec fn is_all_legible(lines: [Line], batch: Batch) -> Bool {
  evidence.is_legible(lines, batch.cooker, batch.began.line, batch.ended_on else lines.size)
}

// A bad line among a batch's own lines would have put it in doubt.
proof fn is_undoubted(lines: [Line], all: [Batch], at: Int) {
  require faithful.are_batches_of(all, lines), untrusted.are_doubts_of(all, lines)
  require 0 <= at < all.size, all[at].bad_lines.size == 0, lines.size <= Int.max_value()
  claim is_all_legible(lines, all[at])

  prove every earlier in 0..at {
    if all[earlier].cooker == all[at].cooker and all[earlier].phases.last() is some(change) {
      change.stamp.line <= all[at].began.line
    }
  }
}

// The cooker's TEMP lines between two of a batch's readings are the readings between them.
proof fn readings_are_lines(lines: [Line], batch: Batch, first: Int, last: Int, line: Int) {
  require faithful.is_numbered(lines), faithful.is_faithful(batch, lines)

  spec recorded = batch.readings.recorded

  require 0 <= first <= last < recorded.size,
    recorded[first].stamp.line <= line <= recorded[last].stamp.line
  require evidence.is_reading(lines, line, batch.cooker)

  claim any at in first..=last { recorded[at].stamp.line == line }
}

proof fn reading_is_line(lines: [Line], batch: Batch, at: Int) {
  require faithful.is_numbered(lines),
    faithful.is_faithful(batch, lines),
    0 <= at < batch.readings.recorded.size

  spec reading = batch.readings.recorded[at]
  claim evidence.record_on(lines, reading.stamp.line, batch.cooker)
    == Record { stamp: reading.stamp, cooker: batch.cooker, event: :temperature(reading.celsius) }
  claim batch.began.line <= reading.stamp.line, batch.start <= reading.stamp.at <= batch.end
  claim if batch.ended_on is some(end) { reading.stamp.line < end }
  claim reading.cook == faithful.cook_on(batch.phases, reading.stamp.line)
  claim every later in at + 1..batch.readings.recorded.size {
    reading.stamp.line < batch.readings.recorded[later].stamp.line
  }
}

spec fn is_stretch_of(
  lines: [Line],
  batch: Batch,
  minimum: Celsius,
  max_gap: TimeLimit,
  first: Int,
  last: Int,
) -> Bool {
  faithful.is_numbered(lines)
    and faithful.is_faithful(batch, lines)
    and stretch.is_unbroken(batch.readings, minimum, max_gap, first, last)
}

proof fn no_gap(
  lines: [Line],
  batch: Batch,
  minimum: Celsius,
  max_gap: TimeLimit,
  first: Int,
  last: Int,
) {
  require is_stretch_of(lines, batch, minimum, max_gap, first, last)

  spec recorded = batch.readings.recorded
  spec cooker = batch.cooker
  claim evidence.has_no_gap(
    lines,
    cooker,
    recorded[first].stamp.line,
    recorded[last].stamp.line,
    max_gap,
  )

  prove every from in recorded[first].stamp.line..recorded[last].stamp.line {
    every to in from + 1..=recorded[last].stamp.line {
      if evidence.are_consecutive_readings(lines, cooker, from, to) {
        0s <= evidence.time_on(lines, to, cooker) - evidence.time_on(lines, from, cooker) <= max_gap
      }
    }
  } by {
    readings_are_lines(lines, batch, first, last, from)
    readings_are_lines(lines, batch, first, last, to)
    if recorded.find_where(reading => reading.stamp.line == from) is some(at) {
      reading_is_line(lines, batch, at)
      reading_is_line(lines, batch, at + 1)
    }
  }
}

proof fn hot(
  lines: [Line],
  batch: Batch,
  minimum: Celsius,
  max_gap: TimeLimit,
  first: Int,
  last: Int,
) {
  require is_stretch_of(lines, batch, minimum, max_gap, first, last),
    faithful.has_manual_readings(batch, lines)

  spec recorded = batch.readings.recorded
  spec start = recorded[first].stamp
  spec end = recorded[last].stamp
  claim evidence.is_hot(lines, batch.cooker, start.line, end.line, minimum)

  stretch.unbroken_is_safe(batch.readings, minimum, max_gap, first, last)
  reading_is_line(lines, batch, first)
  reading_is_line(lines, batch, last)

  prove every line in start.line..=end.line {
    if evidence.record_on(lines, line, batch.cooker)?.event is some(:temperature(celsius)) {
      celsius >= minimum
    }
  } by {
    readings_are_lines(lines, batch, first, last, line)
    prove every at in first..=last {
      if recorded[at].stamp.line == line {
        evidence.record_on(lines, line, batch.cooker)?.event == :temperature(recorded[at].celsius)
      }
    }
  }

  prove every line in 1..=lines.size {
    if evidence.record_on(lines, line, batch.cooker) is some(record)
        and record.event is :manual(celsius, operator)
        and start.at <= record.stamp.at <= end.at {
      batch.readings.manual.has(ManualReading { stamp: record.stamp, celsius, operator })
    }
  }
}

proof fn one_cook(
  lines: [Line],
  batch: Batch,
  minimum: Celsius,
  max_gap: TimeLimit,
  first: Int,
  last: Int,
) {
  require is_stretch_of(lines, batch, minimum, max_gap, first, last)

  spec recorded = batch.readings.recorded
  claim recorded[first].cook is some(cook)
    and (every basket in batch.baskets { basket.loaded.line < cook })
    and cook < recorded[first].stamp.line
    and evidence.cooks(lines, batch.cooker, cook, recorded[last].stamp.line)

  reading_is_line(lines, batch, last)
  if batch.phases.find_last_where(change => change.stamp.line <= recorded[last].stamp.line)
      is some(at) {
    cooks_until(lines, batch, at, recorded[last].stamp.line)
  }
}

proof fn cooks_enough(
  lines: [Line],
  batch: Batch,
  load: Record,
  plan: Schedule,
  settings: Settings,
) {
  require is_loaded_into(lines, batch, load),
    review.passes_without_thermometer(batch, plan, settings)
  require faithful.has_manual_readings(batch, lines), is_all_legible(lines, batch)
  claim evidence.has_required_cook(lines, load, plan, settings.max_gap)

  recorded = batch.readings.recorded
  if load.event is :load(_, product) and plan.requirements.get(product) is some(required) {
    prove review.had_cook(batch.readings, required, settings.max_gap)
    prove batch.began.line <= load.stamp.line
    prove every first in 0..recorded.size {
      every last in 0..recorded.size {
        if stretch.is_unbroken(batch.readings, required.minimum, settings.max_gap, first, last)
            and recorded[last].stamp.at - recorded[first].stamp.at >= required.hold {
          recorded[first].cook is some(cook)
            and 1 <= cook
            and recorded[last].stamp.line <= lines.size
            and evidence.is_cooked_on(
              lines,
              load,
              required,
              settings.max_gap,
              cook,
              recorded[first].stamp.line,
              recorded[last].stamp.line,
            )
        }
      }
    } by {
      reading_is_line(lines, batch, first)
      reading_is_line(lines, batch, last)
      stays(lines, batch, load, recorded[last].stamp.line)
      one_cook(lines, batch, required.minimum, settings.max_gap, first, last)
      no_gap(lines, batch, required.minimum, settings.max_gap, first, last)
      hot(lines, batch, required.minimum, settings.max_gap, first, last)
    }
  }
}

// Whether a line is among the batch's own, and none of them before it began the cooling.
spec fn is_watched(batch: Batch, line: Int) -> Bool {
  batch.began.line <= line
    and (if batch.ended_on is some(end) { line < end })
    and every change in batch.phases {
      if change.phase == :cool { line <= change.stamp.line }
    }
}

proof fn change_is_new(lines: [Line], batch: Batch, at: Int) {
  require faithful.is_numbered(lines), faithful.is_faithful(batch, lines)
  require batch.baskets.size > 0, 0 <= at < batch.phases.size

  spec change = batch.phases[at]
  claim not evidence.repeats(lines, change.stamp.line, batch.cooker, change.phase)
}

proof fn heard_is_activity(lines: [Line], batch: Batch, stamp: Stamp) {
  require faithful.is_numbered(lines), faithful.is_faithful(batch, lines)
  require batch.baskets.size > 0, silence.is_heard(batch, stamp)
  claim evidence.record_on(lines, stamp.line, batch.cooker)?.stamp == stamp
  claim evidence.shows_activity(lines, stamp.line, batch.cooker)

  if batch.phases.find_where(change => change.stamp == stamp) is some(at) {
    change_is_new(lines, batch, at)
  }
}

proof fn is_heard_on(lines: [Line], batch: Batch, line: Int) {
  require faithful.is_numbered(lines), faithful.is_faithful(batch, lines)
  require is_watched(batch, line), evidence.shows_activity(lines, line, batch.cooker)
  claim evidence.record_on(lines, line, batch.cooker) is some(record)
    and record.stamp.line == line
    and silence.is_heard(batch, record.stamp)
}

spec fn has_whole_load(lines: [Line], batch: Batch, load: Record) -> Bool {
  every first in 1..=lines.size {
    if evidence.is_loaded_with(lines, load, first) { batch.began.line <= first }
  }
}

// A basket of an earlier batch would have a phase between it and this one.
proof fn loaded_together(lines: [Line], all: [Batch], at: Int, load: Record) {
  require faithful.are_batches_of(all, lines), 0 <= at < all.size
  require is_loaded_into(lines, all[at], load)
  claim has_whole_load(lines, all[at], load)

  prove every first in 1..=lines.size {
    if evidence.is_loaded_with(lines, load, first) { all[at].began.line <= first }
  } by {
    if evidence.record_on(lines, first, load.cooker) is some(other)
        and all.find_where(batch => faithful.belongs(other, batch)) is some(own) {
      prove faithful.holds(all[own], other)
      if own < at {
        prove all[own].ended_on is some(end) and end <= all[at].began.line
        prove first < all[own].phases[0].stamp.line < load.stamp.line
        prove evidence.is_phase(lines, all[own].phases[0].stamp.line, load.cooker)
      }
    }
  }
}

proof fn watched_before_cooling(lines: [Line], batch: Batch, load: Record, from: Int, to: Int) {
  require is_loaded_into(lines, batch, load), review.is_completed(batch.phases)
  require has_whole_load(lines, batch, load)
  require from < to, evidence.is_before_cooling(lines, load, from, to)
  claim is_watched(batch, from) and is_watched(batch, to)
}

proof fn follows(lines: [Line], batch: Batch, load: Record, max_silence: TimeLimit) {
  require is_loaded_into(lines, batch, load), review.is_completed(batch.phases)
  require silence.has_none_too_long(batch, max_silence)
  require has_whole_load(lines, batch, load)
  claim evidence.is_followed(lines, load, max_silence)

  cooker = load.cooker
  prove every from in 1..=lines.size {
    every to in 1..=lines.size {
      if evidence.is_silence(lines, cooker, from, to)
          and evidence.is_before_cooling(lines, load, from, to) {
        evidence.time_on(lines, to, cooker) - evidence.time_on(lines, from, cooker) <= max_silence
      }
    }
  } by {
    watched_before_cooling(lines, batch, load, from, to)
    is_heard_on(lines, batch, from)
    is_heard_on(lines, batch, to)
    if evidence.record_on(lines, from, cooker) is some(first)
        and evidence.record_on(lines, to, cooker) is some(last) {
      prove every stamp: Stamp {
        if silence.is_heard(batch, stamp) { not (first.stamp < stamp < last.stamp) }
      } by {
        heard_is_activity(lines, batch, stamp)
      }

      prove not silence.is_too_long(
        Silence { from: first.stamp, to: last.stamp },
        batch,
        max_silence,
      )
    }
  }
}

// While a basket waits, its cooker's readings are its batch's, from before the first phase.
proof fn waits(lines: [Line], batch: Batch, load: Record) {
  require is_loaded_into(lines, batch, load), has_whole_load(lines, batch, load)
  require review.starts_unheated(batch), batch.phases.size > 0
  claim evidence.waits_unheated(lines, load)

  prove evidence.is_phase(lines, batch.phases[0].stamp.line, load.cooker)
}

proof fn held_as_long(
  one: Review,
  other: Review,
  batch: Batch,
  basket: Basket,
  plan: Schedule,
  max_gap: TimeLimit,
) {
  require review.covers_each_product(one, batch, plan, max_gap), batch.baskets.has(basket)
  require review.covers_each_product(other, batch, plan, max_gap)
  claim time_held(one, basket.product) == time_held(other, basket.product)
}
