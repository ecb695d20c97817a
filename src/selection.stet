// Chooses what a review holds: one day's batches and bad lines, or the whole log's. Each batch has
// been judged by the whole log before that, so the choice can't change its result.
import time { Date }
import ./batches { Batch }
import ./cook_log { CookLog }
import ./evidence
import ./faithful
import ./neighbours
import ./outcome { Listed, Outcome }
import ./records { BadLine, Line }
import ./review { Review }
import ./schedule { Schedule }
import ./settings { Settings }
import ./untrusted

// `batches` and `bad_lines` are positions in the whole log's, so that all keep their numbers.
pub data Selection { day: Date?, batches: List<Size>, listed: List<Listed>, bad_lines: List<Size> }

pub spec fn is_active_on(day: Date?, batch: Batch) -> Bool {
  (any basket in batch.baskets { day == basket.loaded.date() })
    or (any change in batch.phases { day == change.stamp.date() })
    or any reading in batch.readings.recorded { day == reading.stamp.date() }
}

// Whether the day's review should have the batch. With no day, it has them all.
pub spec fn is_due_batch(day: Date?, batch: Batch, verdict: Review) -> Bool {
  day is none
    or day == batch.began.date()
    or (not verdict.passes() and is_active_on(day, batch))
    or (verdict.overturned_by() is some(later) and day == later.check.manual.stamp.date())
}

// The same, for a bad line.
pub spec fn is_due_line(day: Date?, bad: BadLine, lines: [Line]) -> Bool {
  chosen = day else return true
  is_beside = untrusted.has_neighbour_on(chosen, lines, bad.line)
  match bad.date() {
    some(date) =>
      chosen == date or (is_beside and not untrusted.has_neighbour_on(date, lines, bad.line))
    none => is_beside or not untrusted.has_neighbours(lines, bad.line)
  }
}

// Whether they're in order, with none twice and none from `end` on.
pub spec fn are_rising(positions: [Size], end: Int) -> Bool {
  every later, position in positions {
    position < end and every earlier in 0..later { positions[earlier] < position }
  }
}

pub fn select(whole: Outcome, day: Date?) -> Selection {
  proved require whole.reviews.size == whole.log.batches.size
  claim result.day == day
  claim are_rising(result.batches, whole.log.batches.size)
  claim every at, batch in whole.log.batches {
    result.batches.has(at) == is_due_batch(day, batch, whole.reviews[at])
  }

  claim every at in result.batches { is_due_batch(day, whole.log.batches[at], whole.reviews[at]) }

  // A batch is never split: it comes with all of its listed baskets, and no others do.
  claim every entry: Listed {
    result.listed.has(entry) == (whole.listed.has(entry) and result.batches.has(entry.batch))
  }

  claim are_rising(result.bad_lines, whole.log.bad_lines.size)
  claim every at, bad in whole.log.bad_lines {
    result.bad_lines.has(at) == is_due_line(day, bad, whole.log.lines)
  }

  claim every at in result.bad_lines { is_due_line(day, whole.log.bad_lines[at], whole.log.lines) }

  is_chosen = List.filled_by(whole.reviews.size, at => {
    shows_batch(day, whole.log.batches[at], whole.reviews[at])
  })

  Selection {
    day,
    batches: positions_where(is_chosen, chosen => chosen),
    listed: whole.listed.filter(entry => is_chosen[entry.batch]),
    bad_lines: positions_where(whole.log.bad_lines, bad => shows_line(day, bad, whole.log)),
  }
}

// The day on which a batch began may have been signed before it went wrong, or may be a wrong date.
fn shows_batch(day: Date?, batch: Batch, verdict: Review) -> Bool {
  claim result == is_due_batch(day, batch, verdict)

  if day is none or day == batch.began.date() { return true }
  if verdict.passes() { return false }
  if verdict.overturned_by() is some(later) and day == later.check.manual.stamp.date() {
    return true
  }

  batch.baskets.any(basket => day == basket.loaded.date())
    or batch.phases.any(change => day == change.stamp.date())
    or batch.readings.recorded.any(reading => day == reading.stamp.date())
}

// A line's own date is only trusted alone if a neighbour bears it out. With nothing to date it by,
// it's in every day's review, or it would be passed over by them all.
fn shows_line(day: Date?, bad: BadLine, log: CookLog) -> Bool {
  claim result == is_due_line(day, bad, log.lines)

  chosen = day else return true
  beside = neighbours.dates(bad.line, log.spans, log.lines)
  date = bad.date() else return beside.is_empty() or beside.has(chosen)
  if date == chosen { true } else { beside.has(chosen) and not beside.has(date) }
}

fn positions_where<T>(items: [T], is_wanted: fn(T) -> Bool) -> List<Size> {
  claim are_rising(result, items.size)
  claim every at, item in items { result.has(at) == is_wanted(item) }

  var positions = List<Size>()
  for at, item in items {
    if is_wanted(item) { positions.push(at) }
  }

  positions
}

pub fn Selection.is_empty(self) -> Bool { @batches.is_empty() and @bad_lines.is_empty() }

// A batch with no baskets or a bad line needs a person too, though it puts no basket on the list.
pub fn Selection.is_all_clear(self, whole: Outcome) -> Bool {
  @batches.all(at => whole.reviews[at].passes()) and @bad_lines.is_empty()
}

// No batch that passes is in two days' reviews.
pub proof fn days_share_no_pass(whole: Outcome, day: Date, other: Date) {
  require whole.reviews.size == whole.log.batches.size
  claim if day != other and select(whole, day) returns one and select(whole, other) returns next {
    every at in one.batches {
      if whole.reviews[at].passes() { not next.batches.has(at) }
    }
  }
}

// Every bad line has a day, wherever it is in the log and whatever it starts with.
pub proof fn each_line_has_a_day(bad: BadLine, lines: [Line]) {
  claim any day: Date { is_due_line(day, bad, lines) }

  // With no date, any day will do if it has no neighbours, and otherwise a neighbour's will.
  if bad.date() is none {
    prove is_due_line(time.date(Moment.epoch()), bad, lines)
      or untrusted.has_neighbours(lines, bad.line)
    prove every other in 1..=lines.size {
      if untrusted.is_neighbour(lines, bad.line, other) {
        untrusted.date_on(lines, other) is some(date) and is_due_line(date, bad, lines)
      }
    }
  }
}

// Each listed basket is in its batch's day's review, and each bad line is in each of its days'.
// That review is neither refused as empty nor all clear.
pub proof fn no_trouble_is_lost(log: CookLog, plan: Schedule, settings: Settings, day: Date) {
  claim if outcome.assess(log, plan, settings) returns whole
      and select(whole, day) returns shown
      and shown.is_all_clear(whole) returns is_clear {
    (every entry in whole.listed {
      if log.batches[entry.batch].began.date() == day {
        shown.listed.has(entry) and not is_clear and not shown.is_empty()
      }
    })
      and every at, bad in log.bad_lines {
        if is_due_line(day, bad, log.lines) {
          shown.bad_lines.has(at) and not is_clear and not shown.is_empty()
        }
      }
  }
}

// Whether the log has one of the batch's baskets, changes of phase or TEMP lines on that day.
pub spec fn is_logged_on(day: Date, batch: Batch, lines: [Line]) -> Bool {
  any line in 1..=lines.size {
    evidence.record_on(lines, line, batch.cooker) is some(record)
      and faithful.belongs(record, batch)
      and evidence.shows_activity(lines, line, batch.cooker)
      and record.stamp.date() == day
  }
}

proof fn logged_is_active(day: Date, batch: Batch, lines: [Line]) {
  require faithful.is_numbered(lines), faithful.is_faithful(batch, lines)
  claim if is_logged_on(day, batch, lines) { is_active_on(day, batch) }
}

// A day's review has every batch that doesn't pass, and that the log tells of on that day.
pub proof fn no_day_misses_a_batch(log: CookLog, plan: Schedule, settings: Settings, day: Date) {
  claim if outcome.assess(log, plan, settings) returns whole and select(whole, day) returns shown {
    every at, batch in log.batches {
      if is_logged_on(day, batch, log.lines) {
        shown.batches.has(at) or outcome.should_pass(log.batches, at, plan, settings)
      }
    }
  }

  prove every batch in log.batches {
    if is_logged_on(day, batch, log.lines) { is_active_on(day, batch) }
  } by {
    logged_is_active(day, batch, log.lines)
  }
}

// A batch that's overturned by its cooker's next check is in the review of that check's day. No
// other batch is taken for overturned.
pub proof fn no_day_misses_an_overturn(
  log: CookLog,
  plan: Schedule,
  settings: Settings,
  day: Date,
) {
  claim if outcome.assess(log, plan, settings) returns whole and select(whole, day) returns shown {
    every at, verdict in whole.reviews {
      if outcome.is_overturned(log.batches, at, plan, settings) {
        verdict.comparison is some(comparison)
          and comparison.next is some(later)
          and if later.check.manual.stamp.date() == day { shown.batches.has(at) }
      } else {
        verdict.overturned_by() is none
      }
    }
  }
}

// A review is all clear exactly if it has no bad lines, and the whole log passes all of its
// batches. Nobody is told that while there's a basket on its list.
pub proof fn all_clear_is_right(log: CookLog, plan: Schedule, settings: Settings, day: Date?) {
  claim if outcome.assess(log, plan, settings) returns whole
      and select(whole, day) returns shown
      and shown.is_all_clear(whole) returns is_clear {
    (if is_clear { shown.listed.is_empty() })
      and is_clear
        == ((every bad in log.bad_lines { not is_due_line(day, bad, log.lines) })
          and every at, batch in log.batches {
            if is_due_batch(day, batch, whole.reviews[at]) {
              outcome.should_pass(log.batches, at, plan, settings)
            }
          })
  }

  // A listed basket's batch doesn't pass.
  if outcome.assess(log, plan, settings) returns whole {
    prove every entry in whole.listed { not whole.reviews[entry.batch].passes() }
  }
}
