// What a user can rely on, for any log, any schedule and any settings. The claims on the code say
// what its callers need, and these follow from them. This is only used in proofs.
part proofs/cooked, proofs/confirmed, proofs/days

import time { Date }
import ./batches { Basket, Batch }
import ./cook_log { CookLog }
import ./drift { LaterCheck }
import ./evidence
import ./faithful
import ./outcome { Listed, Outcome, assess, is_spared, should_pass }
import ./readings { Celsius, ManualReading, Stamp, TimeLimit }
import ./records { BadLine, Line, Record }
import ./review { Review }
import ./schedule { Product, Schedule }
import ./selection { is_due_batch, is_due_line, select }
import ./settings { Settings }
import ./silence { Silence }
import ./stretch
import ./thermometer { Check, Tolerance, agrees, is_check, is_high }
import ./untrusted

// A basket is listed exactly if its batch doesn't pass, and nothing else is listed.
pub proof fn listed_just_if_batch_fails(log: CookLog, plan: Schedule, settings: Settings) {
  claim if assess(log, plan, settings) returns whole {
    (every at, batch in log.batches {
      every basket in batch.baskets {
        whole.listed.has(Listed { batch: at, basket })
          == not should_pass(log.batches, at, plan, settings)
      }
    })
      and every entry in whole.listed {
        entry.batch < log.batches.size and log.batches[entry.batch].baskets.has(entry.basket)
      }
  }
}

pub spec fn is_listed(listed: [Listed], load: Record) -> Bool {
  load.event is :load(id, product)
    and any entry in listed { entry.basket == Basket { id, product, loaded: load.stamp } }
}

// A LOAD line's basket is listed, unless the log shows a completed cook that was enough for it,
// with no heat before its first phase, and didn't fall silent for too long on the way.
pub proof fn listed_unless_cooked(log: CookLog, plan: Schedule, settings: Settings, load: Record) {
  require log.lines.has(:record(load)), load.event is :load(_, _)
  claim if assess(log, plan, settings) returns whole {
    is_listed(whole.listed, load) or evidence.vouches_for(log.lines, load, plan, settings)
  }

  if assess(log, plan, settings) returns whole {
    listed_or_cooked(log, whole.listed, load, plan, settings)
  }
}

// With a tolerance, the log also has to show that the thermometer confirmed the recorder during
// that cook, and never found it high there.
pub proof fn listed_unless_confirmed(
  log: CookLog,
  plan: Schedule,
  settings: Settings,
  load: Record,
) {
  require log.lines.has(:record(load)), load.event is :load(_, _)
  claim if assess(log, plan, settings) returns whole and settings.tolerance is some(tolerance) {
    is_listed(whole.listed, load)
      or evidence.has_confirmed_cook(log.lines, load, settings.max_gap, tolerance)
  }

  if assess(log, plan, settings) returns whole and settings.tolerance is some(tolerance) {
    listed_or_confirmed(log, whole.listed, load, settings.max_gap, tolerance)
  }
}

// Whether a later batch of the same cooker's has a high check, and nothing agreed on the way to it.
pub spec fn is_found_high(all: [Batch], at: Int, later: LaterCheck, settings: Settings) -> Bool {
  0 <= at < later.batch < all.size
    and settings.tolerance is some(tolerance)
    and all[later.batch].cooker == all[at].cooker
    and is_check(later.check, all[later.batch], settings.max_gap)
    and is_high(later.check, tolerance)
    and every between in at + 1..=later.batch {
      every check: Check {
        if all[between].cooker == all[at].cooker
            and is_check(check, all[between], settings.max_gap)
            and agrees(check, tolerance) {
          between == later.batch and check.at() >= later.check.at()
        }
      }
    }
}

// No pass rests on cooking time from after the last agreeing check, if the next one is high.
pub proof fn high_check_reaches_back(log: CookLog, plan: Schedule, settings: Settings) {
  claim if assess(log, plan, settings) returns whole {
    every at, verdict in whole.reviews {
      every later: LaterCheck {
        if verdict.passes() and is_found_high(log.batches, at, later, settings) {
          is_spared(log.batches[at], plan, settings)
        }
      }
    }
  }
}

pub spec fn time_held(verdict: Review, product: Product) -> Duration? {
  if verdict.products.get(product) is some(:measured(_, longest)) { longest?.length } else { none }
}

// A tolerance never takes a basket off the list, or changes a longest stretch.
pub proof fn tolerance_only_adds(log: CookLog, plan: Schedule, settings: Settings) {
  spec before = assess(log, plan, Settings { ..settings, tolerance: none })
  spec after = assess(log, plan, settings)
  claim every entry in before.listed { after.listed.has(entry) }
  claim every at, batch in log.batches {
    every basket in batch.baskets {
      time_held(after.reviews[at], basket.product) == time_held(before.reviews[at], basket.product)
    }
  } by {
    held_as_long(after.reviews[at], before.reviews[at], batch, basket, plan, settings.max_gap)
  }
}

// Whether the log has one of the batch's baskets, changes of phase or TEMP lines on that day.
pub spec fn is_logged_on(day: Date, batch: Batch, lines: [Line]) -> Bool {
  any line in 1..=lines.size {
    evidence.record_on(lines, line, batch.cooker) is some(record)
      and faithful.belongs(record, batch)
      and evidence.shows_activity(lines, line, batch.cooker)
      and record.stamp.date() == day
  }
}

// A batch that doesn't pass is in the review of the day that it began, and of each day on which the
// log tells of it. All of its baskets are listed there.
pub proof fn no_day_misses_a_batch(log: CookLog, plan: Schedule, settings: Settings, day: Date) {
  claim if assess(log, plan, settings) returns whole and select(whole, day) returns shown {
    every at, batch in log.batches {
      if (batch.began.date() == day or is_logged_on(day, batch, log.lines))
          and not should_pass(log.batches, at, plan, settings) {
        shown.includes(at)
          and every basket in batch.baskets { shown.lists(Listed { batch: at, basket }) }
      }
    }
  }

  prove every batch in log.batches {
    if is_logged_on(day, batch, log.lines) { selection.is_active_on(day, batch) }
  } by {
    logged_is_active(day, batch, log.lines)
  }
}

// A batch that's overturned by its cooker's next check is in the review of that check's day. No
// other batch is taken for overturned.
pub proof fn no_day_misses_an_overturn(
  log: CookLog,
  plan: Schedule,
  settings: Settings,
  day: Date,
) {
  claim if assess(log, plan, settings) returns whole and select(whole, day) returns shown {
    every at, verdict in whole.reviews {
      if outcome.is_overturned(log.batches, at, plan, settings) {
        verdict.comparison is some(comparison)
          and comparison.next is some(later)
          and if later.check.manual.stamp.date() == day { shown.includes(at) }
      } else {
        verdict.overturned_by() is none
      }
    }
  }

  if assess(log, plan, settings) returns whole {
    prove every at, verdict in whole.reviews {
      if outcome.is_overturned(log.batches, at, plan, settings) {
        verdict.comparison is some(comparison) and comparison.next is not none
      }
    }
  }
}

// No batch that passes is in two days' reviews.
pub proof fn days_share_no_pass(whole: Outcome, day: Date, other: Date) {
  require whole.reviews.size == whole.log.batches.size
  claim if day != other and select(whole, day) returns one and select(whole, other) returns next {
    every entry in one.batches {
      if entry.verdict.passes() { not next.includes(entry.number - 1) }
    }
  }
}

// Every bad line has a day, wherever it is in the log and whatever it starts with.
pub proof fn each_line_has_a_day(bad: BadLine, lines: [Line]) {
  claim any day: Date { is_due_line(day, bad, lines) }

  // With no date, any day will do if it has no neighbours, and otherwise a neighbour's will.
  if bad.date() is none {
    prove is_due_line(time.date(Moment.epoch()), bad, lines)
      or untrusted.has_neighbours(lines, bad.line)
    prove every other in 1..=lines.size {
      if untrusted.is_neighbour(lines, bad.line, other) {
        untrusted.date_on(lines, other) is some(date) and is_due_line(date, bad, lines)
      }
    }
  }
}

// A review is all clear exactly if it has no bad lines, and the whole log passes all of its
// batches. Nobody is told that while there's a basket on its list, and a review with anything to
// examine is never refused as empty.
pub proof fn all_clear_is_right(log: CookLog, plan: Schedule, settings: Settings, day: Date?) {
  claim if assess(log, plan, settings) returns whole
      and select(whole, day) returns shown
      and shown.is_all_clear() returns is_clear {
    (if is_clear { shown.listed.is_empty() })
      and (if shown.is_empty() { is_clear })
      and is_clear
        == ((every bad in log.bad_lines { not is_due_line(day, bad, log.lines) })
          and every at, batch in log.batches {
            if is_due_batch(day, batch, whole.reviews[at]) {
              should_pass(log.batches, at, plan, settings)
            }
          })
  }

  // A listed basket's batch doesn't pass.
  if assess(log, plan, settings) returns whole and select(whole, day) returns shown {
    prove every entry in whole.listed { not whole.reviews[entry.batch].passes() }
    if shown.listed.first() is some(entry) {
      at = entry.owner.number - 1
      prove shown.lists(Listed { batch: at, basket: entry.basket })
      prove shown.includes(at) and not whole.reviews[at].passes()
      prove any other in shown.batches { not other.verdict.passes() }
    }
  }
}
