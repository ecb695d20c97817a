// What a user can rely on, for any log, any schedule and any settings. The claims on the code say
// what its callers need, and these follow from them. This is only used in proofs.
part proofs/cooked, proofs/confirmed

import ./batches { Basket, Batch }
import ./cook_log { CookLog }
import ./drift { LaterCheck }
import ./evidence
import ./faithful
import ./outcome { Listed, assess, is_spared, should_pass }
import ./readings { Celsius, ManualReading, Reading, Stamp, TimeLimit }
import ./records { Line, Record }
import ./review { Review }
import ./schedule { Product, Schedule }
import ./settings { Settings }
import ./silence { Silence }
import ./stretch
import ./thermometer { Check, Tolerance, agrees, is_check, is_high }
import ./untrusted

// A basket is listed exactly if its batch doesn't pass, and nothing else is listed.
pub proof fn listed_just_if_batch_fails(log: CookLog, plan: Schedule, settings: Settings) {
  claim if assess(log, plan, settings) returns whole {
    (every at, batch in log.batches {
      every basket in batch.baskets {
        whole.listed.has(Listed { batch: at, basket })
          == not should_pass(log.batches, at, plan, settings)
      }
    })
      and every entry in whole.listed {
        entry.batch < log.batches.size and log.batches[entry.batch].baskets.has(entry.basket)
      }
  }
}

pub spec fn is_listed(listed: [Listed], load: Record) -> Bool {
  load.event is :load(id, product)
    and any entry in listed { entry.basket == Basket { id, product, loaded: load.stamp } }
}

// A LOAD line's basket is listed, unless the log shows a completed cook that was enough for it,
// with no heat before its first phase, and didn't fall silent for too long on the way.
pub proof fn listed_unless_cooked(log: CookLog, plan: Schedule, settings: Settings, load: Record) {
  require log.lines.has(:record(load)), load.event is :load(_, _)
  claim if assess(log, plan, settings) returns whole {
    is_listed(whole.listed, load) or evidence.vouches_for(log.lines, load, plan, settings)
  }

  if assess(log, plan, settings) returns whole {
    listed_or_cooked(log, whole.listed, load, plan, settings)
  }
}

// With a tolerance, the log also has to show that the thermometer confirmed the recorder during
// that cook, and never found it high there.
pub proof fn listed_unless_confirmed(
  log: CookLog,
  plan: Schedule,
  settings: Settings,
  load: Record,
) {
  require log.lines.has(:record(load)), load.event is :load(_, _)
  claim if assess(log, plan, settings) returns whole and settings.tolerance is some(tolerance) {
    is_listed(whole.listed, load)
      or evidence.has_confirmed_cook(log.lines, load, settings.max_gap, tolerance)
  }

  if assess(log, plan, settings) returns whole and settings.tolerance is some(tolerance) {
    listed_or_confirmed(log, whole.listed, load, settings.max_gap, tolerance)
  }
}

// Whether a later batch of the same cooker's has a high check, and nothing agreed on the way to it.
pub spec fn is_found_high(all: [Batch], at: Int, later: LaterCheck, settings: Settings) -> Bool {
  0 <= at < later.batch < all.size
    and settings.tolerance is some(tolerance)
    and all[later.batch].cooker == all[at].cooker
    and is_check(later.check, all[later.batch], settings.max_gap)
    and is_high(later.check, tolerance)
    and every between in at + 1..=later.batch {
      every check: Check {
        if all[between].cooker == all[at].cooker
            and is_check(check, all[between], settings.max_gap)
            and agrees(check, tolerance) {
          between == later.batch and check.at() >= later.check.at()
        }
      }
    }
}

// No pass rests on cooking time from after the last agreeing check, if the next one is high.
pub proof fn high_check_reaches_back(log: CookLog, plan: Schedule, settings: Settings) {
  claim if assess(log, plan, settings) returns whole {
    every at, verdict in whole.reviews {
      every later: LaterCheck {
        if verdict.passes() and is_found_high(log.batches, at, later, settings) {
          is_spared(log.batches[at], plan, settings)
        }
      }
    }
  }
}

pub spec fn time_held(verdict: Review, product: Product) -> Duration? {
  if verdict.products.get(product) is some(:measured(_, longest)) { longest?.length } else { none }
}

// A tolerance never takes a basket off the list, or changes a longest stretch.
pub proof fn tolerance_only_adds(log: CookLog, plan: Schedule, settings: Settings) {
  spec before = assess(log, plan, Settings { ..settings, tolerance: none })
  spec after = assess(log, plan, settings)
  claim every entry in before.listed { after.listed.has(entry) }
  claim every at, batch in log.batches {
    every basket in batch.baskets {
      time_held(after.reviews[at], basket.product) == time_held(before.reviews[at], basket.product)
    }
  } by {
    held_as_long(after.reviews[at], before.reviews[at], batch, basket, plan, settings.max_gap)
  }
}
