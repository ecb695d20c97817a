// Reviews every batch in a log, and lists the baskets that a qualified person must examine.
part proofs/outcome, proofs/confirmed

import ./batches { Basket, Batch }
import ./cook_log { CookLog }
import ./drift { Comparison, LaterCheck }
import ./evidence
import ./faithful
import ./readings { Celsius, ManualReading, Reading, Stamp, TimeLimit }
import ./records { Line, Record }
import ./review { Review }
import ./schedule { Product, Requirement, Schedule }
import ./settings { Settings }
import ./silence { Silence }
import ./stretch
import ./thermometer { Check, Tolerance, agrees, is_check, is_high }
import ./untrusted

// `batch` is a position in the log's batches.
pub data Listed { batch: Size, basket: Basket }

// `reviews` has one review for each of the log's batches, in the same order.
pub data Outcome { log: CookLog, settings: Settings, reviews: List<Review>, listed: List<Listed> }

pub spec fn is_listed(listed: [Listed], load: Record) -> Bool {
  load.event is :load(id, product)
    and any entry in listed { entry.basket == Basket { id, product, loaded: load.stamp } }
}

// Whether every product had its cook by the time of one of the batch's agreeing checks.
pub spec fn is_spared(batch: Batch, plan: Schedule, settings: Settings) -> Bool {
  settings.tolerance is some(tolerance) and any check: Check {
    is_check(check, batch, settings.max_gap)
      and agrees(check, tolerance)
      and review.suits_all_by(check.at(), batch, plan, settings.max_gap)
  }
}

// With no tolerance, every recorder is trusted.
pub spec fn trusts_recorder(all: [Batch], at: Int, plan: Schedule, settings: Settings) -> Bool {
  opaque
  0 <= at < all.size
    and if settings.tolerance is some(tolerance) {
      drift.is_confirmed(all[at], settings.max_gap, tolerance)
        and if drift.reads_high_next(all, at, settings.max_gap, tolerance) {
          is_spared(all[at], plan, settings)
        }
    }
}

// Whether the batch's own checks confirm its recorder, and it's the next one that takes that away.
pub spec fn is_overturned(all: [Batch], at: Int, plan: Schedule, settings: Settings) -> Bool {
  0 <= at < all.size
    and settings.tolerance is some(tolerance)
    and drift.is_confirmed(all[at], settings.max_gap, tolerance)
    and not trusts_recorder(all, at, plan, settings)
}

// A tolerance only adds to what a batch needs.
pub spec fn should_pass(all: [Batch], at: Int, plan: Schedule, settings: Settings) -> Bool {
  0 <= at < all.size
    and review.passes_without_thermometer(all[at], plan, settings)
    and trusts_recorder(all, at, plan, settings)
}

// Whether there's a comparison just if there's a tolerance, and it's that of the batch at `at`.
pub spec fn is_compared(verdict: Review, all: [Batch], at: Int, settings: Settings) -> Bool {
  match settings.tolerance {
    none => verdict.comparison is none
    some(allowed) => verdict.comparison is some(comparison)
      and drift.is_comparison_of(comparison, all, at, settings.max_gap, allowed)
  }
}

// Whether a later batch of the same cooker's has a high check, and nothing agreed on the way to it.
pub spec fn is_found_high(all: [Batch], at: Int, later: LaterCheck, settings: Settings) -> Bool {
  0 <= at < later.batch < all.size
    and settings.tolerance is some(tolerance)
    and all[later.batch].cooker == all[at].cooker
    and is_check(later.check, all[later.batch], settings.max_gap)
    and is_high(later.check, tolerance)
    and every between in at + 1..=later.batch {
      every check: Check {
        if all[between].cooker == all[at].cooker
            and is_check(check, all[between], settings.max_gap)
            and agrees(check, tolerance) {
          between == later.batch and check.at() >= later.check.at()
        }
      }
    }
}

pub fn assess(take log: CookLog, plan: Schedule, settings: Settings) -> Outcome {
  claim identical(result.log, old log) and result.settings == settings
  claim result.reviews.size == result.log.batches.size
  claim every at, verdict in result.reviews {
    verdict.passes() == should_pass(result.log.batches, at, plan, settings)
  }

  // What the sheets are given is each product's own requirement and longest stretch.
  claim every at, batch in result.log.batches {
    review.covers_each_product(result.reviews[at], batch, plan, settings.max_gap)
  }

  // They're also given just the silences that were too long.
  claim every at, batch in result.log.batches {
    silence.are_too_long(result.reviews[at].long_silences, batch, settings.max_silence)
  }

  // With a tolerance, they're given just the batch's checks, and its cooker's next.
  claim every at, verdict in result.reviews {
    is_compared(verdict, result.log.batches, at, settings)
  }

  // A batch is said to have read high at its next check exactly if that check overturns it.
  claim every at, verdict in result.reviews {
    verdict.findings.has(:read_high_next) == is_overturned(result.log.batches, at, plan, settings)
  }

  // A basket is listed exactly if its batch doesn't pass.
  claim every at, batch in result.log.batches {
    every basket in batch.baskets {
      result.listed.has(Listed { batch: at, basket })
        == not should_pass(result.log.batches, at, plan, settings)
    }
  }

  // Nothing else is listed.
  claim every entry in result.listed {
    entry.batch < result.log.batches.size
      and result.log.batches[entry.batch].baskets.has(entry.basket)
  }

  // A LOAD line's basket is listed, unless the log shows a completed cook that was enough for it,
  // with no heat before its first phase, and didn't fall silent for too long on the way.
  claim every line in result.log.lines {
    if line is :record(load) and load.event is :load(_, _) {
      is_listed(result.listed, load) or evidence.vouches_for(result.log.lines, load, plan, settings)
    }
  }

  // With a tolerance, the log also has to show that the thermometer confirmed the recorder during
  // that cook, and never found it high there.
  claim every line in result.log.lines {
    if line is :record(load) and load.event is :load(_, _) and settings.tolerance is some(allowed) {
      is_listed(result.listed, load)
        or evidence.has_confirmed_cook(result.log.lines, load, settings.max_gap, allowed)
    }
  }

  // No pass rests on cooking time from after the last agreeing check, if the next one is high.
  claim every at, verdict in result.reviews {
    every later: LaterCheck {
      if verdict.passes() and is_found_high(result.log.batches, at, later, settings) {
        is_spared(result.log.batches[at], plan, settings)
      }
    }
  }

  prove every batch in log.batches { thermometer.knows_its_cooks(batch) } by {
    cooks_are_known(log.lines, batch)
  }

  reviews = review_all(log.batches, plan, settings)
  listed = list_baskets(log.batches, reviews)
  prove every line in log.lines {
    if line is :record(load) and load.event is :load(_, _) {
      is_listed(listed, load) or evidence.vouches_for(log.lines, load, plan, settings)
    }
  } by {
    if line is :record(load) { listed_or_cooked(log, listed, load, plan, settings) }
  }

  prove every line in log.lines {
    if line is :record(load) and load.event is :load(_, _) and settings.tolerance is some(allowed) {
      is_listed(listed, load)
        or evidence.has_confirmed_cook(log.lines, load, settings.max_gap, allowed)
    }
  } by {
    if line is :record(load) and settings.tolerance is some(allowed) {
      listed_or_confirmed(log, listed, load, settings.max_gap, allowed)
    }
  }

  Outcome { log, settings, reviews, listed }
}

pub spec fn time_held(verdict: Review, product: Product) -> Duration? {
  if verdict.products.get(product) is some(:measured(_, longest)) { longest?.length } else { none }
}

// A tolerance never takes a basket off the list, or changes a longest stretch.
pub proof fn tolerance_only_adds(log: CookLog, plan: Schedule, settings: Settings) {
  spec before = assess(log, plan, Settings { ..settings, tolerance: none })
  spec after = assess(log, plan, settings)
  claim every entry in before.listed { after.listed.has(entry) }
  claim every at, batch in log.batches {
    every basket in batch.baskets {
      time_held(after.reviews[at], basket.product) == time_held(before.reviews[at], basket.product)
    }
  } by {
    held_as_long(after.reviews[at], before.reviews[at], batch, basket, plan, settings.max_gap)
  }
}

fn review_all(all: [Batch], plan: Schedule, settings: Settings) -> List<Review> {
  proved require every batch in all { thermometer.knows_its_cooks(batch) }
  claim result.size == all.size
  claim every at, verdict in result {
    verdict.passes() == should_pass(all, at, plan, settings)
      and review.covers_each_product(verdict, all[at], plan, settings.max_gap)
      and silence.are_too_long(verdict.long_silences, all[at], settings.max_silence)
      and is_compared(verdict, all, at, settings)
  }

  claim every at, verdict in result {
    verdict.findings.has(:read_high_next) == is_overturned(all, at, plan, settings)
  }

  tolerance = settings.tolerance else return all.map(batch => review.review(batch, plan, settings))
  comparisons = drift.compare(all, settings.max_gap, tolerance)
  List.filled_by(all.size, at => review.review(all[at], plan, settings, comparisons[at]))
}

fn list_baskets(all: [Batch], reviews: [Review]) -> List<Listed> {
  proved require reviews.size == all.size
  claim every at, batch in all {
    every basket in batch.baskets {
      result.has(Listed { batch: at, basket }) == not reviews[at].passes()
    }
  }

  claim every entry in result {
    entry.batch < all.size and all[entry.batch].baskets.has(entry.basket)
  }

  var listed = List<Listed>()
  for at, batch in all {
    invariant every entry in listed { entry.batch < at and not reviews[entry.batch].passes() }

    if reviews[at].passes() { continue }
    listed.append(batch.baskets.map(basket => Listed { batch: at, basket }))
  }

  listed
}
