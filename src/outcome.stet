// Reviews every batch in a log, and lists the baskets that a qualified person must examine.
import ./batches { Basket, Batch }
import ./cook_log { CookLog }
import ./drift
import ./review { Review }
import ./schedule { Schedule }
import ./settings { Settings }
import ./silence
import ./thermometer { Check, agrees, is_check }

// `batch` is a position in the log's batches.
pub data Listed { batch: Size, basket: Basket }

// `reviews` has one review for each of the log's batches, in the same order.
pub data Outcome { log: CookLog, settings: Settings, reviews: List<Review>, listed: List<Listed> }

// Whether every product had its cook by the time of one of the batch's agreeing checks.
pub spec fn is_spared(batch: Batch, plan: Schedule, settings: Settings) -> Bool {
  settings.tolerance is some(tolerance) and any check: Check {
    is_check(check, batch, settings.max_gap)
      and agrees(check, tolerance)
      and review.suits_all_by(check.at(), batch, plan, settings.max_gap)
  }
}

// With no tolerance, every recorder is trusted.
pub spec fn trusts_recorder(all: [Batch], at: Int, plan: Schedule, settings: Settings) -> Bool {
  opaque
  0 <= at < all.size
    and if settings.tolerance is some(tolerance) {
      drift.is_confirmed(all[at], settings.max_gap, tolerance)
        and if drift.reads_high_next(all, at, settings.max_gap, tolerance) {
          is_spared(all[at], plan, settings)
        }
    }
}

// Whether the batch's own checks confirm its recorder, and it's the next one that takes that away.
pub spec fn is_overturned(all: [Batch], at: Int, plan: Schedule, settings: Settings) -> Bool {
  0 <= at < all.size
    and settings.tolerance is some(tolerance)
    and drift.is_confirmed(all[at], settings.max_gap, tolerance)
    and not trusts_recorder(all, at, plan, settings)
}

// A tolerance only adds to what a batch needs.
pub spec fn should_pass(all: [Batch], at: Int, plan: Schedule, settings: Settings) -> Bool {
  0 <= at < all.size
    and review.passes_without_thermometer(all[at], plan, settings)
    and trusts_recorder(all, at, plan, settings)
}

// Whether there's a comparison just if there's a tolerance, and it's that of the batch at `at`.
pub spec fn is_compared(verdict: Review, all: [Batch], at: Int, settings: Settings) -> Bool {
  match settings.tolerance {
    none => verdict.comparison is none
    some(allowed) => verdict.comparison is some(comparison)
      and drift.is_comparison_of(comparison, all, at, settings.max_gap, allowed)
  }
}

// Whether the review has the right result for the batch at `at`, and just what its sheet should
// show.
pub spec fn is_review_of(
  verdict: Review,
  all: [Batch],
  at: Int,
  plan: Schedule,
  settings: Settings,
) -> Bool {
  0 <= at < all.size
    and verdict.passes() == should_pass(all, at, plan, settings)
    and verdict.findings.has(:read_high_next) == is_overturned(all, at, plan, settings)
    and review.covers_each_product(verdict, all[at], plan, settings.max_gap)
    and silence.are_too_long(verdict.long_silences, all[at], settings.max_silence)
    and is_compared(verdict, all, at, settings)
}

pub spec fn are_reviews_of(
  reviews: [Review],
  all: [Batch],
  plan: Schedule,
  settings: Settings,
) -> Bool {
  reviews.size == all.size
    and every at, verdict in reviews { is_review_of(verdict, all, at, plan, settings) }
}

// Whether it has just the baskets of the batches that don't pass.
pub spec fn is_list_of(listed: [Listed], all: [Batch], reviews: [Review]) -> Bool {
  reviews.size == all.size
    and (every at, batch in all {
      every basket in batch.baskets {
        listed.has(Listed { batch: at, basket }) == not reviews[at].passes()
      }
    })
    and every entry in listed {
      entry.batch < all.size and all[entry.batch].baskets.has(entry.basket)
    }
}

// Its claims are what callers need. promises.stet has what they come to for a user.
pub fn assess(take log: CookLog, plan: Schedule, settings: Settings) -> Outcome {
  claim identical(result.log, old log) and result.settings == settings
  claim are_reviews_of(result.reviews, result.log.batches, plan, settings)
  claim is_list_of(result.listed, result.log.batches, result.reviews)

  prove every batch in log.batches { thermometer.knows_its_cooks(batch) } by {
    thermometer.cooks_are_known(log.lines, batch)
  }

  reviews = review_all(log.batches, plan, settings)
  listed = list_baskets(log.batches, reviews)
  Outcome { log, settings, reviews, listed }
}

fn review_all(all: [Batch], plan: Schedule, settings: Settings) -> List<Review> {
  proved require every batch in all { thermometer.knows_its_cooks(batch) }
  claim are_reviews_of(result, all, plan, settings)

  tolerance = settings.tolerance else return all.map(batch => review.review(batch, plan, settings))
  comparisons = drift.compare(all, settings.max_gap, tolerance)
  List.filled_by(all.size, at => review.review(all[at], plan, settings, comparisons[at]))
}

fn list_baskets(all: [Batch], reviews: [Review]) -> List<Listed> {
  proved require reviews.size == all.size
  claim is_list_of(result, all, reviews)

  var listed = List<Listed>()
  for at, batch in all {
    invariant every entry in listed { entry.batch < at and not reviews[entry.batch].passes() }

    if reviews[at].passes() { continue }
    listed.append(batch.baskets.map(basket => Listed { batch: at, basket }))
  }

  listed
}
