// Works out what the thermometer says of the recorder, during each batch and after it.
import ./batches { Batch }
import ./readings { TimeLimit }
import ./thermometer { Agreement, Check, Tolerance, agrees, is_check, is_high }

// `batch` is a position in the log's batches.
pub data LaterCheck { batch: Size, check: Check }

// `next` is the first check that isn't low, in the cooker's next batch that has one.
pub data Comparison { tolerance: Tolerance, checks: List<Check>, next: LaterCheck? = none }

pub spec fn is_low(check: Check, tolerance: Tolerance) -> Bool {
  not agrees(check, tolerance) and not is_high(check, tolerance)
}

pub spec fn has_only_low(batch: Batch, max_gap: TimeLimit, tolerance: Tolerance) -> Bool {
  every check: Check {
    if is_check(check, batch, max_gap) { is_low(check, tolerance) }
  }
}

// Whether it's the earliest of the batch's checks that aren't low, and is high if any that ties is.
pub spec fn is_first(check: Check, batch: Batch, max_gap: TimeLimit, tolerance: Tolerance) -> Bool {
  is_check(check, batch, max_gap) and not is_low(check, tolerance) and every other: Check {
    if is_check(other, batch, max_gap) and not is_low(other, tolerance) {
      check.at() <= other.at()
        and if check.at() == other.at() and is_high(other, tolerance) { is_high(check, tolerance) }
    }
  }
}

// Whether it's the cooker's first check that isn't low, in the batches from `from` on.
pub spec fn is_next_check(
  next: LaterCheck?,
  cooker: Text,
  all: [Batch],
  from: Int,
  max_gap: TimeLimit,
  tolerance: Tolerance,
) -> Bool {
  (if next is some(later) {
    from <= later.batch < all.size
      and all[later.batch].cooker == cooker
      and is_first(later.check, all[later.batch], max_gap, tolerance)
  })
    and every at, batch in all {
      if from <= at < (next?.batch else all.size) and batch.cooker == cooker {
        has_only_low(batch, max_gap, tolerance)
      }
    }
}

pub spec fn is_comparison_of(
  comparison: Comparison,
  all: [Batch],
  at: Int,
  max_gap: TimeLimit,
  tolerance: Tolerance,
) -> Bool {
  0 <= at < all.size
    and comparison.tolerance == tolerance
    and thermometer.are_checks(comparison.checks, all[at], max_gap)
    and is_next_check(comparison.next, all[at].cooker, all, at + 1, max_gap, tolerance)
}

// Whether the batch has a check that agrees, and none that's high.
pub spec fn is_confirmed(batch: Batch, max_gap: TimeLimit, tolerance: Tolerance) -> Bool {
  (any check: Check { is_check(check, batch, max_gap) and agrees(check, tolerance) })
    and every check: Check {
      if is_check(check, batch, max_gap) { not is_high(check, tolerance) }
    }
}

pub spec fn reads_high_next(
  all: [Batch],
  at: Int,
  max_gap: TimeLimit,
  tolerance: Tolerance,
) -> Bool {
  0 <= at < all.size and any later: LaterCheck {
    is_next_check(later, all[at].cooker, all, at + 1, max_gap, tolerance)
      and is_high(later.check, tolerance)
  }
}

pub fn Comparison.has(self, agreement: Agreement) -> Bool {
  @checks.any(check => check.agreement(@tolerance) == agreement)
}

pub fn Comparison.last_agreeing(self) -> Check? {
  claim if result is some(last) { @checks.has(last) and agrees(last, @tolerance) }
  claim every check in @checks {
    if agrees(check, @tolerance) { result is some(last) and check.at() <= last.at() }
  }

  @checks.filter(check => check.agreement(@tolerance) == :agrees).max_by(check => check.at())
}

// A low check says nothing of the batches before it. Of the others, a high one wins a tie.
fn Comparison.first_not_low(self) -> Check? {
  claim if result is some(first) { @checks.has(first) and not is_low(first, @tolerance) }
  claim every check in @checks {
    if not is_low(check, @tolerance) {
      result is some(first)
        and first.at() <= check.at()
        and if first.at() == check.at() and is_high(check, @tolerance) {
          is_high(first, @tolerance)
        }
    }
  }

  not_low = @checks.filter(check => check.agreement(@tolerance) != :low)
  not_low.min_by(check => (check.at(), check.agreement(@tolerance) == :agrees))
}

// Returns a comparison for each batch, in the same order.
pub fn compare(all: [Batch], max_gap: TimeLimit, tolerance: Tolerance) -> List<Comparison> {
  proved require every batch in all { thermometer.knows_its_cooks(batch) }
  claim result.size == all.size
  claim every at, comparison in result { is_comparison_of(comparison, all, at, max_gap, tolerance) }

  var comparisons = all.map(batch => {
    Comparison { tolerance, checks: thermometer.checks(batch, max_gap) }
  })

  var upcoming = Map<Text, LaterCheck>()
  for at, batch in reverse all {
    invariant comparisons.size == all.size and every i, comparison in comparisons {
      comparison.tolerance == tolerance
        and thermometer.are_checks(comparison.checks, all[i], max_gap)
    }

    invariant every cooker: Text {
      is_next_check(upcoming.get(cooker), cooker, all, at, max_gap, tolerance)
    }

    invariant every done in at..all.size {
      is_next_check(comparisons[done].next, all[done].cooker, all, done + 1, max_gap, tolerance)
    }

    comparisons[at].next = upcoming.get(batch.cooker)
    if comparisons[at].first_not_low() is some(check) {
      upcoming[batch.cooker] = LaterCheck { batch: at, check }
    }
  }

  comparisons
}
