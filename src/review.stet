// Decides whether a batch had the cook that the schedule requires.
import ./batches { Batch, PhaseChange }
import ./drift { Comparison, LaterCheck }
import ./readings { Celsius, Reading, Readings, TimeLimit, boiling_point }
import ./schedule { Product, Requirement, Schedule }
import ./settings { Settings }
import ./silence { Silence }
import ./stated
import ./stretch { Stretch }
import ./thermometer { agrees, is_high }

// What can be wrong with a batch, whatever its products are.
pub table Finding | message: Str {
  no_baskets      | "no baskets are recorded"
  not_completed   | "no completed cook"
  aborted         | "aborted"
  reheated        | "heated again after cooling"
  loaded_mid_cook | "loaded while the batch before was still heating or cooking"
  bad_lines       | "the log has lines that can't be trusted"
  fell_silent     | "the log fell silent for too long"
  hot_early       | "the cooker was above 100 C before its first phase"
  read_high       | "the recorder read above the thermometer"
  unconfirmed     | "no thermometer reading confirms the recorder"
  read_high_next  | "the recorder read high at its next check"
}

pub type ProductResult = unscheduled | measured(requirement: Requirement, longest: Stretch?)

pub data Review {
  findings: List<Finding>,
  products: Map<Product, ProductResult>,
  long_silences: List<Silence>,
  early_heat: Reading?,
  comparison: Comparison?,  // This is none if no tolerance was given.
}

// Whether a single unbroken stretch is as hot and as long as required.
pub spec fn had_cook(readings: Readings, requirement: Requirement, max_gap: TimeLimit) -> Bool {
  any first in 0..readings.recorded.size {
    any last in 0..readings.recorded.size {
      stretch.is_unbroken(readings, requirement.minimum, max_gap, first, last)
        and readings.recorded[last].stamp.at - readings.recorded[first].stamp.at >= requirement.hold
    }
  }
}

pub spec fn suits(
  readings: Readings,
  product: Product,
  plan: Schedule,
  max_gap: TimeLimit,
) -> Bool {
  plan.requirements.get(product) is some(requirement) and had_cook(readings, requirement, max_gap)
}

// Whether one such stretch had ended by then.
pub spec fn had_cook_by(
  end: Moment,
  readings: Readings,
  requirement: Requirement,
  max_gap: TimeLimit,
) -> Bool {
  any first in 0..readings.recorded.size {
    any last in 0..readings.recorded.size {
      stretch.is_unbroken(readings, requirement.minimum, max_gap, first, last)
        and readings.recorded[last].stamp.at - readings.recorded[first].stamp.at >= requirement.hold
        and readings.recorded[last].stamp.at <= end
    }
  }
}

pub spec fn suits_all_by(end: Moment, batch: Batch, plan: Schedule, max_gap: TimeLimit) -> Bool {
  every basket in batch.baskets {
    plan.requirements.get(basket.product) is some(requirement)
      and had_cook_by(end, batch.readings, requirement, max_gap)
  }
}

// Whether none of the thermometer's findings applies, going by a batch's comparison.
pub spec fn is_cleared(
  comparison: Comparison,
  batch: Batch,
  plan: Schedule,
  max_gap: TimeLimit,
) -> Bool {
  Comparison { tolerance, checks, next } = comparison
  (every check in checks { not is_high(check, tolerance) }) and any check in checks {
    agrees(check, tolerance)
      and if next is some(later) and is_high(later.check, tolerance) {
        suits_all_by(check.at(), batch, plan, max_gap)
      }
  }
}

// Whether it's only the cooker's next check that keeps it from being cleared.
pub spec fn is_cleared_but_for_next(
  comparison: Comparison,
  batch: Batch,
  plan: Schedule,
  max_gap: TimeLimit,
) -> Bool {
  is_cleared(Comparison { ..comparison, next: none }, batch, plan, max_gap)
    and not is_cleared(comparison, batch, plan, max_gap)
}

// Whether a cook went straight on to cooling, with no abort, and no heating after any cooling.
pub spec fn is_completed(phases: [PhaseChange]) -> Bool {
  (any at in 1..phases.size { phases[at - 1].phase == :cook and phases[at].phase == :cool })
    and (every change in phases { change.phase != :abort })
    and every earlier in 0..phases.size {
      every later in earlier..phases.size {
        if phases[earlier].phase == :cool { phases[later].phase is not :heat | :cook }
      }
    }
}

// Whether the recorder read no more than 100 C before the first phase, or at all if there's none.
pub spec fn starts_unheated(batch: Batch) -> Bool {
  every reading in batch.readings.recorded {
    reading.celsius <= stated.hot_celsius
      or (batch.phases.size > 0 and batch.phases[0].stamp.line < reading.stamp.line)
  }
}

// Whether nothing is wrong with its baskets, its phases or its lines, whatever its cook came to.
pub spec fn was_run_properly(batch: Batch) -> Bool {
  batch.baskets.size > 0
    and starts_unheated(batch)
    and is_completed(batch.phases)
    and not batch.is_loaded_mid_cook
    and batch.bad_lines.is_empty()
}

pub spec fn passes_without_thermometer(batch: Batch, plan: Schedule, settings: Settings) -> Bool {
  was_run_properly(batch)
    and silence.has_none_too_long(batch, settings.max_silence)
    and every basket in batch.baskets {
      suits(batch.readings, basket.product, plan, settings.max_gap)
    }
}

// Whether it holds the schedule's own requirement, and the longest stretch that met it.
pub spec fn is_result_of(
  judged: ProductResult,
  readings: Readings,
  product: Product,
  plan: Schedule,
  max_gap: TimeLimit,
) -> Bool {
  match judged {
    :unscheduled => not plan.requirements.has(product)
    :measured(requirement, longest) => plan.requirements.get(product) == requirement
      and stretch.is_longest(longest, readings, requirement.minimum, max_gap)
  }
}

pub spec fn covers_each_product(
  verdict: Review,
  batch: Batch,
  plan: Schedule,
  max_gap: TimeLimit,
) -> Bool {
  (every basket in batch.baskets { verdict.products.has(basket.product) })
    and every product, judged in verdict.products {
      is_result_of(judged, batch.readings, product, plan, max_gap)
    }
}

pub fn ProductResult.is_met(self) -> Bool {
  self is :measured(requirement, some(longest)) and longest.length >= requirement.hold
}

pub fn Review.passes(self) -> Bool {
  @findings.is_empty() and @products.all((_, judged) => judged.is_met())
}

// Returns the later check that lists the batch, if there is one.
pub fn Review.overturned_by(self) -> LaterCheck? {
  if @findings.has(:read_high_next) { (try @comparison).next } else { none }
}

pub fn review(
  batch: Batch,
  plan: Schedule,
  settings: Settings,
  take comparison: Comparison? = none,
) -> Review {
  claim result.passes()
    == (passes_without_thermometer(batch, plan, settings)
      and if old comparison is some(compared) {
        is_cleared(compared, batch, plan, settings.max_gap)
      })

  claim result.findings.has(:read_high_next)
    == (old comparison is some(compared)
      and is_cleared_but_for_next(compared, batch, plan, settings.max_gap))
  claim result.comparison == old comparison
  claim covers_each_product(result, batch, plan, settings.max_gap)
  claim silence.are_too_long(result.long_silences, batch, settings.max_silence)
  claim (result.early_heat is none) == starts_unheated(batch)

  var products = Map<Product, ProductResult>()
  for at, basket in batch.baskets {
    invariant every done in batch.baskets[..at] { products.has(done.product) }
    invariant every product, judged in products {
      judged.is_met() == suits(batch.readings, product, plan, settings.max_gap)
        and is_result_of(judged, batch.readings, product, plan, settings.max_gap)
        and any loaded in batch.baskets { loaded.product == product }
    }

    if products.has(basket.product) { continue }
    products[basket.product] = judge_product(batch.readings, basket.product, plan, settings.max_gap)
  }

  long_silences = silence.longer_than(settings.max_silence, batch)
  early_heat = first_early_heat(batch)
  var found = findings(batch, long_silences, early_heat)
  if comparison is some(compared)
      and recorder_finding(batch, compared, plan, settings.max_gap) is some(finding) {
    found.push(finding)
  }

  Review { findings: found, products, long_silences, early_heat, comparison }
}

fn judge_product(
  readings: Readings,
  product: Product,
  plan: Schedule,
  max_gap: TimeLimit,
) -> ProductResult {
  claim result.is_met() == suits(readings, product, plan, max_gap)
  claim is_result_of(result, readings, product, plan, max_gap)

  requirement = plan.requirements.get(product) else return :unscheduled
  :measured(requirement, stretch.longest(readings, requirement.minimum, max_gap))
}

fn findings(batch: Batch, long_silences: [Silence], early_heat: Reading?) -> List<Finding> {
  proved require (early_heat is none) == starts_unheated(batch)
  claim result.is_empty() == (was_run_properly(batch) and long_silences.is_empty())
  claim not result.has(:read_high_next)

  var found = List<Finding>()
  if batch.baskets.is_empty() { found.push(:no_baskets) }
  if not cools_after_cook(batch.phases) { found.push(:not_completed) }
  if batch.phases.any(change => change.phase == :abort) { found.push(:aborted) }
  if is_reheated(batch.phases) { found.push(:reheated) }
  if batch.is_loaded_mid_cook { found.push(:loaded_mid_cook) }
  if not batch.bad_lines.is_empty() { found.push(:bad_lines) }
  if not long_silences.is_empty() { found.push(:fell_silent) }
  if early_heat is not none { found.push(:hot_early) }
  found
}

// Returns the recorder's first reading that's too hot for a batch that hasn't had a phase. It may
// be from a cook whose PHASE lines were lost, and then the cook that follows is another load's.
fn first_early_heat(batch: Batch) -> Reading? {
  claim (result is none) == starts_unheated(batch)

  started = batch.phases.first()?.stamp.line
  batch.readings.recorded.first_where(reading => {
    reading.celsius > boiling_point and reading.stamp.line <= (started else reading.stamp.line)
  })
}

fn recorder_finding(
  batch: Batch,
  comparison: Comparison,
  plan: Schedule,
  max_gap: TimeLimit,
) -> Finding? {
  claim (result is none) == is_cleared(comparison, batch, plan, max_gap)
  claim (result == :read_high_next) == is_cleared_but_for_next(comparison, batch, plan, max_gap)

  if comparison.has(:high) { return :read_high }
  confirmed = comparison.last_agreeing() else return :unconfirmed
  next = try comparison.next
  if next.check.agreement(comparison.tolerance) != :high { return none }
  if is_cooked_by(confirmed.at(), batch, plan, max_gap) { none } else { :read_high_next }
}

// Whether every product had its cook by then.
fn is_cooked_by(end: Moment, batch: Batch, plan: Schedule, max_gap: TimeLimit) -> Bool {
  claim result == suits_all_by(end, batch, plan, max_gap)

  so_far = cut_off(batch.readings, end)
  products = Set.of(batch.baskets.map(basket => basket.product))
  products.all(product => judge_product(so_far, product, plan, max_gap).is_met())
}

// Takes the recorder's readings after `end` out of the cook. Dropping them would join the stretches
// on either side of a misdated one.
fn cut_off(readings: Readings, end: Moment) -> Readings {
  claim every requirement: Requirement, max_gap: TimeLimit {
    had_cook(result, requirement, max_gap) == had_cook_by(end, readings, requirement, max_gap)
  }

  recorded = readings.recorded.map(reading => {
    if reading.stamp.at <= end { reading } else { Reading { ..reading, cook: none } }
  })

  so_far = Readings { recorded, manual: readings.manual }
  prove every minimum: Celsius, max_gap: TimeLimit, first: Int, last: Int {
    stretch.is_unbroken(so_far, minimum, max_gap, first, last)
      == (stretch.is_unbroken(readings, minimum, max_gap, first, last)
        and readings.recorded[last].stamp.at <= end)
  }

  so_far
}

fn cools_after_cook(phases: [PhaseChange]) -> Bool {
  for at in 1..phases.size {
    if phases[at - 1].phase == :cook and phases[at].phase == :cool { return true }
  }

  false
}

// The second cook may be another batch's, whose loading never reached the log.
fn is_reheated(phases: [PhaseChange]) -> Bool {
  cooling = phases.find_where(change => change.phase == :cool) else return false
  phases[cooling..].any(change => change.phase is :heat | :cook)
}
