// Works out what the thermometer says of the recorder, during each batch and after it.
import ./batches { Batch }
import ./thermometer { Agreement, Check, Tolerance }

// `batch` is a position in the log's batches.
pub data LaterCheck { batch: Size, check: Check }

// `next` is the first check that isn't low, in the cooker's next batch that has one.
pub data Comparison { tolerance: Tolerance, checks: List<Check>, next: LaterCheck? = none }

pub fn Comparison.has(self, agreement: Agreement) -> Bool {
  @checks.any(check => check.agreement(@tolerance) == agreement)
}

pub fn Comparison.last_agreeing(self) -> Check? {
  @checks.filter(check => check.agreement(@tolerance) == :agrees).max_by(check => check.at())
}

// A low check says nothing of the batches before it. Of the others, a high one wins a tie.
fn Comparison.first_not_low(self) -> Check? {
  not_low = @checks.filter(check => check.agreement(@tolerance) != :low)
  not_low.min_by(check => (check.at(), check.agreement(@tolerance) == :agrees))
}

// Returns a comparison for each batch, in the same order.
pub fn compare(all: [Batch], max_gap: Duration, tolerance: Tolerance) -> List<Comparison> {
  var comparisons = all.map(batch => {
    Comparison { tolerance, checks: thermometer.checks(batch, max_gap) }
  })

  var upcoming = Map<Text, LaterCheck>()
  for at, batch in reverse all {
    comparisons[at].next = upcoming.get(batch.cooker)
    if comparisons[at].first_not_low() is some(check) {
      upcoming[batch.cooker] = LaterCheck { batch: at, check }
    }
  }

  comparisons
}
