// Works out what the thermometer says of the recorder, for each batch in a log.
import ./batches { Batch }
import ./thermometer { Agreement, Check, Tolerance }

pub data Comparison { tolerance: Tolerance, checks: List<Check> }

pub fn Comparison.has(self, agreement: Agreement) -> Bool {
  @checks.any(check => check.agreement(@tolerance) == agreement)
}

// Returns a comparison for each batch, in the same order.
pub fn compare(all: [Batch], max_gap: Duration, tolerance: Tolerance) -> List<Comparison> {
  all.map(batch => Comparison { tolerance, checks: thermometer.checks(batch, max_gap) })
}
