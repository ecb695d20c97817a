// Compares the whole command with any_log_model.tests, on logs in which things go wrong.
import server/scenarios
import ../test_helpers/random_logs { draw_log }
import ../test_helpers/reports { expect_model_review }
import ./any_log_model { Verdict }

const fixed_seeds = 300

test "an untidy log gets the model's review" (seed: u64, has_pause: Bool) with scenarios {
  expect_model_review(draw_log(seed, has_pause))
}

test "so does each of a fixed set of them" with scenarios {
  set_time_limit(120s)
  expect_model_review(draw_log(u64(each(0..fixed_seeds)), each(false, true)))
}

fn fixed_batches(has_pause: Bool) -> List<Verdict> {
  List
    .filled_by(fixed_seeds, seed => u64(seed))
    .flat_map(seed => any_log_model.answer(draw_log(seed, has_pause)).batches)
}

// A rule that's never the only reason for a listing could be missing from the program unnoticed.
test "in that set, batches pass, and each reason is at times the only one" {
  set_time_limit(120s)
  batches = fixed_batches(has_pause: false)
  expect batches.count(batch => batch.passes) >= 100
  reasons = batches.flat_map(batch => batch.listed).map(entry => entry.reason)
  for alone in [
    "no completed cook",
    "heated again after cooling",
    "loaded while the batch before was still heating or cooking",
    "the log has lines that can't be trusted",
    "not in the schedule",
    "another product in the batch didn't pass",
    "held 121 C for 59 s, needs 1 min",
    "aborted",
  ] {
    expect (alone, reasons.has(alone)) == (alone, true)
  }

  expect batches.any(batch => batch.findings == ["no baskets are recorded"])
  expect fixed_batches(has_pause: true)
    .flat_map(batch => batch.listed)
    .any(entry => entry.reason == "the log fell silent for too long")
}
