// Why one pass through a batch's readings finds just its checks.
part of thermometer

spec fn is_by_time(manual: [ManualReading]) -> Bool {
  every later, reading in manual {
    every earlier in 0..later { manual[earlier].stamp.at <= reading.stamp.at }
  }
}

spec fn is_by_due(all: [Candidate]) -> Bool {
  every later, candidate in all {
    every earlier in 0..later { all[earlier].due() <= candidate.due() }
  }
}

spec fn stands_for(candidate: Candidate, reading: Reading, phases: [PhaseChange]) -> Bool {
  candidate.at == reading.stamp.at
    and candidate.celsius == reading.celsius
    and any cook, change in phases {
      change.phase == :cook
        and reading.cook == change.stamp.line
        and candidate.cook_start == change.stamp.at
        and candidate.cook_end == phases.get(cook + 1)?.stamp.at
    }
}

spec fn is_live(candidate: Candidate, now: Moment, max_gap: TimeLimit) -> Bool {
  candidate.due() <= now and not candidate.has_expired(now, max_gap)
}

spec fn is_best(celsius: Celsius, all: [Candidate], now: Moment, max_gap: TimeLimit) -> Bool {
  opaque
  any best in all {
    best.celsius == celsius and is_live(best, now, max_gap) and every other in all {
      if is_live(other, now, max_gap) { not is_preferred(other, best) }
    }
  }
}

spec fn are_paired(
  found: [Check],
  manual: [ManualReading],
  all: [Candidate],
  max_gap: TimeLimit,
) -> Bool {
  every check: Check {
    found.has(check)
      == (manual.has(check.manual) and is_best(check.recorder, all, check.manual.stamp.at, max_gap))
  }
}

// Whether the heap has only candidates that are due, and all before `next` that haven't expired.
spec fn holds_live(
  heap: [Candidate],
  all: [Candidate],
  next: Int,
  now: Moment,
  max_gap: TimeLimit,
) -> Bool {
  0 <= next <= all.size
    and (every candidate in heap { all.has(candidate) and candidate.due() <= now })
    and every at in 0..next { all[at].has_expired(now, max_gap) or heap.has(all[at]) }
}

proof fn root_is_best(
  heap: [Candidate],
  all: [Candidate],
  next: Int,
  now: Moment,
  max_gap: TimeLimit,
) {
  require is_by_due(all), is_heap(heap, is_preferred), holds_live(heap, all, next, now, max_gap)
  require next == all.size or all[next].due() > now
  require heap.size == 0 or not heap[0].has_expired(now, max_gap)
  claim every celsius: Celsius {
    is_best(celsius, all, now, max_gap) == (heap.size > 0 and heap[0].celsius == celsius)
  }
}

proof fn best_is_latest(check: Check, all: [Candidate], batch: Batch, max_gap: TimeLimit) {
  spec recorded = batch.readings.recorded
  spec now = check.manual.stamp.at

  require knows_its_cooks(batch)
  require every candidate in all {
    any reading in recorded { stands_for(candidate, reading, batch.phases) }
  }

  require every reading in recorded {
    reading.cook is none or any candidate in all { stands_for(candidate, reading, batch.phases) }
  }

  claim is_check(check, batch, max_gap)
    == (batch.readings.manual.has(check.manual) and is_best(check.recorder, all, now, max_gap))
}

pub proof fn cooks_are_known(lines: [Line], batch: Batch) {
  require faithful.is_faithful(batch, lines)
  claim knows_its_cooks(batch)
}
