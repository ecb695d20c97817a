// Sets the operators' thermometer readings beside the recorder's, during a batch's cook.
part proofs/thermometer

import ./batches { Batch, PhaseChange }
import ./faithful
import ./readings { Celsius, Degrees, ManualReading, Reading, TimeLimit }
import ./records { Line }

pub type Tolerance = Degrees where 0 <= it <= 5, "has to be from 0 to 5"

// A manual reading, and the recorder's that it's compared with.
pub data Check { manual: ManualReading, recorder: Celsius }

pub type Agreement = agrees | high | low

// Whether `phases[cook]` is a cook, and a time is from then to any next change, both included.
pub spec fn is_in_cook(now: Moment, phases: [PhaseChange], cook: Int) -> Bool {
  0 <= cook < phases.size
    and phases[cook].phase == :cook
    and phases[cook].stamp.at <= now
    and if cook + 1 < phases.size { now <= phases[cook + 1].stamp.at }
}

// Whether a reading is recent enough, and is from a cook phase that the time is within.
pub spec fn is_comparable(reading: Reading, now: Moment, batch: Batch, max_gap: TimeLimit) -> Bool {
  0s <= now - reading.stamp.at <= max_gap and any cook, change in batch.phases {
    reading.cook == change.stamp.line and is_in_cook(now, batch.phases, cook)
  }
}

// Whether it's the latest of those, and the coldest of any that share its time.
pub spec fn is_latest(reading: Reading, now: Moment, batch: Batch, max_gap: TimeLimit) -> Bool {
  is_comparable(reading, now, batch, max_gap) and every other in batch.readings.recorded {
    if is_comparable(other, now, batch, max_gap) {
      other.stamp.at <= reading.stamp.at
        and if other.stamp.at == reading.stamp.at { other.celsius >= reading.celsius }
    }
  }
}

pub spec fn is_check(check: Check, batch: Batch, max_gap: TimeLimit) -> Bool {
  opaque
  batch.readings.manual.has(check.manual) and any reading in batch.readings.recorded {
    reading.celsius == check.recorder and is_latest(reading, check.manual.stamp.at, batch, max_gap)
  }
}

// Whether these are just the batch's checks.
pub spec fn are_checks(found: [Check], batch: Batch, max_gap: TimeLimit) -> Bool {
  every check: Check { found.has(check) == is_check(check, batch, max_gap) }
}

pub spec fn is_high(check: Check, tolerance: Tolerance) -> Bool {
  check.recorder > check.manual.celsius + tolerance
}

pub spec fn agrees(check: Check, tolerance: Tolerance) -> Bool {
  check.manual.celsius - tolerance <= check.recorder <= check.manual.celsius + tolerance
}

// Whether the phases are in the log's order, and a reading only names a cook that's among them.
pub spec fn knows_its_cooks(batch: Batch) -> Bool {
  (every later, change in batch.phases {
    every earlier in 0..later { batch.phases[earlier].stamp.line < change.stamp.line }
  })
    and every reading in batch.readings.recorded {
      if reading.cook is some(line) {
        any change in batch.phases { change.phase == :cook and change.stamp.line == line }
      }
    }
}

pub fn Check.at(self) -> Moment { @manual.stamp.at }
pub fn Check.difference(self) -> Degrees { @recorder - @manual.celsius }

pub fn Check.agreement(self, tolerance: Tolerance) -> Agreement {
  claim (result == :high) == is_high(self, tolerance)
  claim (result == :agrees) == agrees(self, tolerance)

  difference = @difference()
  if difference > tolerance { :high } else if difference < -tolerance { :low } else { :agrees }
}

// A reading that the recorder took in a cook phase, and when that phase began and ended.
data Candidate { at: Moment, celsius: Celsius, cook_start: Moment, cook_end: Moment? }

// The first time at which it can be compared. A misdated reading may be older than its own phase.
fn Candidate.due(self) -> Moment { max(@at, @cook_start) }

fn Candidate.has_expired(self, now: Moment, max_gap: TimeLimit) -> Bool {
  now - @at > max_gap or (@cook_end is some(end) and now > end)
}

fn is_preferred(one: Candidate, other: Candidate) -> Bool {
  one.at > other.at or (one.at == other.at and one.celsius < other.celsius)
}

// Returns the batch's checks in order of time, and in the log's order where they share one.
pub fn checks(batch: Batch, max_gap: TimeLimit) -> List<Check> {
  proved require knows_its_cooks(batch)
  claim are_checks(result, batch, max_gap)

  waiting = batch.readings.recorded.filter_map(reading => candidate_for(reading, batch))
  by_due = waiting.sorted_by(candidate => candidate.due())
  manual = batch.readings.manual.sorted_by(reading => reading.stamp.at)
  found = pair_up(manual, by_due, max_gap)
  prove every check: Check {
    is_check(check, batch, max_gap)
      == (batch.readings.manual.has(check.manual)
        and is_best(check.recorder, by_due, check.manual.stamp.at, max_gap))
  } by {
    best_is_latest(check, by_due, batch, max_gap)
  }

  found
}

fn candidate_for(reading: Reading, batch: Batch) -> Candidate? {
  proved require knows_its_cooks(batch), batch.readings.recorded.has(reading)
  claim (result is none) == (reading.cook is none)
  claim if result is some(candidate) { stands_for(candidate, reading, batch.phases) }

  line = try reading.cook
  cook = batch.phases.partition_point(change => change.stamp.line < line)
  Candidate {
    at: reading.stamp.at,
    celsius: reading.celsius,
    cook_start: batch.phases[cook].stamp.at,
    cook_end: batch.phases.get(cook + 1)?.stamp.at,
  }
}

// A wrong clock can make any number of cook phases overlap. With a heap, that doesn't take a
// search of them all for each manual reading.
fn pair_up(by_time: [ManualReading], by_due: [Candidate], max_gap: TimeLimit) -> List<Check> {
  proved require is_by_time(by_time), is_by_due(by_due)
  claim are_paired(result, by_time, by_due, max_gap)

  var current = Heap<Candidate>(), next = 0, found = List<Check>()
  for at, manual in by_time {
    // The manual readings before this one are done, and the heap is as the last of them left it.
    invariant are_paired(found, by_time[..at], by_due, max_gap)
    invariant if at == 0 {
      next == 0 and current.size == 0
    } else {
      holds_live(current.items(), by_due, next, by_time[at - 1].stamp.at, max_gap)
    }

    now = manual.stamp.at
    while next < by_due.size and by_due[next].due() <= now {
      invariant holds_live(current.items(), by_due, next, now, max_gap)

      if not by_due[next].has_expired(now, max_gap) { current.push(by_due[next], is_preferred) }
      next += 1
    }

    while current.peek() is some(best) and best.has_expired(now, max_gap) {
      current.pop(is_preferred)
    }

    proof root_is_best(current.items(), by_due, next, now, max_gap)
    if current.peek() is some(best) { found.push(Check { manual, recorder: best.celsius }) }
  }

  found
}
