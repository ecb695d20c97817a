// Sets the operators' thermometer readings beside the recorder's, during a batch's cook.
import ./batches { Batch }
import ./readings { Celsius, Degrees, ManualReading }

pub type Tolerance = Degrees where 0 <= it <= 5, "has to be from 0 to 5"

// A manual reading, and the recorder's that it's compared with.
pub data Check { manual: ManualReading, recorder: Celsius }

pub type Agreement = agrees | high | low

pub fn Check.at(self) -> Moment { @manual.stamp.at }
pub fn Check.difference(self) -> Degrees { @recorder - @manual.celsius }

pub fn Check.agreement(self, tolerance: Tolerance) -> Agreement {
  difference = @difference()
  if difference > tolerance { :high } else if difference < -tolerance { :low } else { :agrees }
}

// A reading that the recorder took in a cook phase, and when that phase began and ended.
data Candidate { at: Moment, celsius: Celsius, cook_start: Moment, cook_end: Moment? }

// The first time at which it can be compared. A misdated reading may be older than its own phase.
fn Candidate.due(self) -> Moment { max(@at, @cook_start) }

fn Candidate.has_expired(self, now: Moment, max_gap: Duration) -> Bool {
  now - @at > max_gap or (@cook_end is some(end) and now > end)
}

fn is_preferred(one: Candidate, other: Candidate) -> Bool {
  one.at > other.at or (one.at == other.at and one.celsius < other.celsius)
}

// Returns the batch's checks in order of time, and in the log's order where they share one.
pub fn checks(batch: Batch, max_gap: Duration) -> List<Check> {
  // A wrong clock can make any number of cook phases overlap. With a heap, that doesn't take a
  // search of them all for each manual reading.
  waiting = candidates(batch).sorted_by(candidate => candidate.due())
  var current = Heap<Candidate>(), next = 0, found = List<Check>()
  for manual in batch.readings.manual.sorted_by(reading => reading.stamp.at) {
    now = manual.stamp.at
    while next < waiting.size and waiting[next].due() <= now {
      if not waiting[next].has_expired(now, max_gap) { current.push(waiting[next], is_preferred) }
      next += 1
    }

    while current.peek() is some(best) and best.has_expired(now, max_gap) {
      current.pop(is_preferred)
    }

    if current.peek() is some(best) { found.push(Check { manual, recorder: best.celsius }) }
  }

  found
}

fn candidates(batch: Batch) -> List<Candidate> {
  phases = batch.phases
  batch.readings.recorded.filter_map(reading => {
    line = try reading.cook
    cook = phases.partition_point(change => change.stamp.line < line)
    Candidate {
      at: reading.stamp.at,
      celsius: reading.celsius,
      cook_start: phases[cook].stamp.at,
      cook_end: phases.get(cook + 1)?.stamp.at,
    }
  })
}
