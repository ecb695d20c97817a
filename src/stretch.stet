// Finds the longest unbroken stretch of cooking in a batch's readings.
import ./readings { Celsius, Reading, Readings, TimeLimit }

// `first` and `last` are positions among the recorder's readings.
pub data Stretch { first: Size, last: Size, length: Duration }

// Whether nobody, recorder or operator, read less than `minimum` from `start` to `end` inclusive.
pub spec fn stayed_hot(readings: Readings, minimum: Celsius, start: Moment, end: Moment) -> Bool {
  (every reading in readings.recorded {
    if start <= reading.stamp.at <= end { reading.celsius >= minimum }
  })
    and (every reading in readings.manual {
      if start <= reading.stamp.at <= end { reading.celsius >= minimum }
    })
}

// Whether the time from one of the recorder's readings to its next is cooking time.
pub spec fn is_cooking_time(
  readings: Readings,
  minimum: Celsius,
  max_gap: TimeLimit,
  from: Reading,
  to: Reading,
) -> Bool {
  from.cook is not none
    and from.cook == to.cook
    and 0s <= to.stamp.at - from.stamp.at <= max_gap
    and stayed_hot(readings, minimum, from.stamp.at, to.stamp.at)
}

// Whether all the time from the recorder's reading `first` to its reading `last` is cooking time.
pub spec fn is_unbroken(
  readings: Readings,
  minimum: Celsius,
  max_gap: TimeLimit,
  first: Int,
  last: Int,
) -> Bool {
  0 <= first < last < readings.recorded.size and every i in first..last {
    is_cooking_time(readings, minimum, max_gap, readings.recorded[i], readings.recorded[i + 1])
  }
}

// Whether it's one unbroken stretch, measured from its first reading to its last, and no other is
// longer. It's none only if there's no stretch at all.
pub spec fn is_longest(
  found: Stretch?,
  readings: Readings,
  minimum: Celsius,
  max_gap: TimeLimit,
) -> Bool {
  recorded = readings.recorded
  (if found is some(stretch) {
    is_unbroken(readings, minimum, max_gap, stretch.first, stretch.last)
      and stretch.length == recorded[stretch.last].stamp.at - recorded[stretch.first].stamp.at
  })
    and every first in 0..recorded.size {
      every last in 0..recorded.size {
        if is_unbroken(readings, minimum, max_gap, first, last) {
          found is some(stretch)
            and recorded[last].stamp.at - recorded[first].stamp.at <= stretch.length
        }
      }
    }
}

// Returns the earliest of the longest stretches, or none if there was no cooking time at all.
pub fn longest(readings: Readings, minimum: Celsius, max_gap: TimeLimit) -> Stretch? {
  claim is_longest(result, readings, minimum, max_gap)

  // The cans are never credited with a time at which anyone saw them too cold, even if the readings
  // are out of order or share a time.
  claim if result is some(stretch) {
    stayed_hot(
      readings,
      minimum,
      readings.recorded[stretch.first].stamp.at,
      readings.recorded[stretch.last].stamp.at,
    )
  }

  // They're never credited with more time than the readings can vouch for.
  claim if result is some(stretch) {
    stretch.length.micros() <= (stretch.last - stretch.first) * max_gap.micros()
  }

  recorded = readings.recorded
  if recorded.is_empty() { return none }

  cold = cold_times(readings, minimum)
  var best: Stretch? = none
  var first: Size = 0
  for last in 1..recorded.size {
    // The stretch in progress runs from `first` to the reading before `last`.
    invariant first < last
    invariant every i in first..last - 1 {
      is_cooking_time(readings, minimum, max_gap, recorded[i], recorded[i + 1])
    }

    invariant if first > 0 {
      not is_cooking_time(readings, minimum, max_gap, recorded[first - 1], recorded[first])
    }

    invariant every i in first..last { recorded[first].stamp.at <= recorded[i].stamp.at }

    // `best` is the answer for the readings before `last`.
    invariant if best is some(stretch) {
      is_unbroken(readings, minimum, max_gap, stretch.first, stretch.last)
        and stretch.length == recorded[stretch.last].stamp.at - recorded[stretch.first].stamp.at
    }

    invariant every start in 0..recorded.size {
      every end in 0..last {
        if is_unbroken(readings, minimum, max_gap, start, end) {
          best is some(stretch)
            and recorded[end].stamp.at - recorded[start].stamp.at <= stretch.length
        }
      }
    }

    from = recorded[last - 1]
    to = recorded[last]
    counts = is_continuous(from, to, max_gap) and not has_between(cold, from.stamp.at, to.stamp.at)
    if not counts {
      first = last
      continue
    }

    length = to.stamp.at - recorded[first].stamp.at
    if best is some(stretch) and stretch.length >= length { continue }
    best = Stretch { first, last, length }
  }

  proof if best is some(stretch) {
    unbroken_is_safe(readings, minimum, max_gap, stretch.first, stretch.last)
  }

  best
}

// What holds of each step of a stretch holds of the whole of it.
pub proof fn unbroken_is_safe(
  readings: Readings,
  minimum: Celsius,
  max_gap: TimeLimit,
  first: Int,
  last: Int,
) {
  require is_unbroken(readings, minimum, max_gap, first, last)

  spec start = readings.recorded[first].stamp.at
  spec end = readings.recorded[last].stamp.at
  claim stayed_hot(readings, minimum, start, end)
  claim (end - start).micros() <= (last - first) * max_gap.micros()

  if first < last - 1 {
    unbroken_is_safe(readings, minimum, max_gap, first, last - 1)
  }
}

fn is_continuous(from: Reading, to: Reading, max_gap: TimeLimit) -> Bool {
  from.cook is not none and from.cook == to.cook and 0s <= to.stamp.at - from.stamp.at <= max_gap
}

// Returns the times of all the readings below `minimum`, in order.
fn cold_times(readings: Readings, minimum: Celsius) -> List<Moment> {
  claim result.is_sorted()
  claim every start: Moment, end: Moment {
    stayed_hot(readings, minimum, start, end) == not result.any(at => start <= at <= end)
  }

  recorded = readings.recorded.filter(each => each.celsius < minimum).map(each => each.stamp.at)
  manual = readings.manual.filter(each => each.celsius < minimum).map(each => each.stamp.at)
  (recorded + manual).sorted()
}

fn has_between(times: [Moment], start: Moment, end: Moment) -> Bool {
  proved require times.is_sorted()
  claim result == times.any(at => start <= at <= end)

  next = times.partition_point(at => at < start)
  next < times.size and times[next] <= end
}
