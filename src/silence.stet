// Finds where a batch's records fell silent. The cook after a long silence may be another batch's,
// if the lines that ended one and began the next were lost.
import ./batches { Batch }
import ./readings { Stamp, TimeLimit }

pub data Silence { from: Stamp, to: Stamp }

pub fn Silence.length(self) -> Duration { @to.at - @from.at }

// Whether it's one of the batch's baskets, changes of phase or recorder's readings, up to and
// including its first `cool`.
pub spec fn is_heard(batch: Batch, stamp: Stamp) -> Bool {
  ((any basket in batch.baskets { basket.loaded == stamp })
      or (any change in batch.phases { change.stamp == stamp })
      or any reading in batch.readings.recorded { reading.stamp == stamp })
    and every change in batch.phases {
      if change.phase == :cool { stamp.line <= change.stamp.line }
    }
}

pub spec fn is_too_long(silence: Silence, batch: Batch, max_silence: TimeLimit) -> Bool {
  Silence { from, to } = silence
  is_heard(batch, from)
    and is_heard(batch, to)
    and from < to
    and (every stamp: Stamp {
      if is_heard(batch, stamp) { not (from < stamp < to) }
    })
    and to.at - from.at > max_silence
}

pub spec fn has_none_too_long(batch: Batch, max_silence: TimeLimit) -> Bool {
  every silence: Silence { not is_too_long(silence, batch, max_silence) }
}

// Whether these are just the batch's silences that are too long.
pub spec fn are_too_long(found: [Silence], batch: Batch, max_silence: TimeLimit) -> Bool {
  every silence: Silence {
    found.has(silence) == is_too_long(silence, batch, max_silence)
  }
}

// Returns them in the log's order.
pub fn longer_than(max_silence: TimeLimit, batch: Batch) -> List<Silence> {
  claim are_too_long(result, batch, max_silence)
  claim result.is_empty() == has_none_too_long(batch, max_silence)

  stamps = heard(batch)
  var found = List<Silence>()
  for at in 1..stamps.size {
    // `found` has those that end by the stamp before `at`.
    invariant every silence: Silence {
      found.has(silence)
        == (is_too_long(silence, batch, max_silence) and silence.to <= stamps[at - 1])
    }

    silence = Silence { from: stamps[at - 1], to: stamps[at] }
    if silence.length() > max_silence { found.push(silence) }
  }

  found
}

fn heard(batch: Batch) -> List<Stamp> {
  claim result.is_sorted()
  claim every stamp: Stamp { result.has(stamp) == is_heard(batch, stamp) }

  var stamps = batch.baskets.map(basket => basket.loaded)
  stamps.append(batch.phases.map(change => change.stamp))
  stamps.append(batch.readings.recorded.map(reading => reading.stamp))
  coolings = batch.phases.filter(change => change.phase == :cool)
  if coolings.map(change => change.stamp.line).min() is some(last) {
    stamps.retain(stamp => stamp.line <= last)
  }

  stamps.sort()
  stamps
}
