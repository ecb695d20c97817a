// Chooses what a review holds: one day's batches and bad lines, or the whole log's. Each batch has
// been judged by the whole log before that, so the choice can't change its result.
import time { Date }
import ./batches { Basket, Batch }
import ./cook_log { CookLog }
import ./neighbours
import ./outcome { Listed, Outcome }
import ./records { BadLine, Line }
import ./review { Review }
import ./settings { Settings }
import ./untrusted

// `number` is the batch's number in the whole log, whichever day is shown.
pub data ReviewedBatch { number: Int, batch: read Batch, verdict: read Review }

pub data ListedBasket { basket: read Basket, owner: ReviewedBatch }

// All that the sheets, the summary and the list are written from. It borrows from an Outcome, since
// a copy of a month's readings or bad lines would double the memory that's used.
pub data Selection {
  day: Date?,
  settings: Settings,
  batches: List<ReviewedBatch>,
  listed: List<ListedBasket>,
  bad_lines: List<read BadLine>,
}

pub spec fn is_active_on(day: Date?, batch: Batch) -> Bool {
  (any basket in batch.baskets { day == basket.loaded.date() })
    or (any change in batch.phases { day == change.stamp.date() })
    or any reading in batch.readings.recorded { day == reading.stamp.date() }
}

// Whether the day's review should have the batch. With no day, it has them all.
pub spec fn is_due_batch(day: Date?, batch: Batch, verdict: Review) -> Bool {
  day is none
    or day == batch.began.date()
    or (not verdict.passes() and is_active_on(day, batch))
    or (verdict.overturned_by() is some(later) and day == later.check.manual.stamp.date())
}

// The same, for a bad line.
pub spec fn is_due_line(day: Date?, bad: BadLine, lines: [Line]) -> Bool {
  chosen = day else return true
  is_beside = untrusted.has_neighbour_on(chosen, lines, bad.line)
  match bad.date() {
    some(date) =>
      chosen == date or (is_beside and not untrusted.has_neighbour_on(date, lines, bad.line))
    none => is_beside or not untrusted.has_neighbours(lines, bad.line)
  }
}

// Whether it's one of the whole log's batches, with its own number and its own review.
pub spec fn is_from(whole: Outcome, entry: ReviewedBatch) -> Bool {
  1 <= entry.number <= whole.log.batches.size == whole.reviews.size
    and identical(entry.batch, whole.log.batches[entry.number - 1])
    and identical(entry.verdict, whole.reviews[entry.number - 1])
}

// Whether the review has the batch that's at this position in the whole log.
pub spec fn Selection.includes(self, at: Int) -> Bool {
  any entry in @batches { entry.number == at + 1 }
}

pub spec fn Selection.lists(self, wanted: Listed) -> Bool {
  any entry in @listed {
    entry.owner.number == wanted.batch + 1 and entry.basket == wanted.basket
  }
}

pub fn select(whole: Outcome, day: Date?) -> Selection {
  proved require whole.reviews.size == whole.log.batches.size
  claim result.day == day and result.settings == whole.settings

  // It has just the batches that are due, in order and with none twice.
  claim every at, batch in whole.log.batches {
    result.includes(at) == is_due_batch(day, batch, whole.reviews[at])
  }

  claim every later, entry in result.batches {
    is_from(whole, entry)
      and every earlier in 0..later { result.batches[earlier].number < entry.number }
  }

  // A batch is never split: it comes with all of its listed baskets, and no others do.
  claim every entry: Listed {
    result.lists(entry) == (whole.listed.has(entry) and result.includes(entry.batch))
  }

  claim every entry in result.listed { is_from(whole, entry.owner) }

  // It has just the bad lines that are due, in the log's order.
  claim result.bad_lines
    == whole.log.bad_lines.filter(bad => is_due_line(day, bad, whole.log.lines))

  log = whole.log
  is_chosen =
    List.filled_by(whole.reviews.size, at => shows_batch(day, log.batches[at], whole.reviews[at]))

  var chosen = List<ReviewedBatch>()
  for at in 0..is_chosen.size {
    if is_chosen[at] { chosen.push(reviewed_batch(whole, at)) }
  }

  var listed = List<ListedBasket>()
  for entry in whole.listed {
    if is_chosen[entry.batch] {
      listed.push(ListedBasket { basket: entry.basket, owner: reviewed_batch(whole, entry.batch) })
    }
  }

  var bad_lines = List<read BadLine>()
  for bad in log.bad_lines {
    if shows_line(day, bad, log) { bad_lines.push(bad) }
  }

  Selection { day, settings: whole.settings, batches: chosen, listed, bad_lines }
}

fn reviewed_batch(whole: Outcome, at: Size) -> ReviewedBatch {
  ReviewedBatch {
    number: batches.number_at(at),
    batch: whole.log.batches[at],
    verdict: whole.reviews[at],
  }
}

// The day on which a batch began may have been signed before it went wrong, or may be a wrong date.
fn shows_batch(day: Date?, batch: Batch, verdict: Review) -> Bool {
  claim result == is_due_batch(day, batch, verdict)

  if day is none or day == batch.began.date() { return true }
  if verdict.passes() { return false }
  if verdict.overturned_by() is some(later) and day == later.check.manual.stamp.date() {
    return true
  }

  batch.baskets.any(basket => day == basket.loaded.date())
    or batch.phases.any(change => day == change.stamp.date())
    or batch.readings.recorded.any(reading => day == reading.stamp.date())
}

// A line's own date is only trusted alone if a neighbour bears it out. With nothing to date it by,
// it's in every day's review, or it would be passed over by them all.
fn shows_line(day: Date?, bad: BadLine, log: CookLog) -> Bool {
  claim result == is_due_line(day, bad, log.lines)

  chosen = day else return true
  beside = neighbours.dates(bad.line, log.spans, log.lines)
  date = bad.date() else return beside.is_empty() or beside.has(chosen)
  if date == chosen { true } else { beside.has(chosen) and not beside.has(date) }
}

pub fn Selection.is_empty(self) -> Bool { @batches.is_empty() and @bad_lines.is_empty() }

// A batch with no baskets or a bad line needs a person too, though it puts no basket on the list.
pub fn Selection.is_all_clear(self) -> Bool {
  @batches.all(entry => entry.verdict.passes()) and @bad_lines.is_empty()
}
