// Works out which batches a bad line puts in doubt.
part proofs/doubts

import ./batches { Batch, max_bad_lines }
import ./faithful
import ./records { BadLine, Line }
import ./untrusted

// Whether a line is known to be bad as soon as it's read.
pub spec fn is_found_at_once(line: Line, lines: [Line]) -> Bool {
  line is :bad(_) or (line is :record(record) and untrusted.is_late(record, lines))
}

// Whether the bad line has what the line itself says of its cooker and its times.
pub spec fn is_about(bad: BadLine, line: Line) -> Bool {
  match line {
    :blank => false
    :bad(unread) => bad == unread
    :record(record) => bad.line == record.stamp.line
      and bad.cooker == record.cooker
      and bad.times == [record.stamp.at]
  }
}

// Whether they're just the lines that can't be read or are out of order. Only those count against
// a batch.
pub spec fn are_found_so_far(bad_lines: [BadLine], lines: [Line]) -> Bool {
  opaque
  (every bad in bad_lines {
    1 <= bad.line <= lines.size and is_about(bad, lines[bad.line - 1])
  })
    and every at, line in lines {
      untrusted.reports(bad_lines, at + 1) == is_found_at_once(line, lines)
    }
}

// Whether they're just the bad lines that could belong to the batch at `at`, or as many as it
// keeps.
pub spec fn are_doubts(doubts: [Int], bad_lines: [BadLine], all: [Batch], at: Int) -> Bool {
  opaque
  doubts.size <= max_bad_lines
    and (every line in doubts {
      any bad in bad_lines {
        bad.line == line and untrusted.could_belong(line, bad.cooker, bad.times, all, at)
      }
    })
    and (doubts.size == max_bad_lines or every bad in bad_lines {
      if untrusted.could_belong(bad.line, bad.cooker, bad.times, all, at) { doubts.has(bad.line) }
    })
}

// A bad line may have been a low reading or a basket, so it counts against each batch that it could
// belong to, by its place in the log or by its time.
pub fn mark(edit all: List<Batch>, bad_lines: [BadLine]) {
  proved require untrusted.is_by_line(bad_lines), every bad in bad_lines { bad.line >= 1 }
  claim all.size == (old all).size
  claim every at, batch in all {
    batch == Batch { ..(old all)[at], bad_lines: batch.bad_lines }
  }

  claim every at, batch in all { are_doubts(batch.bad_lines, bad_lines, old all, at) }

  by_time = index_by_time(bad_lines)

  // Any line after the cooker's previous batch last changed phase could have loaded this one.
  var last_change = Map<Text, Int>()
  for at, edit batch in all {
    // The batches before this one are marked, and `last_change` covers just those.
    invariant are_last_changes(last_change, old all, at)
    invariant every done in 0..at { are_doubts(all[done].bad_lines, bad_lines, old all, done) }

    after = last_change.get(batch.cooker) else 0
    batch.bad_lines = doubts_about(batch, after, bad_lines, by_time)
    if batch.phases.last() is some(change) {
      last_change[batch.cooker] = max(after, change.stamp.line)
    }
  }
}

// Returns each time of each bad line, with that line's position, in order of time.
fn index_by_time(bad_lines: [BadLine]) -> List<(Moment, Size)> {
  claim is_index_of(result, bad_lines)

  var by_time = List<(Moment, Size)>()
  for position, bad in bad_lines { by_time.append(bad.times.map(at => (at, position))) }

  by_time.sort()
  by_time
}

// Returns the bad lines from `after` to the batch's end, and then those of the batch's own time,
// for as long as there's room.
fn doubts_about(
  batch: Batch,
  after: Int,
  bad_lines: [BadLine],
  by_time: [(Moment, Size)],
) -> List<Int> {
  proved require untrusted.is_by_line(bad_lines), is_index_of(by_time, bad_lines)
  claim are_near(result, bad_lines, batch, after)

  from = bad_lines.partition_point(bad => bad.line <= after)
  to = bad_lines.partition_point(bad => bad.line <= (batch.ended_on else bad.line))
  var lines = List<Int>()
  for position in from..to {
    invariant every done in from..position {
      if could_be_about(bad_lines[done], batch.cooker) { lines.has(bad_lines[done].line) }
    }

    if could_be_about(bad_lines[position], batch.cooker) { lines.push(bad_lines[position].line) }
    if lines.size == max_bad_lines { return lines }
  }

  (first, end) = batch.range_during(by_time, pair => pair.0)
  for at in first..end {
    invariant lines.size < max_bad_lines
    invariant every line in lines {
      any bad in bad_lines { bad.line == line and is_near(bad, batch, after) }
    }

    invariant every done in from..to {
      if could_be_about(bad_lines[done], batch.cooker) { lines.has(bad_lines[done].line) }
    }

    invariant every done in first..at {
      if could_be_about(bad_lines[by_time[done].1], batch.cooker) {
        lines.has(bad_lines[by_time[done].1].line)
      }
    }

    bad = bad_lines[by_time[at].1]
    if could_be_about(bad, batch.cooker) { lines.push_unique(bad.line) }
    if lines.size == max_bad_lines { break }
  }

  lines.sort()
  lines
}

fn could_be_about(bad: BadLine, cooker: Str) -> Bool {
  named = bad.cooker else return true
  named == cooker
}
