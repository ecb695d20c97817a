// Why each batch is put in doubt by just the lines that count against it.
part of doubts

pub proof fn one_more_line(before: [BadLine], after: [BadLine], lines: [Line], line: Line) {
  require faithful.is_numbered(lines + [line]),
    are_found_so_far(before, lines),
    untrusted.is_by_line(before)
  require if is_found_at_once(line, lines) {
    after.size == before.size + 1
      and after[..before.size] == before
      and is_about(after[before.size], line)
  } else {
    after == before
  }

  claim are_found_so_far(after, lines + [line]) and untrusted.is_by_line(after)
}

spec fn is_index_of(by_time: [(Moment, Size)], bad_lines: [BadLine]) -> Bool {
  (every at, pair in by_time {
    every earlier in 0..at { by_time[earlier].0 <= pair.0 }
  })
    and (every pair in by_time {
      pair.1 < bad_lines.size and bad_lines[pair.1].times.has(pair.0)
    })
    and every position, bad in bad_lines {
      every at in bad.times {
        any pair in by_time { pair.0 == at and pair.1 == position }
      }
    }
}

spec fn is_near(bad: BadLine, batch: Batch, after: Int) -> Bool {
  (bad.cooker is none or bad.cooker == batch.cooker)
    and (after < bad.line <= (batch.ended_on else bad.line)
      or any at in bad.times { batch.start <= at <= batch.end })
}

spec fn are_near(doubts: [Int], bad_lines: [BadLine], batch: Batch, after: Int) -> Bool {
  doubts.size <= max_bad_lines
    and (every line in doubts {
      any bad in bad_lines { bad.line == line and is_near(bad, batch, after) }
    })
    and (doubts.size == max_bad_lines or every bad in bad_lines {
      if is_near(bad, batch, after) { doubts.has(bad.line) }
    })
}

// Whether each cooker is mapped to the last change of phase in its batches before `end`.
spec fn are_last_changes(last_change: Map<Text, Int>, all: [Batch], end: Int) -> Bool {
  0 <= end <= all.size
    and (every at in 0..end {
      if all[at].phases.last() is some(change) {
        change.stamp.line <= (last_change.get(all[at].cooker) else 0)
      }
    })
    and every cooker, line in last_change {
      line == 0 or any at in 0..end {
        all[at].cooker == cooker
          and all[at].phases.last() is some(change)
          and change.stamp.line == line
      }
    }
}

pub proof fn marks_are_right(found: [BadLine], before: [Batch], after: [Batch], lines: [Line]) {
  require faithful.is_numbered(lines), are_found_so_far(found, lines), after.size == before.size
  require every at, batch in after {
    faithful.is_same_cook(batch, before[at]) and are_doubts(batch.bad_lines, found, before, at)
  }

  claim untrusted.are_doubts_of(after, lines)
  claim every batch in after { batch.bad_lines.size <= max_bad_lines }
}
