// Which of a log's lines can't be trusted. This is only used in claims.
import time { Date }
import ./batches { Batch }
import ./evidence { record_on }
import ./faithful
import ./records { BadLine, Line, Record }
import ./stated

// Whether one of the cooker's own records, on an earlier line, has a later time.
pub spec fn is_late(record: Record, lines: [Line]) -> Bool {
  record.event is not :manual(_, _) and any at, line in lines {
    at + 1 < record.stamp.line
      and line is :record(earlier)
      and earlier.event is not :manual(_, _)
      and earlier.cooker == record.cooker
      and earlier.stamp.at > record.stamp.at
  }
}

// Whether it's a manual reading that falls in no batch.
pub spec fn is_stray(record: Record, batches: [Batch]) -> Bool {
  record.event is :manual(_, _)
    and every batch in batches { not faithful.was_running(batch, record) }
}

// Whether the cooker has a LOAD or PHASE line before the line `end`, and the last isn't `done`.
pub spec fn is_occupied(lines: [Line], cooker: Text, end: Int) -> Bool {
  any last in 1..end {
    record_on(lines, last, cooker) is some(record)
      and faithful.needs_batch(record)
      and every later in last + 1..end {
        record_on(lines, later, cooker)?.event is not some(:load(_, _) | :phase(_))
      }
  }
}

// Whether an empty cooker reads above 100 C on the line `first`, and neither reads less nor begins
// a batch before `end`.
pub spec fn is_hot_run(lines: [Line], cooker: Text, first: Int, end: Int) -> Bool {
  evidence.is_reading(lines, first, cooker)
    and not is_occupied(lines, cooker, first)
    and every line in first..end {
      if record_on(lines, line, cooker) is some(record) {
        not faithful.needs_batch(record)
          and if record.event is :temperature(celsius) { celsius > stated.hot_celsius }
      }
    }
}

pub spec fn is_in_hot_run(lines: [Line], cooker: Text, end: Int) -> Bool {
  any first in 1..end { is_hot_run(lines, cooker, first, end) }
}

pub spec fn begins_hot_run(record: Record, lines: [Line]) -> Bool {
  line = record.stamp.line
  is_hot_run(lines, record.cooker, line, line + 1) and not is_in_hot_run(lines, record.cooker, line)
}

pub spec fn is_untrusted(line: Line, lines: [Line], batches: [Batch]) -> Bool {
  match line {
    :blank => false
    :bad(_) => true
    :record(record) =>
      is_late(record, lines) or is_stray(record, batches) or begins_hot_run(record, lines)
  }
}

// Whether it's a LOAD, PHASE or TEMP line that isn't bad.
pub spec fn is_sound(lines: [Line], line: Int) -> Bool {
  1 <= line <= lines.size
    and lines[line - 1] is :record(record)
    and record.event is not :manual(_, _)
    and not is_late(record, lines)
    and not begins_hot_run(record, lines)
}

// Whether `other` is the nearest sound line before `line`, or the nearest after it.
pub spec fn is_neighbour(lines: [Line], line: Int, other: Int) -> Bool {
  other != line and is_sound(lines, other) and every between in 1..=lines.size {
    if other < between < line or line < between < other { not is_sound(lines, between) }
  }
}

pub spec fn date_on(lines: [Line], line: Int) -> Date? {
  if 1 <= line <= lines.size and lines[line - 1] is :record(record) {
    record.stamp.date()
  } else {
    none
  }
}

pub spec fn has_neighbour_on(date: Date, lines: [Line], line: Int) -> Bool {
  any other in 1..=lines.size {
    is_neighbour(lines, line, other) and date_on(lines, other) == date
  }
}

pub spec fn has_neighbours(lines: [Line], line: Int) -> Bool {
  any other in 1..=lines.size { is_neighbour(lines, line, other) }
}

pub spec fn reports(bad_lines: [BadLine], line: Int) -> Bool {
  any bad in bad_lines { bad.line == line }
}

// Whether a line is reported exactly if it can't be trusted.
pub spec fn are_bad_lines_of(bad_lines: [BadLine], lines: [Line], batches: [Batch]) -> Bool {
  (every bad in bad_lines { 1 <= bad.line <= lines.size }) and every at, line in lines {
    reports(bad_lines, at + 1) == is_untrusted(line, lines, batches)
  }
}

// Whether each reading above 100 C is in a batch, or else in a run whose first line is reported.
pub spec fn misses_no_heat(bad_lines: [BadLine], lines: [Line], batches: [Batch]) -> Bool {
  every line in lines {
    if line is :record(record)
        and record.event is :temperature(celsius)
        and celsius > stated.hot_celsius {
      (any batch in batches { faithful.belongs(record, batch) })
        or is_reported_run(bad_lines, lines, record.cooker, record.stamp.line)
    }
  }
}

pub spec fn is_reported_run(bad_lines: [BadLine], lines: [Line], cooker: Text, last: Int) -> Bool {
  any first in 1..=last {
    reports(bad_lines, first) and is_hot_run(lines, cooker, first, last + 1)
  }
}

// Whether a line comes before the end of the batch at `at`, and after the cooker's earlier batches
// last changed phase.
pub spec fn lies_in(line: Int, batches: [Batch], at: Int) -> Bool {
  0 <= at < batches.size
    and (if batches[at].ended_on is some(end) { line <= end })
    and every earlier in 0..at {
      if batches[earlier].cooker == batches[at].cooker
          and batches[earlier].phases.last() is some(change) {
        change.stamp.line < line
      }
    }
}

// Whether a line could be about the batch at `at`, given what's known of its cooker and its times.
pub spec fn could_belong(
  line: Int,
  cooker: Text?,
  times: [Moment],
  batches: [Batch],
  at: Int,
) -> Bool {
  0 <= at < batches.size
    and (cooker is none or cooker == batches[at].cooker)
    and (lies_in(line, batches, at)
      or any moment in times { batches[at].start <= moment <= batches[at].end })
}

pub spec fn counts_against(line: Int, lines: [Line], batches: [Batch], at: Int) -> Bool {
  1 <= line <= lines.size and match lines[line - 1] {
    :blank => false
    :bad(bad) => could_belong(line, bad.cooker, bad.times, batches, at)
    :record(record) =>
      is_late(record, lines) and could_belong(line, record.cooker, [record.stamp.at], batches, at)
  }
}

// Whether each batch is put in doubt by just the lines that count against it, or by 100 of them.
pub spec fn are_doubts_of(batches: [Batch], lines: [Line]) -> Bool {
  every at, batch in batches {
    (every line in batch.bad_lines { counts_against(line, lines, batches, at) })
      and (batch.bad_lines.size == stated.bad_lines_per_batch or every line: Int {
        if counts_against(line, lines, batches, at) { batch.bad_lines.has(line) }
      })
  }
}

// Whether they're in the log's order.
pub spec fn is_by_line(bad_lines: [BadLine]) -> Bool {
  every at, bad in bad_lines {
    every earlier in 0..at { bad_lines[earlier].line <= bad.line }
  }
}
