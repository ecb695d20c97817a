// Finds the dates of the sound lines on either side of a bad one. Whether a manual reading is bad
// isn't known until the log ends, so all of the dates are kept, with one entry for each change.
part proofs/neighbours

import time { Date }
import ./faithful
import ./hot_runs
import ./records { Line, Record }
import ./untrusted { date_on, has_neighbour_on, has_neighbours, is_neighbour, is_sound }

// The lines `first` and `last` are sound, and have this date, as does any sound line between them.
pub data Span { first: Int, last: Int, date: Date }

// Whether they're in the log's order, and hold all of its sound lines.
pub spec fn are_spans_of(spans: [Span], lines: [Line]) -> Bool {
  opaque
  (every at, span in spans {
    span.first <= span.last
      and is_sound(lines, span.first)
      and is_sound(lines, span.last)
      and every earlier in 0..at { spans[earlier].last < span.first }
  })
    and every line in 1..=lines.size {
      if is_sound(lines, line) {
        any span in spans {
          span.first <= line <= span.last and date_on(lines, line) == span.date
        }
      }
    }
}

// Takes a sound line. `lines` is the log before it.
pub fn add(edit spans: List<Span>, record: Record, lines: ProofOnly<List<Line>>) {
  spec longer = lines + [:record(record)]
  proved require are_spans_of(spans, lines), faithful.is_next_line(record, lines)
  proved require record.event is not :manual(_, _), not untrusted.is_late(record, lines)
  proved require not untrusted.begins_hot_run(record, longer)
  claim are_spans_of(spans, longer)

  proof spans_stay(spans, lines, :record(record))
  stamp = record.stamp
  date = stamp.date()
  if edit spans.last() is some(span) and span.date == date {
    span.last = stamp.line
  } else {
    spans.push(Span { first: stamp.line, last: stamp.line, date })
  }
}

// Returns the date of each neighbour that the line has.
pub fn dates(line: Int, spans: [Span], lines: ProofOnly<List<Line>>) -> List<Date> {
  proved require are_spans_of(spans, lines)
  claim every date: Date { result.has(date) == has_neighbour_on(date, lines, line) }
  claim result.is_empty() == not has_neighbours(lines, line)

  begun = spans.partition_point(span => span.first < line)
  ended = spans.partition_point(span => span.last <= line)
  proof if begun > 0 { reaches_neighbour(lines, line, spans[begun - 1].first) }
  proof if ended < spans.size { reaches_neighbour(lines, line, spans[ended].last) }

  var found = List<Date>()
  if begun > 0 { found.push(spans[begun - 1].date) }
  if ended < spans.size { found.push(spans[ended].date) }
  found
}
