// Which of a log's lines can't be trusted. This is only used in claims.
import ./batches { Batch }
import ./faithful
import ./records { BadLine, Line, Record }

// Whether one of the cooker's own records, on an earlier line, has a later time.
pub spec fn is_late(record: Record, lines: [Line]) -> Bool {
  record.event is not :manual(_, _) and any at, line in lines {
    at + 1 < record.stamp.line
      and line is :record(earlier)
      and earlier.event is not :manual(_, _)
      and earlier.cooker == record.cooker
      and earlier.stamp.at > record.stamp.at
  }
}

// Whether it's a manual reading that falls in no batch.
pub spec fn is_stray(record: Record, batches: [Batch]) -> Bool {
  record.event is :manual(_, _)
    and every batch in batches { not faithful.was_running(batch, record) }
}

pub spec fn is_untrusted(line: Line, lines: [Line], batches: [Batch]) -> Bool {
  match line {
    :blank => false
    :bad(_) => true
    :record(record) => is_late(record, lines) or is_stray(record, batches)
  }
}

pub spec fn reports(bad_lines: [BadLine], line: Int) -> Bool {
  any bad in bad_lines { bad.line == line }
}

// Whether a line is reported exactly if it can't be trusted.
pub spec fn are_bad_lines_of(bad_lines: [BadLine], lines: [Line], batches: [Batch]) -> Bool {
  (every bad in bad_lines { 1 <= bad.line <= lines.size }) and every at, line in lines {
    reports(bad_lines, at + 1) == is_untrusted(line, lines, batches)
  }
}
