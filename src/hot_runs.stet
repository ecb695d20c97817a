// Follows each empty cooker's runs of readings above 100 C, since a load may have been cooked there
// with no record.
part proofs/hot_runs

import ./batches { Batch, Rebuilder }
import ./faithful
import ./readings { boiling_point }
import ./records { BadLine, Line, Record }
import ./stated
import ./untrusted

pub spec fn knows_empty_cookers(rebuilder: Rebuilder, lines: [Line]) -> Bool {
  every cooker: Text {
    rebuilder.has_open_batch(cooker) == untrusted.is_occupied(lines, cooker, lines.size + 1)
  }
}

// Whether they're just the cookers that are in a run at the end of these lines.
pub spec fn are_hot_cookers(hot_cookers: Set<Text>, lines: [Line]) -> Bool {
  every cooker: Text {
    hot_cookers.has(cooker) == untrusted.is_in_hot_run(lines, cooker, lines.size + 1)
  }
}

// Whether a line begins a hot run, and isn't reported as out of order instead.
pub spec fn is_hot_line(line: Line, lines: [Line]) -> Bool {
  line is :record(record)
    and untrusted.begins_hot_run(record, lines)
    and not untrusted.is_late(record, lines)
}

pub spec fn are_hot_lines(hot_lines: [BadLine], lines: [Line]) -> Bool {
  opaque
  (every bad in hot_lines { 1 <= bad.line <= lines.size }) and every at, line in lines {
    untrusted.reports(hot_lines, at + 1) == is_hot_line(line, lines)
  }
}

// Returns whether the record begins a run of hot readings from an empty cooker.
pub fn track(
  edit hot_cookers: Set<Text>,
  record: Record,
  rebuilder: Rebuilder,
  lines: ProofOnly<List<Line>>,
) -> Bool {
  proved require are_hot_cookers(hot_cookers, lines), knows_empty_cookers(rebuilder, lines)
  proved require faithful.is_next_line(record, lines), record.event is not :manual(_, _)
  claim are_hot_cookers(hot_cookers, lines + [:record(record)])
  claim result == untrusted.begins_hot_run(record, lines + [:record(record)])

  proof runs_go_on(lines, :record(record))
  if record.event is :temperature(celsius) and celsius > boiling_point {
    return not rebuilder.has_open_batch(record.cooker) and hot_cookers.add(record.cooker)
  }

  // Any other record ends a run, but for `done`, which begins no batch.
  if record.event != :phase(:done) { _ = hot_cookers.swap_remove(record.cooker) }
  false
}
