// Why the runs stay right as the log grows, and why no heat is missed.
part of hot_runs

spec fn is_hot_reading(record: Record) -> Bool {
  record.event is :temperature(celsius) and celsius > stated.hot_celsius
}

// What one more line does to a cooker's run of hot readings.
spec fn is_hot_after(lines: [Line], line: Line, cooker: Text) -> Bool {
  was_hot = untrusted.is_in_hot_run(lines, cooker, lines.size + 1)
  if line is :record(record) and record.cooker == cooker {
    if is_hot_reading(record) {
      was_hot or not untrusted.is_occupied(lines, cooker, lines.size + 1)
    } else {
      was_hot and record.event is :manual(_, _) | :phase(:done)
    }
  } else {
    was_hot
  }
}

pub proof fn runs_go_on(lines: [Line], line: Line) {
  claim every cooker: Text {
    untrusted.is_in_hot_run(lines + [line], cooker, lines.size + 2)
      == is_hot_after(lines, line, cooker)
  }
}

pub proof fn cookers_fill(lines: [Line], line: Line) {
  claim every cooker: Text {
    untrusted.is_occupied(lines + [line], cooker, lines.size + 2)
      == if line is :record(record)
          and record.cooker == cooker
          and record.event is :load(_, _) | :phase(_) {
            faithful.needs_batch(record)
          } else {
            untrusted.is_occupied(lines, cooker, lines.size + 1)
          }
  }
}

// Later lines make no difference to whether a record begins a run.
pub proof fn stays_first(record: Record, lines: [Line], line: Line) {
  require 1 <= record.stamp.line <= lines.size

  spec longer = lines + [line]
  claim untrusted.begins_hot_run(record, longer) == untrusted.begins_hot_run(record, lines)

  prove every first in 1..=lines.size {
    untrusted.is_occupied(longer, record.cooker, first)
      == untrusted.is_occupied(lines, record.cooker, first)
  }
}

pub proof fn one_more_hot_line(before: [BadLine], after: [BadLine], lines: [Line], line: Line) {
  spec longer = lines + [line]

  require faithful.is_numbered(longer), are_hot_lines(before, lines)
  require if is_hot_line(line, longer) {
    after.size == before.size + 1
      and after[..before.size] == before
      and after[before.size].line == longer.size
  } else {
    after == before
  }

  claim are_hot_lines(after, longer)

  prove every earlier in lines { is_hot_line(earlier, longer) == is_hot_line(earlier, lines) } by {
    if earlier is :record(record) { stays_first(record, lines, line) }
  }
}

// A reading is in a batch if the lines before it say that its cooker has one.
proof fn is_in_batch(lines: [Line], all: [Batch], record: Record) {
  require faithful.is_numbered(lines), faithful.are_batches_of(all, lines)
  require faithful.is_logged(lines, record), record.event is :temperature(_)
  require untrusted.is_occupied(lines, record.cooker, record.stamp.line)
  claim any batch in all { faithful.belongs(record, batch) }
}

// Following a run back leads to its first line, which is reported.
proof fn run_is_reported(
  bad_lines: [BadLine],
  lines: [Line],
  all: [Batch],
  cooker: Text,
  first: Int,
  last: Int,
) {
  require faithful.is_numbered(lines), untrusted.are_bad_lines_of(bad_lines, lines, all)
  require 1 <= first <= last, untrusted.is_hot_run(lines, cooker, first, last + 1)
  claim untrusted.is_reported_run(bad_lines, lines, cooker, last)
  decreases first

  prove every earlier in 1..first {
    if untrusted.is_hot_run(lines, cooker, earlier, first) {
      untrusted.is_reported_run(bad_lines, lines, cooker, last)
    }
  } by {
    run_is_reported(bad_lines, lines, all, cooker, earlier, last)
  }
}

pub proof fn no_heat_is_missed(bad_lines: [BadLine], lines: [Line], all: [Batch]) {
  require faithful.is_numbered(lines), faithful.are_batches_of(all, lines)
  require untrusted.are_bad_lines_of(bad_lines, lines, all)
  claim untrusted.misses_no_heat(bad_lines, lines, all)

  prove every line in lines {
    if line is :record(record) and is_hot_reading(record) {
      (any batch in all { faithful.belongs(record, batch) })
        or untrusted.is_reported_run(bad_lines, lines, record.cooker, record.stamp.line)
    }
  } by {
    if line is :record(record) {
      number = record.stamp.line
      if untrusted.is_occupied(lines, record.cooker, number) {
        is_in_batch(lines, all, record)
      } else {
        run_is_reported(bad_lines, lines, all, record.cooker, number, number)
      }
    }
  }
}
