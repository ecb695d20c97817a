// Why a log that has been read to its end is still faithful to its lines.
part of cook_log

// Whether two batches differ only in their manual readings and bad lines.
spec fn is_same_cook(a: Batch, b: Batch) -> Bool {
  a.readings.recorded == b.readings.recorded
    and a == Batch { ..b, readings: a.readings, bad_lines: a.bad_lines }
}

proof fn mark_changes_nothing(before: Batch, after: Batch, lines: [Line]) {
  require faithful.is_faithful(before, lines), is_same_cook(after, before)
  claim faithful.is_faithful(after, lines)
}

proof fn marks_change_nothing(before: [Batch], after: [Batch], lines: [Line]) {
  require faithful.are_batches_of(before, lines), after.size == before.size
  require every at, batch in after { is_same_cook(batch, before[at]) }
  claim faithful.are_batches_of(after, lines)

  prove every at, batch in after { faithful.is_faithful(batch, lines) } by {
    mark_changes_nothing(before[at], batch, lines)
  }
}

spec fn has_entry(entries: [ManualEntry], reading: ManualReading) -> Bool {
  any entry in entries { entry.reading == reading }
}

// Whether each cooker's entries are its MANUAL lines.
spec fn are_entries_of(manual: Map<Text, List<ManualEntry>>, lines: [Line]) -> Bool {
  every cooker: Text, reading: ManualReading {
    faithful.is_logged(lines, faithful.manual_record(cooker, reading))
      == (manual.get(cooker) is some(entries) and has_entry(entries, reading))
  }
}

spec fn is_by_time(entries: [ManualEntry]) -> Bool {
  every at, entry in entries {
    every earlier in 0..at { entries[earlier].reading.stamp.at <= entry.reading.stamp.at }
  }
}
