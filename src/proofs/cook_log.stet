// Why a log that has been read to its end is still faithful to its lines.
part of cook_log

proof fn mark_changes_nothing(before: Batch, after: Batch, lines: [Line]) {
  require faithful.is_faithful(before, lines), faithful.is_same_cook(after, before)
  claim faithful.is_faithful(after, lines)
}

proof fn marks_change_nothing(before: [Batch], after: [Batch], lines: [Line]) {
  require faithful.are_batches_of(before, lines), after.size == before.size
  require every at, batch in after { faithful.is_same_cook(batch, before[at]) }
  claim faithful.are_batches_of(after, lines)

  prove every at, batch in after { faithful.is_faithful(batch, lines) } by {
    mark_changes_nothing(before[at], batch, lines)
  }
}
