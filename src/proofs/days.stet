// Why a day on which the log tells of a batch is one of that batch's own days.
part of promises

proof fn logged_is_active(day: Date, batch: Batch, lines: [Line]) {
  require faithful.is_numbered(lines), faithful.is_faithful(batch, lines)
  claim if is_logged_on(day, batch, lines) { selection.is_active_on(day, batch) }
}
