// Why the spans give the dates of a line's neighbours.
part of neighbours

// Whether `longer` is the log with one more line, which makes no difference to those before it.
spec fn goes_on(lines: [Line], longer: [Line]) -> Bool {
  longer.size == lines.size + 1 and every line in 1..=lines.size {
    is_sound(longer, line) == is_sound(lines, line)
      and date_on(longer, line) == date_on(lines, line)
  }
}

// Going from any sound line toward `line` leads to a neighbour.
proof fn reaches_neighbour(lines: [Line], line: Int, from: Int) {
  require is_sound(lines, from), from != line
  claim has_neighbour_from(lines, line, from)
  decreases (line - from).abs()

  prove every closer in 1..=lines.size {
    if is_sound(lines, closer) and (from < closer < line or line < closer < from) {
      has_neighbour_from(lines, line, from)
    }
  } by {
    reaches_neighbour(lines, line, closer)
  }
}

spec fn has_neighbour_from(lines: [Line], line: Int, from: Int) -> Bool {
  any other in 1..=lines.size {
    is_neighbour(lines, line, other) and (from <= other < line or line < other <= from)
  }
}

// One more line makes no difference to which are sound before it, or to the spans unless it's
// sound.
pub proof fn spans_stay(spans: [Span], lines: [Line], line: Line) {
  spec longer = lines + [line]

  require faithful.is_numbered(longer), are_spans_of(spans, lines)

  claim goes_on(lines, longer)
  claim is_sound(longer, longer.size)
    == (line is :record(record)
      and record.event is not :manual(_, _)
      and not untrusted.is_late(record, lines)
      and not untrusted.begins_hot_run(record, longer))
  claim is_sound(longer, longer.size) or are_spans_of(spans, longer)

  prove every earlier in 1..=lines.size {
    is_sound(longer, earlier) == is_sound(lines, earlier)
  } by {
    if lines[earlier - 1] is :record(record) { hot_runs.stays_first(record, lines, line) }
  }
}
