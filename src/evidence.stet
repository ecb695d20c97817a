// What the log itself has to show before a basket may be left off the list. It speaks only of
// numbered lines, and not of batches, so a mistake in the rules for batches can't hide in it. This
// is only used in claims.
import ./records { Event, Line, Record }

pub spec fn record_on(lines: [Line], line: Int, cooker: Text) -> Record? {
  if 1 <= line <= lines.size and lines[line - 1] is :record(record) and record.cooker == cooker {
    record
  } else {
    none
  }
}

pub spec fn is_phase(lines: [Line], line: Int, cooker: Text) -> Bool {
  record_on(lines, line, cooker)?.event is some(:phase(_))
}

// Whether a basket is still in its cooker on the line `last`. The cooker hasn't been emptied,
// aborted, or loaded again after it started.
pub spec fn stays_in(lines: [Line], load: Record, last: Int) -> Bool {
  every line in load.stamp.line..=last {
    match record_on(lines, line, load.cooker)?.event {
      some(:phase(:done | :abort)) => false
      some(:load(_, _)) => every earlier in load.stamp.line..line {
        not is_phase(lines, earlier, load.cooker)
      }
      else => true
    }
  }
}

// Whether the cooker goes into its cook on the line `first`, and into no other phase before `end`.
pub spec fn cooks(lines: [Line], cooker: Text, first: Int, end: Int) -> Bool {
  record_on(lines, first, cooker)?.event == :phase(:cook) and every line in first..end {
    if record_on(lines, line, cooker)?.event is some(:phase(phase)) { phase == :cook }
  }
}

pub spec fn is_completed_on(lines: [Line], load: Record, cook: Int, cool: Int) -> Bool {
  load.stamp.line < cook < cool
    and cooks(lines, load.cooker, cook, cool)
    and record_on(lines, cool, load.cooker)?.event == :phase(:cool)
    and stays_in(lines, load, cool)
}

// Whether a cook began after the basket was loaded, and went straight on to cooling with the basket
// still inside.
pub spec fn has_completed_cook(lines: [Line], load: Record) -> Bool {
  any cook in 1..=lines.size {
    any cool in 1..=lines.size { is_completed_on(lines, load, cook, cool) }
  }
}
