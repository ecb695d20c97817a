// Chooses what a review holds: one day's batches and bad lines, or the whole log's. Each batch has
// been judged by the whole log before that, so the choice can't change its result.
import time { Date }
import ./outcome { Listed, Outcome }

// `batches` and `bad_lines` are positions in the whole log's, so that all keep their numbers.
pub data Selection { day: Date?, batches: List<Size>, listed: List<Listed>, bad_lines: List<Size> }

pub fn select(whole: Outcome, day: Date?) -> Selection {
  all = whole.log.batches
  Selection {
    day,
    batches: positions_where(all, batch => is_shown(batch.began.date(), day)),
    listed: whole.listed.filter(entry => is_shown(all[entry.batch].began.date(), day)),
    bad_lines: positions_where(
      whole.log.bad_lines,
      bad => day is none or is_shown(bad.date(), day),
    ),
  }
}

// A bad line with no date is in every day's review, or it would be passed over by them all.
fn is_shown(date: Date?, day: Date?) -> Bool { day is none or date is none or date == day }

fn positions_where<T>(items: [T], is_wanted: fn(T) -> Bool) -> List<Size> {
  var positions = List<Size>()
  for at, item in items {
    if is_wanted(item) { positions.push(at) }
  }

  positions
}

pub fn Selection.is_empty(self) -> Bool { @batches.is_empty() and @bad_lines.is_empty() }

// A batch with no baskets or a bad line needs a person too, though it puts no basket on the list.
pub fn Selection.is_all_clear(self, whole: Outcome) -> Bool {
  @batches.all(at => whole.reviews[at].passes()) and @bad_lines.is_empty()
}
