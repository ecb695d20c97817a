// Notices when a cooker's own records go back in time. Sorting them would hide a clock that was set
// back, and could fill one batch's gap with another's readings. So a late record is used where it
// stands, and reported.
import ./faithful
import ./records { Line, Record }
import ./untrusted

// Whether each cooker that has records of its own is mapped to the latest of their times.
pub spec fn are_latest_times(latest_times: Map<Text, Moment>, lines: [Line]) -> Bool {
  (every line in lines {
    if line is :record(record) and record.event is not :manual(_, _) {
      latest_times.get(record.cooker) is some(latest) and record.stamp.at <= latest
    }
  })
    and every cooker, latest in latest_times {
      any line in lines {
        line is :record(record)
          and record.event is not :manual(_, _)
          and record.cooker == cooker
          and record.stamp.at == latest
      }
    }
}

// Returns whether the record is out of order. `lines` is the log before it.
pub fn track(
  edit latest_times: Map<Text, Moment>,
  record: Record,
  lines: ProofOnly<List<Line>>,
) -> Bool {
  proved require are_latest_times(latest_times, lines), faithful.is_next_line(record, lines)
  proved require record.event is not :manual(_, _)
  claim are_latest_times(latest_times, lines + [:record(record)])
  claim result == untrusted.is_late(record, lines)

  Record { stamp, cooker, .. } = record
  edit latest = latest_times.get_or_insert(cooker, stamp.at)
  if stamp.at < latest { return true }
  latest = stamp.at
  false
}
