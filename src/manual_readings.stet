// Gives each batch the operators' readings of its own time. They're held until the log ends, as
// they may be entered anywhere in it.
part proofs/manual_readings

import ./batches { Batch }
import ./faithful
import ./readings { ManualReading }
import ./records { BadLine, Line }
import ./untrusted

// `text` is the reading's line, which is reported if it falls in no batch.
pub data ManualEntry { reading: ManualReading, text: Text, is_placed: Bool = false }

spec fn has_entry(entries: [ManualEntry], reading: ManualReading) -> Bool {
  any entry in entries { entry.reading == reading }
}

// Whether each cooker's entries are its MANUAL lines.
pub spec fn are_entries_of(manual: Map<Text, List<ManualEntry>>, lines: [Line]) -> Bool {
  every cooker: Text, reading: ManualReading {
    faithful.is_logged(lines, faithful.manual_record(cooker, reading))
      == (manual.get(cooker) is some(entries) and has_entry(entries, reading))
  }
}

pub spec fn is_none_placed(manual: Map<Text, List<ManualEntry>>) -> Bool {
  every _, entries in manual {
    every entry in entries { not entry.is_placed }
  }
}

// Whether they're just the manual readings that fall in no batch.
pub spec fn are_strays(bad_lines: [BadLine], lines: [Line], all: [Batch]) -> Bool {
  (every bad in bad_lines { 1 <= bad.line <= lines.size }) and every at, line in lines {
    untrusted.reports(bad_lines, at + 1)
      == (line is :record(record) and untrusted.is_stray(record, all))
  }
}

pub fn hold(
  edit manual: Map<Text, List<ManualEntry>>,
  cooker: Str,
  take reading: ManualReading,
  bytes: [u8],
) {
  manual.get_or_insert(cooker, []).push(ManualEntry { reading, text: bytes.utf8_lossy() })
}

// Returns the readings that fall in no batch, since a mistyped cooker or date could hide a low one.
pub fn place(
  edit all: List<Batch>,
  take manual: Map<Text, List<ManualEntry>>,
  lines: ProofOnly<List<Line>>,
) -> List<BadLine> {
  proved require faithful.is_numbered(lines), are_entries_of(manual, lines)
  proved require is_none_placed(manual)
  proved require every batch in all { batch.readings.manual.is_empty() }
  claim all.size == (old all).size
  claim every at, batch in all {
    faithful.is_same_cook(batch, (old all)[at]) and batch.bad_lines == (old all)[at].bad_lines
  }

  claim every batch in all { faithful.has_manual_readings(batch, lines) }
  claim are_strays(result, lines, all)

  sort_entries(edit manual, lines)
  spec before = all
  for at, edit batch in all {
    invariant are_entries_of(manual, lines)
    invariant every _, entries in manual { is_by_time(entries) }
    invariant every cooker, entries in manual {
      every entry in entries {
        entry.is_placed == any i in 0..at {
          faithful.was_running(before[i], faithful.manual_record(cooker, entry.reading))
        }
      }
    }

    invariant every i in 0..at { faithful.has_manual_readings(all[i], lines) }
    invariant every i in at..all.size { all[i].readings.manual.is_empty() }

    edit entries = manual.get(batch.cooker) else continue
    place_entries(edit batch, edit entries)
  }

  strays = list_strays(manual)
  proof unplaced_are_strays(strays, manual, lines, all)
  strays
}

fn sort_entries(edit manual: Map<Text, List<ManualEntry>>, lines: ProofOnly<List<Line>>) {
  proved require are_entries_of(manual, lines)
  proved require is_none_placed(manual)
  claim are_entries_of(manual, lines)
  claim is_none_placed(manual)
  claim every _, entries in manual { is_by_time(entries) }

  for _, edit entries in manual { entries.sort_by(entry => entry.reading.stamp.at) }
}

// Gives the batch those of its cooker's entries that are of its own time.
fn place_entries(edit batch: Batch, edit entries: List<ManualEntry>) {
  proved require is_by_time(entries), batch.readings.manual.is_empty()
  claim faithful.is_same_cook(batch, old batch) and batch.bad_lines == old batch.bad_lines
  claim entries.size == (old entries).size
  claim every at, entry in entries {
    entry.reading == (old entries)[at].reading
      and entry.is_placed
        == ((old entries)[at].is_placed or batch.start <= entry.reading.stamp.at <= batch.end)
  }

  claim every reading: ManualReading {
    batch.readings.manual.has(reading)
      == (has_entry(entries, reading) and batch.start <= reading.stamp.at <= batch.end)
  }

  (first, end) = batch.range_during(entries, entry => entry.reading.stamp.at)
  for edit entry in entries[first..end] {
    batch.readings.manual.push(entry.reading)
    entry.is_placed = true
  }
}

fn list_strays(manual: Map<Text, List<ManualEntry>>) -> List<BadLine> {
  claim lists_unplaced(result, manual)

  var strays = List<BadLine>()
  for _, entries in manual { strays.append(unplaced(entries)) }
  strays
}

fn unplaced(entries: [ManualEntry]) -> List<BadLine> {
  claim every bad in result { has_unplaced(entries, bad.line) }
  claim every entry in entries {
    entry.is_placed or untrusted.reports(result, entry.reading.stamp.line)
  }

  entries.filter(entry => not entry.is_placed).map(entry => {
    stamp = entry.reading.stamp
    BadLine { line: stamp.line, text: entry.text, fault: :in_no_batch, times: [stamp.at] }
  })
}
