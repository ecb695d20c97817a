// Why just the manual readings that fall in no batch are reported.
part of manual_readings

spec fn is_by_time(entries: [ManualEntry]) -> Bool {
  every at, entry in entries {
    every earlier in 0..at { entries[earlier].reading.stamp.at <= entry.reading.stamp.at }
  }
}

spec fn has_unplaced(entries: [ManualEntry], line: Int) -> Bool {
  any entry in entries { not entry.is_placed and entry.reading.stamp.line == line }
}

spec fn lists_unplaced(bad_lines: [BadLine], manual: Map<Text, List<ManualEntry>>) -> Bool {
  (every bad in bad_lines {
    any _, entries in manual { has_unplaced(entries, bad.line) }
  })
    and every _, entries in manual {
      every entry in entries {
        entry.is_placed or untrusted.reports(bad_lines, entry.reading.stamp.line)
      }
    }
}

proof fn unplaced_are_strays(
  strays: [BadLine],
  manual: Map<Text, List<ManualEntry>>,
  lines: [Line],
  all: [Batch],
) {
  require faithful.is_numbered(lines), are_entries_of(manual, lines), lists_unplaced(strays, manual)
  require every cooker, entries in manual {
    every entry in entries {
      entry.is_placed == not untrusted.is_stray(faithful.manual_record(cooker, entry.reading), all)
    }
  }

  claim are_strays(strays, lines, all)

  prove every cooker, entries in manual {
    every entry in entries {
      faithful.is_logged(lines, faithful.manual_record(cooker, entry.reading))
    }
  }

  prove every line in lines {
    if line is :record(record) and record.event is :manual(celsius, operator) {
      reading = ManualReading { stamp: record.stamp, celsius, operator }
      faithful.is_logged(lines, faithful.manual_record(record.cooker, reading))
        and manual.get(record.cooker) is some(entries)
        and has_entry(entries, reading)
    }
  } by {
    if line is :record(record) and record.event is :manual(celsius, operator) {
      has_its_entry(manual, lines, record.cooker, ManualReading {
        stamp: record.stamp,
        celsius,
        operator,
      })
    }
  }
}

proof fn has_its_entry(
  manual: Map<Text, List<ManualEntry>>,
  lines: [Line],
  cooker: Text,
  reading: ManualReading,
) {
  require are_entries_of(manual, lines),
    faithful.is_logged(lines, faithful.manual_record(cooker, reading))
  claim manual.get(cooker) is some(entries) and has_entry(entries, reading)
}
