// Reads the cookers' log a line at a time, and hands each record to the modules that follow it.
part proofs/cook_log

import ./batches { Batch, Rebuilder }
import ./doubts
import ./faithful
import ./hot_runs
import ./manual_readings { ManualEntry }
import ./neighbours { Span }
import ./readings { ManualReading }
import ./records { BadLine, Fault, Line, Record }
import ./stated
import ./time_order
import ./untrusted

// A log that has been read to its end. Its claims tie all that it holds to its lines, and only
// `LogReader.finish` can make one.
pub type CookLog {
  pub readonly lines: ProofOnly<List<Line>>,
  pub readonly batches: List<Batch>,
  pub readonly bad_lines: List<BadLine>,
  pub readonly spans: List<Span>,
}
  claim faithful.is_numbered(@lines) and @lines.size <= Int.max_value()
  claim faithful.are_batches_of(@batches, @lines)
  claim every batch in @batches { faithful.has_manual_readings(batch, @lines) }
  claim untrusted.are_bad_lines_of(@bad_lines, @lines, @batches)
    and untrusted.is_by_line(@bad_lines)
  claim untrusted.are_doubts_of(@batches, @lines)
  claim neighbours.are_spans_of(@spans, @lines)
  // A load that was cooked with no record is never passed over.
  claim untrusted.misses_no_heat(@bad_lines, @lines, @batches)
  // However many batches a wrong clock makes overlap, they can't each hold the log's bad lines.
  claim every batch in @batches { batch.bad_lines.size <= stated.bad_lines_per_batch }

pub type LogReader {
  pub readonly lines: ProofOnly<List<Line>> = proof_only([]),
  lines_read: Int = 0,
  rebuilder: Rebuilder,
  latest_times: Map<Text, Moment> = Map(),  // Of each cooker's own records.
  manual: Map<Text, List<ManualEntry>> = Map(),
  bad_lines: List<BadLine> = [],
  hot_cookers: Set<Text> = Set(),  // Those that are in a run of hot readings with no batch.
  hot_lines: List<BadLine> = [],   // Kept apart, as they count against no batch.
  spans: List<Span> = [],
}
  claim @lines_read == @lines.size and faithful.is_numbered(@lines)
  claim faithful.are_batches_of(@rebuilder.batches, @lines)
  claim manual_readings.are_entries_of(@manual, @lines)
  claim manual_readings.is_none_placed(@manual)
  claim time_order.are_latest_times(@latest_times, @lines)
  claim doubts.are_found_so_far(@bad_lines, @lines) and untrusted.is_by_line(@bad_lines)
  claim hot_runs.knows_empty_cookers(@rebuilder, @lines)
  claim hot_runs.are_hot_cookers(@hot_cookers, @lines)
  claim hot_runs.are_hot_lines(@hot_lines, @lines)
  claim neighbours.are_spans_of(@spans, @lines)

pub fn LogReader.new() -> LogReader {
  claim result.lines.size == 0

  LogReader { rebuilder: Rebuilder.new() }
}

pub fn LogReader.add_line(edit self, bytes: [u8]) {
  // `lines`, which the other claims rest on, gains just what these bytes are read as.
  spec number = (old @lines).size + 1
  claim @lines.size == number and @lines[..number - 1] == old @lines
  claim if bytes.trim().is_empty() {
    @lines[number - 1] == :blank
  } else {
    (if records.parse(number, bytes) returns record { @lines[number - 1] == :record(record) })
      and if records.parse(number, bytes) fails BadLine(bad) { @lines[number - 1] == :bad(bad) }
  }

  @lines_read += 1
  line = read_line(@lines_read, bytes)
  match line {
    :blank => {}
    :bad(bad) => @bad_lines.push(bad)
    :record(record) if record.event is :manual(celsius, operator) => {
      reading = ManualReading { stamp: record.stamp, celsius, operator }
      manual_readings.hold(edit @manual, record.cooker, reading, bytes)
    }
    :record(record) => {
      is_late = time_order.track(edit @latest_times, record, @lines)
      begins_hot_run = hot_runs.track(edit @hot_cookers, record, @rebuilder, @lines)
      if is_late {
        @bad_lines.push(bad_record(record, bytes, :out_of_order))
      } else if begins_hot_run {
        @hot_lines.push(bad_record(record, bytes, :hot_and_empty))
      } else {
        neighbours.add(edit @spans, record, @lines)
      }

      @rebuilder.add(record, @lines)
    }
  }

  // Each part is still right about the log, whether or not the line reached it.
  proof {
    if line is :record(record) and record.event is :manual(_, _) {
      batches.pass_over(@rebuilder.batches, @lines, line)
    }

    doubts.one_more_line(old @bad_lines, @bad_lines, @lines, line)
    hot_runs.one_more_hot_line(old @hot_lines, @hot_lines, @lines, line)
    hot_runs.cookers_fill(@lines, line)
    hot_runs.runs_go_on(@lines, line)
    neighbours.spans_stay(old @spans, @lines, line)
  }

  @lines = proof_only(@lines + [line])
}

fn read_line(number: Int, bytes: [u8]) -> Line {
  if bytes.trim().is_empty() { return :blank }
  :record(records.parse(number, bytes) catch BadLine(bad) { return :bad(bad) })
}

fn bad_record(record: Record, bytes: [u8], fault: Fault) -> BadLine {
  Record { stamp, cooker, .. } = record
  BadLine { line: stamp.line, text: bytes.utf8_lossy(), fault, times: [stamp.at], cooker }
}

pub fn LogReader.finish(take self) -> CookLog {
  claim result.lines == old @lines

  lines = @lines
  var all = (take @rebuilder).finish(), bad_lines = take @bad_lines
  spec rebuilt = all
  doubts.mark(edit all, bad_lines)
  spec found = bad_lines
  strays = manual_readings.place(edit all, take @manual, lines)
  bad_lines.append(strays)
  bad_lines.append(take @hot_lines)
  bad_lines.sort_by(bad => bad.line)
  proof marks_change_nothing(rebuilt, all, lines)
  proof doubts.marks_are_right(found, rebuilt, all, lines)
  proof hot_runs.no_heat_is_missed(bad_lines, lines, all)
  CookLog { lines, batches: all, bad_lines, spans: take @spans }
}
