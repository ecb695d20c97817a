// The review sheet for one batch, with the evidence for its result.
import printf
import ./batches { Batch, max_bad_lines }
import ./drift { Comparison, LaterCheck }
import ./readings { Stamp, TimeLimit }
import ./review { ProductResult }
import ./selection { ReviewedBatch }
import ./settings { Settings }
import ./wording { add_section, duration, temperature, time_of }

pub fn text(entry: ReviewedBatch, settings: Settings) -> Text {
  ReviewedBatch { number, batch, verdict } = entry
  var page = "Cook review: batch {number}\n\n"
  page.add("Cooker: {printf.replace_control_chars(batch.cooker)}\n")
  page.add("Began:  {time_of(batch.began)}\n")
  page.add("Result: {wording.verdict(verdict)}\n")
  for finding in verdict.findings { page.add("  - {finding.message}\n") }
  if not batch.bad_lines.is_empty() {
    page.add("Bad lines (see summary.txt): {line_ranges(batch.bad_lines)}\n")
    if batch.bad_lines.size == max_bad_lines {
      page.add("There may be more, as a sheet names only {max_bad_lines}.\n")
    }
  }

  if verdict.early_heat is some(reading) {
    page.add(
      "First hot reading: {temperature(reading.celsius)} at {time_and_line(reading.stamp)}\n"
    )
  }

  if verdict.comparison is some(comparison) and verdict.overturned_by() is some(next) {
    page.add(describe_drift(comparison, next))
  }

  for product, judged in verdict.products {
    name = printf.replace_control_chars("{product.name}, can size {product.can_size}")
    page.add("\nProduct: {name}\n{describe_product(batch, judged)}")
  }

  baskets: List<List<Text>> = batch.baskets.map(basket => {
    located(basket.loaded, [basket.id, basket.product.name, basket.product.can_size])
  })

  add_section(edit page, "Baskets", ["Line", "Time", "Basket", "Product", "Can size"], baskets)

  phases = batch.phases.map(change => located(change.stamp, [change.phase.name]))
  add_section(edit page, "Phases", ["Line", "Time", "Phase"], phases)

  span_columns = ["Line", "From", "To", "Length"]
  gaps_heading = "Gaps of more than {duration(settings.max_gap)} in the cook"
  add_section(edit page, gaps_heading, span_columns, gap_rows(batch, settings.max_gap))

  if not verdict.long_silences.is_empty() {
    silences = verdict.long_silences.map(silence => span_row(silence.from, silence.to))
    heading = "Silences of more than {duration(settings.max_silence)}"
    add_section(edit page, heading, span_columns, silences)
  }

  manual_columns = ["Line", "Time", "Operator", "Reading", "Recorder"]
  add_section(edit page, "Manual readings", manual_columns, manual_rows(batch, settings.max_gap))

  if verdict.comparison is some(comparison) {
    heading = "Thermometer checks, with a tolerance of {temperature(comparison.tolerance)}"
    columns = ["Line", "Time", "Operator", "Reading", "Recorder", "Difference", "Result"]
    add_section(edit page, heading, columns, thermometer_rows(comparison))
  }

  page.add("\nReviewed by: ______________________  Date: ______________\n")
  page
}

fn describe_drift(comparison: Comparison, next: LaterCheck) -> Text {
  agreed = comparison.last_agreeing() else panic("the finding needs an agreeing check")
  number = batches.number_at(next.batch)
  "Last agreeing check: {time_and_line(agreed.manual.stamp)}\n"
    + "Next check, high:    {time_and_line(next.check.manual.stamp)}, in batch {number}\n"
}

fn describe_product(batch: Batch, judged: ProductResult) -> Text {
  :measured(requirement, longest) = judged else return "  NOT MET: it isn't in the schedule\n"
  minimum = temperature(requirement.minimum)
  var lines = "  Required:        {duration(requirement.hold)} at {minimum} or above\n"
  if longest is some(stretch) {
    lines.add("  Longest stretch: {duration(stretch.length)}\n")
    lines.add("  From:            {time_and_line(batch.readings.recorded[stretch.first].stamp)}\n")
    lines.add("  To:              {time_and_line(batch.readings.recorded[stretch.last].stamp)}\n")
  } else {
    lines.add("  Longest stretch: none\n")
  }

  low = batch.readings.recorded.filter(reading => {
    reading.cook is not none and reading.celsius < requirement.minimum
  })

  if low.min_by(reading => reading.celsius) is some(lowest) {
    lines.add("  Low in the cook: {low.size.with_noun("reading", "readings")}, down to ")
    lines.add("{temperature(lowest.celsius)} at {time_and_line(lowest.stamp)}\n")
  }

  lines.add(if judged.is_met() { "  Met\n" } else { "  NOT MET\n" })
  lines
}

// A phase change counts as an edge, so that a recorder that started late or stopped early shows
// too.
fn gap_rows(batch: Batch, max_gap: TimeLimit) -> List<List<Text>> {
  var marks = batch.readings.recorded.map(reading => (reading.stamp, reading.cook is not none))
  marks.append(batch.phases.map(change => (change.stamp, change.phase == :cook)))
  marks.sort_by(mark => mark.0.line)

  var rows = List<List<Text>>()
  for at in 1..marks.size {
    (from, is_in_cook) = marks[at - 1]
    (to, _) = marks[at]
    if is_in_cook and to.at - from.at > max_gap { rows.push(span_row(from, to)) }
  }

  rows
}

fn span_row(from: Stamp, to: Stamp) -> List<Text> {
  located(from, [time_of(to), duration(to.at - from.at)])
}

// Sets each manual reading beside the recorder's latest, if that's recent enough to compare. Of
// those that share a time, the coldest comes last.
fn manual_rows(batch: Batch, max_gap: TimeLimit) -> List<List<Text>> {
  recorded = batch.readings.recorded.sorted_by(reading => (reading.stamp.at, -reading.celsius))
  batch.readings.manual.map(manual => {
    so_far = recorded[..recorded.partition_point(reading => reading.stamp.at <= manual.stamp.at)]
    recorder: Text = if so_far.last() is some(latest)
        and manual.stamp.at - latest.stamp.at <= max_gap {
      temperature(latest.celsius)
    } else {
      "none"
    }

    located(manual.stamp, [manual.operator, temperature(manual.celsius), recorder])
  })
}

fn thermometer_rows(comparison: Comparison) -> List<List<Text>> {
  comparison.checks.map(check => {
    located(check.manual.stamp, [
      check.manual.operator,
      temperature(check.manual.celsius),
      temperature(check.recorder),
      wording.difference(check.difference()),
      check.agreement(comparison.tolerance).name,
    ])
  })
}

fn located(stamp: Stamp, cells: [Text]) -> List<Text> {
  var row: List<Text> = ["{stamp.line}", time_of(stamp)]
  row.extend(cells)
  row
}

fn time_and_line(stamp: Stamp) -> Text { "{time_of(stamp)} (line {stamp.line})" }

// Writes rising line numbers as "3, 7-9".
fn line_ranges(lines: [Int]) -> Text {
  var ranges = List<(Int, Int)>()
  for line in lines {
    if edit ranges.last() is some(range) and range.1 + 1 == line {
      range.1 = line
    } else {
      ranges.push((line, line))
    }
  }

  ranges.map(((first, last)) => if first == last { "{first}" } else { "{first}-{last}" }).join(", ")
}
