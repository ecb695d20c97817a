// The list of what a qualified person must examine, for a spreadsheet.
import csv
import ./selection { ReviewedBatch, Selection }
import ./wording

// Besides the baskets, it has a row for each place where a basket may be missing from the records,
// so that someone who works from this file alone misses nothing.
pub fn text(shown: Selection) -> Text {
  // Without a byte-order mark, Excel misreads letters outside ASCII.
  var file = "\u{feff}"
  add_row(edit file, ["line", "batch", "cooker", "basket", "product", "can_size", "reason"])
  for entry in shown.listed {
    var cells = wording.basket_cells(entry)
    cells.insert(0, "{entry.basket.loaded.line}")
    add_row(edit file, cells)
  }

  for entry in shown.batches {
    ReviewedBatch { number, batch, verdict } = entry
    if not batch.baskets.is_empty() { continue }
    reason = verdict.findings.map(finding => finding.message).join("; ")
    add_row(edit file, ["{batch.began.line}", "{number}", batch.cooker, "", "", "", reason])
  }

  for bad in shown.bad_lines {
    add_row(edit file, [
      "{bad.line}",
      "",
      "",
      "",
      "",
      "",
      "bad line, as {bad.fault.message}: {bad.text}",
    ])
  }

  file
}

fn add_row(edit file: Text, cells: [Text]) {
  proved require cells.size == 7

  var formats: List<csv.ColumnFormat> = [:general, :general]
  for name in cells[2..6] { formats.push(format_of(name)) }
  formats.push(:words)
  var row = csv.Writer.for_people(',', formats)
  row.write_row(cells)
  file.add(row.take_text())
}

const months: List<Str> = [
  "jan", "feb", "mar", "apr", "may", "jun", "jul", "aug", "sep", "oct", "nov", "dec",
]

// As words, MAR12 would be left to become a date. As a code, even B11 would be marked.
fn format_of(name: Str) -> csv.ColumnFormat {
  lower = name.lower_ascii()
  if months.any(month => lower.contains(month)) { :codes } else { :words }
}
