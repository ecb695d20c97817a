// The list of what a qualified person must examine, for a spreadsheet.
import csv
import ./outcome { Outcome }
import ./selection { Selection }
import ./wording

// Besides the baskets, it has a row for each place where a basket may be missing from the records,
// so that someone who works from this file alone misses nothing.
pub fn text(result: Outcome, shown: Selection) -> Text {
  // Without a byte-order mark, Excel misreads letters outside ASCII.
  var file = "\u{feff}"
  add_row(edit file, ["line", "batch", "cooker", "basket", "product", "can_size", "reason"])
  for entry in shown.listed {
    product = entry.basket.product
    add_row(edit file, [
      "{entry.basket.loaded.line}",
      "{entry.batch + 1}",
      result.log.batches[entry.batch].cooker,
      entry.basket.id,
      product.name,
      product.can_size,
      wording.reason(result.reviews[entry.batch], product),
    ])
  }

  for at in shown.batches {
    batch = result.log.batches[at]
    if not batch.baskets.is_empty() { continue }
    reason = result.reviews[at].findings.map(finding => finding.message).join("; ")
    add_row(edit file, ["{batch.began.line}", "{at + 1}", batch.cooker, "", "", "", reason])
  }

  for at in shown.bad_lines {
    bad = result.log.bad_lines[at]
    add_row(edit file, [
      "{bad.line}",
      "",
      "",
      "",
      "",
      "",
      "bad line, as {bad.fault.message}: {bad.text}",
    ])
  }

  file
}

fn add_row(edit file: Text, cells: [Text; 7]) {
  var formats: List<csv.ColumnFormat> = [:general, :general]
  for name in cells[2..6] { formats.push(format_of(name)) }
  formats.push(:words)
  var row = csv.Writer.for_people(',', formats)
  row.write_row(cells)
  file.add(row.take_text())
}

const months: List<Str> = [
  "jan", "feb", "mar", "apr", "may", "jun", "jul", "aug", "sep", "oct", "nov", "dec",
]

// As words, MAR12 would be left to become a date. As a code, even B11 would be marked.
fn format_of(name: Str) -> csv.ColumnFormat {
  lower = name.lower_ascii()
  if months.any(month => lower.contains(month)) { :codes } else { :words }
}
