// The list of what a qualified person must examine, for a spreadsheet.
import csv
import ./outcome { Outcome }
import ./wording

// Besides the baskets, it has a row for each place where a basket may be missing from the records,
// so that someone who works from this file alone misses nothing.
pub fn text(result: Outcome) -> Text {
  var rows =
    csv.Writer.for_people(',', [:general, :general, :words, :words, :words, :words, :words])
  rows.write_row(["line", "batch", "cooker", "basket", "product", "can_size", "reason"])
  for entry in result.listed {
    product = entry.basket.product
    rows.write_row([
      "{entry.basket.loaded.line}",
      "{entry.batch + 1}",
      result.log.batches[entry.batch].cooker,
      entry.basket.id,
      product.name,
      product.can_size,
      wording.reason(result.reviews[entry.batch], product),
    ])
  }

  for at, batch in result.log.batches {
    if not batch.baskets.is_empty() { continue }
    reason = result.reviews[at].findings.map(finding => finding.message).join("; ")
    rows.write_row(["{batch.began.line}", "{at + 1}", batch.cooker, "", "", "", reason])
  }

  for bad in result.log.bad_lines {
    rows.write_row([
      "{bad.line}",
      "",
      "",
      "",
      "",
      "",
      "bad line, as {bad.fault.message}: {bad.text}",
    ])
  }

  // Without a byte-order mark, Excel misreads letters outside ASCII.
  "\u{feff}{rows.take_text()}"
}
