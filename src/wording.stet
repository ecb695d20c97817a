// How values and verdicts are put into words, on the sheets and in the lists alike.
import time
import unicode
import ./readings { Degrees, Stamp }
import ./review { ProductResult, Review }
import ./schedule { Product }
import ./selection { ListedBasket }

type Seconds = Decimal(6)

// Nothing is rounded, so a cook that fell short never reads as if it hadn't.
pub fn duration(length: Duration) -> Text {
  minutes = length / 1m
  seconds = Seconds.units((length % 1m).micros()).text().without_trailing_zeros()
  if seconds == "0" { return "{minutes} min" }
  if minutes == 0 { "{seconds} s" } else { "{minutes} min {seconds} s" }
}

pub fn temperature(degrees: Degrees) -> Text { "{degrees.text().without_trailing_zeros()} C" }

pub fn difference(degrees: Degrees) -> Text {
  if degrees > 0 { "+{temperature(degrees)}" } else { temperature(degrees) }
}

pub fn time_of(stamp: Stamp) -> Text {
  time.Timestamp.of(stamp.at).format_with_offset(stamp.offset)
}

pub fn verdict(batch_review: Review) -> Str {
  if batch_review.passes() { "passed" } else { "EXAMINE" }
}

// Returns none if the product had its cook.
fn shortfall(judged: ProductResult) -> Text? {
  if judged.is_met() { return none }
  :measured(requirement, longest) = judged else return "not in the schedule"
  held = duration(longest?.length else 0s)
  "held {temperature(requirement.minimum)} for {held}, needs {duration(requirement.hold)}"
}

// Why the baskets of `product` are listed, in a batch that didn't pass.
fn reason(batch_review: Review, product: Product) -> Text {
  var reasons = batch_review.findings.map(finding => Text(finding.message))
  judged = batch_review.products.get(product) else panic("every product in a batch is checked")
  if shortfall(judged) is some(own) { reasons.push(own) }
  if reasons.is_empty() { "another product in the batch didn't pass" } else { reasons.join("; ") }
}

// A listed basket's batch, cooker, name, product, can size and reason.
pub fn basket_cells(entry: ListedBasket) -> List<Text> {
  ListedBasket { basket, owner } = entry
  product = basket.product
  [
    "{owner.number}",
    owner.batch.cooker,
    basket.id,
    product.name,
    product.can_size,
    reason(owner.verdict, product),
  ]
}

// A row with a longer value isn't lined up with the others, as they'd all be padded to match it.
const max_column_bytes = 100

// Adds a heading and a table after a blank line, or "none" if there are no rows.
pub fn add_section(edit page: Text, heading: Str, columns: [Str], take rows: List<List<Text>>) {
  if rows.is_empty() { return page.add("\n{heading}: none\n") }
  rows.insert(0, columns.map(name => Text(name)))
  page.add("\n{heading}\n")

  var wide = Map<Int, Text>()
  for at, edit row in rows {
    if row[..row.size - 1].any(cell => cell.size > max_column_bytes) {
      wide[at] = unicode.format_table([replace(edit row, [])], [])
    }
  }

  for at, line in unicode.format_table(rows, []).lines() {
    page.add("  {(wide.get(at) else line).trim_end()}\n")
  }
}

expect duration(0s) == "0 min"
expect duration(90m) == "90 min"
expect duration(30s) == "30 s"
expect duration(25m - 1us) == "24 min 59.999999 s"
expect temperature(120) == "120 C"
expect temperature(121.099) == "121.099 C"
expect difference(0.6) == "+0.6 C"
expect difference(0) == "0 C"
expect difference(-0.001) == "-0.001 C"
expect difference(250) == "+250 C"
