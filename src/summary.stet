// The summary of a log or of one day: each batch's result, and what a qualified person must
// examine.
import ./outcome { Outcome }
import ./selection { Selection }
import ./thermometer { Agreement, Check, Tolerance }
import ./wording

pub fn text(result: Outcome, shown: Selection) -> Text {
  passed = shown.batches.count(at => result.reviews[at].passes())
  totals = "{shown.batches.size.with_noun("batch", "batches")}, {passed.with_commas()} passed. "
    + "{shown.listed.size.with_noun("basket", "baskets")} to examine. "
    + shown.bad_lines.size.with_noun("bad line", "bad lines")
  var page = if shown.day is some(day) { "{day}: {totals}.\n" } else { "{totals} in the log.\n" }

  columns = ["Batch", "Cooker", "Began", "Baskets", "Result"]
  wording.add_section(edit page, "Batches", columns, batch_rows(result, shown))
  wording.add_section(
    edit page,
    "Baskets to examine",
    ["Batch", "Cooker", "Basket", "Product", "Can size", "Reason"],
    basket_rows(result, shown),
  )
  if result.settings.tolerance is some(tolerance) {
    wording.add_section(
      edit page,
      "Thermometer checks",
      ["Cooker", "Agreed", "High", "Low", "Worst"],
      cooker_rows(result, shown, tolerance),
    )
  }

  wording.add_section(edit page, "Bad lines", ["Line", "Fault", "Text"], shown.bad_lines.map(at => {
    bad = result.log.bad_lines[at]
    ["{bad.line}", bad.fault.message, bad.text]
  }))

  page
}

fn batch_rows(result: Outcome, shown: Selection) -> List<List<Text>> {
  var rows = List<List<Text>>()
  for at in shown.batches {
    batch = result.log.batches[at]
    began = wording.time_of(batch.began)
    verdict = wording.verdict(result.reviews[at])
    rows.push(["{at + 1}", batch.cooker, began, "{batch.baskets.size}", verdict])
  }

  rows
}

fn basket_rows(result: Outcome, shown: Selection) -> List<List<Text>> {
  shown.listed.map(entry => {
    product = entry.basket.product
    [
      "{entry.batch + 1}",
      result.log.batches[entry.batch].cooker,
      entry.basket.id,
      product.name,
      product.can_size,
      wording.reason(result.reviews[entry.batch], product),
    ]
  })
}

fn cooker_rows(result: Outcome, shown: Selection, tolerance: Tolerance) -> List<List<Text>> {
  var by_cooker = Map<Text, List<Check>>()
  for at in shown.batches {
    comparison = result.reviews[at].comparison else panic("with a tolerance, every batch has one")
    by_cooker.get_or_insert(result.log.batches[at].cooker, []).extend(comparison.checks)
  }

  by_cooker.map((cooker, checks) => {
    var row: List<Text> = [cooker]
    for agreement in [Agreement.agrees, Agreement.high, Agreement.low] {
      row.push("{checks.count(check => check.agreement(tolerance) == agreement)}")
    }

    worst = checks.max_by(check => (check.difference().abs(), check.difference()))
    row.push(worst.map(check => wording.difference(check.difference())) else "none")
    row
  })
}
