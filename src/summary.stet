// The summary of a whole log: each batch's result, and what a qualified person must examine.
import ./outcome { Outcome }
import ./thermometer { Agreement, Check, Tolerance }
import ./wording

pub fn text(result: Outcome) -> Text {
  all = result.log.batches
  passed = result.reviews.count(verdict => verdict.passes())
  var page = "{all.size.with_noun("batch", "batches")}, {passed.with_commas()} passed. "
  page.add("{result.listed.size.with_noun("basket", "baskets")} to examine. ")
  page.add("{result.log.bad_lines.size.with_noun("bad line", "bad lines")} in the log.\n")

  columns = ["Batch", "Cooker", "Began", "Baskets", "Result"]
  wording.add_section(edit page, "Batches", columns, batch_rows(result))
  wording.add_section(
    edit page,
    "Baskets to examine",
    ["Batch", "Cooker", "Basket", "Product", "Can size", "Reason"],
    basket_rows(result),
  )
  if result.tolerance is some(tolerance) {
    wording.add_section(
      edit page,
      "Thermometer checks",
      ["Cooker", "Agreed", "High", "Low", "Worst"],
      cooker_rows(result, tolerance),
    )
  }

  wording.add_section(
    edit page,
    "Bad lines",
    ["Line", "Fault", "Text"],
    result.log.bad_lines.map(bad => ["{bad.line}", bad.fault.message, bad.text]),
  )
  page
}

fn batch_rows(result: Outcome) -> List<List<Text>> {
  var rows = List<List<Text>>()
  for at, batch in result.log.batches {
    began = wording.time_of(batch.began)
    verdict = wording.verdict(result.reviews[at])
    rows.push(["{at + 1}", batch.cooker, began, "{batch.baskets.size}", verdict])
  }

  rows
}

fn basket_rows(result: Outcome) -> List<List<Text>> {
  result.listed.map(entry => {
    product = entry.basket.product
    [
      "{entry.batch + 1}",
      result.log.batches[entry.batch].cooker,
      entry.basket.id,
      product.name,
      product.can_size,
      wording.reason(result.reviews[entry.batch], product),
    ]
  })
}

fn cooker_rows(result: Outcome, tolerance: Tolerance) -> List<List<Text>> {
  var by_cooker = Map<Text, List<Check>>()
  for at, batch in result.log.batches {
    comparison = result.reviews[at].comparison else panic("with a tolerance, every batch has one")
    by_cooker.get_or_insert(batch.cooker, []).extend(comparison.checks)
  }

  by_cooker.map((cooker, checks) => {
    var row: List<Text> = [cooker]
    for agreement in [Agreement.agrees, Agreement.high, Agreement.low] {
      row.push("{checks.count(check => check.agreement(tolerance) == agreement)}")
    }

    worst = checks.max_by(check => (check.difference().abs(), check.difference()))
    row.push(worst.map(check => wording.difference(check.difference())) else "none")
    row
  })
}
