// The summary of a log or of one day: each batch's result, and what a qualified person must
// examine.
import ./selection { Selection }
import ./thermometer { Agreement, Check, Tolerance }
import ./wording

pub fn text(shown: Selection) -> Text {
  passed = shown.batches.count(entry => entry.verdict.passes())
  totals = "{shown.batches.size.with_noun("batch", "batches")}, {passed.with_commas()} passed. "
    + "{shown.listed.size.with_noun("basket", "baskets")} to examine. "
    + shown.bad_lines.size.with_noun("bad line", "bad lines")
  var page = if shown.day is some(day) { "{day}: {totals}.\n" } else { "{totals} in the log.\n" }

  columns = ["Batch", "Cooker", "Began", "Baskets", "Result"]
  wording.add_section(edit page, "Batches", columns, batch_rows(shown))
  wording.add_section(
    edit page,
    "Baskets to examine",
    ["Batch", "Cooker", "Basket", "Product", "Can size", "Reason"],
    shown.listed.map(entry => wording.basket_cells(entry)),
  )
  if shown.settings.tolerance is some(tolerance) {
    wording.add_section(
      edit page,
      "Thermometer checks",
      ["Cooker", "Agreed", "High", "Low", "Worst"],
      cooker_rows(shown, tolerance),
    )
  }

  bad_lines: List<List<Text>> =
    shown.bad_lines.map(bad => ["{bad.line}", bad.fault.message, bad.text])
  wording.add_section(edit page, "Bad lines", ["Line", "Fault", "Text"], bad_lines)

  page
}

fn batch_rows(shown: Selection) -> List<List<Text>> {
  shown.batches.map(entry => {
    batch = entry.batch
    began = wording.time_of(batch.began)
    ["{entry.number}", batch.cooker, began, "{batch.baskets.size}", wording.verdict(entry.verdict)]
  })
}

fn cooker_rows(shown: Selection, tolerance: Tolerance) -> List<List<Text>> {
  var by_cooker = Map<Text, List<Check>>()
  for entry in shown.batches {
    comparison = entry.verdict.comparison else panic("with a tolerance, every batch has one")
    by_cooker.get_or_insert(entry.batch.cooker, []).extend(comparison.checks)
  }

  by_cooker.map((cooker, checks) => {
    var row: List<Text> = [cooker]
    for agreement in [Agreement.agrees, Agreement.high, Agreement.low] {
      row.push("{checks.count(check => check.agreement(tolerance) == agreement)}")
    }

    worst = checks.max_by(check => (check.difference().abs(), check.difference()))
    row.push(worst.map(check => wording.difference(check.difference())) else "none")
    row
  })
}
