// The summary of a whole log: each batch's result, and what a qualified person must examine.
import ./outcome { Outcome }
import ./wording

pub fn text(result: Outcome) -> Text {
  all = result.log.batches
  passed = result.reviews.count(verdict => verdict.passes())
  var page = "{all.size.with_noun("batch", "batches")}, {passed.with_commas()} passed. "
  page.add("{result.listed.size.with_noun("basket", "baskets")} to examine. ")
  page.add("{result.log.bad_lines.size.with_noun("bad line", "bad lines")} in the log.\n")

  columns = ["Batch", "Cooker", "Began", "Baskets", "Result"]
  wording.add_section(edit page, "Batches", columns, batch_rows(result))
  wording.add_section(
    edit page,
    "Baskets to examine",
    ["Batch", "Cooker", "Basket", "Product", "Can size", "Reason"],
    basket_rows(result),
  )
  wording.add_section(
    edit page,
    "Bad lines",
    ["Line", "Fault", "Text"],
    result.log.bad_lines.map(bad => ["{bad.line}", bad.fault.message, bad.text]),
  )
  page
}

fn batch_rows(result: Outcome) -> List<List<Text>> {
  var rows = List<List<Text>>()
  for at, batch in result.log.batches {
    began = wording.time_of(batch.began)
    verdict = wording.verdict(result.reviews[at])
    rows.push(["{at + 1}", batch.cooker, began, "{batch.baskets.size}", verdict])
  }

  rows
}

fn basket_rows(result: Outcome) -> List<List<Text>> {
  result.listed.map(entry => {
    product = entry.basket.product
    [
      "{entry.batch + 1}",
      result.log.batches[entry.batch].cooker,
      entry.basket.id,
      product.name,
      product.can_size,
      wording.reason(result.reviews[entry.batch], product),
    ]
  })
}
