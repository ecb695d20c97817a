// The quality manager's schedule: the cook that's required for each product and can size.
import csv
import ./readings { Celsius, boiling_point }

pub data Product { name: Text, can_size: Text }

// A cook of no length would pass any batch.
pub type CookTime = Duration where it > 0s

// A pressure cooker doesn't cook below boiling, so a lower number is a slip that would pass a cold
// batch.
pub type CookTemperature = Celsius where it >= boiling_point

pub data Requirement { minimum: CookTemperature, hold: CookTime }
pub data Schedule { requirements: Map<Product, Requirement> }

pub data InvalidSchedule { line: Int, message: Text }

const columns: List<Text> = ["product", "can_size", "min_celsius", "minutes"]

type Hundredths = Decimal(2)
type Minutes = Hundredths where it > 0

// One mistake refuses the whole schedule, since every verdict rests on it.
pub fn parse(text: Str) -> Schedule {
  read_rows(text) catch csv.ParseError(e) {
    fail InvalidSchedule { line: e.line, message: "{e.kind.message()}" }
  }
}

fn read_rows(text: Str) -> Schedule {
  var rows = csv.named_reader(text, ',')
  rows.rename_columns(name => name.trim())
  for column in columns {
    if not rows.names.has(column) { fail invalid(rows, "there's no column named {column}") }
  }

  var requirements = Map<Product, Requirement>()
  while rows.next() {
    if rows.row.all(text_in_cell => text_in_cell.is_blank()) { continue }
    product = Product { name: cell(rows, "product"), can_size: cell(rows, "can_size") }
    if product.name.is_empty() or product.can_size.is_empty() {
      fail invalid(rows, "the product and the can size can't be blank")
    }

    if requirements.has(product) {
      fail invalid(rows, "this product and can size already have a row")
    }

    minimum = parse_minimum(cell(rows, "min_celsius")) else fail invalid(
      rows,
      "min_celsius has to be a number from 100 to 200, with up to 3 decimals",
    )
    minutes = parse_minutes(cell(rows, "minutes"))
      else fail invalid(rows, "minutes has to be a number above 0, with up to 2 decimals")
    hold = cook_time(minutes) else fail invalid(rows, "minutes is too large")
    requirements[product] = Requirement { minimum, hold }
  }

  Schedule { requirements }
}

fn cell(rows: csv.Reader, column: Str) -> Text {
  (rows.get(column) else panic("the header was checked for every column")).trim()
}

fn invalid(rows: csv.Reader, message: Str) -> InvalidSchedule {
  InvalidSchedule { line: rows.line, message }
}

fn parse_minimum(text: Str) -> CookTemperature? {
  CookTemperature.of(try readings.parse_celsius(text))
}

fn parse_minutes(text: Str) -> Minutes? { Minutes.of(try Hundredths.read(text)) }

// Multiplying a Duration would clamp it, and the plant would be shown a time that it never wrote.
fn cook_time(minutes: Minutes) -> CookTime? {
  claim if result is some(hold) { hold.micros() * 100 == minutes.units * 60_000_000 }

  // It's only refused if it's longer than a Duration can be, which is about 36,000 years.
  claim (result is none) == (minutes.units * 600_000 > 1 << 60)

  CookTime.of(try Duration.checked_from_micros(try minutes.units.checked_mul(600_000)))
}
