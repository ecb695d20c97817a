// The temperatures that were read during a batch.
import time

pub type Degrees = Decimal(3)

// No cooker reaches 200 °C. The range keeps a failed sensor's 999, or a cook's temperature in
// Fahrenheit, from passing as a very hot reading.
pub type Celsius = Degrees where -50 <= it <= 200

// A cooker that's hotter than this may be cooking, whatever its other lines say.
pub const boiling_point = 100

// Where a record is in the log, and when it was made. `offset` is the UTC offset that it was
// written with, so that a sheet can show the plant's own time.
pub data Stamp { line: Int, at: Moment, offset: time.Offset = 0 }

Stamp is Ordered  // By its line.

// The date as the log writes it, which needn't be the date in UTC.
pub fn Stamp.date(self) -> time.Date { time.date(@at + @offset * 1m) }

// The longest time that's allowed between two records.
pub type TimeLimit = Duration where it > 0s, "has to be more than 0s"

// A reading from the cooker's recorder. `cook` is the line on which the cook phase that it was
// taken in began, or none if it was taken in another phase.
pub data Reading { stamp: Stamp, celsius: Celsius, cook: Int? }

pub data ManualReading { stamp: Stamp, celsius: Celsius, operator: Text }

// `recorded` is in the log's order.
pub data Readings { recorded: List<Reading> = [], manual: List<ManualReading> = [] }

// Never rounds, since a reading just short of a requirement could round up to it.
pub fn parse_celsius(text: Str) -> Celsius? { Celsius.of(try Degrees.read(text)) }
