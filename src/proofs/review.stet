// Why cutting the readings off at a time leaves just the stretches that had ended by then.
part of review

proof fn cut_keeps_earlier(
  cut: Readings,
  whole: Readings,
  end: Moment,
  minimum: Celsius,
  max_gap: Duration,
  first: Int,
  last: Int,
) {
  require cut.manual == whole.manual, cut.recorded.size == whole.recorded.size
  require every at, reading in whole.recorded {
    cut.recorded[at]
      == if reading.stamp.at <= end { reading } else { Reading { ..reading, cook: none } }
  }

  claim stretch.is_unbroken(cut, minimum, max_gap, first, last)
    == (stretch.is_unbroken(whole, minimum, max_gap, first, last)
      and whole.recorded[last].stamp.at <= end)

  prove every from: Moment, to: Moment {
    stretch.stayed_hot(cut, minimum, from, to) == stretch.stayed_hot(whole, minimum, from, to)
  }

  if stretch.is_unbroken(whole, minimum, max_gap, first, last) {
    never_goes_back(whole, minimum, max_gap, first, last)
  }
}

proof fn never_goes_back(
  readings: Readings,
  minimum: Celsius,
  max_gap: Duration,
  first: Int,
  last: Int,
) {
  require stretch.is_unbroken(readings, minimum, max_gap, first, last)
  claim every at in first..=last {
    readings.recorded[at].stamp.at <= readings.recorded[last].stamp.at
  }

  if first < last - 1 { never_goes_back(readings, minimum, max_gap, first, last - 1) }
}
