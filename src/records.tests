const noon = "2027-01-08T12:00:00Z"

fn event_of(rest: Str) -> Event { parse(1, "{noon},R1,{rest}").event }

test "each type of line is read" {
  expect event_of("LOAD,B1,peas,A2") == :load("B1", Product { name: "peas", can_size: "A2" })
  expect event_of(`LOAD, B1 ,"peas, minted",`)
    == :load("B1", Product { name: "peas, minted", can_size: "" })
  expect event_of("TEMP,121.1") == :temperature(121.1)
  expect event_of("MANUAL,-0.5,Ann Lee") == :manual(-0.5, "Ann Lee")
  phase = each(Phase.all)
  expect event_of("PHASE,{phase.name}") == :phase(phase)
}

test "times are compared across a change of the clocks" {
  before = parse(1, "2026-10-25T02:59:30+02:00,R1,TEMP,121").stamp
  after = parse(2, "2026-10-25T02:00:00+01:00,R1,TEMP,121").stamp
  expect after.at - before.at == 30s
  expect (after.line, after.offset) == (2, 60)
}

test "a bad value is blamed on its own cooker" {
  value = each("", "ERR", "NaN", "250", "-51", "121.0999", "1e99")
  expect event_of("TEMP,{value}") fails BadLine { fault: :bad_temperature, cooker: some("R1"), .. }
  expect event_of("MANUAL,{value},Ann") fails BadLine {
    fault: :bad_temperature,
    cooker: some("R1"),
    times: [_],
    ..,
  }

  expect event_of("PHASE,boil") fails BadLine { fault: :bad_phase, cooker: some("R1"), .. }
  expect event_of("LOAD,,peas,A2") fails BadLine { fault: :no_basket, cooker: some("R1"), .. }
}

test "a line of the wrong shape could be about any cooker" {
  rest = each("", "TEMP", "TEMP,121,5", "LOAD,B1,pe", "DOOR,open", "TEMP,12{noon},R2,TEMP,99")
  expect event_of(rest) fails BadLine { fault: :bad_shape, cooker: none, times: [_, ..], .. }
  expect parse(1, "{noon},,TEMP,121") fails BadLine { fault: :no_cooker, cooker: none, .. }
  expect parse(1, noon) fails BadLine { fault: :no_cooker, cooker: none, .. }
}

test "a line needs a whole time, and has to be text" {
  start = each("", "2027-01-08T12:00:00", "2027-02-30T12:00:00Z", "2027-01-0{noon}")
  expect parse(7, "{start},R1,TEMP,121") fails BadLine {
    line: 7,
    fault: :bad_time,
    cooker: none,
    ..,
  }

  expect parse(1, [0xff, 'a']) fails BadLine { fault: :not_text, text: "\u{fffd}a", .. }
  expect event_of(`LOAD,"B1,peas,A2`) fails BadLine { fault: :not_text, .. }
  expect event_of("TEMP,121\r{noon},R1,TEMP,99") fails BadLine { fault: :not_text, .. }
}

test "a bad line has every whole time that's written in it, and no other" {
  first = time.Timestamp.parse(noon).moment()
  second = first - 11h - 30m
  cases: List<(Text, List<Moment>)> = [
    (",R1,TEMP,121", []),
    ("2027-01-08T12:00:00,R1,TEMP,121", []),
    ("2027-02-30T12:00:00Z,R1,TEMP,121", []),
    ("2027-01-0{noon},R1,TEMP,121", [first]),
    ("{noon};R1;TEMP;121", [first]),
    ("{noon},R1,TEMP,122027-01-08T06:00:00+05:30,R2,TEMP,99", [first, second]),
  ]
  (line, times) = cases[each(0..cases.size)]
  _ = parse(1, line) catch BadLine(bad) {
    expect bad.times == times
    return
  }

  panic("the line was read")
}

test "any bytes are either a record or a bad line" (bytes: List<u8>) {
  _ = parse(3, bytes) catch BadLine(bad) {
    expect bad.line == 3
    return
  }
}

test "a time is kept to the microsecond" {
  at = parse(1, "2027-01-08T12:00:00.2500019Z,R1,TEMP,121").stamp.at
  expect at - parse(2, "{noon},R1,TEMP,121").stamp.at == 250_001us
}

test "a temperature may be from -50 to 200" {
  expect event_of("TEMP,-50") == :temperature(-50) and event_of("TEMP,200") == :temperature(200)
  expect event_of("TEMP,{each("-50.001", "200.001")}") fails BadLine { fault: :bad_temperature, .. }
}

test "a record's date is the one that's written, in any UTC offset" {
  date = each("1969-12-31", "2027-01-08", "2028-02-29")
  clock = each("00:00:00", "12:00:00", "23:59:59.9999999")
  offset = each("Z", "-06:00", "+05:30", "+23:59", "-23:59")
  expect parse(1, "{date}T{clock}{offset},R1,TEMP,121").stamp.date().text() == date
}

fn date_of_bad(bytes: [u8]) -> Text? {
  _ = parse(1, bytes) catch BadLine(bad) { return bad.date().map(date => date.text()) }
  panic("the line was read")
}

test "a bad line has the date that it starts with, whatever follows" {
  before = each("", " \t", `"`, `" `, "\u{feff}", "\u{feff} \"", "\" \u{feff}")
  start = each(
    "2027-01-08T23:30:00-06:00",
    "2027-01-08 00:30:00.5+0200",
    "2027-01-08T12:00:00",
    "2027-01-08",
    "2027-01-08{noon}",
  )
  after = each(
    concat([""]),
    concat([",R1,TEMP,ERR"]),
    concat([`",R1,TEMP,ERR`]),
    concat([";R1;TEMP;121"]),
    concat([",R1,MANUAL,110,Jos", [0xe9]]),
    concat([",R1,TEMP,122027-01-09T06:00:00Z,R2,TEMP,99"]),
  )
  expect date_of_bad(concat([before, start, after])) == "2027-01-08"
}

test "a bad line that doesn't start with a real date has none" {
  start =
    each("", "2027-01-8", "2027-02-30T12:00:00Z", "2027-01-0é", "2027-\u{feff}01-08", "?{noon}")
  expect date_of_bad("{start},R1,TEMP,121") is none
}
