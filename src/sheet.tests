import ./schedule
import ./test_helpers/logs { read_lines, usual_settings }

const plan = schedule.parse("product,can_size,min_celsius,minutes\npeas,A2,121,2\ncorn,A2,118,3\n")

// Each line starts with a time such as 06:30, and is about the cooker R1.
fn sheet_for(lines: Str) -> Text {
  log = read_lines(lines.lines().map(line => "2027-01-08T{line[..5]}:00-05:00,R1{line[5..]}"))
  batch = log.batches[0]
  verdict = review.review(batch, plan, usual_settings)
  text(ReviewedBatch { number: 7, batch, verdict }, usual_settings)
}

test "a sheet shows the evidence for each product" {
  expect sheet_for("""
    06:00,LOAD,B1,peas,A2
    06:00,LOAD,B2,corn,A2
    06:01,TEMP,40
    06:05,PHASE,cook
    06:07,TEMP,121
    06:08,TEMP,121.5
    06:09,TEMP,119.5
    06:10,TEMP,121
    06:15,PHASE,cool
    06:20,PHASE,done
    06:08,MANUAL,121.2,Ann
    06:12,MANUAL,121,Bo
    """)
    == """
      Cook review: batch 7

      Cooker: R1
      Began:  2027-01-08T06:00:00-05:00
      Result: EXAMINE

      Product: peas, can size A2
        Required:        2 min at 121 C or above
        Longest stretch: 1 min
        From:            2027-01-08T06:07:00-05:00 (line 5)
        To:              2027-01-08T06:08:00-05:00 (line 6)
        Low in the cook: 1 reading, down to 119.5 C at 2027-01-08T06:09:00-05:00 (line 7)
        NOT MET

      Product: corn, can size A2
        Required:        3 min at 118 C or above
        Longest stretch: 3 min
        From:            2027-01-08T06:07:00-05:00 (line 5)
        To:              2027-01-08T06:10:00-05:00 (line 8)
        Met

      Baskets
        Line  Time                       Basket  Product  Can size
        1     2027-01-08T06:00:00-05:00  B1      peas     A2
        2     2027-01-08T06:00:00-05:00  B2      corn     A2

      Phases
        Line  Time                       Phase
        4     2027-01-08T06:05:00-05:00  cook
        9     2027-01-08T06:15:00-05:00  cool
        10    2027-01-08T06:20:00-05:00  done

      Gaps of more than 1 min in the cook
        Line  From                       To                         Length
        4     2027-01-08T06:05:00-05:00  2027-01-08T06:07:00-05:00  2 min
        8     2027-01-08T06:10:00-05:00  2027-01-08T06:15:00-05:00  5 min

      Manual readings
        Line  Time                       Operator  Reading  Recorder
        11    2027-01-08T06:08:00-05:00  Ann       121.2 C  121.5 C
        12    2027-01-08T06:12:00-05:00  Bo        121 C    none

      Reviewed by: ______________________  Date: ______________

      """
}

test "a sheet says what's wrong with the batch itself" {
  page = sheet_for("06:00,LOAD,B1,ka\u{1b}le,A2\n06:01,?\n06:01,LOAD,B2,peas,A2\n06:02,?\n06:03,?")
  expect page.contains("""
    Result: EXAMINE
      - no completed cook
      - the log has lines that can't be trusted
    Bad lines (see summary.txt): 2, 4-5

    Product: ka\u{fffd}le, can size A2
      NOT MET: it isn't in the schedule

    Product: peas, can size A2
      Required:        2 min at 121 C or above
      Longest stretch: none
      NOT MET
    """)
}

test "a batch with no baskets has a sheet too" {
  page = sheet_for("06:00,PHASE,cook")
  expect page.contains("  - no baskets are recorded\n") and page.contains("Baskets: none\n")
}

test "a sheet shows the lowest of the cook's low readings" {
  page = sheet_for("""
    06:00,LOAD,B1,peas,A2
    06:00,TEMP,40
    06:01,PHASE,cook
    06:01,TEMP,120
    06:02,TEMP,110
    06:03,TEMP,115
    """)
  expect page.contains("3 readings, down to 110 C at 2027-01-08T06:02:00-05:00 (line 5)\n")
}

test "a manual reading is set beside the recorder's latest by time, unless there's a gap between" {
  page = sheet_for("""
    06:00,LOAD,B1,peas,A2
    06:05,TEMP,105
    06:01,TEMP,101
    06:09,TEMP,109
    06:02,MANUAL,99,Ann
    06:03,MANUAL,99,Bo
    06:05,MANUAL,99,Cy
    """)
  expect page.contains("Ann       99 C     101 C\n")
  expect page.contains("Bo        99 C     none\n")
  expect page.contains("Cy        99 C     105 C\n")
}

test "a sheet names up to 100 bad lines, its own first, and says when it's full" {
  (own, late, named) =
    each((99, 0, "2-100"), (101, 5, "2-101"), (97, 2, "2-98, 100-101"), (98, 5, "2-99, 101-102"))
  page = sheet_for(
    "06:00,LOAD,B1,peas,A2\n{"06:05,TEMP,ERR\n".repeat(own)}06:09,PHASE,done\n"
      + "06:01,MANUAL,low,Ann\n".repeat(late)
  )
  expect page.contains("Bad lines (see summary.txt): {named}\n")
  expect page.contains("There may be more, as a sheet names only 100.\n") == (own + late >= 100)
}

test "of two recorder's readings at one time, the colder is set beside a manual reading" {
  page = sheet_for("06:00,LOAD,B1,peas,A2\n06:01,TEMP,110\n06:01,TEMP,121\n06:01,MANUAL,121,Ann")
  expect page.contains("Ann       121 C    110 C\n")
}

// With so few choices, ties and gaps are common.
type Minute = Int where 0 <= it <= 4
type Heat = Int where 118 <= it <= 122

test "beside a manual reading is the coldest of the recorder's latest, in whatever order they came" (
  recorded: List<(Minute, Heat)>,
  by_hand: Minute,
) {
  temperatures = recorded.map(((minute, heat)) => "06:0{minute},TEMP,{heat}\n").join("")
  page =
    sheet_for("06:00,LOAD,B1,peas,A2\n{temperatures}06:09,PHASE,done\n06:0{by_hand},MANUAL,99,Ann")
  coldest_at = [by_hand, by_hand - 1].filter_map(minute => {
    recorded.filter(pair => pair.0 == minute).map(pair => pair.1).min()
  })

  expected: Text = if coldest_at.first() is some(heat) { "{heat} C" } else { "none" }
  expect page.contains("Ann       99 C     {expected}\n")
}

test "a sheet shows each silence that was too long, and gives the finding once" {
  page = sheet_for("""
    06:00,LOAD,B1,peas,A2
    06:16,PHASE,heat
    06:31,PHASE,cook
    06:40,PHASE,cook
    06:45,MANUAL,121,Ann
    06:50,TEMP,ERR
    08:00,TEMP,121
    08:01,PHASE,cool
    09:00,PHASE,done
    """)
  expect page.contains("""
    Result: EXAMINE
      - the log has lines that can't be trusted
      - the log fell silent for too long
    Bad lines (see summary.txt): 6
    """)
  expect page.contains("""
    Silences of more than 15 min
      Line  From                       To                         Length
      1     2027-01-08T06:00:00-05:00  2027-01-08T06:16:00-05:00  16 min
      3     2027-01-08T06:31:00-05:00  2027-01-08T08:00:00-05:00  89 min

    Manual readings
    """)
}

test "a sheet gives the first reading above 100 C before the first phase, in the log's order" {
  page = sheet_for("""
    06:00,LOAD,B1,peas,A2
    06:01,TEMP,100
    06:02,MANUAL,121,Ann
    06:05,TEMP,100.001
    06:03,TEMP,122
    06:05,PHASE,heat
    """)
  expect page.contains("""
      - the cooker was above 100 C before its first phase
    Bad lines (see summary.txt): 5
    First hot reading: 100.001 C at 2027-01-08T06:05:00-05:00 (line 4)

    """)
}

test "a hot reading that's logged after the first phase isn't before it, whatever its time" {
  page = sheet_for("06:00,LOAD,B1,peas,A2\n06:05,PHASE,heat\n{each("06:01", "06:05")},TEMP,122")
  expect not page.contains("first phase") and not page.contains("First hot reading")
}
