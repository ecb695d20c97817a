import server/scenarios { read_file, run_command }
import ./test_helpers/whole_command { command, peas_and_corn_plan, saved, with_files }

test "a row that's too wide to line up keeps its place, even as the last" {
  (fits, wide) = ("x".repeat(100), "y".repeat(101))
  var page = ""
  add_section(edit page, "Names", ["Name", "Size"], [[wide, "1"], [fits, "2"], [wide, "3"]])
  expect page.lines()[2..]
    == ["  {"Name".pad_end(100)}  Size", "  {wide}  1", "  {fits}  2", "  {wide}  3"]
}

test "one very long name doesn't widen the other baskets' rows" with scenarios {
  // A power cut can leave a run of zero bytes in the middle of a line.
  load = "2027-01-08T06:00:00Z,R1,LOAD"
  with_files(
    peas_and_corn_plan,
    "{load},B1,peas,A{"\u{0}".repeat(4096)}2\n{load},B2,peas,A2\n",
    () => {
      expect run_command(command).stdout.contains("B2      peas     A2        no completed cook")
    },
  )
}

// Returns all that's saved for a log with 50 rows in each table, after one more line at its start.
fn crowded_review(first_line: Str) -> Text {
  var log = "2027-01-08T06:00:00Z,{first_line}\n", all = ""
  for n in 0..50 {
    for rest in ["R1,LOAD,B{n},peas,A2", "R1,MANUAL,121,Ann", "R1,TEMP,ERR", "S{n},PHASE,heat"] {
      log.add("2027-01-08T06:00:00Z,{rest}\n")
    }
  }

  with_files(peas_and_corn_plan, log, () => {
    expect run_command(command).exit_code == 1
    all = saved("summary.txt") + saved("examine.csv")
    for number in 1..=52 {
      all.add(read_file("review/batch-{number.zero_pad(4)}.txt") else "")
    }
  })

  all
}

test "a long value is shown whole, and takes room only where it's shown" with scenarios {
  line = each(
    "#,LOAD,B,peas,A2",
    "R1,LOAD,#,peas,A2",
    "R1,LOAD,B,#,A2",
    "R1,LOAD,B,peas,#",
    "R1,MANUAL,121,#",
    "R1,TEMP,#",
  )
  letter = each("x", "豆")
  (long, longer) = (letter.repeat(1000), letter.repeat(2000))
  before = crowded_review(line.replace("#", long))
  after = crowded_review(line.replace("#", longer))
  expect after.contains(longer)
  expect after.replace(longer, long) == before
}
