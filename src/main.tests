// Tests the command's input, output, exit codes and saved folder. Each rule's tests are in the file
// that's named for it.
import csv
import server/scenarios {
  CommandResult, check_all_or_nothing, check_concurrent, read_file, run_command, start_command,
  write_file,
}
import ./test_helpers/logs { good_log }
import ./test_helpers/whole_command {
  command, peas_and_corn_plan, saved, two_sizes_plan, with_files,
}

// R1's mixed batch is too short for the corn, and R2's never starts.
const poor_log = "2027-01-08T06:00:00+01:00,R1,LOAD,B0,corn,A2\n{good_log}\n"
  + "2027-01-08T06:04:00+01:00,R2,LOAD,B2,kale,A2\n2027-01-08T06:05:00+01:00,R2,TEMP,ERR\n"

fn refused(message: Str) -> CommandResult {
  CommandResult { exit_code: 2, stderr: "cookreview: {message}\n" }
}

test "a good cook passes, from a file or from standard input" with scenarios {
  stdout = """
    1 batch, 1 passed. 0 baskets to examine. 0 bad lines in the log.

    Batches
      Batch  Cooker  Began                      Baskets  Result
      1      R1      2027-01-08T06:00:00+01:00  1        passed

    Baskets to examine: none

    Bad lines: none

    """
  arguments = each(command, command.replace("log", "-"))
  input = "\u{feff}{good_log.replace("\n", "\r\n")}"
  with_files(peas_and_corn_plan, good_log, () => {
    expect run_command(arguments, input) == CommandResult { stdout }
  })
}

test "each listed basket has its reason" with scenarios {
  stdout = """
    2 batches, 0 passed. 3 baskets to examine. 1 bad line in the log.

    Batches
      Batch  Cooker  Began                      Baskets  Result
      1      R1      2027-01-08T06:00:00+01:00  2        EXAMINE
      2      R2      2027-01-08T06:04:00+01:00  1        EXAMINE

    Baskets to examine
      Batch  Cooker  Basket  Product  Can size  Reason
      1      R1      B0      corn     A2        held 118 C for 1 min 30 s, needs 3 min
      1      R1      B1      peas     A2        another product in the batch didn't pass
      2      R2      B2      kale     A2        no completed cook; the log has lines that can't be trusted; not in the schedule

    Bad lines
      Line  Fault                                                                  Text
      9     the temperature isn't a number from -50 to 200, with up to 3 decimals  2027-01-08T06:05:00+01:00,R2,TEMP,ERR

    """
  with_files(peas_and_corn_plan, poor_log, () => {
    expect run_command(command) == CommandResult { exit_code: 1, stdout }
  })
}

test "input that can't be reviewed is refused" with scenarios {
  with_files(peas_and_corn_plan, "\n", () => {
    expect run_command(command) == refused("log: the log has no batches")
    expect run_command(command.replace("log", "x")) == refused("x: no such file or folder")
    expect run_command(command.replace("plan", "x")) == refused("x: no such file or folder")
    write_file("plan", "{peas_and_corn_plan}peas,A2,100,1\n")
    expect run_command(command)
      == refused("plan: line 4: this product and can size already have a row")
    expect run_command("log").exit_code == 2
    expect read_file("review/summary.txt") is none
  })
}

test "so is a log in which no cooker ever has a batch" with scenarios {
  log = """
    2027-01-08T06:00:00-06:00,R1,TEMP,20
    2027-01-08T06:01:00-06:00,R1,PHASE,done
    """
  with_files(two_sizes_plan, log, () => {
    expect run_command(command) == refused("log: the log has no batches")
  })
}

test "the log can't send control codes to the terminal" with scenarios {
  with_files(
    peas_and_corn_plan,
    "{good_log.replace("B1,peas", "B\u{1b}[2J,kale")}\n\u{1b}[2J",
    () => {
      result = run_command(command)
      expect result.exit_code == 1 and not result.stdout.contains("\u{1b}")
    },
  )
}

test "a summary that couldn't be printed doesn't count as a pass" with scenarios {
  with_files(peas_and_corn_plan, good_log, () => {
    process = start_command(command)
    process.close_output()
    expect process.wait_for_exit(1m) == 3
  })
}

test "a sheet shows the gaps by the limit that was given" with scenarios {
  with_files(peas_and_corn_plan, good_log, () => {
    expect run_command("{command} --max-gap 59s").exit_code == 1
    expect saved("batch-0001.txt").contains("Gaps of more than 59 s in the cook\n  Line")
  })
}

test "a log of nothing but bad lines is reviewed, so that they're listed" with scenarios {
  with_files(peas_and_corn_plan, "#!?", () => {
    expect run_command(command).exit_code == 1
    expect saved("summary.txt").starts_with("0 batches, 0 passed. 0 baskets to examine. 1 bad line")
  })
}

test "a cooker's name can't put control codes on a sheet" with scenarios {
  with_files(peas_and_corn_plan, good_log.replace("R1", "R\u{1b}[2J"), () => {
    expect run_command(command).exit_code == 0
    expect saved("batch-0001.txt").contains("Cooker: R\u{fffd}[2J\n")
  })
}

test "the folder has a sheet for each batch, the summary and the list" with scenarios {
  with_files(peas_and_corn_plan, "{poor_log}2027-01-08T06:06:00+01:00,R3,PHASE,heat\n", () => {
    result = run_command(command)
    expect result.exit_code == 1 and saved("summary.txt") == result.stdout
    number = each(1..=3)
    expect saved("batch-000{number}.txt")
      .starts_with("Cook review: batch {number}\n\nCooker: R{number}\n")
    expect read_file("review/batch-0004.txt") is none
    expect saved("examine.csv").starts_with("\u{feff}")
    expected: List<Text> = [
      "line,batch,cooker,basket,product,can_size,reason",
      `1,1,R1,B0,corn,A2,"held 118 C for 1 min 30 s, needs 3 min"`,
      "2,1,R1,B1,peas,A2,another product in the batch didn't pass",
      "8,2,R2,B2,kale,A2,no completed cook; the log has lines that can't be trusted; not in the schedule",
      "10,3,R3,,,,no baskets are recorded; no completed cook",
      `9,,,,,,"bad line, as the temperature isn't a number from -50 to 200, with up to 3 decimals: `
        + `2027-01-08T06:05:00+01:00,R2,TEMP,ERR"`,
    ]
    expect csv.rows(saved("examine.csv"), ',') == csv.rows(expected.join("\n"), ',')
  })
}

test "an earlier review is never replaced" with scenarios {
  with_files(peas_and_corn_plan, poor_log, () => {
    first = run_command(command)
    write_file("log", good_log)
    stderr = "cookreview: review: it's already there, so name a new folder\n"
    expect run_command(command) == CommandResult { exit_code: 3, stderr }
    expect saved("summary.txt") == first.stdout
  })
}

test "nor is a folder that has just a signed summary" with scenarios {
  log = """
    2027-01-08T06:00:00-06:00,R1,LOAD,B1,peas,A2
    2027-01-08T06:01:00-06:00,R1,PHASE,cook
    2027-01-08T06:01:00-06:00,R1,TEMP,121.5
    2027-01-08T06:02:00-06:00,R1,TEMP,121.5
    2027-01-08T06:03:00-06:00,R1,TEMP,121.5
    2027-01-08T06:04:00-06:00,R1,PHASE,cool
    2027-01-08T06:05:00-06:00,R1,PHASE,done
    """
  with_files(two_sizes_plan, log, () => {
    write_file("review/summary.txt", "signed\n")
    stderr = "cookreview: review: it's already there, so name a new folder\n"
    expect run_command(command) == CommandResult { exit_code: 3, stderr }
    expect saved("summary.txt") == "signed\n" and read_file("review/examine.csv") is none
  })
}

test "whatever fails, the review is saved whole or not at all" with scenarios {
  with_files(peas_and_corn_plan, good_log, () => check_all_or_nothing(command))
}

test "of two reviews into one folder at once, just one is saved" with scenarios {
  with_files(
    peas_and_corn_plan,
    good_log,
    () => check_concurrent(command, "{command} --max-gap 2m", busy: ["busy"]),
  )
}

const sample_schedule: [u8] = embed "../sample/schedule.csv"
const sample_log: [u8] = embed "../sample/log.csv"

test "the sample has a good batch, a gap, a mixed batch that's short and an unfinished cook"
    with scenarios {
  with_files(peas_and_corn_plan, "", () => {
    write_file("plan", sample_schedule)
    write_file("log", sample_log)
    expect run_command(command).exit_code == 1
    expect saved("summary.txt").lines()[4..8].filter_map(row => row.words().last()).join(" ")
      == "passed EXAMINE EXAMINE EXAMINE"
    expect csv.rows(saved("examine.csv"), ',')[1..].map(row => "{row[3]}: {row[6]}") == [
      "B21: held 121.1 C for 5 min, needs 8 min",
      "B13: another product in the batch didn't pass",
      "B14: held 121.1 C for 9 min, needs 12 min",
      "B22: no completed cook; held 118 C for 3 min, needs 10 min",
    ]
  })
}
