// Runs the whole command on names that a spreadsheet would run or change.
import server/scenarios { run_command }
import ./test_helpers/logs { good_log }
import ./test_helpers/whole_command { command, peas_and_corn_plan, saved, with_files }

test "a name in the log can't run as a formula in the list" with scenarios {
  with_files(peas_and_corn_plan, good_log.replace("B1,peas", "=1+1,kale"), () => {
    expect run_command(command).exit_code == 1
    expect saved("examine.csv").contains("'=1+1")
  })
}

test "a basket's name can't turn into a date in the list" with scenarios {
  with_files(peas_and_corn_plan, good_log.replace("B1,peas", "MAR12,kale"), () => {
    expect run_command(command).exit_code == 1
    expect csv.rows(saved("examine.csv"), ',')[1][3] == "'MAR12"
  })
}

test "a name that's written like a date is marked, in any column of the list" with scenarios {
  months = "January February March April May June July August September October November December"
  var names: List<Text> = ["3-14", "1/2", "2027-01-08", "Sept 3"]
  for month in months.words() {
    for word in [Text(month), month[..3].upper_ascii(), month[..3].lower_ascii()] {
      names.append(["{word}12", "{word}-3", "12{word}", "3 {word} 27"])
    }
  }

  // Each name gets a row as a basket's, and another as a cooker that started with no baskets.
  log = names.map(name => {
    start = "2027-01-08T06:00:00Z,{name}"
    "{start},LOAD,{name},{name},{name}\n{start},PHASE,done\n{start},PHASE,heat\n"
  })

  with_files(peas_and_corn_plan, log.join(""), () => {
    expect run_command(command).exit_code == 1
    rows = csv.rows(saved("examine.csv"), ',')[1..]
    for at, name in names {
      expect rows[at][2..6] == List.filled(4, "'{name}") and rows[names.size + at][2] == "'{name}"
      expect csv.unescape_formula(rows[at][3]) == name
    }
  })
}
