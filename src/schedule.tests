import server/scenarios { CommandResult }
import ./test_helpers/whole_command { expect_review, peas_plan }

const header = "product,can_size,min_celsius,minutes\n"

fn refusal(text: Str) -> Text {
  _ = parse(text) catch InvalidSchedule(e) { return "{e.line}: {e.message}" }
  "accepted"
}

test "each can size of a product has its own requirement" {
  schedule = parse(header + "peas,small,121.1,12.5\npeas,large,118,40\n")
  expect schedule.requirements.size == 2
  expect schedule.requirements.get(Product { name: "peas", can_size: "small" })
    == Requirement { minimum: 121.1, hold: 750s }
  expect schedule.requirements.get(Product { name: "peas", can_size: "large" })
    == Requirement { minimum: 118, hold: 40m }
}

test "a spreadsheet's export is read, whatever its other columns and blank rows" {
  schedule = parse(
    "\u{feff}minutes, product,note,can_size,min_celsius\r\n,,,,\r\n20,\"peas, minted\",new, A2 ,121\r\n"
  )
  expect schedule.requirements.get(Product { name: "peas, minted", can_size: "A2" })
    == Requirement { minimum: 121, hold: 20m }
}

test "a missing column, a blank name and a repeated product are refused" {
  expect refusal("") == "1: there's no column named product"
  expect refusal("product,can_size,minutes\n") == "1: there's no column named min_celsius"
  expect refusal(header + "peas, ,121,20\n") == "2: the product and the can size can't be blank"
  expect refusal(header + ",A2,121,20\n") == "2: the product and the can size can't be blank"
  expect refusal(header + "peas,A2,121,20\npeas ,A2,115,5\n")
    == "3: this product and can size already have a row"
  expect refusal(header + "peas,A2,121,1,20\n").starts_with("2: ")
}

test "a temperature that can't be in Celsius is refused" {
  expect refusal(header + "peas,A2,{each("", "hot", "250", "121.0001")},20\n")
    == "2: min_celsius has to be a number from 100 to 200, with up to 3 decimals"
}

test "so is one below 100, in any row, but 100 itself is allowed" {
  expect refusal(header + "peas,A2,100,20\ncorn,A2,{each("99.999", "12.1", "0", "-121")},20\n")
    == "3: min_celsius has to be a number from 100 to 200, with up to 3 decimals"
  expect refusal(header + "peas,A2,100,20\ncorn,A2,200,20\n") == "accepted"
}

test "a cook has to take some time" {
  expect refusal(header + "peas,A2,121,{each("", "0", "-5", "0.001", "20 min")}\n")
    == "2: minutes has to be a number above 0, with up to 2 decimals"
}

test "a time that's too long to hold exactly is refused" {
  minutes = each("19215358410.12", "99999999999999", "1e15", "92233720368547758.07")
  expect refusal(header + "peas,A2,121,{minutes}\n") == "2: minutes is too large"
  longest = parse(header + "peas,A2,121,19215358410.11\n").requirements.values()[0]
  expect longest.hold == 19_215_358_410 * 1m + 6600ms
}

test "a row that's short, or a column that's named twice, is refused" {
  expect refusal(header + "peas,A2,121\n")
    == "2: a row has a different number of cells than the header"
  expect refusal("{header.trim()}, minutes\npeas,A2,121,1,50\n")
    == "1: two columns have the same name"
}

test "a schedule with 12.1 for 121 is refused, so a cold cook can't pass" with scenarios {
  log = """
    2027-01-08T06:00:00-06:00,R1,LOAD,U1,peas,A2
    2027-01-08T06:01:00-06:00,R1,PHASE,heat
    2027-01-08T06:04:00-06:00,R1,PHASE,cook
    2027-01-08T06:04:00-06:00,R1,TEMP,20
    2027-01-08T06:05:00-06:00,R1,TEMP,20
    2027-01-08T06:06:00-06:00,R1,TEMP,20
    2027-01-08T06:07:00-06:00,R1,TEMP,20
    2027-01-08T06:08:00-06:00,R1,TEMP,20
    2027-01-08T06:09:00-06:00,R1,TEMP,20
    2027-01-08T06:09:00-06:00,R1,PHASE,cool
    2027-01-08T06:19:00-06:00,R1,PHASE,done
    """
  stderr = "cookreview: plan: line 2: min_celsius has to be a number from 100 to 200, "
    + "with up to 3 decimals\n"
  expect_review(peas_plan.replace("121", "12.1"), log, "", CommandResult { exit_code: 2, stderr })
}
