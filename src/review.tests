import server/scenarios { CommandResult }
import ./batches { Basket }
import ./readings { Celsius, Reading, Stamp }
import ./records { Phase }
import ./test_helpers/logs { usual_settings }
import ./test_helpers/whole_command { expect_review, two_sizes_plan }

const plan = schedule.parse("""
  product,can_size,min_celsius,minutes
  peas,small,121,2
  peas,large,121,3
  beets,small,115,4
  """)

fn stamp(minute: Int) -> Stamp { Stamp { line: minute, at: Moment.epoch() + minute * 1m } }

fn product(name: Str, can_size: Str = "small") -> Product { Product { name, can_size } }

// Builds a batch whose cook has one reading a minute, on the lines after its phases.
fn batch_of(
  products: [Product],
  temperatures: [Celsius],
  phases: [Phase] = [:cook, :cool],
) -> Batch {
  var recorded = List<Reading>()
  for minute, celsius in temperatures {
    recorded.push(Reading { stamp: stamp(minute + 1), celsius, cook: 1 })
  }

  Batch {
    cooker: "R1",
    began: stamp(0),
    start: stamp(0).at,
    end: stamp(temperatures.size).at,
    baskets: products.map(each_one => Basket { id: "B", product: each_one, loaded: stamp(0) }),
    phases: phases.map(phase => PhaseChange { phase, stamp: stamp(0) }),
    readings: Readings { recorded },
  }
}

fn passes(products: [Product], temperatures: [Celsius]) -> Bool {
  review(batch_of(products, temperatures), plan, usual_settings).passes()
}

fn findings_for(phases: [Phase]) -> List<Finding> {
  review(batch_of([product("peas")], [121, 121, 121], phases), plan, usual_settings).findings
}

test "exactly the required cook passes, and anything less doesn't" {
  expect passes([product("peas")], [121, 121, 121])
  expect not passes([product("peas")], [121, 121])
  expect not passes([product("peas")], [121, 121, 120.999])
  expect not passes([product("peas")], [121, 121, 120, 121, 121])
  expect not passes([product("peas")], [])
}

test "a mixed batch has to meet each product's own temperature and time" {
  both = [product("peas"), product("beets")]
  expect passes(both, [115, 121, 121, 121, 115])
  expect not passes(both, [121, 121, 121])
  expect not passes(both, [115, 115, 115, 115, 115])
  expect not passes([product("peas"), product("peas", "large")], [121, 121, 121])
}

test "a product that isn't in the schedule never passes" {
  unknown = each(product("corn"), product("Peas"), product("beets", "large"), product("", ""))
  result = review(batch_of([product("peas"), unknown], [130; 9]), plan, usual_settings)
  expect result.products.get(unknown) == :unscheduled
  expect not result.passes()
}

test "a cook is completed by cooling, and nothing else" {
  expect findings_for([:heat, :cook, :cool, :done]) == []
  expect findings_for([:cook, :heat, :cook, :cool]) == []
  expect findings_for([]) == [:not_completed, :hot_early]
  expect findings_for([:heat, :cook]) == [:not_completed]
  expect findings_for([:cook, :done]) == [:not_completed]
  expect findings_for([:cook, :heat, :cool]) == [:not_completed]
  expect findings_for([:cook, :abort, :cool]) == [:not_completed, :aborted]
  expect findings_for([:cook, :cool, :abort]) == [:aborted]
  expect findings_for([:cook, :cool, :cook, :cool]) == [:reheated]
}

test "a batch with no baskets, or one that was loaded in the middle of a cook, doesn't pass" {
  expect review(batch_of([], [121, 121, 121]), plan, usual_settings).findings == [:no_baskets]
  late = Batch { ..batch_of([product("peas")], [121, 121, 121]), is_loaded_mid_cook: true }
  expect review(late, plan, usual_settings).findings == [:loaded_mid_cook]
}

test "a good cook doesn't pass if a bad line puts it in doubt" {
  doubtful = Batch { ..batch_of([product("peas")], [121, 121, 121]), bad_lines: [4] }
  expect review(doubtful, plan, usual_settings).findings == [:bad_lines]
}

test "a batch that wasn't run properly is listed, though its stretch was enough" with scenarios {
  log = """
    2027-01-08T06:00:00-06:00,R1,LOAD,B1,peas,A2
    2027-01-08T06:01:00-06:00,R1,PHASE,cook
    2027-01-08T06:01:00-06:00,R1,TEMP,121.5
    2027-01-08T06:02:00-06:00,R1,TEMP,121.5
    2027-01-08T06:03:00-06:00,R1,TEMP,121.5
    2027-01-08T06:04:00-06:00,R1,PHASE,abort
    2027-01-08T06:05:00-06:00,R1,PHASE,cool
    2027-01-08T06:06:00-06:00,R1,PHASE,done
    2027-01-08T06:00:00-06:00,R2,LOAD,B2,peas,A2
    2027-01-08T06:01:00-06:00,R2,PHASE,cook
    2027-01-08T06:01:00-06:00,R2,TEMP,121.5
    2027-01-08T06:02:00-06:00,R2,TEMP,121.5
    2027-01-08T06:03:00-06:00,R2,TEMP,121.5
    2027-01-08T06:04:00-06:00,R2,PHASE,cool
    2027-01-08T06:05:00-06:00,R2,PHASE,heat
    2027-01-08T06:06:00-06:00,R2,PHASE,done
    2027-01-08T06:00:00-06:00,R3,LOAD,B3,peas,A2
    2027-01-08T06:01:00-06:00,R3,PHASE,cook
    2027-01-08T06:01:00-06:00,R3,TEMP,121.5
    2027-01-08T06:02:00-06:00,R3,TEMP,121.5
    2027-01-08T06:03:00-06:00,R3,TEMP,121.5
    2027-01-08T07:00:00-06:00,R3,LOAD,B4,peas,A2
    2027-01-08T07:01:00-06:00,R3,PHASE,cook
    2027-01-08T07:01:00-06:00,R3,TEMP,121.5
    2027-01-08T07:02:00-06:00,R3,TEMP,121.5
    2027-01-08T07:03:00-06:00,R3,TEMP,121.5
    2027-01-08T07:04:00-06:00,R3,PHASE,cool
    2027-01-08T07:05:00-06:00,R3,PHASE,done
    2027-01-08T08:01:00-06:00,R4,PHASE,cook
    2027-01-08T08:01:00-06:00,R4,TEMP,121.5
    2027-01-08T08:02:00-06:00,R4,TEMP,121.5
    2027-01-08T08:03:00-06:00,R4,TEMP,121.5
    2027-01-08T08:04:00-06:00,R4,PHASE,cool
    2027-01-08T08:05:00-06:00,R4,PHASE,done
    """
  stdout = """
    5 batches, 0 passed. 4 baskets to examine. 0 bad lines in the log.

    Batches
      Batch  Cooker  Began                      Baskets  Result
      1      R1      2027-01-08T06:00:00-06:00  1        EXAMINE
      2      R2      2027-01-08T06:00:00-06:00  1        EXAMINE
      3      R3      2027-01-08T06:00:00-06:00  1        EXAMINE
      4      R3      2027-01-08T07:00:00-06:00  1        EXAMINE
      5      R4      2027-01-08T08:01:00-06:00  0        EXAMINE

    Baskets to examine
      Batch  Cooker  Basket  Product  Can size  Reason
      1      R1      B1      peas     A2        no completed cook; aborted
      2      R2      B2      peas     A2        heated again after cooling
      3      R3      B3      peas     A2        no completed cook
      4      R3      B4      peas     A2        loaded while the batch before was still heating or cooking

    Bad lines: none

    """
  expect_review(two_sizes_plan, log, "", CommandResult { exit_code: 1, stdout })
}
