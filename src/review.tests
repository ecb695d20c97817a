import ./batches { Basket }
import ./readings { Celsius, Reading, Stamp }
import ./records { Phase }

const plan = schedule.parse("""
  product,can_size,min_celsius,minutes
  peas,small,121,2
  peas,large,121,3
  beets,small,115,4
  """)

fn stamp(minute: Int) -> Stamp { Stamp { line: minute, at: Moment.epoch() + minute * 1m } }

fn product(name: Str, can_size: Str = "small") -> Product { Product { name, can_size } }

// Builds a batch whose cook has one reading a minute, on the lines after its phases.
fn batch_of(
  products: [Product],
  temperatures: [Celsius],
  phases: [Phase] = [:cook, :cool],
) -> Batch {
  var recorded = List<Reading>()
  for minute, celsius in temperatures {
    recorded.push(Reading { stamp: stamp(minute + 1), celsius, cook: 1 })
  }

  Batch {
    cooker: "R1",
    began: stamp(0),
    start: stamp(0).at,
    end: stamp(temperatures.size).at,
    baskets: products.map(each_one => Basket { id: "B", product: each_one, loaded: stamp(0) }),
    phases: phases.map(phase => PhaseChange { phase, stamp: stamp(0) }),
    readings: Readings { recorded },
  }
}

fn passes(products: [Product], temperatures: [Celsius]) -> Bool {
  review(batch_of(products, temperatures), plan, 1m, 15m).passes()
}

fn findings_for(phases: [Phase]) -> List<Finding> {
  review(batch_of([product("peas")], [121, 121, 121], phases), plan, 1m, 15m).findings
}

test "exactly the required cook passes, and anything less doesn't" {
  expect passes([product("peas")], [121, 121, 121])
  expect not passes([product("peas")], [121, 121])
  expect not passes([product("peas")], [121, 121, 120.999])
  expect not passes([product("peas")], [121, 121, 120, 121, 121])
  expect not passes([product("peas")], [])
}

test "a mixed batch has to meet each product's own temperature and time" {
  both = [product("peas"), product("beets")]
  expect passes(both, [115, 121, 121, 121, 115])
  expect not passes(both, [121, 121, 121])
  expect not passes(both, [115, 115, 115, 115, 115])
  expect not passes([product("peas"), product("peas", "large")], [121, 121, 121])
}

test "a product that isn't in the schedule never passes" {
  unknown = each(product("corn"), product("Peas"), product("beets", "large"), product("", ""))
  result = review(batch_of([product("peas"), unknown], [130; 9]), plan, 1m, 15m)
  expect result.checks.get(unknown) == :unscheduled
  expect not result.passes()
}

test "a cook is completed by cooling, and nothing else" {
  expect findings_for([:heat, :cook, :cool, :done]) == []
  expect findings_for([:cook, :heat, :cook, :cool]) == []
  expect findings_for([]) == [:not_completed, :hot_early]
  expect findings_for([:heat, :cook]) == [:not_completed]
  expect findings_for([:cook, :done]) == [:not_completed]
  expect findings_for([:cook, :heat, :cool]) == [:not_completed]
  expect findings_for([:cook, :abort, :cool]) == [:not_completed, :aborted]
  expect findings_for([:cook, :cool, :abort]) == [:aborted]
  expect findings_for([:cook, :cool, :cook, :cool]) == [:reheated]
}

test "a batch with no baskets, or one that was loaded in the middle of a cook, doesn't pass" {
  expect review(batch_of([], [121, 121, 121]), plan, 1m, 15m).findings == [:no_baskets]
  late = Batch { ..batch_of([product("peas")], [121, 121, 121]), is_loaded_mid_cook: true }
  expect review(late, plan, 1m, 15m).findings == [:loaded_mid_cook]
}

test "a good cook doesn't pass if a bad line puts it in doubt" {
  doubtful = Batch { ..batch_of([product("peas")], [121, 121, 121]), bad_lines: [4] }
  expect review(doubtful, plan, 1m, 15m).findings == [:bad_lines]
}
