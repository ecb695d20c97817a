import ./records { Event }

type Step = load(Text) | phase(Phase) | temperature

// Each step is on a line of its own, one second after the step before.
fn rebuild(steps: [(Text, Step)]) -> List<Batch> {
  var rebuilder = Rebuilder.new()
  for index, (cooker, step) in steps {
    stamp = Stamp { line: index + 1, at: Moment.epoch() + index * 1s }
    event: Event = match step {
      :load(id) => :load(id, Product { name: "peas", can_size: "A2" })
      :phase(phase) => :phase(phase)
      :temperature => :temperature(121)
    }

    rebuilder.add(Record { stamp, cooker, event }, proof_only([]))
  }

  rebuilder.finish()
}

fn one_cooker(steps: [Step]) -> List<Batch> { rebuild(steps.map(step => (Text("R1"), step))) }

fn contents(all: [Batch]) -> Text {
  all.map(batch => "{batch.cooker}:{batch.baskets.map(basket => basket.id).join("+")}").join(" ")
}

test "interleaved cookers keep their own baskets and readings" {
  all = rebuild([
    ("R1", :load("a")),
    ("R2", :load("b")),
    ("R2", :phase(:cook)),
    ("R1", :load("c")),
    ("R2", :temperature),
    ("R2", :phase(:done)),
    ("R2", :load("b")),
  ])
  expect contents(all) == "R1:a+c R2:b R2:b"
  expect all.map(batch => batch.readings.recorded.size) == [0, 1, 0]
  expect all.map(batch => batch.end - batch.start) == [3s, 4s, 0s]
}

test "a reading knows its cook phase, and a repeated phase isn't a new one" {
  all = one_cooker([
    :load("a"),
    :temperature,
    :phase(:cook),
    :temperature,
    :phase(:cook),
    :temperature,
    :phase(:heat),
    :temperature,
    :phase(:cook),
    :temperature,
  ])
  expect all[0].readings.recorded.map(reading => reading.cook else 0) == [0, 3, 3, 0, 9]
}

test "a basket that's loaded after the start begins a new batch" {
  phase = each(Phase.all)
  all = one_cooker([:load("a"), :phase(phase), :load("b"), :load("c")])
  expect contents(all) == "R1:a R1:b+c"
  expect all[1].is_loaded_mid_cook == (phase == :heat or phase == :cook)
}

test "an idle cooker has no batch, but a cook with no baskets does" {
  expect one_cooker([:temperature, :phase(:done), :temperature]).is_empty()
  expect contents(one_cooker([:phase(:cook), :phase(:done), :phase(:done)])) == "R1:"
}

test "other cookers' records make no difference to a cooker's baskets" (steps: List<(Bool, Step)>) {
  mixed = rebuild(steps.map(((is_ours, step)) => (Text(if is_ours { "R1" } else { "R2" }), step)))
  alone = one_cooker(steps.filter(pair => pair.0).map(pair => pair.1))
  expect contents(mixed.filter(batch => batch.cooker == "R1")) == contents(alone)
  expect mixed.sum(batch => batch.baskets.size) == steps.count(pair => pair.1 is :load(_))
}
