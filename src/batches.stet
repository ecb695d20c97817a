// Rebuilds each cooker's batches from records that are interleaved with the other cookers'.
import ./readings { Celsius, Reading, Readings, Stamp }
import ./records { Phase }
import ./schedule { Product }

pub data Basket { id: Text, product: Product, loaded: Stamp }
pub data PhaseChange { phase: Phase, stamp: Stamp }

pub data Batch {
  cooker: Text,
  start: Moment,  // The earliest and the latest time of its records.
  end: Moment,
  baskets: List<Basket> = [],
  phases: List<PhaseChange> = [],
  readings: Readings = Readings {},
  is_loaded_mid_cook: Bool = false,  // The batch before it was still heating or cooking.
  ended_on: Int? = none,  // The line of its `done`, or else of the next batch's first basket.
  bad_lines: List<Int> = [],  // The lines that put it in doubt.
}

// Returns none while the batch is still being loaded.
pub fn Batch.phase(self) -> Phase? { @phases.last()?.phase }

pub fn Batch.began(self) -> Stamp {
  @baskets.first()?.loaded
    else @phases.first()?.stamp
    else panic("a basket or a phase begins a batch")
}

fn Batch.cover(edit self, at: Moment) {
  @start = min(@start, at)
  @end = max(@end, at)
}

// `open` has the position in `batches` of the batch that's in each cooker now.
pub type Rebuilder { pub readonly batches: List<Batch> = [], open: Map<Text, Size> = Map() }
  claim every cooker, at in @open { at < @batches.size and @batches[at].cooker == cooker }

pub fn Rebuilder.new() -> Rebuilder { Rebuilder {} }

// Whether each basket that was in a batch is still in that batch.
pub spec fn keeps_baskets(before: [Batch], after: [Batch]) -> Bool {
  before.size <= after.size and every at in 0..before.size {
    every basket in before[at].baskets { after[at].baskets.has(basket) }
  }
}

pub fn Rebuilder.load(edit self, cooker: Str, take basket: Basket) {
  claim keeps_baskets(old @batches, @batches)

  // The basket is in a batch of its own cooker's, and that batch hasn't begun to heat or cook, so
  // the basket isn't credited with a cook that it missed.
  claim any batch in @batches {
    batch.cooker == cooker and batch.baskets.has(old basket) and batch.phases.is_empty()
  }

  current = @open.get(cooker)
  at = if current is some(loading) and @batches[loading].phases.is_empty() {
    loading
  } else {
    is_loaded_mid_cook =
      current is some(earlier) and @batches[earlier].phase() is some(:heat | :cook)
    if current is some(earlier) { @batches[earlier].ended_on = basket.loaded.line }
    @begin(cooker, basket.loaded, is_loaded_mid_cook)
  }

  @batches[at].cover(basket.loaded.at)
  @batches[at].baskets.push(basket)
}

pub fn Rebuilder.change_phase(edit self, cooker: Str, change: PhaseChange) {
  claim keeps_baskets(old @batches, @batches)

  if change.phase == :done and not @open.has(cooker) { return }

  // A cooker that starts with no baskets still gets a batch, since their records may be missing.
  at = @open.get(cooker) else @begin(cooker, change.stamp, is_loaded_mid_cook: false)
  @batches[at].cover(change.stamp.at)
  if @batches[at].phase() != change.phase { @batches[at].phases.push(change) }
  if change.phase == :done {
    @batches[at].ended_on = change.stamp.line
    _ = @open.swap_remove(cooker)
  }
}

// An empty cooker's temperatures belong to no batch.
pub fn Rebuilder.record_temperature(edit self, cooker: Str, stamp: Stamp, celsius: Celsius) {
  claim keeps_baskets(old @batches, @batches)

  at = @open.get(cooker) else return
  edit batch = @batches[at]
  cook: Int? = if batch.phases.last() is some(change) and change.phase == :cook {
    change.stamp.line
  } else {
    none
  }

  batch.cover(stamp.at)
  batch.readings.recorded.push(Reading { stamp, celsius, cook })
}

fn Rebuilder.begin(edit self, cooker: Str, stamp: Stamp, is_loaded_mid_cook: Bool) -> Size {
  at = @batches.size
  @batches.push(Batch { cooker, start: stamp.at, end: stamp.at, is_loaded_mid_cook })
  @open[cooker] = at
  at
}

// Returns the batches in the order that they began, whether or not they ended.
pub fn Rebuilder.finish(take self) -> List<Batch> {
  claim result == old @batches

  take @batches
}
