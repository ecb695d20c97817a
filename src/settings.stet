// How strict a review is, as the command line sets it.
import ./readings { TimeLimit }
import ./thermometer { Tolerance }

pub data Settings {
  max_gap: TimeLimit,            // Between two readings of one stretch.
  max_silence: TimeLimit,        // Between two of a batch's records, until it begins to cool.
  tolerance: Tolerance? = none,  // Without one, the recorders aren't checked.
}
