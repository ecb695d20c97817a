// What the log itself has to show before a basket may be left off the list. It speaks only of
// numbered lines, and not of batches, so a mistake in the rules for batches can't hide in it. This
// is only used in claims.
import ./readings { Celsius, Degrees, TimeLimit }
import ./records { Line, Phase, Record }
import ./schedule { Requirement, Schedule }
import ./settings { Settings }
import ./stated

pub spec fn record_on(lines: [Line], line: Int, cooker: Text) -> Record? {
  if 1 <= line <= lines.size and lines[line - 1] is :record(record) and record.cooker == cooker {
    record
  } else {
    none
  }
}

pub spec fn is_phase(lines: [Line], line: Int, cooker: Text) -> Bool {
  record_on(lines, line, cooker)?.event is some(:phase(_))
}

// Whether a basket is still in its cooker on the line `last`. The cooker hasn't been emptied,
// aborted, or loaded again after it started.
pub spec fn stays_in(lines: [Line], load: Record, last: Int) -> Bool {
  every line in load.stamp.line..=last {
    match record_on(lines, line, load.cooker)?.event {
      some(:phase(:done | :abort)) => false
      some(:load(_, _)) => every earlier in load.stamp.line..line {
        not is_phase(lines, earlier, load.cooker)
      }
      else => true
    }
  }
}

// Whether the cooker goes into its cook on the line `first`, and into no other phase before `end`.
pub spec fn cooks(lines: [Line], cooker: Text, first: Int, end: Int) -> Bool {
  record_on(lines, first, cooker)?.event == :phase(:cook) and every line in first..end {
    if record_on(lines, line, cooker)?.event is some(:phase(phase)) { phase == :cook }
  }
}

pub spec fn is_completed_on(lines: [Line], load: Record, cook: Int, cool: Int) -> Bool {
  load.stamp.line < cook < cool
    and cooks(lines, load.cooker, cook, cool)
    and record_on(lines, cool, load.cooker)?.event == :phase(:cool)
    and stays_in(lines, load, cool)
}

// Whether a cook began after the basket was loaded, and went straight on to cooling with the basket
// still inside.
pub spec fn has_completed_cook(lines: [Line], load: Record) -> Bool {
  any cook in 1..=lines.size {
    any cool in 1..=lines.size { is_completed_on(lines, load, cook, cool) }
  }
}

pub spec fn is_reading(lines: [Line], line: Int, cooker: Text) -> Bool {
  record_on(lines, line, cooker)?.event is some(:temperature(_))
}

pub spec fn time_on(lines: [Line], line: Int, cooker: Text) -> Moment {
  record_on(lines, line, cooker)?.stamp.at else Moment.epoch()
}

// Whether each of the recorder's readings follows the one before it without a gap.
pub spec fn has_no_gap(
  lines: [Line],
  cooker: Text,
  first: Int,
  last: Int,
  max_gap: TimeLimit,
) -> Bool {
  every from in first..last {
    every to in from + 1..=last {
      if are_consecutive_readings(lines, cooker, from, to) {
        0s <= time_on(lines, to, cooker) - time_on(lines, from, cooker) <= max_gap
      }
    }
  }
}

// Whether both are the recorder's readings, and it has none between them.
pub spec fn are_consecutive_readings(lines: [Line], cooker: Text, from: Int, to: Int) -> Bool {
  is_reading(lines, from, cooker)
    and is_reading(lines, to, cooker)
    and every line in from + 1..to { not is_reading(lines, line, cooker) }
}

// Whether the recorder read no less than `minimum` on these lines, and no operator did at their
// times, wherever in the log that was entered.
pub spec fn is_hot(lines: [Line], cooker: Text, first: Int, last: Int, minimum: Celsius) -> Bool {
  every line in 1..=lines.size {
    if record_on(lines, line, cooker) is some(record) {
      match record.event {
        :temperature(celsius) if first <= line <= last => celsius >= minimum
        :manual(celsius, _)
          if time_on(lines, first, cooker) <= record.stamp.at <= time_on(lines, last, cooker) =>
            celsius >= minimum
        else => true
      }
    }
  }
}

// Whether each of these lines could be read, or else is known to be about another cooker.
pub spec fn is_legible(lines: [Line], cooker: Text, first: Int, last: Int) -> Bool {
  every at, line in lines {
    if first <= at + 1 <= last and line is :bad(bad) {
      bad.cooker is some(other) and other != cooker
    }
  }
}

pub spec fn is_cooked_on(
  lines: [Line],
  load: Record,
  required: Requirement,
  max_gap: TimeLimit,
  cook: Int,
  first: Int,
  last: Int,
) -> Bool {
  cooker = load.cooker
  load.stamp.line < cook < first < last
    and stays_in(lines, load, last)
    and is_legible(lines, cooker, load.stamp.line, last)
    and cooks(lines, cooker, cook, last)
    and is_reading(lines, first, cooker)
    and is_reading(lines, last, cooker)
    and time_on(lines, last, cooker) - time_on(lines, first, cooker) >= required.hold
    and has_no_gap(lines, cooker, first, last, max_gap)
    and is_hot(lines, cooker, first, last, required.minimum)
}

// Whether the basket's product is in the schedule, and one stretch of readings shows all of its
// cook.
pub spec fn has_required_cook(
  lines: [Line],
  load: Record,
  plan: Schedule,
  max_gap: TimeLimit,
) -> Bool {
  load.event is :load(_, product)
    and plan.requirements.get(product) is some(required)
    and any cook in 1..=lines.size {
      any first in 1..=lines.size {
        any last in 1..=lines.size {
          is_cooked_on(lines, load, required, max_gap, cook, first, last)
        }
      }
    }
}

// Whether a PHASE line only repeats the phase that its cooker has been in since its last basket.
pub spec fn repeats(lines: [Line], line: Int, cooker: Text, phase: Phase) -> Bool {
  any earlier in 1..line { is_in_phase(lines, cooker, phase, earlier, line) }
}

pub spec fn is_in_phase(lines: [Line], cooker: Text, phase: Phase, first: Int, end: Int) -> Bool {
  record_on(lines, first, cooker)?.event == :phase(phase) and every line in first..end {
    match record_on(lines, line, cooker)?.event {
      some(:phase(other)) => other == phase
      some(:load(_, _)) => false
      else => true
    }
  }
}

// Whether the line is one of the cooker's baskets, changes of phase or recorder's readings.
pub spec fn shows_activity(lines: [Line], line: Int, cooker: Text) -> Bool {
  match record_on(lines, line, cooker)?.event {
    some(:load(_, _) | :temperature(_)) => true
    some(:phase(phase)) => not repeats(lines, line, cooker, phase)
    else => false
  }
}

pub spec fn is_silence(lines: [Line], cooker: Text, from: Int, to: Int) -> Bool {
  from < to
    and shows_activity(lines, from, cooker)
    and shows_activity(lines, to, cooker)
    and every line in from + 1..to { not shows_activity(lines, line, cooker) }
}

// Whether the line `first` loads this basket, or an earlier one that's cooked along with it.
pub spec fn is_loaded_with(lines: [Line], load: Record, first: Int) -> Bool {
  first <= load.stamp.line
    and record_on(lines, first, load.cooker)?.event is some(:load(_, _))
    and every line in first..load.stamp.line { not is_phase(lines, line, load.cooker) }
}

// Whether these lines are from the time that the cooker was loaded until it began to cool.
pub spec fn is_before_cooling(lines: [Line], load: Record, from: Int, to: Int) -> Bool {
  (any first in 1..=from { is_loaded_with(lines, load, first) })
    and every line in load.stamp.line..to {
      record_on(lines, line, load.cooker)?.event != :phase(:cool)
    }
}

// Whether the log follows a basket closely enough to say that the cook was its own.
pub spec fn is_followed(lines: [Line], load: Record, max_silence: TimeLimit) -> Bool {
  every from in 1..=lines.size {
    every to in 1..=lines.size {
      if is_silence(lines, load.cooker, from, to) and is_before_cooling(lines, load, from, to) {
        time_on(lines, to, load.cooker) - time_on(lines, from, load.cooker) <= max_silence
      }
    }
  }
}

// Whether the cooker has no PHASE line from the time that it was loaded until this line.
pub spec fn is_waiting(lines: [Line], load: Record, line: Int) -> Bool {
  any first in 1..=line {
    is_loaded_with(lines, load, first)
      and every between in first..line { not is_phase(lines, between, load.cooker) }
  }
}

// Whether the log shows no cooking while the basket waited for its first phase.
pub spec fn waits_unheated(lines: [Line], load: Record) -> Bool {
  every line in 1..=lines.size {
    if is_waiting(lines, load, line)
        and record_on(lines, line, load.cooker)?.event is some(:temperature(celsius)) {
      celsius <= stated.hot_celsius
    }
  }
}

// Whether one of the basket's cook phases begins on the line `cook`, and changes on the line `end`.
pub spec fn is_cook_of(lines: [Line], load: Record, cook: Int, end: Int) -> Bool {
  load.stamp.line < cook < end
    and stays_in(lines, load, end)
    and not repeats(lines, cook, load.cooker, :cook)
    and cooks(lines, load.cooker, cook, end)
    and record_on(lines, end, load.cooker)?.event is some(:phase(phase))
    and phase != :cook
}

// Whether a line is a recent reading of the recorder's, from the basket's cook phase at that time.
pub spec fn is_recent(
  lines: [Line],
  load: Record,
  max_gap: TimeLimit,
  now: Moment,
  line: Int,
) -> Bool {
  cooker = load.cooker
  is_reading(lines, line, cooker)
    and 0s <= now - time_on(lines, line, cooker) <= max_gap
    and any cook in 1..line {
      any end in line + 1..=lines.size {
        is_cook_of(lines, load, cook, end)
          and time_on(lines, cook, cooker) <= now <= time_on(lines, end, cooker)
      }
    }
}

// Whether the recorder's latest such reading is `celsius`, or the coldest is if they share a time.
pub spec fn shows(
  lines: [Line],
  load: Record,
  max_gap: TimeLimit,
  now: Moment,
  celsius: Celsius,
) -> Bool {
  cooker = load.cooker
  any latest in 1..=lines.size {
    is_recent(lines, load, max_gap, now, latest)
      and record_on(lines, latest, cooker)?.event == :temperature(celsius)
      and every other in 1..=lines.size {
        if is_recent(lines, load, max_gap, now, other)
            and time_on(lines, other, cooker) >= time_on(lines, latest, cooker) {
          time_on(lines, other, cooker) == time_on(lines, latest, cooker)
            and record_on(lines, other, cooker)?.event is some(:temperature(tied))
            and tied >= celsius
        }
      }
  }
}

// Whether a MANUAL line, anywhere in the log, agrees with the recorder during the basket's cook,
// and none finds it high there.
pub spec fn has_confirmed_cook(
  lines: [Line],
  load: Record,
  max_gap: TimeLimit,
  tolerance: Degrees,
) -> Bool {
  (any line in 1..=lines.size {
    record_on(lines, line, load.cooker) is some(record)
      and record.event is :manual(by_hand, _)
      and any celsius: Celsius {
        shows(lines, load, max_gap, record.stamp.at, celsius) and celsius >= by_hand - tolerance
      }
  })
    and every line in 1..=lines.size {
      if record_on(lines, line, load.cooker) is some(record)
          and record.event is :manual(by_hand, _) {
        every celsius: Celsius {
          if shows(lines, load, max_gap, record.stamp.at, celsius) {
            celsius <= by_hand + tolerance
          }
        }
      }
    }
}

pub spec fn vouches_for(lines: [Line], load: Record, plan: Schedule, settings: Settings) -> Bool {
  has_completed_cook(lines, load)
    and has_required_cook(lines, load, plan, settings.max_gap)
    and is_followed(lines, load, settings.max_silence)
    and waits_unheated(lines, load)
}
