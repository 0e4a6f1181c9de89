// Thresholds and caps, which decide how much of a change counts.
import ./amounts { Change, Percent, Portion }

pub type Margin = Percent where it >= 0

// What counts once a threshold is exceeded: the whole change, or just the part beyond it.
pub type Counting = whole | excess

// A change of up to and including this much, up or down, is ignored.
pub data Threshold { percent: Margin, counts: Counting }

pub data Limits {
  threshold: Threshold? = none,
  max_rise: Margin? = none,
  max_fall: Portion? = none,
}

// A change at each stage on its way through some limits.
pub data LimitedChange { measured: Change, after_threshold: Change, counted: Change }

// Applies the threshold and then the cap, so that nothing can get past the cap.
pub fn Limits.apply(self, change: Change) -> LimitedChange {
  claim result.measured == change
  claim result.after_threshold
    == if @threshold is some(threshold) { threshold.apply(change) } else { change }
  claim result.counted == @cap(result.after_threshold)

  // Limits never enlarge a change or turn it around.
  claim 0 <= result.counted <= change or change <= result.counted <= 0

  after_threshold = if @threshold is some(threshold) { threshold.apply(change) } else { change }
  LimitedChange { measured: change, after_threshold, counted: @cap(after_threshold) }
}

fn Threshold.apply(self, change: Change) -> Change {
  claim (result == 0) == (-@percent <= change <= @percent)
  claim if result != 0 {
    change.abs() - result.abs() == if @counts is :excess { @percent } else { 0 }
  }

  if change.abs() <= @percent { return 0 }
  match @counts {
    :whole => change
    :excess => if change > 0 { change - @percent } else { change + @percent }
  }
}

fn Limits.cap(self, change: Change) -> Change {
  claim @allows(result)
  claim if @allows(change) { result == change } else { @max_rise == result or @max_fall == -result }

  if @max_rise is some(rise) and change > rise { return rise }
  if @max_fall is some(fall) and change < -fall { return -fall }
  change
}

pub spec fn Limits.allows(self, change: Change) -> Bool {
  not (@max_rise is some(rise) and change > rise)
    and not (@max_fall is some(fall) and change < -fall)
}

pub proof fn a_larger_change_never_counts_less(limits: Limits, smaller: Change, larger: Change) {
  require smaller <= larger
  claim limits.apply(smaller).counted <= limits.apply(larger).counted
}
