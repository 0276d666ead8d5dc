// What the judged trains add up to: the counts, and the figure that's published.
import ./median
import ./train { BitsPerSecond, Reason, Verdict }
import ./window { TrainCount, Window, estimates_of }

pub type Results {
  pub readonly min_trains: TrainCount,
  pub readonly window_size: TrainCount,
  pub readonly accepted: Size = 0,
  rejected: Map<Reason, Int> = Map(),

  // The trains that the figure is taken from.
  window: Window = Window.new(),
}
  claim @window.size() == min(@accepted, @window_size)

pub fn Results.new(min_trains: TrainCount, window_size: TrainCount) -> Results {
  claim result.accepted == 0
    and result.min_trains == min_trains
    and result.window_size == window_size
  claim result.judged_count() == 0 and result.coarse() == 0

  Results { min_trains, window_size }
}

pub fn Results.figure(self) -> BitsPerSecond? {
  claim (result is none) == (@accepted < @min_trains)
  claim if result is some(figure) {
    median.is_median(figure, estimates_of(@window.trains()))
      and estimates_of(@window.trains()).has(figure)
  }

  if @accepted < @min_trains { none } else { @window.median() }
}

pub fn Results.coarse(self) -> Size {
  claim result == @window.trains().count(measurement => measurement.spread_ns < 100_000)

  @window.coarse
}

pub fn Results.rejected_for(self, reason: Reason) -> Int { @rejected.get(reason) else 0 }

pub spec fn Results.judged_count(self) -> Int {
  @accepted + Reason.all.sum(reason => @rejected_for(reason))
}

// Whether no train has been accepted since `before`, so that this figure and all later ones are as
// they would have been.
pub spec fn Results.has_same_estimates(self, before: Results) -> Bool {
  @accepted == before.accepted
    and @window.trains() == before.window.trains()
    and @figure() == before.figure()
    and @coarse() == before.coarse()
}

// Whether these are the results `before`, with one more verdict.
pub spec fn Results.has_recorded(self, verdict: Verdict, before: Results) -> Bool {
  earlier = before.window.trains()
  estimates_are_right = match verdict {
    :rejected(_) => @has_same_estimates(before)
    :accepted(measurement) => @accepted == before.accepted + 1
      and @window.trains()
        == (if before.accepted < before.window_size { earlier } else { earlier[1..] })
          + [measurement]
  }

  estimates_are_right and every reason: Reason {
    @rejected_for(reason) == before.rejected_for(reason) + Int(verdict == :rejected(reason))
  }
}

pub fn Results.record(edit self, verdict: Verdict) {
  claim @min_trains == old @min_trains and @window_size == old @window_size
  claim @has_recorded(verdict, old self)
  claim @judged_count() == (old self).judged_count() + 1

  match verdict {
    :rejected(reason) => @rejected.get_or_insert(reason, 0) += 1
    :accepted(measurement) => {
      if @window.size() == @window_size { @window.drop_oldest() }
      @window.push(measurement)
      @accepted += 1
    }
  }
}
