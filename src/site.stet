// One kept site: its counts, its recent trains, and where those put it among the other sites.
import ./train { Reason, Verdict }
import ./window { TrainCount, Window }

// The counts are since the site was added.
pub type Site {
  // The serial number of its latest accepted train, or else of the train that added it. No two
  // sites have the same.
  pub readonly turn: Size,
  pub readonly accepted: Size = 0,
  pub readonly rejected: Map<Reason, Int> = Map(),

  // Its probes that came after their trains were judged.
  pub readonly late: Size = 0,

  // Its recent trains, and when each was accepted.
  pub readonly window: Window = Window.new(),
  pub readonly accepted_at: Deque<MonotonicTime> = Deque(),
}
  claim @accepted_at.size == @window.size() <= @accepted
  claim @accepted_at.items().is_sorted()

// A place in the line to be forgotten. The sites with no accepted train come first.
pub data Place is Ordered { has_accepted: Bool, turn: Size }

// When a site's oldest recent train was accepted. Its turn only settles ties.
pub data AgeKey is Ordered { accepted_at: MonotonicTime, turn: Size }

pub fn Site.new(turn: Size) -> Site { Site { turn } }

pub fn Site.place(self) -> Place { Place { has_accepted: @accepted > 0, turn: @turn } }

// It's none if the site has no recent train.
pub fn Site.age_key(self) -> AgeKey? {
  AgeKey { accepted_at: try @accepted_at.first(), turn: @turn }
}

pub fn Site.rejected_for(self, reason: Reason) -> Int { @rejected.get(reason) else 0 }

// Whether every train that the site holds is a recent one.
pub spec fn Site.is_current(self, window_size: Int, now: MonotonicTime, max_age: Duration) -> Bool {
  @window.size() <= window_size
    and every time in @accepted_at.items() { time <= now and now - time < max_age }
}

// Whether this is the site `before`, less some of the trains that were accepted `max_age` or more
// before `now`.
pub spec fn Site.is_aged(self, before: Site, now: MonotonicTime, max_age: Duration) -> Bool {
  gone = before.accepted_at.size - @accepted_at.size
  gone >= 0
    and @window.trains() == before.window.trains()[gone..]
    and @accepted_at.items() == before.accepted_at.items()[gone..]
    and (every at in 0..gone { now - before.accepted_at.items()[at] >= max_age })
    and @turn == before.turn
    and @accepted == before.accepted
    and identical(@rejected, before.rejected)
    and @late == before.late
}

// Whether this is the site `before`, with one more train. Only an accepted one gives it the turn.
pub spec fn Site.has_counted(
  self,
  verdict: Verdict,
  turn: Size,
  now: MonotonicTime,
  window_size: TrainCount,
  before: Site,
) -> Bool {
  gone = Int(before.window.size() == window_size)
  trains_are_right = match verdict {
    :rejected(_) => identical(self, Site { ..before, rejected: @rejected })
    :accepted(measurement) => @window.trains() == before.window.trains()[gone..] + [measurement]
      and @accepted_at.items() == before.accepted_at.items()[gone..] + [now]
      and @accepted == before.accepted + 1
      and @turn == turn
  }

  trains_are_right and @late == before.late and every reason: Reason {
    @rejected_for(reason) == before.rejected_for(reason) + Int(verdict == :rejected(reason))
  }
}

// Whether this is the site `before`, less its oldest recent train.
pub spec fn Site.has_dropped_oldest(self, before: Site) -> Bool {
  before.window.size() > 0
    and @window.trains() == before.window.trains()[1..]
    and @accepted_at.items() == before.accepted_at.items()[1..]
    and @turn == before.turn
    and @accepted == before.accepted
    and identical(@rejected, before.rejected)
    and @late == before.late
}

// Whether this is the site `before`, with one more late probe.
pub spec fn Site.has_counted_late(self, before: Site) -> Bool {
  identical(self, Site { ..before, late: before.late + 1 })
}

pub fn Site.count_train(
  edit self,
  verdict: Verdict,
  turn: Size,
  now: MonotonicTime,
  window_size: TrainCount,
) {
  proved require every time in @accepted_at.items() { time <= now }
  claim @has_counted(verdict, turn, now, window_size, old self)

  match verdict {
    :rejected(reason) => @rejected.get_or_insert(reason, 0) += 1
    :accepted(measurement) => {
      if @window.size() == window_size { @drop_oldest() }
      @window.push(measurement)
      @accepted_at.push_back(now)
      @accepted += 1
      @turn = turn
    }
  }
}

pub fn Site.count_late(edit self) { @late += 1 }

pub fn Site.drop_oldest(edit self) {
  proved require @window.size() > 0
  claim @has_dropped_oldest(old self)

  @window.drop_oldest()
  @accepted_at.pop_front()
}
