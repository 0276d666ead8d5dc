import concurrency_check { Call, Timing }
import system { FakeLog }
import ./helpers { key, probe, site }
import ./site_list { ListedSite }
import ./wire

with Inbox = mailbox.new(), Log = FakeLog.new()

fn with_estimator<R>(
  min_trains: TrainCount = 2,
  window_size: TrainCount = 10,
  max_sites: SiteCount = 1000,
  f: fn() -> R,
) -> R {
  settings = Settings {
    min_trains,
    window_size,
    gap_multiple: 3,
    train_timeout: 5s,
    site_age: 10m,
    max_sites,
  }

  tasks.cancel_when(f, () => run(settings))
}

// Submits evenly spaced probes from a train of `count`, which by default is a whole pair.
fn submit_train(
  id: Int,
  sequences: [u16] = [0, 1],
  count: u16 = 2,
  gap: Duration = 12us,
  size: u16 = 1500,
  from: Str = "192.0.2.1:4000",
) {
  for sequence in sequences {
    submit(probe(key(id, from), sequence, count, gap, size)) catch _ { panic("it stopped") }
  }
}

test "each verdict and each published estimate is logged, even a loss that nothing follows" {
  with_estimator(() => {
    submit_train(1, [0, 1, 2], count: 3)
    submit_train(2, [0, 2, 1], count: 3)
    submit_train(3, [0, 1, 2], count: 3, gap: 24us)
    submit_train(4, [0, 2], count: 3)
    _ = tasks.sleep(6s)
  })

  expect Log.lines == [
    `info: train accepted sender="192.0.2.1:4000" train=1 estimate_bps=1000000000 spread_ns=24000`,
    `info: train rejected sender="192.0.2.1:4000" train=2 reason="reordered"`,
    `info: train accepted sender="192.0.2.1:4000" train=3 estimate_bps=500000000 spread_ns=48000`,
    `info: estimate published capacity_bps=500000000 accepted=2`,
    `info: site figure site="192.0.2.1" capacity_bps=500000000`,
    `info: train rejected sender="192.0.2.1:4000" train=4 reason="lost"`,
  ]
}

test "a site's logged figure is of its own trains, whatever their port or their address's form" {
  with_estimator(() => {
    for (from, gap) in [
      ("192.0.2.1:4000", 12us),
      ("[2001:db8::1]:4000", 48us),
      ("[::ffff:192.0.2.1]:4001", 24us),
      ("[2001:db8::1]:4001", 48us),
    ] {
      submit_train(1, gap: gap, from: from)
    }
  })

  expect Log.lines.filter(line => line.contains("site figure")) == [
    `info: site figure site="192.0.2.1" capacity_bps=500000000`,
    `info: site figure site="2001:db8::1" capacity_bps=250000000`,
  ]
}

test "each train whose site is left out says so after its other lines, whatever its verdict" {
  with_estimator(min_trains: 1, max_sites: 1, () => {
    submit_train(1, gap: 1ms, size: 1250, from: "192.0.2.2:4000")
    submit_train(2, [0, 1, 2], count: 3)
    submit_train(3, [0, 2, 1], count: 3)
    submit_train(4, [0, 2], count: 3)
    _ = tasks.sleep(6s)
  })

  expect Log.lines[2..] == [
    `info: site figure site="192.0.2.2" capacity_bps=10000000`,
    `info: train accepted sender="192.0.2.1:4000" train=2 estimate_bps=1000000000 spread_ns=24000`,
    `info: estimate published capacity_bps=10000000 accepted=2`,
    `info: site left out site="192.0.2.1"`,
    `info: train rejected sender="192.0.2.1:4000" train=3 reason="reordered"`,
    `info: site left out site="192.0.2.1"`,
    `info: train rejected sender="192.0.2.1:4000" train=4 reason="lost"`,
    `info: site left out site="192.0.2.1"`,
  ]
}

test "a straggler isn't a second train" {
  report = with_estimator(() => {
    submit_train(1, [0, 1], count: 3)
    _ = tasks.sleep(6s)
    submit_train(1, [2], count: 3)
    _ = tasks.sleep(6s)
    query()
  })

  expect report.accepted == 0 and report.open == 0 and report.ignored_datagrams == 1
  expect report.rejected.get("lost") == 1 and report.rejected.values().sum() == 1
}

test "a last probe that races with the timeout and a query leaves its train counted once" {
  pause = each(5s - 1us, 5s, 5s + 1us)
  simulate(only: [], () => with_estimator(() => {
    submit_train(1, [0, 1], count: 3)
    reports = tasks.map_index(3, caller => {
      _ = tasks.sleep(pause)
      if caller == 0 { submit_train(1, [2], count: 3) }
      query()
    })

    for report in reports {
      expect report.open + report.accepted + report.rejected.values().sum() == 1
    }

    // The probe either finished its train or was ignored.
    last = query()
    expect last.open == 0 and last.accepted + last.ignored_datagrams == 1
    expect last.rejected.get("lost") == last.ignored_datagrams
    if pause >= 5s { expect last.accepted == 0 }
  }))
}

test "a call fails once the estimator has stopped" {
  with_estimator(() => {})
  expect query() fails _
}

// A scene's clock moves in whole milliseconds, so it can't send a coarse train, and these tests do.
test "a coarse train counts toward the figure, with a warning that a rejected one doesn't move" {
  with_estimator(min_trains: 1, () => {
    expect query().coarse == 0
    submit_train(1, gap: 2us)
    expect wire.encode_report(query())
      .starts_with(`{"capacity_bps":6000000000,"accepted":1,"coarse":1,"min_trains":1,`)
    expect Log.lines[0]
      == `info: train accepted sender="192.0.2.1:4000" train=1 estimate_bps=6000000000 `
        + `spread_ns=2000`

    submit_train(2, [0, 2, 1], count: 3, gap: 10us)
    report = query()
    expect report.rejected.get("reordered") == 1
    expect report.capacity_bps == 6_000_000_000 and report.coarse == 1
  })
}

test "a spread of 99 microseconds is coarse, and one of 100 isn't, however short its gaps" {
  with_estimator(min_trains: 1, () => {
    submit_train(1, gap: 99us, size: 1250)
    first = query()
    expect first.capacity_bps == 101_010_101 and first.coarse == 1
    submit_train(2, List.filled_by(11, at => u16(at)), count: 11, gap: 10us, size: 1250)
    second = query()
    expect second.capacity_bps == 101_010_101 and second.accepted == 2 and second.coarse == 1
  })
}

// Submits a pair of each size and spread, and returns the figure and `coarse` after each.
fn readings_after(pairs: [(u16, Duration)]) -> List<(BitsPerSecond?, Int)> {
  var readings = List<(BitsPerSecond?, Int)>()
  for id, (size, gap) in pairs {
    submit_train(id, gap: gap, size: size)
    report = query()
    readings.push((report.capacity_bps, report.coarse))
  }

  readings
}

test "a coarse train is reported before there's a figure, and until it leaves the window" {
  with_estimator(min_trains: 2, window_size: 2, () => {
    expect readings_after([(1250, 50us), (1250, 200us), (1250, 400us)])
      == [(none, 1), (50_000_000, 1), (25_000_000, 0)]
  })
}

test "a coarse train isn't mistaken for another with the same estimate" {
  with_estimator(min_trains: 1, window_size: 2, () => {
    expect readings_after([(1250, 100us), (625, 50us), (1250, 100us), (1250, 100us)])
      == [(100_000_000, 0), (100_000_000, 1), (100_000_000, 1), (100_000_000, 0)]
  })
}

test "a site's coarse train stays in its own window, until it ages out" {
  with_estimator(min_trains: 1, window_size: 2, () => {
    submit_train(1, gap: 50us, size: 1250)
    for id in 2..=4 {
      submit_train(id, gap: 10ms, size: 1250, from: "192.0.2.2:4000")
    }

    a = query_site(site("192.0.2.1"))
    expect a.capacity_bps == 200_000_000 and a.recent == 1 and a.coarse == 1
    b = query_site(site("192.0.2.2"))
    expect b.accepted == 3 and b.recent == 2
    expect query().coarse == 0

    logged = Log.lines.size
    _ = tasks.sleep(10m)
    expect query_site(site("192.0.2.1"))
      == SiteReport { ..a, capacity_bps: none, accepted: 1, recent: 0, coarse: 0 }
    expect Log.lines.size == logged
  })
}

data Sent { is_from_first: Bool, has_other_port: Bool, has_other_id: Bool, is_last: Bool }

// Each train is a pair, so a probe opens its train, ends it, or comes too late.
test "each probe shows in its own site's reply, and in no other's" (probes: List<Sent>) {
  with_estimator(() => {
    for sent in probes {
      (own, other) = if sent.is_from_first {
        ("192.0.2.1", "192.0.2.2")
      } else {
        ("192.0.2.2", "192.0.2.1")
      }

      before = (query_site(site(own)), query_site(site(other)))
      train = key(Int(sent.has_other_id), "{own}:{4000 + Int(sent.has_other_port)}")
      submit(probe(train, u16(Int(sent.is_last)), 2))
      expect query_site(site(own)) != before.0 and query_site(site(other)) == before.1
    }
  })
}

// The race below has three trains of two probes each, and train n measures 1/(n + 1) Gbit/s.
// They're all coarse, and train 1 is from another site than the others.
type TrainId = Int where 0 <= it < 3
type Step = arrive(TrainId, is_last: Bool) | ask | ask_site_of(TrainId) | ask_list
type Steps = List<Step> where it.size <= 6

fn sender_of(id: Int) -> Str {
  if id == 1 { "192.0.2.2" } else { "192.0.2.1" }
}

// The model is just the arrivals of each train, from which it works out what a query should see.
type Model { arrivals: [List<Bool>; 3] = [[], [], []] }

fn Model.explains(self, report: Report) -> Bool {
  var estimates = List<Int>(), reordered = 0, duplicated = 0, open = 0, ignored = 0
  for id, arrivals in @arrivals {
    match arrivals[..] {
      [] => {}
      [_] => open += 1
      [false, true, ..] => estimates.push(1_000_000_000 / (id + 1))
      [true, false, ..] => reordered += 1
      else => duplicated += 1
    }

    ignored += max(arrivals.size - 2, 0)
  }

  // The median of two is the lower, and of three the middle one.
  figure = if estimates.size < 2 { none } else { some(estimates[1]) }
  report.capacity_bps == figure
    and report.accepted == estimates.size
    and report.coarse == estimates.size
    and report.open == open
    and report.ignored_datagrams == ignored
    and report.rejected.get("reordered") == reordered
    and report.rejected.get("duplicated") == duplicated
    and report.rejected.values().sum() == reordered + duplicated
}

fn Model.explains_site(self, address: Str, report: SiteReport) -> Bool {
  var estimates = List<Int>(), rejected = 0, open = 0, late = 0
  for id, arrivals in @arrivals {
    if sender_of(id) != address { continue }
    match arrivals[..] {
      [] => {}
      [_] => open += 1
      [false, true, ..] => estimates.push(1_000_000_000 / (id + 1))
      else => rejected += 1
    }

    late += max(arrivals.size - 2, 0)
  }

  report.site == site(address)
    and report.capacity_bps == estimates.get(1)
    and report.accepted == estimates.size
    and report.recent == estimates.size
    and report.coarse == estimates.size
    and report.open == open
    and report.rejected.values().sum() == rejected
    and report.late == late
}

fn Model.explains_list(self, list: SiteList) -> Bool {
  var sites = List<ListedSite>()
  for address in ["192.0.2.1", "192.0.2.2"] {
    judged = [0, 1, 2].filter(id => sender_of(id) == address and @arrivals[id].size >= 2)
    if judged.is_empty() { continue }
    accepted = judged.filter(id => @arrivals[id][..2] == [false, true])
    capacity_bps = accepted.get(1).map(id => 1_000_000_000 / (id + 1))
    sites.push(ListedSite { site: site(address), capacity_bps, recent: accepted.size })
  }

  list == SiteList { kept: sites.size, sites, next: none }
}

fn Model.fits(edit self, call: Call<Step, Answer>) -> Bool {
  match call.request {
    :arrive(id, is_last) => {
      @arrivals[id].push(is_last)
      true
    }
    :ask => call.result is some(:report(report)) and @explains(report)
    :ask_site_of(id) =>
      call.result is some(:site_report(report)) and @explains_site(sender_of(id), report)
    :ask_list => call.result is some(:site_list(list)) and @explains_list(list)
  }
}

fn take_step(step: Step) -> Answer {
  {
    match step {
      :arrive(id, is_last) => {
        train = key(id, "{sender_of(id)}:4000")
        submit(probe(train, u16(Int(is_last)), 2, gap: 12us * (id + 1)))
        Answer.done
      }
      :ask => Answer.report(query())
      :ask_site_of(id) => Answer.site_report(query_site(site(sender_of(id))))
      :ask_list => Answer.site_list(list_sites(site("0.0.0.0"), limit: 2))
    }
  } catch e {
    panic("a call failed: {e}")
  }
}

fn check_race(callers: [Steps]) {
  pace = Timing { gaps: [0s, 0s, 1ms] }
  calls = concurrency_check.merge(with_estimator(() => {
    tasks.map(callers, steps => steps.map(step => concurrency_check.call(step, pace, take_step)))
  }))

  expect calls.all(call => call.result is not none)
  expect concurrency_check.find_violation(Model {}, calls, (model, call) => model.fits(call))
    is none
}

test "queries that race with any arrivals see a state that some order explains" (
  first: Steps,
  second: Steps,
  third: Steps,
) {
  check_race([first, second, third])
}

test "queries that race with the first figure see a state that some order explains" {
  simulate(only: [], () => check_race([
    [:arrive(0, false), :arrive(0, true), :arrive(2, false), :ask],
    [:arrive(1, false), :arrive(1, true), :arrive(2, true), :ask],
    [:ask, :ask, :ask, :ask],
    [:ask_site_of(0), :ask_site_of(1), :ask_site_of(0), :ask_site_of(0)],
    [:ask_list, :ask_list, :ask_list, :ask_list],
  ]))
}
