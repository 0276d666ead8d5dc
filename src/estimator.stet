// The task that owns the open trains, the results and the sites. Other tasks reach it through its
// mailbox.
import json { Json }
import logging
import tasks
import server/mailbox
import ./addresses { SiteAddress }
import ./grouping { Judgment, Probe, Trains }
import ./results { Results }
import ./site_list { SiteList }
import ./sites { SiteCount, Sites }
import ./train { BitsPerSecond, GapMultiple, Reason }
import ./window { TrainCount }

pub data Settings {
  min_trains: TrainCount,
  window_size: TrainCount,
  gap_multiple: GapMultiple,
  train_timeout: Duration,
  site_age: Duration,
  max_sites: SiteCount,
}

pub data Report {
  capacity_bps: BitsPerSecond?,
  accepted: Int,
  coarse: Int,
  min_trains: Int,
  open: Int,
  rejected: Map<Text, Int>,
  ignored_datagrams: Int,
}

pub Report is Json { writes_null = true }

pub data SiteReport {
  site: SiteAddress,
  capacity_bps: BitsPerSecond?,
  accepted: Int,
  recent: Int,
  coarse: Int,
  min_trains: Int,
  open: Int,
  rejected: Map<Text, Int>,
  late: Int,
}

pub SiteReport is Json { writes_null = true }

pub type Request =
  | probe(Probe)
  | unreadable
  | query
  | site_query(SiteAddress)
  | list_query(start: SiteAddress, limit: Size)

pub type Answer = done | report(Report) | site_report(SiteReport) | site_list(SiteList)

pub shared port Inbox = mailbox.Mailbox<Request, Answer>

// These five return once the estimator has dealt with the call, and fail if it has stopped.
pub fn submit(probe: Probe) {
  claim mailbox.call<Request, Answer>.calls.size == 1
  claim before mailbox.call<Request, Answer>(_, request, _) { request == :probe(probe) }

  _ = mailbox.call(Inbox, :probe(probe))
}

pub fn count_unreadable() { _ = mailbox.call(Inbox, :unreadable) }

pub fn query() -> Report {
  claim if succeeds {
    last mailbox.call<Request, Answer> returned :report(report) and identical(result, report)
  }

  :report(report) =
    mailbox.call(Inbox, :query, is_read_only: true) else panic("a query gets a report")
  report
}

pub fn query_site(site: SiteAddress) -> SiteReport {
  claim before mailbox.call<Request, Answer>(_, request, _) { request == :site_query(site) }
  claim if succeeds {
    last mailbox.call<Request, Answer> returned :site_report(report) and identical(result, report)
  }

  :site_report(report) = mailbox.call(Inbox, :site_query(site), is_read_only: true)
    else panic("a site query gets a site's report")
  report
}

pub fn list_sites(start: SiteAddress, limit: Size) -> SiteList {
  claim before mailbox.call<Request, Answer>(_, request, _) { request == :list_query(start, limit) }
  claim if succeeds {
    last mailbox.call<Request, Answer> returned :site_list(list) and result == list
  }

  :site_list(list) = mailbox.call(Inbox, :list_query(start, limit), is_read_only: true)
    else panic("a list query gets a list")
  list
}

// Serves the inbox until it's canceled. It also wakes at each open train's deadline, so that a loss
// is logged even if nothing else arrives, and as each site's train ages out, so that those don't
// pile up for one request to clear.
pub fn run(settings: Settings) {
  claim before State.expire(state, _) { state.follows(settings) }
  claim before State.handle(state, _, _) { state.follows(settings) }
  claim never uses Results.record except [State.expire, State.handle]
  claim never uses Sites.record except [State.expire, State.handle]

  // The state never starts over, and the time that it's told is the clock's.
  claim Trains.new.calls.size == 1 and Results.new.calls.size == 1 and Sites.new.calls.size == 1
  claim before State.expire(_, now) { last Clock.monotonic returned time and now == time }
  claim before State.handle(_, _, now) { last Clock.monotonic returned time and now == time }

  // No request is dropped or made up, and the reply is the one that handling it gave.
  claim after mailbox.receive<Request, Answer>(_) returned some((_, received)) {
    State.handle(request: received) called
  }

  claim before State.handle(_, request, _) {
    last mailbox.receive<Request, Answer>(_) returned some((_, received)) and received == request
  }

  claim before Inbox.reply(_, reply) {
    last State.handle returned answer and identical(answer, reply)
  }

  var state = State {
    trains: Trains.new(settings.gap_multiple, settings.train_timeout),
    results: Results.new(settings.min_trains, settings.window_size),
    sites: Sites.new(
      settings.min_trains, settings.window_size, settings.site_age, settings.max_sites,
    ),
  }

  while not tasks.is_canceled() {
    deadline = min(
      state.trains.next_deadline() else MonotonicTime.distant_future(),
      state.sites.next_deadline() else MonotonicTime.distant_future(),
    )
    call = tasks.limit_waits(deadline - Clock.monotonic(), () => mailbox.receive(Inbox))
    now = Clock.monotonic()
    state.expire(now)
    if call is some((ticket, request)) { Inbox.reply(ticket, state.handle(request, now)) }
  }

  Inbox.close()
}

type State { trains: Trains, results: Results, sites: Sites, ignored_datagrams: Int = 0 }
  // Each train that has begun is either open or counted, and only once.
  claim @trains.begun == @trains.open_count() + @results.judged_count()

spec fn State.follows(self, settings: Settings) -> Bool {
  @trains.gap_multiple == settings.gap_multiple
    and @trains.timeout == settings.train_timeout
    and @results.min_trains == settings.min_trains
    and @results.window_size == settings.window_size
    and @sites.min_trains == settings.min_trains
    and @sites.window_size == settings.window_size
    and @sites.max_age == settings.site_age
    and @sites.max_sites == settings.max_sites
}

fn State.expire(edit self, now: MonotonicTime) {
  claim not @trains.has_overdue(now) and @sites.now == now
  claim @results.has_same_estimates(old @results)
  claim @ignored_datagrams == old @ignored_datagrams
  claim before Trains.expire_one(_, time) { time == now }
  claim before Results.record(_, verdict) {
    last Trains.expire_one returned some(judgment) and verdict == judgment.verdict
  }

  // Each train that's timed out is counted for its site, once the sites have been aged.
  claim after Trains.expire_one(_, _) returned some(ended) {
    count_judgment(judgment: ended) called
  }

  claim before count_judgment(_, sites, judgment) {
    sites.now == now and last Trains.expire_one returned some(ended) and judgment == ended
  }

  claim never uses Sites.record except [count_judgment]

  @sites.advance(now)
  while @trains.expire_one(now) is some(judgment) {
    has_place = count_judgment(edit @results, edit @sites, judgment)
    @log_judgment(judgment, has_place)
  }
}

fn State.handle(edit self, request: Request, now: MonotonicTime) -> Answer {
  proved require not @trains.has_overdue(now) and @sites.now == now
  claim match request {
    :query => identical(self, old self) and result == :report(@report())
    :site_query(site) => identical(self, old self) and result == :site_report(@site_report(site))
    :list_query(start, limit) =>
      identical(self, old self) and result == :site_list(SiteList.new(@sites, start, limit))
    :unreadable =>
      identical(self, State { ..old self, ignored_datagrams: old @ignored_datagrams + 1 })
    :probe(probe) => State.add_probe.calls.size == 1
      and every State.add_probe(state, added, time) returned _ {
        added == probe and time == now and identical(self, state)
      }
  }

  // Only add_probe counts a train, and it starts from the state as it was.
  claim never uses count_judgment except [State.add_probe]
  claim before State.add_probe(state, _, _) { request is :probe(_) and identical(state, old self) }
  claim never uses Sites.record except [count_judgment]

  match request {
    :query => return :report(@report())
    :site_query(site) => return :site_report(@site_report(site))
    :list_query(start, limit) => return :site_list(SiteList.new(@sites, start, limit))
    :unreadable => @ignored_datagrams += 1
    :probe(probe) => @add_probe(probe, now)
  }

  :done
}

// Whether `probe` would be the last of a train that's accepted.
spec fn State.would_accept(self, probe: Probe) -> Bool {
  arrivals = @trains.arrivals_of(probe.train) + [probe.arrival]
  train.judge(arrivals, @trains.gap_multiple) is :accepted(_)
}

fn State.add_probe(edit self, probe: Probe, now: MonotonicTime) {
  proved require not @trains.has_overdue(now) and @sites.now == now
  spec before = old self
  spec own_site = probe.train.sender.address.unmapped()

  // Nothing moves a figure but an accepted train, and a site's only moves for one of its own.
  claim @results.has_same_estimates(before.results) or before.would_accept(probe)
  claim every site: SiteAddress {
    @sites.trains_of(site) == before.sites.trains_of(site)
      or (site == own_site and before.would_accept(probe))
  }

  // The probe is used once, and the counts for all senders follow from what came of it.
  claim Trains.add.calls.size == 1
  claim every Trains.add(_, added, time) returned outcome {
    added == probe
      and time == now
      and match outcome {
        :ended(judgment) => @results.has_recorded(judgment.verdict, before.results)
        :waiting | :late => identical(@results, before.results)
      }
      and @ignored_datagrams == before.ignored_datagrams + Int(outcome is :late)
  }

  // The sites are told of each train that ends and each probe that's late, and of nothing else.
  claim after Trains.add(_, _, _) returned :ended(ended) { count_judgment(judgment: ended) called }
  claim count_judgment.calls.size <= 1
  claim before count_judgment(_, _, judgment) {
    last Trains.add returned :ended(ended) and judgment == ended
  }

  claim if Trains.add returned :late {
    @sites.have_counted_late(own_site, before.sites)
  } else {
    count_judgment called or identical(@sites, before.sites)
  }

  match @trains.add(probe, now) {
    :waiting => {}
    :late => {
      @ignored_datagrams += 1
      @sites.count_late(probe.train.site())
    }
    :ended(judgment) => {
      has_place = count_judgment(edit @results, edit @sites, judgment)
      @log_judgment(judgment, has_place)
    }
  }
}

// Counts a train for all senders, and for its own site. Returns false if that site is left out. It
// isn't a method of State, whose claim is false from when a train ends until it's counted.
fn count_judgment(edit results: Results, edit sites: Sites, judgment: Judgment) -> Bool {
  claim Sites.record.calls.size == 1
  claim before Sites.record(_, address, verdict) {
    address == judgment.train.sender.address.unmapped() and verdict == judgment.verdict
  }

  results.record(judgment.verdict)
  sites.record(judgment.train.site(), judgment.verdict)
}

// Logs a train that has just been counted, and the figures that follow from it.
fn State.log_judgment(self, judgment: Judgment, has_place: Bool) {
  site = judgment.train.site()
  sender = judgment.train.sender
  id = judgment.train.id
  match judgment.verdict {
    :rejected(reason) => logging.info("train rejected", [
      ("sender", "{sender}"),
      ("train", "{id}"),
      ("reason", "{reason.name}"),
    ])
    :accepted(measurement) => {
      logging.info("train accepted", [
        ("sender", "{sender}"),
        ("train", "{id}"),
        ("estimate_bps", "{measurement.estimate}"),
        ("spread_ns", "{measurement.spread_ns}"),
      ])
      if @results.figure() is some(figure) {
        logging.info("estimate published", [
          ("capacity_bps", "{figure}"),
          ("accepted", "{@results.accepted}"),
        ])
      }

      if @sites.figure(site) is some(figure) {
        logging.info("site figure", [("site", "{site}"), ("capacity_bps", "{figure}")])
      }
    }
  }

  if not has_place { logging.info("site left out", [("site", "{site}")]) }
}

fn State.report(self) -> Report {
  claim result.capacity_bps == @results.figure() and result.accepted == @results.accepted
  claim (result.capacity_bps is none) == (result.accepted < result.min_trains)
  claim result.coarse == @results.coarse() and result.min_trains == @results.min_trains
  claim result.open == @trains.open_count() and result.ignored_datagrams == @ignored_datagrams
  claim every reason: Reason {
    result.rejected.get(reason.name) == @results.rejected_for(reason)
  }

  Report {
    capacity_bps: @results.figure(),
    accepted: @results.accepted,
    coarse: @results.coarse(),
    min_trains: @results.min_trains,
    open: @trains.open_count(),
    rejected: Map.of(Reason.all, reason => (reason.name, @results.rejected_for(reason))),
    ignored_datagrams: @ignored_datagrams,
  }
}

fn State.site_report(self, site: SiteAddress) -> SiteReport {
  claim result.capacity_bps == @sites.figure(site) and result.accepted == @sites.accepted(site)
  claim result.recent == @sites.recent(site) and result.coarse == @sites.coarse(site)
  claim (result.capacity_bps is none) == (result.recent < result.min_trains)
  claim result.min_trains == @sites.min_trains and result.open == @trains.open_count_of(site)
  claim result.site == site and result.late == @sites.late(site)
  claim every reason: Reason {
    result.rejected.get(reason.name) == @sites.rejected_for(site, reason)
  }

  SiteReport {
    site,
    capacity_bps: @sites.figure(site),
    accepted: @sites.accepted(site),
    recent: @sites.recent(site),
    coarse: @sites.coarse(site),
    min_trains: @sites.min_trains,
    open: @trains.open_count_of(site),
    rejected: Map.of(Reason.all, reason => (reason.name, @sites.rejected_for(site, reason))),
    late: @sites.late(site),
  }
}
