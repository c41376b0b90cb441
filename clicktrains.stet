// Untangles overlapping whale clicks into separate trains, and joins those into whales.

// A panic would close the separator at sea, and lose every waiting click.
must only panic explicitly

import ./core/background { Background }
import ./core/click { Click, Heard, Time }
import ./core/hearing { Hearing }
import ./core/ledger { Ledger }
import ./core/orphans { EchoMemory }
import ./core/report { Label, Report, Train, Whale }
import ./core/rules {
  are_consistent, are_long_enough, are_overdue, follows_every_whale, is_in_order, keep_their_whales,
  keeps_the_rules, labels_each_once, longest_gap_us, may_all_come_back, may_all_go_on,
}
import ./core/search { Search, begun_tracks_go_on }
import ./core/settings { BadSettings, Settings }

// A time was earlier than one that the separator had already been given.
pub data OutOfOrder { time_us: Time, latest_us: Time }

OutOfOrder is Shown {
  fn text(self) -> Text {
    "time went back from {@latest_us} to {@time_us} microseconds"
  }
}

// Separates the clicks of one spell of listening.
pub type Separator {
  settings: Settings,
  now: Time = 0,
  hearing: Hearing,
  echoes: EchoMemory,
  background: Background,
  search: Search,
  waiting: Deque<Heard> = Deque(),
  ledger: Ledger,
  // For the claims: every click that the host has pushed, and all that it has been told.
  pushed: ProofOnly<List<Click>> = proof_only([]),
  labeled: ProofOnly<List<Label>> = proof_only([]),
  silenced: ProofOnly<List<Train>> = proof_only([]),
  listed: ProofOnly<List<Train>> = proof_only([]),
  departed: ProofOnly<List<Whale>> = proof_only([]),
}
  claim every method except [finish] { identical(@settings, old @settings) }
  claim every pub method except [finish] {
    if (old self).is_listening() { @is_listening() }
  }
  claim are_consistent(@settings)
  // No click is kept waiting past its time.
  claim every at in @ledger.all_labels.size..@pushed.size {
    @now - @pushed[at].time_us <= @settings.settle_delay_us
  }
  // The parts agree on the settings, and on which clicks there have been.
  claim identical(@hearing.settings, @settings) and identical(@ledger.settings, @settings)
  claim @hearing.latest_us <= @now and @hearing.history.size == @pushed.size
  claim every at, heard in @hearing.history { identical(heard.click, @pushed[at]) }
  claim identical(@search.settings, @settings) and identical(@search.history(), @hearing.history)
  claim @search.first_waiting == @ledger.all_labels.size and @ledger.agrees_with(@search.begun)
  // Each click is either recorded or waiting, and each record is either reported or about to be.
  claim labels_each_once(@ledger.all_labels, @pushed)
  claim identical(@waiting.items(), @hearing.history[@ledger.all_labels.size..])
  claim identical(@ledger.all_labels, @labeled + @ledger.labels)
  claim identical(@ledger.all_silent, @silenced + @ledger.silent)
  claim identical(@ledger.pod.all_gone, @departed + @ledger.pod.gone)
  claim every train in @listed { @ledger.is_as_given(train) }
  // No whale is kept past its time, or goes in a pause that's short enough.
  claim may_all_come_back(@ledger.pod.present, @now - @settings.settle_delay_us, @settings)
  claim are_overdue(@ledger.pod.all_gone, @now, @settings)

export fn Separator.new(settings: Settings) -> Separator fails BadSettings {
  claim succeeds == are_consistent(settings)
  claim if succeeds {
    identical(result.settings, settings)
      and result.now == 0
      and result.is_listening()
      and result.pushed.is_empty()
      and result.labeled.is_empty()
      and result.silenced.is_empty()
      and result.listed.is_empty()
      and result.departed.is_empty()
  }

  settings.check()
  Separator {
    settings,
    hearing: Hearing.new(settings),
    echoes: EchoMemory.new(settings),
    background: Background.new(settings),
    search: Search.new(settings),
    ledger: Ledger.new(settings),
  }
}

// Takes the next clicks, in order of time, and settles those that have now waited long enough. If
// any is out of order, it takes none of them.
export fn Separator.push(edit self, clicks: [Click]) -> Report fails OutOfOrder {
  claim succeeds == is_in_order(clicks, old @now)
  claim if fails { identical(self, old self) }
  claim if succeeds {
    identical(@pushed, old @pushed + clicks) and @has_reported(result, old self)
  }

  claim if succeeds { @now == (clicks.last()?.time_us else old @now) }

  check_order(clicks, @now)

  for at, click in clicks {
    // The clock is at the previous click, so the next can't turn it back.
    invariant @now == if at == 0 { old @now } else { clicks[at - 1].time_us }

    @move_clock(click.time_us)
    @take_in(click)
  }

  @report()
}

// Says that every click before `now_us` has been pushed. Call it while the sea is quiet, so that
// the last clicks are settled, their trains are seen to fall silent and their whales to go.
export fn Separator.advance(edit self, now_us: Time) -> Report fails OutOfOrder {
  claim succeeds == (now_us >= old @now)
  claim if fails { identical(self, old self) }
  claim if succeeds {
    @now == now_us and identical(@pushed, old @pushed) and @has_reported(result, old self)
  }

  if now_us < @now { fail OutOfOrder { time_us: now_us, latest_us: @now } }

  @move_clock(now_us)
  @report()
}

// Ends the listening, and settles every click that's still waiting. A train that might have gone on
// is reported as clicking, and not as silent. A whale that might have come back is reported as
// present, and not as gone.
export fn Separator.finish(take self) -> Report {
  spec labels = old @labeled + result.labels
  claim labels.size == (old @pushed).size
  claim keeps_the_rules(
    old @pushed,
    labels,
    old @silenced + result.silent,
    result.clicking,
    old @settings,
  )
  claim follows_every_whale(
    old @silenced + result.silent,
    result.clicking,
    old @departed + result.gone,
    result.present,
    old @settings,
  )
  claim keep_their_whales(result.silent + result.clicking, old @listed)
  claim are_overdue(result.gone, old @now, old @settings)
  claim may_all_come_back(result.present, old @now, old @settings)
  claim if (old self).is_listening() {
    may_all_go_on(result.clicking, old @now, old @settings)
      and are_long_enough(result.clicking, old @settings)
  }

  while not @waiting.is_empty() {
    // Only here can a train stay open with no click waiting.
    invariant if (old self).is_listening() { @cut_off_trains_may_go_on(@now) }

    @settle_oldest(@now)
  }

  @ledger.see_off(@now)
  @report()
}

// With this report added to those before it, all that the host has been told keeps the rules.
spec fn Separator.has_reported(self, report: Report, before: Separator) -> Bool {
  identical(@labeled, before.labeled + report.labels)
    and identical(@silenced, before.silenced + report.silent)
    and identical(@listed, before.listed + report.clicking)
    and identical(@departed, before.departed + report.gone)
    and keeps_the_rules(@pushed, @labeled, @silenced, report.clicking, @settings)
    and follows_every_whale(@silenced, report.clicking, @departed, report.present, @settings)
    and keep_their_whales(report.silent + report.clicking, before.listed)
    and may_all_come_back(report.present, @now - @settings.settle_delay_us, @settings)
    and every at in @labeled.size..@pushed.size {
      @now - @pushed[at].time_us <= @settings.settle_delay_us
    }
    and if before.is_listening() {
      may_all_go_on(report.clicking, @now - @settings.settle_delay_us, @settings)
        and are_overdue(report.gone, @now - @settings.settle_delay_us, @settings)
    }
}

// Every open train has another click waiting, and no whale has gone while a click that could end
// its pause was unsettled. That holds from `new` until `finish`.
spec fn Separator.is_listening(self) -> Bool {
  every each in @ledger.open { @search.begun.has(each.first) }
    and are_overdue(@ledger.pod.all_gone, @now - @settings.settle_delay_us, @settings)
}

spec fn Separator.cut_off_trains_may_go_on(self, now: Time) -> Bool {
  every each in @ledger.open {
    if not @search.begun.has(each.first) {
      now - each.train.last_click_us <= longest_gap_us(@settings)
        and each.train.click_count >= @settings.min_clicks
    }
  }
}

spec fn Separator.has_same_history(self, before: Separator) -> Bool {
  identical(@pushed, before.pushed)
    and identical(@labeled, before.labeled)
    and identical(@silenced, before.silenced)
    and identical(@listed, before.listed)
    and identical(@departed, before.departed)
}

fn check_order(clicks: [Click], now: Time) {
  claim succeeds == is_in_order(clicks, now)

  for index, click in clicks {
    latest_us = if index == 0 { now } else { clicks[index - 1].time_us }
    if click.time_us < latest_us { fail OutOfOrder { time_us: click.time_us, latest_us } }
  }
}

fn Separator.take_in(edit self, click: Click) {
  proved require click.time_us == @now
  claim if (old self).is_listening() { @is_listening() }
  claim @now == old @now and identical(@pushed, old @pushed + [click])
  claim identical(@labeled, old @labeled) and identical(@silenced, old @silenced)
  claim identical(@listed, old @listed) and identical(@departed, old @departed)

  heard = @hearing.hear(click)
  if heard.is_ignored {
    @search.skip(heard)
  } else {
    like_echoes = @echoes.add(heard)
    @search.add(heard, @background.add(heard, like_echoes), like_echoes)
    @background.forget(@search.explained())
  }

  @waiting.push_back(heard)
  @pushed = proof_only(@pushed + [click])
}

fn Separator.move_clock(edit self, now: Time) {
  proved require now >= @now
  claim @now == now and @has_same_history(old self)
  claim if (old self).is_listening() { @is_listening() }

  while @waiting.first() is some(oldest)
      and now - oldest.click.time_us > @settings.settle_delay_us {
    @settle_oldest(now)
  }

  @now = now
  @ledger.see_off(now - @settings.settle_delay_us)
}

fn Separator.settle_oldest(edit self, now: Time) {
  proved require not @waiting.is_empty()
  spec waited_us = now - (old @waiting)[0].click.time_us
  claim @now == old @now and @has_same_history(old self)
  claim if (old self).is_listening() and waited_us > @settings.settle_delay_us { @is_listening() }
  claim if (old self).cut_off_trains_may_go_on(now) { @cut_off_trains_may_go_on(now) }

  heard = @waiting.pop_front() else never

  // It's judged as of the moment when its wait ran out, so that the verdict doesn't depend on how
  // the host batches its calls.
  judged_at = min(heard.click.time_us + @settings.settle_delay_us + 1, now)
  spec begun = @search.begun
  @ledger.record(heard, @search.settle(heard.number, judged_at), proof_only(begun))
}

fn Separator.report(edit self) -> Report {
  claim @now == old @now and identical(@pushed, old @pushed) and @has_reported(result, old self)
  claim @labeled.size + @waiting.size == @pushed.size and @waiting.size == (old @waiting).size
  claim if (old self).is_listening() { @is_listening() }
  claim if (old self).cut_off_trains_may_go_on(@now) and @waiting.is_empty() {
    may_all_go_on(result.clicking, @now, @settings) and are_long_enough(result.clicking, @settings)
  }

  claim identical(result.present, old @ledger.pod.present)
    and identical(result.gone, old @ledger.pod.gone)

  proof begun_tracks_go_on(@search)
  prove every _, track in @search.begun {
    @now - @settings.settle_delay_us - track.last_us <= longest_gap_us(@settings)
  }

  report = @ledger.report()
  @labeled = proof_only(@labeled + report.labels)
  @silenced = proof_only(@silenced + report.silent)
  @listed = proof_only(@listed + report.clicking)
  @departed = proof_only(@departed + report.gone)
  report
}
