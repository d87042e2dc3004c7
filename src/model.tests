// Compares the rebuilt waits with a stopwatch that follows each player one second at a time.
import random
import ./attempts { Limits }
import ./events { Event }
import ./fixtures { canceled, confirmed, entered, history_of, matched, queued }
import ./waits { Wait }

// There are few players and few seconds, so that parties overlap and events coincide.
type Player = ann | bob | cy
type Reason = party_changed | server_failed
type Second = Int where 0 <= it <= 15
type Delay = Int where 0 <= it <= 5

data Cancel { after: Second, reason: Reason }
type Cancels = List<Cancel> where it.size <= 3

data Plan {
  leader: Player,
  friend: Player,
  queued: Second,
  to_match: Delay?,
  to_confirm: Delay?,
  cancels: Cancels,
}

data World { plans: List<Plan>, entries: List<(Player, Second)>, give_up: Delay, lost: Second }

fn Plan.matched(self) -> Int? { @queued + (try @to_match) }
fn Plan.confirmed(self) -> Int? { (@matched() else @queued) + (try @to_confirm) }

fn Plan.cancel(self) -> Cancel? {
  @cancels.min_by(cancel => (cancel.after, cancel.reason.name))
}

fn Plan.canceled(self) -> Int? { @queued + (try @cancel()).after }
fn Plan.last_heard(self) -> Int { @confirmed() else @matched() else @queued }

fn Plan.names(self, player: Player) -> Bool { @leader == player or @friend == player }

fn Plan.without_late_cancels(self, lost: Int) -> Plan {
  Plan {
    ..self,
    cancels: @cancels.filter(cancel => @queued + cancel.after <= @last_heard() + lost),
  }
}

fn Plan.without_match_after(self, last: Int) -> Plan {
  Plan {
    ..self,
    to_match: if has_come(@matched(), last) { @to_match } else { none },
    to_confirm: if has_come(@confirmed(), last) { @to_confirm } else { none },
  }
}

// The second of the next ticket or entry of a player who stays on a ticket from `since`.
fn World.moves_on(self, player: Player, since: Int, log_end: Int) -> Int {
  for now in since..log_end {
    if @entries.any(((who, second)) => who == player and second == now)
        or (now > since and @plans.any(plan => plan.names(player) and plan.queued == now)) {
      return now
    }
  }

  log_end
}

// The tickets' ids sort in the order of the plans.
fn World.log(self) -> List<Event> {
  var log = @entries.map(((player, second)) => entered(second, player.name))
  for index, plan in @plans {
    id = index.zero_pad(5)
    party = Set.of([plan.leader, plan.friend]).map(player => player.name).join(" ")
    log.push(queued(plan.queued, id, party))
    if plan.matched() is some(second) { log.push(matched(second, id)) }
    if plan.confirmed() is some(second) { log.push(confirmed(second, id)) }
    for cancel in plan.cancels {
      log.push(canceled(plan.queued + cancel.after, id, cancel.reason.name))
    }
  }

  log
}

fn end_of(log: [Event]) -> Int { log.map(event => event.at().seconds()).max() else 0 }

fn World.rebuild(self, log: [Event]) -> List<Wait> {
  waits.rebuild(history_of(log), Limits { give_up_after: @give_up * 1s, lost_after: @lost * 1s })
}

// `seconds` has a letter for the phase of each second so far.
data Stopwatch { start: Int, ticket: Plan, seconds: Text = "", causes: List<Text> = [] }

fn has_come(event: Int?, now: Int) -> Bool { event is some(second) and second <= now }

fn Plan.held_a_match(self) -> Bool {
  (@matched() else @confirmed()) is some(found) and not has_come(@canceled(), found)
}

// Of tickets that are queued together, a player stays on the one that ranks highest.
fn Plan.rank(self) -> (Bool, Int, Int, Int) {
  (@held_a_match(), @canceled() else 1000, @confirmed() else -1, @matched() else -1)
}

fn Stopwatch.tick(edit self, now: Int) {
  @seconds.add(
    if has_come(@ticket.canceled(), now) {
      "s"
    } else if has_come(@ticket.confirmed(), now) {
      "u"
    } else if has_come(@ticket.matched(), now) {
      "c"
    } else {
      "s"
    }
  )
}

fn Stopwatch.reading(self, end: Int, outcome: Str) -> Text {
  counted = @seconds[..end - @start]
  "{@start}-{end} {outcome} {counted.count("s")}+{counted.count("c")}+{counted.count("u")} {@causes}"
}

fn World.expected(self, player: Player, log_end: Int) -> List<Text> {
  var readings = List<Text>(), running: Stopwatch? = none
  for now in 0..=log_end {
    if running is some(watch) {
      heard = watch.ticket.last_heard()
      if watch.ticket.canceled() is some(second) and now > second + @give_up {
        readings.push(watch.reading(second, "gave_up"))
        running = none
      } else if watch.ticket.canceled() is none and now > heard + @lost {
        readings.push(watch.reading(heard, "lost"))
        running = none
      }
    }

    joined = @plans.filter(plan => plan.queued == now and plan.names(player))
    for index, whole in joined.sorted_by(each => each.without_late_cancels(@lost).rank()) {
      last = if index == joined.size - 1 { @moves_on(player, now, log_end) } else { now }
      plan = whole.without_match_after(last).without_late_cancels(@lost)
      if edit running is some(watch) {
        is_explained = has_come(watch.ticket.canceled(), now + @give_up)
        cause = if is_explained { watch.ticket.cancel()?.reason.name } else { none }
        watch.causes.push(cause else "unexplained")
        watch.ticket = plan
      } else {
        running = Stopwatch { start: now, ticket: plan }
      }
    }

    edit watch = running else continue
    if @entries.any(((who, second)) => who == player and second == now) {
      readings.push(watch.reading(now, "played"))
      running = none
    } else if now == log_end {
      readings.push(watch.reading(min(watch.ticket.canceled() else now, now), "unfinished"))
    } else {
      watch.tick(now)
    }
  }

  readings
}

fn reading_of(wait: Wait) -> Text {
  phases = wait.phases
  causes = wait.attempts.filter_map(attempt => attempt.restart_cause())
  "{wait.start.seconds()}-{wait.end.seconds()} {wait.outcome.name} "
    + "{phases.searching.seconds()}+{phases.confirming.seconds()}+{phases.startup.seconds()} {causes}"
}

test "the waits match a stopwatch, whatever the order of the log" (
  world: World,
  is_reversed: Bool,
) {
  var log = world.log()
  if is_reversed { log.reverse() }
  log_end = end_of(log)
  rebuilt = world.rebuild(log)
  expect rebuilt.map(wait => wait.start).is_sorted()
  for player in Player.all {
    expect rebuilt.filter(wait => wait.player == player.name).map(reading_of)
      == world.expected(player, log_end)
  }
}

test "late cancels leave every wait as it is without them, if the log ends as late" (world: World) {
  log = world.log()
  log_end = end_of(log)
  plans = world.plans.map(plan => plan.without_late_cancels(world.lost))
  without = World { ..world, plans }.log() + [entered(log_end, "stray")]
  expect world.rebuild(log) == world.rebuild(without)
}

test "only a ticket's earliest cancel affects the waits, whatever the order of the lines" (
  world: World,
  seed: u64,
) {
  var log = world.log(), rng = random.new(seed)
  rng.shuffle(edit log)
  log_end = end_of(log)
  plans = world.plans.map(plan => {
    Plan { ..plan, cancels: if plan.cancel() is some(earliest) { [earliest] } else { [] } }
  })

  without = World { ..world, plans }.log() + [entered(log_end, "stray")]
  expect world.rebuild(log) == world.rebuild(without)
}

// A tied ticket keeps its match, which may decide the tie. The stopwatch covers those.
test "matches after I move on leave my waits as they are without them" (world: World) {
  log = world.log()
  log_end = end_of(log)
  for player in Player.all {
    plans = world.plans.map(plan => {
      is_tied = world.plans.count(other => other.names(player) and other.queued == plan.queued) > 1
      last = world.moves_on(player, plan.queued, log_end)
      if is_tied { plan } else { plan.without_match_after(last) }
    })

    without = World { ..world, plans }.log() + [entered(log_end, "stray")]
    expect world.rebuild(log).filter(wait => wait.player == player.name)
      == world.rebuild(without).filter(wait => wait.player == player.name)
  }
}

// These laws don't use the rule for ties, which the stopwatch shares with the code.
fn World.times(self) -> List<Text> {
  @rebuild(@log()).map(wait => {
    "{wait.player} {wait.start} {wait.end} {wait.outcome.name} {wait.phases}"
  })
}

test "nobody's times or outcome depend on how the tickets' ids are spelled" (world: World) {
  expect World { ..world, plans: world.plans.reversed() }.times() == world.times()
}

test "a ticket that's never heard of again takes no time from a match on its twin" (world: World) {
  var with_twins = copy world
  for plan in world.plans.filter(each => each.held_a_match()) {
    with_twins.plans.push(Plan { ..plan, to_match: none, to_confirm: none, cancels: [] })
  }

  expect with_twins.times() == world.times()
}
