// Gathers a log's events into tickets and entries. The events may come in any order, so the logs of
// several services need no merging.
import ./events { Canceled, Entered, Event, Progress, Queued }
import ./tickets { Cancel, Ticket }

pub type History {
  pub readonly tickets: List<Ticket>,
  pub readonly entries: Map<Text, List<Moment>>,  // when each player entered a match
  pub readonly end: Moment,                       // the time of the latest event
  pub readonly tickets_never_queued: Int,
}
  claim @tickets.all_distinct(ticket => ticket.id)
  claim every ticket in @tickets { ticket.players.all_distinct(player => player) }
  claim every ticket in @tickets { ticket.queued_at <= @end }
  claim every _, times in @entries { is_rising(times) }
  claim every _, times in @entries { times.all(at => at <= @end) }

// Whether the times are earliest first, with no repeats.
pub spec fn is_rising(times: [Moment]) -> Bool { times.strictly_sorted((a, b) => a < b) }

pub fn History.entries_of(self, player: Str) -> [Moment] {
  from self

  if @entries.get(player) is some(times) { times } else { [] }
}

pub table Conflict | message: Str {
  repeated         | "another line gives this ticket the same event, with different details"
  out_of_order     | "a ticket must be queued before anything else, and matched before it's confirmed"
}

// A ticket whose events are still arriving. Each of its lines copies it, so the parts that can be
// large are shared.
type Draft {
  queued: Frozen<Queued>? = none,
  matched_at: Moment? = none,
  confirmed_at: Moment? = none,
  cancel: Frozen<Cancel>? = none,
}

fn Draft.is_in_order(self) -> Bool {
  tickets.is_in_order(@queued?.at, @matched_at, @confirmed_at, @cancel?.at)
}

spec fn Draft.describes(self, ticket: Ticket) -> Bool {
  @queued is some(queued)
    and queued.at == ticket.queued_at
    and queued.region == ticket.region
    and queued.players == ticket.players
    and @matched_at == ticket.matched_at
    and @confirmed_at == ticket.confirmed_at
    and @cancel?.value == ticket.cancel
}

// Logs are often delivered more than once, so an exact repeat is no conflict.
fn set_once<T: Equal>(edit slot: T?, take value: T) {
  if slot is some(known) and known != value { fail Conflict.repeated }
  slot = value
}

// Several services may each cancel a ticket. Of cancels at one instant, the first by reason is
// kept.
fn keep_earliest(edit slot: Frozen<Cancel>?, take cancel: Cancel) {
  if slot is some(known) and (known.at, known.reason[..]) <= (cancel.at, cancel.reason[..]) {
    return
  }

  slot = Frozen.of(cancel)
}

pub type Builder {
  drafts: Map<Text, Draft> = Map(),
  entries: Map<Text, List<Moment>> = Map(),
  end: Moment? = none,
}
  claim every _, draft in @drafts { draft.is_in_order() }
  claim every _, draft in @drafts {
    if draft.queued is some(queued) { @end is some(end) and queued.at <= end }
  }
  claim every _, times in @entries { times.all(at => @end is some(end) and at <= end) }

pub fn Builder.new() -> Builder {
  claim result.end is none and every event: Event { not result.holds(event) }

  Builder {}
}

// Whether no event has been accepted.
pub fn Builder.is_empty(self) -> Bool { @end is none }

// Whether `cancel` leaves nothing for `other` to add, if they're of the same ticket.
spec fn settles(cancel: Cancel, other: Canceled) -> Bool {
  cancel.at < other.at or (cancel.at == other.at and cancel.reason <= other.cause())
}

// Whether `event` is `other`, or is a cancel that counts in its place.
spec fn stands_for(event: Event, other: Event) -> Bool {
  if event is :canceled(first) and other is :canceled(second) {
    first.ticket == second.ticket
      and settles(Cancel { at: first.at, reason: first.cause() }, second)
  } else {
    event == other
  }
}

// Whether the builder has been given this event, or one that stands for it.
pub spec fn Builder.holds(self, event: Event) -> Bool {
  match event {
    :queued(queued) => @drafts.get(queued.ticket)?.queued?.value == queued
    :matched(matched) => @drafts.get(matched.ticket)?.matched_at == matched.at
    :confirmed(confirmed) => @drafts.get(confirmed.ticket)?.confirmed_at == confirmed.at
    :canceled(canceled) =>
      @drafts.get(canceled.ticket)?.cancel?.value is some(cancel) and settles(cancel, canceled)
    :entered(entered) => @entries.get(entered.player) is some(times) and times.has(entered.at)
  }
}

// The event as it's kept: cut to the millisecond, and with its players in order.
spec fn as_kept(event: Event) -> Event {
  match event {
    :queued(queued) =>
      :queued(Queued { ..queued, at: queued.at.round_down(1ms), players: queued.players.sorted() })
    :matched(matched) => :matched(Progress { ..matched, at: matched.at.round_down(1ms) })
    :confirmed(confirmed) => :confirmed(Progress { ..confirmed, at: confirmed.at.round_down(1ms) })
    :canceled(canceled) => :canceled(Canceled { ..canceled, at: canceled.at.round_down(1ms) })
    :entered(entered) => :entered(Entered { ..entered, at: entered.at.round_down(1ms) })
  }
}

pub fn Builder.add(edit self, event: Event) {
  // The event is kept, no other is lost, and none is made up. So whatever the order, a ticket ends
  // up with its earliest cancel.
  claim if succeeds {
    every other: Event {
      @holds(other) == ((old self).holds(other) or stands_for(as_kept(event), other))
    }
  }

  // The log ends with its latest event, so nobody is judged by time that it doesn't cover.
  claim if succeeds {
    added_at = as_kept(event).at()
    @end == if old @end is some(end) and end > added_at { end } else { added_at }
  }

  // A cancel is refused only if it's dated before its ticket was queued.
  claim if as_kept(event) is :canceled(canceled) {
    fails
      == ((old @drafts).get(canceled.ticket)?.queued is some(queued) and canceled.at < queued.at)
  }

  // A line that's refused leaves no trace, so it's safe to skip.
  claim if fails { identical(self, old self) }

  // The output is in whole milliseconds. Rounding here keeps its sums exact.
  at = event.at().round_down(1ms)
  match event {
    :queued(queued) => update(edit @drafts, queued.ticket, draft => {
      // A party is the same party in any order.
      // allow(slow-guard): checking the sorted party again costs no more than reading its line did
      set_once(edit draft.queued, Frozen.of(Queued {
        ..queued,
        at,
        players: queued.players.sorted(),
      }))
    })
    :matched(matched) =>
      update(edit @drafts, matched.ticket, draft => set_once(edit draft.matched_at, at))
    :confirmed(confirmed) =>
      update(edit @drafts, confirmed.ticket, draft => set_once(edit draft.confirmed_at, at))
    :canceled(canceled) => update(edit @drafts, canceled.ticket, draft => {
      keep_earliest(edit draft.cancel, Cancel { at, reason: canceled.cause() })
    })
    :entered(entered) => @entries.get_or_insert(entered.player, []).push(at)
  }

  @end = max(@end else at, at)
}

// Changes a copy, and keeps it only if it makes sense.
fn update(edit drafts: Map<Text, Draft>, id: Str, change: fn(edit Draft) fails Conflict) {
  var draft = if drafts.get(id) is some(known) { copy known } else { Draft {} }
  change(edit draft)
  if not draft.is_in_order() { fail Conflict.out_of_order }
  drafts[id] = draft
}

pub fn Builder.finish(take self) -> History {
  // The history has just the entries that were given, and the tickets that were queued.
  claim every entered: Entered {
    result.entries_of(entered.player).has(entered.at) == (old self).holds(:entered(entered))
  }

  claim every ticket in result.tickets {
    (old @drafts).get(ticket.id) is some(draft) and draft.describes(ticket)
  }

  claim every id, draft in old @drafts {
    draft.queued is none or any ticket in result.tickets { ticket.id == id }
  }

  claim if old @end is some(latest) { result.end == latest }

  var complete = List<Ticket>()
  for id, draft in @drafts {
    queued = draft.queued else continue
    complete.push(Ticket {
      id,
      region: queued.region,
      players: queued.players,
      queued_at: queued.at,
      matched_at: draft.matched_at,
      confirmed_at: draft.confirmed_at,
      cancel: draft.cancel?.value,
    })
  }

  for _, edit times in @entries {
    invariant every player, done in @entries { _rest.has(player) or is_rising(done) }
    invariant every _, now in @entries { now.all(at => @end is some(last) and at <= last) }
    invariant every entered: Entered {
      (@entries.get(entered.player) is some(now) and now.has(entered.at))
        == (old self).holds(:entered(entered))
    }

    times.sort()
    times.dedup()
  }

  tickets_never_queued = @drafts.size - complete.size
  end = @end else Moment.epoch()  // An empty log has no waits, so its end is never used.
  History { tickets: complete, entries: @entries, end, tickets_never_queued }
}
