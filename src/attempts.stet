// One player's time on one ticket, and how it ended.
import ./events { unexplained }
import ./phases { Phases }
import ./tickets { Cancel, Ticket }

pub type Limit = Duration where it >= 0s, "can't be negative"

// How long the log may say nothing about a player before their wait is over.
pub data Limits {
  give_up_after: Limit,  // once their ticket is canceled
  lost_after: Limit,     // if their ticket isn't canceled by then
}

pub type Outcome =
  | played
  | gave_up
  | unfinished  // The log ends too soon to tell.
  | lost        // The log never says what became of the last ticket.

pub type Ending = restarted(cause: Text) | over(Outcome)

// The first thing that the log shows of a player after they join a ticket.
pub data Next { kind: NextKind, at: Moment }
pub type NextKind = ticket | entry | end_of_log

pub type Attempt {
  pub readonly ticket: Text,
  pub readonly region: Text,
  pub readonly party_size: Int,
  pub readonly start: Moment,
  pub readonly end: Moment,
  pub readonly phases: Phases,
  pub readonly ending: Ending,
}
  claim @phases.cover(@start, @end)

// The latest of the ticket's `queued`, `matched` and `confirmed` that isn't after `until`.
spec fn last_event(ticket: Ticket, until: Moment) -> Moment {
  matched = ticket.matched_at else ticket.queued_at
  confirmed = ticket.confirmed_at else ticket.queued_at
  max(
    if matched <= until { matched } else { ticket.queued_at },
    if confirmed <= until { confirmed } else { ticket.queued_at },
  )
}

// Whether the ticket was canceled after so long a silence that it may have been a cleanup, for a
// player who was on it up to `until`.
pub spec fn has_late_cancel(ticket: Ticket, until: Moment, limits: Limits) -> Bool {
  ticket.cancel is some(cancel) and cancel.at - last_event(ticket, until) > limits.lost_after
}

// Whether a player on this ticket is still waiting at `at`, if nothing has happened to them before.
pub spec fn is_in_time(ticket: Ticket, at: Moment, limits: Limits) -> Bool {
  if ticket.cancel is some(cancel) and not has_late_cancel(ticket, at, limits) {
    at - cancel.at <= limits.give_up_after
  } else {
    at - last_event(ticket, at) <= limits.lost_after
  }
}

// However a ticket ends, it can't keep a player waiting through a longer silence than this.
spec fn is_within_both_limits(silence: Duration, limits: Limits) -> Bool {
  silence.micros() <= limits.lost_after.micros() + limits.give_up_after.micros()
}

// Whether the attempt tells the truth about this ticket, for a player whose next ticket or entry
// came at `until`. If they have none, that's the end of the log.
pub spec fn Attempt.is_account_of(self, ticket: Ticket, until: Moment, limits: Limits) -> Bool {
  is_late = has_late_cancel(ticket, until, limits)
  @ticket == ticket.id
    and @region == ticket.region
    and @party_size == ticket.players.size
    and @start == ticket.queued_at
    and @end <= until
    and @phases.agree_with(ticket, @end)
    and is_in_time(ticket, until, limits) == (@ending is not :over(:gave_up | :lost))
    and is_within_both_limits(@end - last_event(ticket, until), limits)
    and match @ending {
      :restarted(cause) => if ticket.cancel is some(cancel)
          and not is_late
          and cancel.at - @end <= limits.give_up_after {
        cause == cancel.reason
      } else {
        cause == "unexplained"
      }
      :over(:played | :unfinished) => true
      // The time after giving up isn't waiting.
      :over(:gave_up) => ticket.cancel?.at == @end and not is_late
      :over(:lost) => (ticket.cancel is none or is_late) and @end == last_event(ticket, until)
    }
}

pub fn Attempt.new(ticket: Ticket, next: Next, limits: Limits) -> Attempt {
  require ticket.queued_at <= next.at
  claim result.is_account_of(ticket, next.at, limits)
  claim if result.ending is :over(:played) { next.kind is :entry and result.end == next.at }
  claim if result.ending is :restarted(_) { next.kind is :ticket and result.end == next.at }

  // Whatever comes soon enough is part of the same wait, whether or not the ticket was canceled.
  claim if is_in_time(ticket, next.at, limits) {
    match next.kind {
      :ticket => result.ending is :restarted(_)
      :entry => result.ending is :over(:played)
      :end_of_log => result.ending is :over(:unfinished)
        and result.end == min(ticket.cancel?.at else next.at, next.at)
    }
  } else {
    result.ending is :over(:gave_up | :lost)
  }

  (end, ending) = conclude(ticket, next, limits)
  Attempt {
    ticket: ticket.id,
    region: ticket.region,
    party_size: ticket.players.size,
    start: ticket.queued_at,
    end,
    phases: phases.of_ticket(ticket, end),
    ending,
  }
}

// A late cancel changes neither when nor how a player's time on the ticket ends, nor its phases.
pub proof fn late_cancel_changes_no_attempt(ticket: Ticket, next: Next, limits: Limits) {
  require ticket.queued_at <= next.at and has_late_cancel(ticket, next.at, limits)
  claim Attempt(ticket, next, limits) == Attempt(Ticket { ..ticket, cancel: none }, next, limits)
}

// Nor does a match that's found or confirmed after the player's next ticket or entry.
pub proof fn later_match_changes_no_attempt(ticket: Ticket, next: Next, limits: Limits) {
  require ticket.queued_at <= next.at

  spec attempt = Attempt(ticket, next, limits)
  claim if ticket.matched_at is some(at) and at > next.at {
    attempt == Attempt(Ticket { ..ticket, matched_at: none }, next, limits)
  }

  claim if ticket.confirmed_at is some(at) and at > next.at {
    attempt == Attempt(Ticket { ..ticket, confirmed_at: none }, next, limits)
  }
}

pub fn Attempt.restart_cause(self) -> Str? {
  if @ending is :restarted(cause) { cause } else { none }
}

fn conclude(ticket: Ticket, next: Next, limits: Limits) -> (Moment, Ending) {
  // A match that comes after the player has moved on is only for those who stayed on the ticket.
  last_heard = ticket.last_heard_by(next.at)
  timely_cancel = ticket.timely_cancel(last_heard, limits.lost_after)
  if timely_cancel is some(cancel) {
    if next.at - cancel.at > limits.give_up_after { return (cancel.at, :over(:gave_up)) }
  } else if next.at - last_heard > limits.lost_after {
    return (last_heard, :over(:lost))
  }

  match next.kind {
    :ticket => (next.at, :restarted(explain_restart(timely_cancel, next.at, limits)))
    :entry => (next.at, :over(:played))
    :end_of_log => (ticket.open_until(next.at), :over(:unfinished))
  }
}

// A cancel may be logged a little after the ticket that replaces it. One that comes much later is
// about those who stayed on the ticket, and doesn't say why this player left.
fn explain_restart(timely_cancel: read Cancel?, restarted_at: Moment, limits: Limits) -> Text {
  if timely_cancel is some(cancel) and cancel.at - restarted_at <= limits.give_up_after {
    cancel.reason
  } else {
    unexplained
  }
}
