// How a stretch of waiting divides into searching, confirming and server startup.
import ./durations
import ./tickets { Ticket }

pub data Phases { searching: Duration = 0s, confirming: Duration = 0s, startup: Duration = 0s }

// Whether the phases cover the time from `start` to `end` exactly, with none of them negative.
pub spec fn Phases.cover(self, start: Moment, end: Moment) -> Bool {
  @searching >= 0s
    and @confirming >= 0s
    and @startup >= 0s
    and @searching.micros() + @confirming.micros() + @startup.micros()
      == end.micros() - start.micros()
}

// Whether the phases add up exactly to `whole`, with none of them negative.
pub spec fn Phases.add_up_to(self, whole: Duration) -> Bool {
  @searching >= 0s
    and @confirming >= 0s
    and @startup >= 0s
    and @searching.micros() + @confirming.micros() + @startup.micros() == whole.micros()
}

// The microseconds that a phase has lasted by `end`. The next phase stops it, and so does a cancel.
spec fn time_by(end: Moment, began: Moment?, next_began: Moment?, canceled: Moment?) -> Int {
  start = began else return 0
  max(min(end, min(next_began else end, canceled else end)).micros() - start.micros(), 0)
}

// Whether confirming is the time until `end` in which the ticket had a match that wasn't confirmed,
// and startup is the time in which it had one that was. A cancel takes the match away.
pub spec fn Phases.agree_with(self, ticket: Ticket, end: Moment) -> Bool {
  @confirming.micros() == time_by(end, ticket.matched_at, ticket.confirmed_at, ticket.cancel?.at)
    and @startup.micros() == time_by(end, ticket.confirmed_at, none, ticket.cancel?.at)
}

pub fn Phases.total(self) -> Duration { @searching + @confirming + @startup }

pub fn Phases.plus(self, other: Phases) -> Phases {
  Phases {
    searching: @searching + other.searching,
    confirming: @confirming + other.confirming,
    startup: @startup + other.startup,
  }
}

// Rounding where each phase ends, and not its length, keeps the parts adding up to the whole.
fn ending_at(searched: Duration, confirmed: Duration, started: Duration) -> Phases {
  Phases { searching: searched, confirming: confirmed - searched, startup: started - confirmed }
}

// Whether the phases add up exactly to the mean wait, and each ends when it does on average.
pub spec fn Phases.are_mean_of(self, all: [Phases]) -> Bool {
  @add_up_to(@total())
    and durations.is_mean(@searching, all.sum(each => each.searching.ms()), all.size)
    and durations.is_mean(
      @searching + @confirming,
      all.sum(each => (each.searching + each.confirming).ms()),
      all.size,
    )
    and durations.is_mean(@total(), all.sum(each => each.total().ms()), all.size)
}

// The phases of the mean wait, which is rounded down to the millisecond.
pub fn mean(all: [Phases]) -> Phases {
  require all.size > 0
  proved require every each in all { each.add_up_to(each.total()) }
  claim result.are_mean_of(all)

  searched = durations.mean(all.map(each => each.searching))
  confirmed = durations.mean(all.map(each => each.searching + each.confirming))
  started = durations.mean(all.map(each => each.total()))
  spec searched_ms = all.sum(each => each.searching.ms())
  spec confirmed_ms = all.sum(each => (each.searching + each.confirming).ms())
  spec started_ms = all.sum(each => each.total().ms())
  prove 0 <= searched_ms <= confirmed_ms <= started_ms
  prove durations.is_mean(searched, searched_ms, all.size)
  prove durations.is_mean(confirmed, confirmed_ms, all.size)
  prove durations.is_mean(started, started_ms, all.size)

  // No part is negative, since rounding down keeps the three means in order.
  prove 0s <= searched <= confirmed <= started
  ending_at(searched, confirmed, started)
}

spec fn is_rounded(rounded: Duration, exact: Duration) -> Bool {
  rounded.micros() % 1_000_000 == 0 and (rounded - exact).abs() < 1s
}

pub fn Phases.to_nearest_second(self) -> Phases {
  // The parts add up to the rounded whole. Each is whole seconds, and moves by less than one.
  claim if @add_up_to(@total()) and @total() <= durations.longest_exact {
    result.add_up_to(result.total())
      and durations.is_nearest_second(result.total(), @total())
      and is_rounded(result.searching, @searching)
      and is_rounded(result.confirming, @confirming)
      and is_rounded(result.startup, @startup)
  }

  ending_at(
    durations.to_nearest_second(@searching),
    durations.to_nearest_second(@searching + @confirming),
    durations.to_nearest_second(@total()),
  )
}

// Divides the time from when a ticket was queued until `end`. Any time after its cancel is
// searching, since the player has no match then.
pub fn of_ticket(ticket: Ticket, end: Moment) -> Phases {
  require ticket.queued_at <= end
  claim result.cover(ticket.queued_at, end) and result.agree_with(ticket, end)

  closed = ticket.open_until(end)
  confirmed = earlier(ticket.confirmed_at, closed)
  matched = earlier(ticket.matched_at, confirmed)
  Phases {
    searching: (matched - ticket.queued_at) + (end - closed),
    confirming: confirmed - matched,
    startup: closed - confirmed,
  }
}

fn earlier(event: Moment?, limit: Moment) -> Moment { min(event else limit, limit) }
