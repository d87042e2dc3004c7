// Writes the results for another program to read. These types are the published format, so that a
// change to the program's own types can't alter it.
import json { Json }
import time { Milliseconds }
import ./attempts { Attempt }
import ./phases { Phases }
import ./summary { Summary }
import ./tallies { Figures, Tally }
import ./timeline { Period }
import ./waits { Wait }

data PhasesJson is Json {
  total_ms: Milliseconds,
  searching_ms: Milliseconds,
  confirming_ms: Milliseconds,
  startup_ms: Milliseconds,
}

data TicketJson {
  ticket: Text,
  region: Text,
  party_size: Int,
  start: Moment,
  time: PhasesJson,
  restart_cause: Text?,
}

data WaitJson is Json {
  player: Text,
  outcome: Text,
  start: Moment,
  end: Moment,
  time: PhasesJson,
  tickets: List<TicketJson>,
}

data FiguresJson is Json {
  waits: Int,
  restarts: Int,
  median_ms: Milliseconds,
  p90_ms: Milliseconds,
  longest_ms: Milliseconds,
  mean: PhasesJson,
}

data CauseJson is Json { cause: Text, restarts: Int, mean_cost_ms: Milliseconds }

data TallyJson {
  waits: Int,
  played: FiguresJson?,
  gave_up: FiguresJson?,
  unfinished: Int,
  lost: Int,
  causes: List<CauseJson>,
}

data GroupJson is Json { region: Text, party_size: Int, tally: TallyJson }

// `region` is null for all the regions together.
data PeriodJson { region: Text?, start: Moment, tally: TallyJson }

data SummaryJson {
  median_ticket_search_ms: Milliseconds?,
  overall: TallyJson,
  groups: List<GroupJson>,
  periods: List<PeriodJson>??,  // with two ?s it's left out, and not null, if there's no timeline
  tickets_never_queued: Int,
  entries_without_wait: Int,
  invalid_lines: Int,
}

TicketJson is Json { writes_null = true }
TallyJson is Json { writes_null = true }
PeriodJson is Json { writes_null = true }
SummaryJson is Json { writes_null = true }

pub fn of_summary(totals: Summary) -> Text {
  document = SummaryJson {
    median_ticket_search_ms: totals.median_ticket_search,
    overall: tally_json(totals.overall),
    groups: totals.groups.map(group => GroupJson {
      region: group.region,
      party_size: group.party_size,
      tally: tally_json(group.tally),
    }),
    periods: totals.periods.map(periods => some(periods.map(period_json))),
    tickets_never_queued: totals.tickets_never_queued,
    entries_without_wait: totals.entries_without_wait,
    invalid_lines: totals.invalid_lines,
  }

  "{json.pretty(json.encode(document))}\n"
}

// One line for each wait.
pub fn of_waits(all: [Wait]) -> Text {
  var lines = ""
  for wait in all { lines.add("{json.encode(wait_json(wait))}\n") }
  lines
}

fn wait_json(wait: Wait) -> WaitJson {
  WaitJson {
    player: wait.player,
    outcome: wait.outcome.name,
    start: wait.start,
    end: wait.end,
    time: phases_json(wait.phases),
    tickets: wait.attempts.map(ticket_json),
  }
}

fn ticket_json(attempt: Attempt) -> TicketJson {
  TicketJson {
    ticket: attempt.ticket,
    region: attempt.region,
    party_size: attempt.party_size,
    start: attempt.start,
    time: phases_json(attempt.phases),
    restart_cause: attempt.restart_cause(),
  }
}

fn period_json(period: Period) -> PeriodJson {
  PeriodJson { region: period.region, start: period.start, tally: tally_json(period.tally) }
}

fn tally_json(tally: Tally) -> TallyJson {
  TallyJson {
    waits: tally.waits,
    played: tally.played.map(figures_json),
    gave_up: tally.gave_up.map(figures_json),
    unfinished: tally.unfinished,
    lost: tally.lost,
    causes: tally.causes.map(cause => CauseJson {
      cause: cause.name,
      restarts: cause.restarts,
      mean_cost_ms: cause.mean_cost,
    }),
  }
}

fn figures_json(figures: Figures) -> FiguresJson {
  FiguresJson {
    waits: figures.waits,
    restarts: figures.restarts,
    median_ms: figures.median,
    p90_ms: figures.p90,
    longest_ms: figures.longest,
    mean: phases_json(figures.mean),
  }
}

fn phases_json(parts: Phases) -> PhasesJson {
  PhasesJson {
    total_ms: parts.total(),
    searching_ms: parts.searching,
    confirming_ms: parts.confirming,
    startup_ms: parts.startup,
  }
}
