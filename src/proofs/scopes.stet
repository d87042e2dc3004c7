// How the reports on different windows and regions compare.
part of scopes

// Two windows that meet at `cut` count each wait and each restart of their span exactly once.
pub proof fn windows_add_up(all: [Wait], whole: Scope, cut: Moment) {
  require whole.window.has(cut)

  spec early = Scope { ..whole, window: Window { ..whole.window, until: cut } }
  spec late = Scope { ..whole, window: Window { ..whole.window, from: cut } }
  claim every at: Moment {
    Int(early.window.has(at)) + Int(late.window.has(at)) == Int(whole.window.has(at))
  }

  claim waits_in(all, early).size + waits_in(all, late).size == waits_in(all, whole).size
  claim restarts_in(all, early).size + restarts_in(all, late).size == restarts_in(all, whole).size

  if all.last() is some(wait) {
    windows_add_up(all[..all.size - 1], whole, cut)
    restarts_add_up(wait.attempts, early, late, whole)
  }
}

// Regions that are reported apart count each wait and each restart once, even if a player moved
// from one to the other.
pub proof fn regions_add_up(all: [Wait], both: Scope, a: Regions, b: Regions) {
  require every region: Text {
    Int(a.has(region)) + Int(b.has(region)) == Int(both.regions.has(region))
  }

  spec in_a = Scope { ..both, regions: a }
  spec in_b = Scope { ..both, regions: b }
  claim waits_in(all, in_a).size + waits_in(all, in_b).size == waits_in(all, both).size
  claim restarts_in(all, in_a).size + restarts_in(all, in_b).size == restarts_in(all, both).size

  if all.last() is some(wait) {
    regions_add_up(all[..all.size - 1], both, a, b)
    restarts_add_up(wait.attempts, in_a, in_b, both)
  }
}

// Naming every region in the log lists and sums up the same waits and restarts as naming none.
pub proof fn every_region_chooses_all(
  log: History,
  limits: Limits,
  players: [Text],
  window: Window,
  names: [Text],
) {
  require every ticket in log.tickets { names.has(ticket.region) }

  spec all = waits.rebuild(log, limits)
  spec named = Scope { window, regions: Regions(names) }
  spec unnamed = Scope { window, regions: Regions([]) }
  claim listed(all, players, named) == listed(all, players, unnamed)
  claim waits_in(all, named) == waits_in(all, unnamed)
  claim restarts_in(all, named) == restarts_in(all, unnamed)

  agreeing_scopes_choose_alike(all, named, unnamed)
}

proof fn restarts_add_up(chain: [Attempt], a: Scope, b: Scope, both: Scope) {
  require every attempt in chain {
    Int(is_chosen_restart(attempt, a)) + Int(is_chosen_restart(attempt, b))
      == Int(is_chosen_restart(attempt, both))
  }

  claim chain.count(attempt => is_chosen_restart(attempt, a))
      + chain.count(attempt => is_chosen_restart(attempt, b))
    == chain.count(attempt => is_chosen_restart(attempt, both))
}

proof fn agreeing_scopes_choose_alike(all: [Wait], a: Scope, b: Scope) {
  require a.window == b.window
  require every wait in all {
    every attempt in wait.attempts {
      a.regions.has(attempt.region) == b.regions.has(attempt.region)
    }
  }

  claim waits_in(all, a) == waits_in(all, b)
  claim restarts_in(all, a) == restarts_in(all, b)

  if all.last() is some(wait) {
    agreeing_scopes_choose_alike(all[..all.size - 1], a, b)

    // The wait has the same restarts in both. The prover doesn't always see that by itself.
    filter_same(
      wait.attempts,
      attempt => is_chosen_restart(attempt, a),
      attempt => is_chosen_restart(attempt, b),
    )
  }
}
