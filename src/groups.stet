// Sums up waits and restarts by region and party size.
import ./attempts { Attempt }
import ./members { Members }
import ./tallies { Tally }
import ./waits { Wait }

pub data Group { region: Text, party_size: Int, tally: Tally }

// The groups that have any waits or restarts, in order of region and then party size.
pub fn sum_up(everyone: Members) -> List<Group> {
  claim are_groups_of(result, everyone.waits, everyone.restarts)

  by_group = everyone.split_by(
    wait => (wait.last_attempt().region, wait.last_attempt().party_size),
    attempt => (attempt.region, attempt.party_size),
  )

  var groups = List<Group>()
  for (region, party_size), members in by_group {
    invariant groups.sum(group => group.tally.waits)
        + _rest.entry_list().sum(entry => entry.value.waits.size)
      == everyone.waits.size
    invariant every group in groups { group.sums_up(everyone.waits, everyone.restarts) }
    invariant every group in groups { not _rest.has((group.region, group.party_size)) }
    invariant groups.all_distinct(group => (group.region, group.party_size))
    invariant every key, _ in by_group {
      _rest.has(key) or any group in groups { (group.region, group.party_size) == key }
    }

    groups.push(Group { region, party_size, tally: Tally(members) })
  }

  prove every wait in everyone.waits {
    any group in groups { group.has_wait(wait) }
  }

  groups.sort_by(group => (group.region[..], group.party_size))
  groups
}

// The terms of the claims follow.

// Whether each wait and each restart is in exactly one group, and each group sums up its own.
pub spec fn are_groups_of(groups: [Group], chosen: [Wait], restarts: [Attempt]) -> Bool {
  opaque
  groups.all_distinct(group => (group.region, group.party_size))
    and groups.sum(group => group.tally.waits) == chosen.size
    and every group in groups { group.sums_up(chosen, restarts) }
    and every wait in chosen {
      any group in groups { group.has_wait(wait) }
    }
    and every attempt in restarts {
      any group in groups { group.has_attempt(attempt) }
    }
}

// Whether the group has the figures of just its own waits and restarts, and has some.
spec fn Group.sums_up(self, chosen: [Wait], restarts: [Attempt]) -> Bool {
  own_waits = chosen.filter(wait => @has_wait(wait))
  own_restarts = restarts.filter(attempt => @has_attempt(attempt))
  (@tally.waits > 0 or own_restarts.size > 0)
    and @tally.counts(own_waits)
    and @tally.measures(own_waits)
    and tallies.are_causes_of(@tally.causes, own_restarts)
}

// A wait counts under its last ticket's region and party size.
spec fn Group.has_wait(self, wait: Wait) -> Bool {
  @has_attempt(wait.attempts[wait.attempts.size - 1])
}

// A restart counts under the region and party size of the ticket that was abandoned.
spec fn Group.has_attempt(self, attempt: Attempt) -> Bool {
  attempt.region == @region and attempt.party_size == @party_size
}
