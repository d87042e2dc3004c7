// The waits and restarts that a report, or one of its rows, sums up.
import ./attempts { Attempt }
import ./waits { Wait }

// A wait and its own restarts may be in different rows, so the two are listed apart.
pub data Members { waits: List<read Wait> = [], restarts: List<read Attempt> = [] }

// Shares the members out among rows, each of which has a key.
pub fn Members.split_by<K: Key + Copy>(
  self,
  key_of_wait: fn(Wait) -> K,
  key_of_restart: fn(Attempt) -> K,
) -> Map<K, Members> {
  claim is_split_of(result, @waits, @restarts, key_of_wait, key_of_restart)
  claim result.entry_list().sum(entry => entry.value.restarts.size) == @restarts.size

  var by_key = Map<K, Members>()
  for done, wait in @waits {
    invariant is_split_of(by_key, @waits[..done], [], key_of_wait, key_of_restart)
    invariant by_key.entry_list().sum(entry => entry.value.restarts.size) == 0

    by_key.get_or_insert(key_of_wait(wait), Members {}).waits.push(wait)
  }

  for done, attempt in @restarts {
    invariant is_split_of(by_key, @waits, @restarts[..done], key_of_wait, key_of_restart)

    invariant by_key.entry_list().sum(entry => entry.value.restarts.size) == done

    prove @restarts[..done + 1] == @restarts[..done] + [attempt]
    prove by_key.has(key_of_restart(attempt))
      or @restarts[..done].filter(each => key_of_restart(each) == key_of_restart(attempt)).size == 0
    by_key.get_or_insert(key_of_restart(attempt), Members {}).restarts.push(attempt)
  }

  by_key
}

// Whether each key has just its own waits and restarts, none is left out, and no key has nothing.
pub spec fn is_split_of<K: Key>(
  by_key: Map<K, Members>,
  all: [Wait],
  restarts: [Attempt],
  key_of_wait: fn(Wait) -> K,
  key_of_restart: fn(Attempt) -> K,
) -> Bool {
  by_key.entry_list().sum(entry => entry.value.waits.size) == all.size
    and every wait in all { by_key.has(key_of_wait(wait)) }
    and every attempt in restarts { by_key.has(key_of_restart(attempt)) }
    and every key, members in by_key {
      members.waits.size + members.restarts.size > 0
        and members.waits == all.filter(wait => key_of_wait(wait) == key)
        and members.restarts == restarts.filter(attempt => key_of_restart(attempt) == key)
    }
}
