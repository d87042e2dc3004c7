// The waits and restarts that a report, or one of its rows, sums up.
import ./attempts { Attempt }
import ./waits { Wait }

// A wait and its own restarts may be in different rows, so the two are listed apart.
pub data Members { waits: List<read Wait> = [], restarts: List<read Attempt> = [] }
