// The logs that several files of tests use.
import ./log_lines { canceled, confirmed, entered, matched, queued }

pub const evening: Str = embed "../../sample/evening.jsonl"
pub const evening_report: Str = embed "../../test/evening.out"

// Ann's wait begins before 21:00 and restarts after it. Bob's and Ed's begin on the hour.
pub const three_hours: Text = [
  queued("20:10:00", "t0", "fay"),
  matched("20:10:25", "t0"),
  queued("20:58:00", "t1", "ann"),
  matched("20:58:20", "t1"),
  confirmed("20:58:30", "t1"),
  queued("21:00:00", "t3", "bob"),
  matched("21:00:10", "t3"),
  confirmed("21:00:15", "t3"),
  canceled("21:00:30", "t1", "server_failed"),
  queued("21:00:40", "t2", "ann", region: "us-east"),
  entered("21:00:45", "bob"),
  matched("21:01:10", "t2"),
  confirmed("21:01:15", "t2"),
  entered("21:01:30", "ann"),
  queued("21:10:00", "t4", "cy di"),
  matched("21:10:40", "t4"),
  canceled("21:11:00", "t4", "match_declined"),
  queued("21:11:05", "t5", "cy"),
  canceled("21:15:00", "t5", "player_canceled"),
  queued("23:00:00", "t6", "ed", region: "us-east"),
  matched("23:00:50", "t6"),
  confirmed("23:00:55", "t6"),
  queued("23:00:58", "t8", "gus", region: "us-east"),
  entered("23:01:20", "ed"),
].join("\n")
