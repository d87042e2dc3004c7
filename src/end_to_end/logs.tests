// The logs that several files of tests use.

pub const evening: Str = embed "../../sample/evening.jsonl"
pub const evening_report: Str = embed "../../test/evening.out"
