// The regions that a report is limited to.

// With no names, that's every region.
pub data Regions { names: Set<Text> = Set() }

pub fn Regions.new(names: [Text]) -> Regions { Regions { names: Set.of(names) } }

pub fn Regions.has(self, region: Str) -> Bool { @names.is_empty() or @names.has(region) }
