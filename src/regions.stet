// The regions that a report is limited to.

// With no names, that's every region.
pub data Regions { names: Set<Text> = Set() }

pub fn Regions.new(names: [Text]) -> Regions {
  // Names are compared exactly, and neither their order nor a repeat matters.
  claim every region: Text {
    result.has(region) == (names.is_empty() or names.has(region))
  }

  Regions { names: Set.of(names) }
}

pub fn Regions.has(self, region: Str) -> Bool { @names.is_empty() or @names.has(region) }
