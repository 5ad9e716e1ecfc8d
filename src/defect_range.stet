// A defect allowance: the numbers of defects that a counted arrangement may have.

// It includes both its ends.
pub data DefectRange { fewest: Size = 0, most: Size = 0 } where fewest <= most

pub spec fn DefectRange.has(self, defects: Int) -> Bool { @fewest <= defects <= @most }
