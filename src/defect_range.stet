// A defect allowance: the numbers of defects that a counted arrangement may have.

// It includes both its ends.
pub data DefectRange { fewest: Size = 0, most: Size = 0 } where fewest <= most

pub spec fn DefectRange.has(self, defects: Int) -> Bool { @fewest <= defects <= @most }

pub DefectRange is Shown {
  fn text(self) -> Text {
    if @fewest == 0 { "{@most}" } else { "{@fewest}..{@most}" }
  }
}

fn parse_end(text: Str) -> Size? { Size.of(try text.to_int()) }

// It's written as M..N, or as N for 0..N.
pub DefectRange is FromText {
  misfit = "must be a whole number N or a range M..N, with 0 <= M <= N and N not too large"

  fn read(text: Str) -> DefectRange? {
    (start, rest) = text.cut_text("..")
    first = try parse_end(start)
    end = rest else return DefectRange { most: first }
    most = try parse_end(end)
    if first <= most { DefectRange { fewest: first, most } } else { none }
  }
}
