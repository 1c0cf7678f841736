// The user's choices about what counts as a finding.
import ./counts { Mean }

pub type MinSize = Int where it >= 1
pub type Percent = Int where 0 <= it <= 100

pub const default_min_size: MinSize = 30
pub const default_variation: Percent = 25
pub const default_lowest_rate: Percent = 30

pub data Criteria {
  min_size: MinSize = default_min_size,  // A smaller group gets arithmetic checks only.
  variation: Percent = default_variation,  // how far seasons and trends may really move a month
  unrecorded_moves: Percent = 0,  // how much of a group may move in or out in a year, unrecorded
  lowest_rate: Percent = default_lowest_rate,  // how little of its norm an area may really have
}

pub fn Criteria.lowered(self, usual: Size) -> Size { usual * (100 - @variation) / 100 }

pub fn Criteria.raised(self, usual: Mean) -> Mean { (usual * (100 + @variation) + 99) / 100 }
