// The user's choices about what counts as a finding.

pub type MinSize = Int where it >= 1

pub const default_min_size: MinSize = 30

pub data Criteria {
  min_size: MinSize = default_min_size,  // A smaller group gets arithmetic checks only.
}
