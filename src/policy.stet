// The settings that all the copies in a group share.

// An amount of replayed work, in whatever unit the worker counts.
pub type Position = Int where 0 <= it, "can't be negative"

pub data Policy {
  // How far behind the mark a standby may be, and still be promoted automatically.
  max_gap: Position,
}
