// The settings that all the copies in a group share.
import time

// An amount of replayed work, in whatever unit the worker counts.
pub type Position = Int where 0 <= it, "can't be negative"

type Span = time.Milliseconds where it >= 0s

pub data Policy {
  // How far behind the mark a standby may be, and still be promoted automatically.
  max_gap: Position,
  // How long a vacant seat stays open, so that the standbys can finish replaying.
  settle: Span = 2s,
}
