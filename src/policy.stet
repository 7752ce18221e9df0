// The settings that all the copies in a group share.
import time

// An amount of replayed work, in whatever unit the worker counts.
pub type Position = Int where 0 <= it, "can't be negative"

type Span = time.Milliseconds where it >= 0s

// These are the defaults of `init`, and of any setting that a state.json leaves out.
pub const default_settle = 2s
pub const default_backoff = 5s
pub const default_max_backoff = 5m
pub const default_probation = 30s

pub data Policy {
  // How far behind the mark a standby may be, and still be promoted automatically.
  max_gap: Position,
  // How long a vacant seat stays open, so that the standbys can finish replaying.
  settle: Span = default_settle,
  // How long a copy has to stay up after one crash before it may lead. Each crash doubles that.
  backoff: Span = default_backoff,
  max_backoff: Span = default_max_backoff,
  // How long a favorite has to stay up before it unseats a healthy leader.
  probation: Span = default_probation,
}

// How long a copy with this many crashes has to stay up before it may lead.
pub fn Policy.backoff_after(self, crashes: Size) -> Duration {
  claim if crashes == 0 {
    result == 0s
  } else {
    min(@backoff, @max_backoff) <= result <= @max_backoff
  }

  claim if crashes == 1 { result == min(@backoff, @max_backoff) }

  if crashes == 0 { return 0s }

  // Sixty doublings take even a microsecond to the longest Duration, where a product stops.
  min(@backoff * (1 << min(crashes - 1, 60)), @max_backoff)
}

pub proof fn each_crash_doubles_the_backoff(policy: Policy, crashes: Size, one_more: Size) {
  require crashes > 0, one_more == crashes + 1

  claim policy.backoff_after(one_more) == min(policy.backoff_after(crashes) * 2, policy.max_backoff)

  // The harm: a copy can keep crashing at no further cost, short of the operator's maximum.
  claim if policy.backoff > 0s and policy.backoff_after(crashes) < policy.max_backoff {
    policy.backoff_after(one_more) > policy.backoff_after(crashes)
  }
}

// How long a copy has to stay up for its crashes to be forgotten. It's well over any backoff or
// probation, so a copy that only crashes when it leads isn't forgiven while it waits.
pub fn Policy.forgiveness(self) -> Duration { @probation + @max_backoff * 2 }

test "the backoff doubles with each crash, up to its maximum" {
  policy = Policy { max_gap: 0 }
  expect [0, 1, 2, 3, 6, 7, 1_000_000].map(crashes => policy.backoff_after(crashes))
    == [0s, 5s, 10s, 20s, 160s, 5m, 5m]
}

test "any backoff doubles, up to its maximum" (policy: Policy, earlier: u8) {
  crashes = Int(earlier) + 1
  expect policy.backoff_after(crashes + 1)
    == min(policy.backoff_after(crashes) * 2, policy.max_backoff)
}
