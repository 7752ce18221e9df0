// What a worker's health checks add up to. Nothing here runs a check or reads a clock, and each
// time is an *age*, which is counted from the worker's start.
import time

pub type Interval = Duration where it > 0s, "has to be more than zero"
pub type FailureLimit = Int where it > 0, "has to be more than zero"

pub data Plan {
  command: Text,
  pause: Interval,  // from one check's end to the next one's start
  timeout: Interval,
  failure_limit: FailureLimit,  // how many failures in a row make the worker unhealthy
  grace: Duration,  // the age at which failures start to count, unless a check passes first
}

type Age = time.Milliseconds where it >= 0s

// How a worker's latest finished check went.
pub type Verdict =
  | unchecked     // Its copy has no check.
  | awaited       // None has finished.
  | never_passed  // It failed, as did all before it.
  | failing       // It failed, but an earlier one passed.
  // It passed, as have all from the one that ended at this age.
  | passing(since: Age)

pub fn Verdict.is_failure(self) -> Bool { self is :never_passed | :failing }

pub fn Verdict.allows_promotion(self) -> Bool { self is :unchecked | :passing(_) }

pub type Results {
  pub readonly verdict: Verdict,
  failures: Int = 0,  // in a row, leaving out those in the grace
  // The age at which the worker became unhealthy, if it is. This tells one spell from the next.
  pub readonly unhealthy_since: Duration? = none,
}

pub fn Results.new(has_check: Bool) -> Results {
  Results { verdict: if has_check { :awaited } else { :unchecked } }
}

pub fn Results.is_unhealthy(self) -> Bool { @unhealthy_since is not none }

pub fn Results.note_pass(edit self, age: Age) {
  claim @verdict == if old @verdict is :passing(_) { old @verdict } else { :passing(age) }
  claim @failures == 0 and not @is_unhealthy()

  if @verdict is not :passing(_) { @verdict = :passing(age) }
  @failures = 0
  @unhealthy_since = none
}

pub fn Results.note_failure(edit self, age: Duration, plan: Plan) {
  claim @verdict is :never_passed | :failing
  claim @failures
    == old @failures
      + if age >= plan.grace or old @verdict is :passing(_) | :failing { 1 } else { 0 }
  claim @is_unhealthy()
    == ((old self).is_unhealthy()
      or (@failures > old @failures and @failures >= plan.failure_limit))

  has_passed = @verdict is :passing(_) | :failing
  @verdict = if has_passed { :failing } else { :never_passed }
  if not has_passed and age < plan.grace { return }

  @failures += 1
  if @failures >= plan.failure_limit and not @is_unhealthy() { @unhealthy_since = age }
}
