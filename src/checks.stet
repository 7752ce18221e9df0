// What a worker's health checks add up to. Nothing here runs a check or reads a clock, and each
// time is an *age*, which is counted from the worker's start.
import time

pub type Interval = Duration where it > 0s, "has to be more than zero"
pub type FailureLimit = Int where it > 0, "has to be more than zero"

pub data Plan {
  command: Text,
  pause: Interval,  // from one check's end to the next one's start
  timeout: Interval,
  failure_limit: FailureLimit,  // how many failures in a row make the worker unhealthy
  grace: Duration,  // the age at which failures start to count, unless a check passes first
}

type Age = time.Milliseconds where it >= 0s

// How a worker's latest finished check went.
pub type Verdict =
  | unchecked     // Its copy has no check.
  | awaited       // None has finished.
  | never_passed  // It failed, as did all before it.
  | failing       // It failed, but an earlier one passed.
  // It passed, as have all from the one that ended at this age.
  | passing(since: Age)

pub fn Verdict.is_failure(self) -> Bool { self is :never_passed | :failing }

pub fn Verdict.allows_promotion(self) -> Bool { self is :unchecked | :passing(_) }

pub type Results {
  pub readonly verdict: Verdict,
  failures: Int = 0,  // in a row, leaving out those in the grace
  // The age at which the worker became unhealthy, if it is. This tells one spell from the next.
  pub readonly unhealthy_since: Duration? = none,
  failure_began: Duration? = none,  // the age at which the latest check to fail was started
}

pub fn Results.new(has_check: Bool) -> Results {
  Results { verdict: if has_check { :awaited } else { :unchecked } }
}

pub fn Results.is_unhealthy(self) -> Bool { @unhealthy_since is not none }

pub fn Results.note_pass(edit self, age: Age) {
  claim @verdict == if old @verdict is :passing(_) { old @verdict } else { :passing(age) }
  claim @failures == 0 and not @is_unhealthy()

  if @verdict is not :passing(_) { @verdict = :passing(age) }
  @failures = 0
  @unhealthy_since = none
}

pub fn Results.note_failure(edit self, began: Duration, age: Duration, plan: Plan) {
  claim @verdict is :never_passed | :failing
  claim @failure_began == began
  claim @failures
    == old @failures
      + if age >= plan.grace or old @verdict is :passing(_) | :failing { 1 } else { 0 }
  claim @is_unhealthy()
    == ((old self).is_unhealthy()
      or (@failures > old @failures and @failures >= plan.failure_limit))

  has_passed = @verdict is :passing(_) | :failing
  @verdict = if has_passed { :failing } else { :never_passed }
  @failure_began = began
  if not has_passed and age < plan.grace { return }

  @failures += 1
  if @failures >= plan.failure_limit and not @is_unhealthy() { @unhealthy_since = age }
}

// The ages of the first and the last of a run of looks that each found another copy fit.
data Stretch { first: Duration, last: Duration }

// The one more check that an unhealthy leader gets if it's kept because no other copy is fit.
pub type Reprieve {
  // Whether it still has to fail a check that started while another copy was fit.
  pub readonly is_owed: Bool = false,
  spell: Duration? = none,      // the start of the unhealthy spell in which it was kept
  current: Stretch? = none,     // none unless the latest look found another copy fit
  earlier: List<Stretch> = [],  // A slow check can outlast the stretch that it started in.
}

pub fn Reprieve.new() -> Reprieve { Reprieve {} }

// Records one of the leader's looks at the other copies.
pub fn Reprieve.note_look(edit self, age: Duration, has_successor: Bool, results: Results) {
  // A check comes to be owed when the leader is first kept in a spell, and at no other time.
  spec is_known_spell = results.is_unhealthy() and (old @spell) == results.unhealthy_since
  claim if is_known_spell {
    @spell == old @spell and (old @is_owed or not @is_owed)
  } else {
    @is_owed == (results.is_unhealthy() and not has_successor)
      and @spell == if @is_owed { results.unhealthy_since } else { none }
  }

  // The harm: a leader that was kept is stopped for a check that began before any copy was fit.
  claim if is_known_spell and old @is_owed and not @is_owed {
    results.failure_began is some(began)
      and ((has_successor and began == age)
        or (old @current is some(stretch) and stretch.first <= began)
        or any stretch in old @earlier { stretch.first <= began <= stretch.last })
  }

  if not results.is_unhealthy() or @spell != results.unhealthy_since {
    is_kept = results.is_unhealthy() and not has_successor
    self = Reprieve {
      is_owed: is_kept,
      spell: if is_kept { results.unhealthy_since } else { none },
    }

    return
  }

  if has_successor {
    @current = Stretch { first: @current?.first else age, last: age }
  } else if @current.take() is some(ended) {
    @earlier.push(ended)
  }

  began = results.failure_began else panic("an unhealthy worker has failed a check")
  if @current?.has(began) == true or @earlier.any(stretch => stretch.has(began)) {
    @is_owed = false
  }

  @earlier.retain(stretch => stretch.last >= began)
}

fn Stretch.has(self, age: Duration) -> Bool { @first <= age <= @last }
