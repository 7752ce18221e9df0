// Who should lead, and why each of the others shouldn't. Nothing here reads a file or a clock.
import ./checks { Verdict }
import ./policy { Policy, Position }

pub type Name = Text where is_name(it), "has to be 1 to 255 letters, digits, dashes or underscores"

// A name is also a folder's name, and a word in the log.
fn is_name(text: Str) -> Bool {
  1 <= text.size <= 255
    and text.bytes.all(byte => byte is 'a'..='z' | 'A'..='Z' | '0'..='9' | '-' | '_')
}

// The operator's preference. A lower rank is better.
pub type Rank = Int where 0 <= it, "can't be negative"

pub type Health = up | stopping | unresponsive | down

// What a copy's own folder shows of it.
pub data Sighting {
  health: Health,
  owner: Name? = none,          // the name on its card
  position: Position? = none,   // none until its worker first reports
  up_for: Duration = 0s,        // since its worker last started
  silent_until: Duration = 0s,  // how long it had been up when it last stopped being unresponsive
  is_suspect: Bool = false,     // whether its wrapper's last promotion command failed or timed out
  has_had_try: Bool = false,    // whether a leader has stepped down for it in vain
  verdict: Verdict = :unchecked,
}

// A copy as the state records it, and as it was seen.
pub data Candidate { name: Name, rank: Rank, crashes: Size = 0, seen: Sighting }

// Only the time since its last silence counts, and with a check, only its latest run of passes.
fn Sighting.has_served(self, probation: Duration) -> Bool {
  if @up_for - @silent_until < probation { return false }
  match @verdict {
    :unchecked => @up_for >= probation
    :passing(since) => @up_for - since >= probation
    :awaited | :never_passed | :failing => false
  }
}

// Returns 0 if none of them has reported.
pub fn furthest_position(candidates: [Candidate]) -> Position {
  candidates.max_by(candidate => candidate.seen.position else 0)?.seen.position else 0
}

// Why a copy may not lead, whoever else is standing.
pub type Objection =
  | stopping
  | unresponsive
  | down
  | no_position
  | no_check_passed
  | failing_check
  | too_far_behind(Position)
  | backing_off(crashes: Size, remaining: Duration)

// Why a copy didn't win.
pub type Reason =
  | unfit(Objection)
  | not_named
  | stepped_down
  | less_caught_up
  | suspect
  | worse_rank
  | later_name

// What the operator has asked of the next election. `force` waives the check, the allowed gap and
// the backoff.
pub type Request = step_down(Name) | promote(Name) | force(Name)

pub data Election {
  policy: Policy,
  // The furthest position that any copy has reported, including copies that are gone.
  mark: Position,
  candidates: List<Candidate>,
  request: Request? = none,
}

// Whether the operator has asked for this copy to lead.
pub fn Election.names(self, name: Name) -> Bool {
  claim result == (@request is some(:promote(named) | :force(named)) and named == name)

  @request == :promote(name) or @request == :force(name)
}

pub spec fn Election.is_fit(self, candidate: Candidate) -> Bool {
  candidate.seen.health is :up
    and candidate.seen.position is some(position)
    and (@request == :force(candidate.name)
      or (candidate.seen.verdict is :unchecked | :passing(_)
        and @mark - position <= @policy.max_gap
        and candidate.seen.up_for >= @policy.backoff_after(candidate.crashes)))
}

pub fn Election.objection(self, candidate: Candidate) -> Objection? {
  claim (result is none) == @is_fit(candidate)

  match candidate.seen.health {
    :up => {}
    :stopping => return :stopping
    :unresponsive => return :unresponsive
    :down => return :down
  }

  position = candidate.seen.position else return :no_position
  if @request == :force(candidate.name) { return none }
  match candidate.seen.verdict {
    :unchecked | :passing(_) => {}
    :awaited | :never_passed => return :no_check_passed
    :failing => return :failing_check
  }

  if @mark - position > @policy.max_gap { return :too_far_behind(@mark - position) }
  backoff = @policy.backoff_after(candidate.crashes)
  if candidate.seen.up_for < backoff {
    return :backing_off(candidate.crashes, backoff - candidate.seen.up_for)
  }

  none
}

// The fit candidate with the lowest of these wins. No position sorts after every position.
fn Election.precedence(self, candidate: Candidate) -> (Int, Int, Bool, Int, Text) {
  tier = if @names(candidate.name) {
    0
  } else if @request == :step_down(candidate.name) {
    2
  } else {
    1
  }

  (
    tier,
    -(candidate.seen.position else -1),
    candidate.seen.is_suspect,
    candidate.rank,
    candidate.name,
  )
}

spec fn is_at_least_as_good(a: Candidate, b: Candidate) -> Bool {
  wins_tie = if a.seen.is_suspect == b.seen.is_suspect {
    a.rank <= b.rank
  } else {
    b.seen.is_suspect
  }

  a.seen.position is some(ours)
    and b.seen.position is some(theirs)
    and (ours > theirs or (ours == theirs and wins_tie))
}

pub fn Election.winner(self) -> Candidate? {
  // The group goes without a leader only if nobody is fit.
  claim (result is none) == every candidate in @candidates { not @is_fit(candidate) }
  claim if result is some(winner) { @candidates.has(winner) and @is_fit(winner) }
  claim if result is some(winner) and not @names(winner.name) {
    every other in @candidates { not (@is_fit(other) and @names(other.name)) }
  }

  claim if result is some(winner) and not @names(winner.name) {
    every other in @candidates {
      // A leader that was asked to step down only wins again if nobody else can.
      if @is_fit(other) and @request != :step_down(other.name) {
        @request != :step_down(winner.name) and is_at_least_as_good(winner, other)
      }
    }
  }

  @candidates
    .filter(candidate => @objection(candidate) is none)
    .min_by(candidate => @precedence(candidate))
}

spec fn Election.is_true_reason(self, reason: Reason, loser: Candidate, winner: Candidate) -> Bool {
  is_level = loser.seen.position == winner.seen.position
  is_tied = is_level and loser.seen.is_suspect == winner.seen.is_suspect
  match reason {
    :unfit(_) => not @is_fit(loser)
    :not_named => @names(winner.name)
    :stepped_down => @request == :step_down(loser.name)
    :less_caught_up => (loser.seen.position else 0) < (winner.seen.position else 0)
    :suspect => is_level and loser.seen.is_suspect and not winner.seen.is_suspect
    :worse_rank => is_tied and loser.rank > winner.rank
    :later_name => is_tied and loser.rank == winner.rank and loser.name > winner.name
  }
}

pub fn Election.reason_against(self, loser: Candidate, winner: Candidate) -> Reason {
  // The harm: the log gives a reason that isn't so.
  claim if @winner() == winner and @candidates.has(loser) and loser.name != winner.name {
    @is_true_reason(result, loser, winner)
  }

  if @objection(loser) is some(objection) { return :unfit(objection) }
  if @names(winner.name) { return :not_named }
  if @request == :step_down(loser.name) { return :stepped_down }
  if loser.seen.position != winner.seen.position { return :less_caught_up }
  if loser.seen.is_suspect != winner.seen.is_suspect { return :suspect }
  if loser.rank != winner.rank { :worse_rank } else { :later_name }
}

// What a leader knows of its own time in office.
pub data Reign {
  name: Name,
  rank: Rank,
  led_for: Duration,
  // Where the mark was, at most one settling time ago. A standby that has got this far can be
  // expected to finish replaying before the election, even if the leader is never idle.
  recent_mark: Position,
  is_unhealthy: Bool = false,
  is_owed_check: Bool = false,  // whether it gets one more before it's stopped for being unhealthy
}

// The leader is left out by name, since its own card may still show a pass.
pub fn Election.has_successor(self, leader: Name) -> Bool {
  @candidates.any(other => other.name != leader and @objection(other) is none)
}

spec fn Election.may_unseat(self, candidate: Candidate, reign: Reign) -> Bool {
  @is_fit(candidate)
    and not candidate.seen.is_suspect
    and not candidate.seen.has_had_try
    and candidate.rank < reign.rank
    and candidate.seen.up_for >= @policy.probation
    and candidate.seen.up_for - candidate.seen.silent_until >= @policy.probation
    and (candidate.seen.verdict is :unchecked
      or (candidate.seen.verdict is :passing(since)
        and candidate.seen.up_for - since >= @policy.probation))
    and reign.led_for >= @policy.probation
    and candidate.seen.position is some(position)
    and position >= reign.recent_mark
    and every other in @candidates {
      if other.seen.is_suspect and other.seen.health is :up {
        (other.seen.position else 0) <= position
      }
    }
}

// Returns a favorite that a healthy leader should step down for.
pub fn Election.challenger(self, reign: Reign) -> Candidate? {
  claim (result is none) == every candidate in @candidates { not @may_unseat(candidate, reign) }
  claim if result is some(favorite) { @candidates.has(favorite) and @may_unseat(favorite, reign) }

  // Probation starts again with each term, or a favorite that had just lost an election would
  // force another at once.
  if reign.led_for < @policy.probation { return none }

  // A suspect copy that's ahead of the favorite would win the election that follows.
  suspects =
    @candidates.filter(candidate => candidate.seen.is_suspect and candidate.seen.health is :up)
  target = max(reign.recent_mark, furthest_position(suspects))
  @candidates
    .filter(candidate => {
      candidate.rank < reign.rank
        and not candidate.seen.is_suspect
        and not candidate.seen.has_had_try
        and candidate.seen.has_served(@policy.probation)
        and @objection(candidate) is none
        and (candidate.seen.position else -1) >= target
    })
    .min_by(candidate => @precedence(candidate))
}
