// What a group remembers, and every way that it can change. Nothing here reads a file or a clock.
import json { Json }
import ./election { Candidate, Election, Name, Objection, Rank, Reign, Request }
import ./policy { Policy, Position }

// Terms count from 1. A group that has never had a leader is at 0.
pub type Term = Int where 0 <= it

// How a run of a copy's worker ended.
pub type Ending =
  | finished          // It exited with 0.
  | stopped           // Its wrapper was told to stop.
  | exited(Int)       // It exited with this other code.
  | killed(Int)       // It was killed by this signal.
  | promotion_failed  // The promotion command failed, or took too long.
  | vanished          // The wrapper ended without saying why.
  | stepped_down      // It was stopped because the operator asked for another leader.
  | yielded(Name)     // It was stopped to make way for this favorite.
  | failed_checks     // It was stopped for being unhealthy.

pub fn Ending.is_crash(self) -> Bool {
  match self {
    :finished | :stopped | :stepped_down | :yielded(_) => false
    :exited(_) | :killed(_) | :promotion_failed | :vanished | :failed_checks => true
  }
}

pub data Departure { name: Name, ending: Ending }

// The leader's seat. A vacant one remembers who left it, if anyone has ever led.
pub type Seat = vacant(Departure?) | promoting(Name) | led(Name)

// How the latest leader came to be chosen. One that was forced has its position at the time.
pub type Grounds = elected | named | forced(Position)

pub data Member { rank: Rank, is_running: Bool, crashes: Size }

// The outcome of an election, for the log.
pub data Succession {
  term: Term,
  grounds: Grounds,
  predecessor: Departure?,
  winner: Candidate,
  election: Election,
}

// Why the operator's request wasn't accepted.
pub type Refusal =
  | no_leader
  | no_successor
  | unknown_copy(Name)
  | still_running(Name)
  | already_leads(Name)
  | unfit(Name, Objection)
  | cannot_lower_mark_yet(Name)         // This copy is still being promoted.
  | cannot_lower_mark(Name, Objection)  // This leader isn't up, or hasn't reported.

pub type State {
  pub readonly policy: Policy,
  pub readonly term: Term,
  // The furthest position that any copy has reported. Gaps are measured from here.
  pub readonly mark: Position,
  pub readonly seat: Seat,
  pub readonly grounds: Grounds,
  pub readonly members: Map<Name, Member>,
  // This stands until the next election.
  pub readonly request: Request?,
}
  claim every method { @term >= old @term }
  claim every method except [lower_mark] {
    @mark >= old @mark or (old @grounds is :forced(_) and old @seat is :promoting(_))
  }
  // Nothing is forced unless the operator asks.
  claim every method except [request_promotion] {
    @request == old @request or @request is not some(:force(_))
  }
  // The seat never passes straight from one copy to another, and is only filled for a new term.
  claim every method {
    if @holder() is not none and @holder() != (old self).holder() {
      (old self).holder() is none and @term > old @term
    }
  }
  // A copy's crashes are only counted when it ends, and only forgotten for having stayed up, or
  // along with the copy.
  claim every method except [end_run, note_uptime, forget] {
    every name: Name { @crashes_of(name) == (old self).crashes_of(name) }
  }

pub State is Json { is_saved = true }

pub fn State.new(policy: Policy) -> State {
  State {
    policy,
    term: 0,
    mark: 0,
    seat: :vacant(none),
    grounds: :elected,
    members: Map(),
    request: none,
  }
}

// Returns the copy that leads, or is being promoted.
pub fn State.holder(self) -> Name? {
  match @seat {
    :vacant(_) => none
    :promoting(name) | :led(name) => name
  }
}

pub fn State.is_running(self, name: Name) -> Bool { @members.get(name)?.is_running == true }

pub fn State.is_running_with(self, name: Name, rank: Rank) -> Bool {
  @members.get(name) is some(member) and member.is_running and member.rank == rank
}

// A survey only looks at the copies that are running, so it would never free any other's seat.
pub spec fn State.is_seat_watched(self) -> Bool { @holder() is not some(name) or @is_running(name) }

// A copy that has never run has never crashed.
pub fn State.crashes_of(self, name: Name) -> Size { @members.get(name)?.crashes else 0 }

// Whether the term or a count of crashes is too large to rise, which only damage could cause.
pub fn State.has_full_count(self) -> Bool {
  @term == Int.max_value() or @members.any((_, member) => Size.of(member.crashes + 1) is none)
}

pub fn State.set_policy(edit self, policy: Policy) { @policy = policy }

pub fn State.note_position(edit self, position: Position) {
  claim @mark >= position

  @mark = max(@mark, position)
}

// Records that a copy's worker is running, as a standby.
pub fn State.begin_run(edit self, name: Name, rank: Rank) {
  claim @is_running_with(name, rank)
  claim @crashes_of(name) == (old self).crashes_of(name)

  @members[name] = Member { rank, is_running: true, crashes: @crashes_of(name) }
}

pub fn State.note_uptime(edit self, name: Name, up_for: Duration) {
  claim every other: Name {
    @crashes_of(other)
      == if other == name and up_for >= @policy.probation + @policy.max_backoff * 2 {
        0
      } else {
        (old self).crashes_of(other)
      }
  }

  if up_for >= @policy.forgiveness() and edit @members.get(name) is some(member) {
    member.crashes = 0
  }
}

// Records that a copy's worker is gone, and frees the seat if the copy had it.
pub fn State.end_run(edit self, name: Name, ending: Ending) {
  claim @holder() == if (old self).holder() == name { none } else { (old self).holder() }
  claim every other: Name {
    @crashes_of(other)
      == (old self).crashes_of(other)
        + if other == name
            and @members.has(name)
            and ending is :exited(_) | :killed(_) | :promotion_failed | :vanished | :failed_checks {
              1
            } else {
              0
            }
  }

  if @holder() == name { @seat = :vacant(Departure { name, ending }) }

  // The operator chose the copy as it was then, and not as it may come back.
  if @election([]).names(name) { @request = none }
  if edit @members.get(name) is some(member) {
    member.is_running = false
    if ending.is_crash() { member.crashes += 1 }
  }
}

// Frees a seat that a restored state shows a standby in. How it really left isn't known.
pub fn State.give_back_seat(edit self, name: Name) {
  claim identical(self, State { ..old self, seat: @seat })
  claim @holder() == if (old self).holder() == name { none } else { (old self).holder() }

  if @holder() == name { @seat = :vacant(Departure { name, ending: :vanished }) }
}

// Takes a retired copy out of the group. A vacant seat still says how that copy left it.
pub fn State.forget(edit self, name: Name) {
  claim fails == ((old self).is_running(name) or not (old @members).has(name))
  claim if fails { identical(self, old self) }
  claim identical(self, State { ..old self, members: @members, request: @request })
  claim if succeeds {
    every other: Name {
      @members.get(other) == if other == name { none } else { (old @members).get(other) }
    }
  }

  // The harm: the leader is given a reason to leave, or a request about another copy is lost.
  claim @request == old @request or (@request is none and old @request == :step_down(name))

  if @is_running(name) { fail Refusal.still_running(name) }
  if not @members.has(name) { fail Refusal.unknown_copy(name) }
  @members.retain((other, _) => other != name)
  if @request == :step_down(name) { @request = none }  // It would count against a new copy.
}

pub fn State.election(self, candidates: [Candidate]) -> Election {
  Election { policy: @policy, mark: @mark, candidates: copy candidates, request: @request }
}

// Gives a vacant seat to the named copy, if that's who wins. Only a copy's own wrapper can promote
// it, so each one asks for itself.
pub fn State.elect(edit self, name: Name, candidates: [Candidate]) -> Succession? {
  claim (result is not none)
    == ((old self).holder() is none and (old self).election(candidates).winner()?.name == name)
  claim if result is none { identical(self, old self) }
  claim if result is some(won) {
    won.term == @term and @term == old @term + 1 and @holder() == name and won.winner.name == name
  }

  // The log is given the election that was held.
  claim if result is some(won) {
    won.election == (old self).election(candidates) and won.election.winner() == won.winner
  }

  // The harm: a promotion loses more work than the operator allowed.
  claim if result is some(won) and old @request != :force(name) {
    @grounds is not :forced(_)
      and candidates.has(won.winner)
      and won.winner.seen.position is some(position)
      and old @mark - position <= @policy.max_gap
  }

  // The harm: a copy that has just crashed gets straight back in.
  claim if result is some(won) and won.winner.crashes > 0 and old @request != :force(name) {
    won.winner.seen.up_for >= min(@policy.backoff, @policy.max_backoff)
      and won.winner.seen.up_for >= @policy.backoff_after(won.winner.crashes)
  }

  :vacant(predecessor) = copy @seat else return none
  held = @election(candidates)
  winner = try held.winner()
  if winner.name != name { return none }

  @term += 1
  @seat = :promoting(name)
  @grounds = if @request == :force(name) {
    :forced(winner.seen.position else panic("a winner has a position"))
  } else if held.names(name) {
    :named
  } else {
    :elected
  }

  @request = none
  Succession { term: @term, grounds: @grounds, predecessor, winner, election: held }
}

// Records that the promotion command has succeeded.
pub fn State.confirm_promotion(edit self, candidates: [Candidate]) {
  :promoting(name) = @seat else return
  @seat = :led(name)

  // The operator has given up the work that this copy lacked, so nobody is behind for lacking it.
  if @grounds is :forced(position) {
    @mark = max(position, election.furthest_position(candidates))
  }
}

// Takes back the reports that no copy makes any longer, for an operator who has forced the leader.
pub fn State.lower_mark(edit self, leader: Name, candidates: [Candidate]) {
  claim identical(self, State { ..old self, mark: @mark })
  claim if fails { @mark == old @mark }
  claim if succeeds {
    @seat == :led(leader)
      and any candidate in candidates { candidate.name == leader and candidate.seen.health is :up }
  }

  claim if succeeds {
    any candidate in candidates { candidate.seen.position == @mark }
  }

  // The harm: work that a copy still has stops counting.
  claim if succeeds {
    every candidate in candidates { (candidate.seen.position else 0) <= @mark }
  }

  if @seat != :led(leader) { fail Refusal.cannot_lower_mark_yet(leader) }
  own = candidates.first_where(each => each.name == leader) else fail Refusal.unknown_copy(leader)
  forced = Election { ..@election(candidates), request: :force(leader) }
  if forced.objection(own) is some(why) { fail Refusal.cannot_lower_mark(leader, why) }
  @mark = election.furthest_position(candidates)
}

// Returns why the leader should give up the seat, if it should.
pub fn State.reason_to_leave(self, reign: Reign, candidates: [Candidate]) -> Ending? {
  // The harm: a healthy leader is unseated for a copy that has only just come back, or has had
  // its try.
  claim if result is some(:yielded(name)) {
    any favorite in candidates {
      favorite.name == name
        and favorite.seen.health is :up
        and favorite.rank < reign.rank
        and not favorite.seen.has_had_try
        and favorite.seen.up_for >= @policy.probation
        and favorite.seen.up_for - favorite.seen.silent_until >= @policy.probation
    }
  }

  // The harm: it makes way while a suspect copy is placed to win the seat.
  claim if result is some(:yielded(name)) {
    any favorite in candidates {
      favorite.name == name and not favorite.seen.is_suspect and every other in candidates {
        if other.seen.is_suspect and other.seen.health is :up {
          (other.seen.position else 0) <= (favorite.seen.position else 0)
        }
      }
    }
  }

  // It leaves for no other reason, unless the operator has asked or it's unhealthy.
  claim if @request is not none {
    result == :stepped_down
  } else if reign.is_unhealthy {
    result is none | some(:failed_checks)
  } else {
    result is none | some(:yielded(_))
  }

  claim if reign.is_owed_check { result != :failed_checks }
  claim if @request is none and reign.is_unhealthy and not reign.is_owed_check {
    (result == :failed_checks) == any other in candidates {
      other.name != reign.name and @election(candidates).is_fit(other)
    }
  }

  claim if result is some(:yielded(_)) { @grounds is :elected }

  if @request is not none { return :stepped_down }
  if reign.is_unhealthy {
    if reign.is_owed_check { return none }
    return if @election(candidates).has_successor(reign.name) { :failed_checks } else { none }
  }

  if @grounds is not :elected { return none }  // A favorite doesn't overrule the operator.
  favorite = try @election(candidates).challenger(reign)
  :yielded(favorite.name)
}

// Asks the leader to step down, and returns its name.
pub fn State.request_step_down(edit self, candidates: [Candidate]) -> Name {
  leader = @holder() else fail Refusal.no_leader
  next = Election { ..@election(candidates), request: :step_down(leader) }
  if next.winner() is not some(winner) or winner.name == leader { fail Refusal.no_successor }
  @request = next.request
  leader
}

// Asks for the named copy to lead next, and for any leader to step down.
pub fn State.request_promotion(edit self, name: Name, is_forced: Bool, candidates: [Candidate]) {
  claim if succeeds {
    @request == if is_forced { :force(name) } else { :promote(name) }
  }

  chosen = candidates.first_where(each => each.name == name) else fail Refusal.unknown_copy(name)
  if @holder() == name { fail Refusal.already_leads(name) }
  request: Request = if is_forced { :force(name) } else { :promote(name) }
  next = Election { ..@election(candidates), request }
  if next.objection(chosen) is some(why) { fail Refusal.unfit(name, why) }
  @request = request
}
