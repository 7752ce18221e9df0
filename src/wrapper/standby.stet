// What a wrapper does at each tick while its copy is a standby, which is to stand in any election.
part of wrapper

data Candidacy {
  stalls: TickStallDetector,
  vacancy: Vacancy? = none,
  won_term: Term? = none,  // the last term that it won, whether or not that was saved
}

// When this copy first saw the seat vacant after that term.
data Vacancy { term: Term, since: Duration }

// How one of a standby's turns came out.
type Bid =
  | seat_taken
  | seat_open(Vacancy)  // It's too soon to elect, or this copy doesn't win.
  | won(Succession)
  | won_earlier  // An earlier win was saved, though the save reported a failure.

// folder/restores.stet tells how a standby recovers from a restored state.
fn WorkerRun.stay_in_group(self) {
  @group.put_back_standby(@settings.name, @settings.rank, @locks(), turn_wait)
}

fn WorkerRun.stand_by(edit self) -> Ending? {
  // A term is on the disk before anybody hears of it.
  claim before WorkerRun.take_office(_, taken) {
    last Folder.save(_, saved) returned _
      and saved.term == taken.term
      and saved.holder() == taken.winner.name
  }

  // The election was among all the copies that the survey found.
  claim before WorkerRun.take_office(_, taken) {
    last Folder.survey returned found and taken.election.candidates == found.candidates
  }

  // The harm: a promotion loses more work than the operator allowed, judged by the saved mark and
  // by every position that was read in this turn.
  claim before WorkerRun.take_office(_, taken) {
    last Folder.load returned was
      and taken.winner.seen.position is some(position)
      and (was.request == :force(taken.winner.name)
        or (was.mark <= position + was.policy.max_gap
          and folder.covers_what_was_read(position + was.policy.max_gap)))
  }

  // The harm: a copy that keeps crashing leads before it has stayed up for as long as that costs.
  claim before WorkerRun.take_office(_, taken) {
    last Folder.save(_, saved) returned _
      and (saved.grounds is :forced(_)
        or taken.winner.seen.up_for
          >= saved.policy.backoff_after(saved.crashes_of(taken.winner.name)))
  }

  // The harm: a worker that isn't working is promoted, judged by this wrapper's own results.
  claim before WorkerRun.take_office(_, taken) {
    last Folder.load returned was
      and last checker.halt returned results
      and (was.request == :force(taken.winner.name) or results.verdict is :unchecked | :passing(_))
  }

  // The harm: a standby sits in the seat, so that nobody is ever promoted.
  claim after Folder.survey(_, _) returned found {
    if succeeds and found.state.holder() == @settings.name {
      result == :promotion_failed or any Folder.save(_, saved) returned _ { saved.holder() is none }
    }
  }

  claim every State.elect(_, _, _) returned won {
    if succeeds and won is not none { @role is :promoting(..) or result == :promotion_failed }
  }

  if @results.is_unhealthy() { return :failed_checks }
  :standby(candidacy) = edit @role else panic("only called for a standby")
  candidacy.stalls.beat(presence.uptime())

  // While there's a leader, a standby takes no turns, so one that freezes holds nobody up.
  if @group.is_leader_lock_held() {
    candidacy.vacancy = none
    return none
  }

  bid = @group.decide((edit state, candidates) => {
    prove every candidate in candidates { candidate.crashes == state.crashes_of(candidate.name) }
    candidacy.take_turn(edit state, candidates, @group, @settings.name)
  }, turn_wait)

  match bid {
    :seat_taken => {}
    // It only counts once the turn has succeeded.
    :seat_open(vacancy) => candidacy.vacancy = vacancy
    :won_earlier => return :promotion_failed  // That gives the seat back.
    :won(succession) => @take_office(succession) catch e {
      if e is CannotStart(_) { @is_suspect = true }
      @warn("{e}")
      return :promotion_failed
    }
  }

  none
}

fn Candidacy.take_turn(
  edit self,
  edit state: State,
  candidates: [Candidate],
  group: Folder,
  name: Name,
) -> Bid {
  if state.holder() is some(holder) {
    if holder == name and @won_term == state.term { return :won_earlier }
    state.give_back_seat(name)  // A restored state may still show it there.
    return :seat_taken
  }

  now = presence.uptime()
  since = if @vacancy is some(seen) and seen.term == state.term { seen.since } else { now }
  still_open: Bid = :seat_open(Vacancy { term: state.term, since })
  @stalls.beat(now)
  if now - since < state.policy.settle or not @stalls.is_steady() { return still_open }
  if state.election(candidates).winner()?.name != name { return still_open }
  if group.is_anyone_missing(state) { return still_open }

  // Its card may be out of date, if it had to wait for this turn or couldn't be written.
  verdict = checker.halt().verdict
  if not verdict.allows_promotion() and state.request != :force(name) { return still_open }
  succession = state.elect(name, candidates) else return still_open
  @won_term = succession.term
  :won(succession)
}
