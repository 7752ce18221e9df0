// What a wrapper does at each tick while its copy leads.
part of wrapper

data Office {
  since: Duration,         // when this copy began to lead
  sample: Sample? = none,  // the mark as it last sampled that
  // the start of the unhealthy spell that the log shows it to be in
  logged_spell: Duration? = none,
  reprieve: Reprieve,
}

data Sample { mark: Position, taken: Duration }

// What one of the leader's turns found.
data Findings {
  reason_to_leave: Ending?,
  term: Term,
  unhealthy_since: Duration?,  // the start of the spell that it's in, if any
  has_successor: Bool,         // whether another copy is fit to lead
}

// The leader's turn at each tick is also what saves the mark as it rises.
fn WorkerRun.lead(edit self) -> Ending? {
  // The harm: a leader is stopped for its checks though it has recovered, or though no other copy
  // was seen to be working.
  claim if succeeds and result == :failed_checks {
    last checker.halt returned results
      and results.is_unhealthy()
      and any Folder.look_at(_, other) returned seen {
        other != old @settings.name
          and seen.health is :up
          and seen.verdict is :unchecked | :passing(_)
      }
  }

  // The harm: it's stopped for its checks while it's still owed one more.
  claim if succeeds and result == :failed_checks {
    Reprieve.note_look returned _ and @role is :leading(held) and not held.reprieve.is_owed
  }

  // The harm: it's otherwise unseated though the operator didn't ask, and no copy was seen to have
  // stayed up through its probation.
  claim if succeeds and result is some(ending) and ending is not :failed_checks {
    last Folder.load returned was
      and (was.request is not none
        or (ending is :yielded(favorite) and folder.was_seen_up(favorite, was.policy.probation)))
  }

  // The harm: it steps down for a favorite that hasn't earned that, or for one again and again.
  claim if succeeds and result is some(:yielded(favorite)) {
    last Folder.load returned was
      and folder.was_seen_deserving(favorite, was.policy.probation)
      and any CopyFolder.use_try(marked) returned _ { marked == (old @group).copy_folder(favorite) }
  }

  // The harm: a leader stops on the word of an old state, under which nobody can succeed it.
  claim if succeeds and result is not none {
    last Folder.load returned was
      and every history.last_term(_) returned logged { logged <= was.term }
  }

  claim before State.reason_to_leave(_, reign, _) { reign.rank == old @settings.rank }

  // Its promotion has succeeded. This is done at every tick, so that a failure doesn't last.
  @group.copy_folder(@settings.name).renew_try() catch e { @warn("{e}") }

  :leading(office) = edit @role else panic("only called while leading")
  findings = @group.decide((edit state, candidates) => {
    state.confirm_promotion(candidates)
    office.assess(state, candidates, @settings, @started)
  }, turn_wait) catch e {
    if e is Problem(:old_state(..)) { save_mark(@group) }  // The worker is still active.
    fail e
  }

  ending = findings.reason_to_leave

  // A check may have passed while the turn was being saved.
  if ending == :failed_checks and not checker.halt().is_unhealthy() { return none }
  if ending is some(:yielded(favorite)) { @group.copy_folder(favorite).use_try() }
  if ending is none { office.log_health(@group, @settings.name, findings) }
  ending
}

fn Office.assess(
  edit self,
  state: State,
  candidates: [Candidate],
  settings: Settings,
  started: Duration,
) -> Findings {
  now = presence.uptime()
  recent_mark = @recent_mark(state, now)
  results = Checks.results()
  has_successor = state.election(candidates).has_successor(settings.name)
  @reprieve.note_look(now - started, has_successor, results)
  reign = Reign {
    name: settings.name,
    rank: settings.rank,
    led_for: now - @since,
    recent_mark,
    is_unhealthy: results.is_unhealthy(),
    is_owed_check: @reprieve.is_owed,
  }

  Findings {
    reason_to_leave: state.reason_to_leave(reign, candidates),
    term: state.term,
    unhealthy_since: results.unhealthy_since,
    has_successor,
  }
}

// This is outside the turn, so that a log that can't be written doesn't keep the mark from being
// saved. No later term can be logged first, since this copy has the leader's lock.
fn Office.log_health(edit self, group: Folder, name: Name, findings: Findings) {
  spell = findings.unhealthy_since
  if @logged_spell == spell { return }
  if @logged_spell is not none {
    group.add_to_log(wording.recovered_leader(findings.term, name, Clock.now()), turn_wait)
    @logged_spell = none
  }

  if spell is not none and not findings.has_successor {
    group.add_to_log(wording.unhealthy_leader(findings.term, name, Clock.now()), turn_wait)
    @logged_spell = spell
  }
}

fn Office.recent_mark(edit self, state: State, now: Duration) -> Position {
  if @sample is some(last) and now - last.taken < state.policy.settle { return last.mark }
  @sample = Sample { mark: state.mark, taken: now }
  state.mark
}
