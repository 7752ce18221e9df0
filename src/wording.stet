// The text of the log, of the status report, and of what a wrapper says.
import time
import unicode
import ./election { Candidate, Name, Objection, Reason }
import ./policy { Position }
import ./state { Ending, Refusal, State, Succession, Term }

pub fn ending(how: Ending) -> Text {
  match how {
    :finished => "finished"
    :stopped => "was stopped"
    :exited(code) => "crashed with exit code {code}"
    :killed(signal) => "was killed by signal {signal}"
    :promotion_failed => "failed its promotion"
    :vanished => "vanished"
    :stepped_down => "stepped down on request"
    :yielded(favorite) => "stepped down for {favorite}"
    :failed_checks => "failed its checks"
  }
}

fn objection(why: Objection) -> Text {
  match why {
    :stopping => "stopping"
    :unresponsive => "not responding"
    :down => "not running"
    :no_position => "no position reported"
    :no_check_passed => "no check passed yet"
    :failing_check => "failing its check"
    :too_far_behind(gap) => "{gap} behind, which is over the allowed gap"
    :backing_off(crashes, remaining) =>
      "backing off for {remaining.round_up(1s)} more, after {crashes.with_noun("crash", "crashes")}"
  }
}

fn reason(why: Reason) -> Text {
  match why {
    :unfit(cause) => objection(cause)
    :not_named => "the operator named another"
    :stepped_down => "asked to step down"
    :less_caught_up => "less caught up"
    :suspect => "as caught up, but its last promotion failed"
    :worse_rank => "as caught up, but has a worse rank"
    :later_name => "tied, and later by name"
  }
}

pub fn refusal(why: Refusal) -> Text {
  match why {
    :no_leader => "nobody leads"
    :no_successor => "no other copy is fit to lead"
    :unknown_copy(name) => "there's no copy named {name}"
    :still_running(name) => "{name} is still running"
    :already_leads(name) => "{name} already leads"
    :cannot_lower_mark_yet(name) => "can't lower the mark for {name}: being promoted"
    :cannot_lower_mark(name, cause) => "can't lower the mark for {name}: {objection(cause)}"
    :unfit(name, cause) => {
      hint = if cause is :no_check_passed | :failing_check | :too_far_behind(_) | :backing_off(..) {
        " (--force overrides that)"
      } else {
        ""
      }

      "{name} can't lead: {objection(cause)}{hint}"
    }
  }
}

fn particulars(candidate: Candidate) -> Text {
  position = candidate.seen.position else return "rank {candidate.rank}"
  "rank {candidate.rank}, position {position}"
}

// history.stet reads this back.
fn log_prefix(term: Term, now: Moment) -> Text { "{time.format_ms(now)} term {term}:" }

pub fn lowered_mark(term: Term, from: Position, to: Position, now: Moment) -> Text {
  "{log_prefix(term, now)} the operator lowered the mark from {from} to {to}\n"
}

pub fn forgotten_copy(term: Term, name: Name, now: Moment) -> Text {
  "{log_prefix(term, now)} the operator forgot {name}\n"
}

pub fn unhealthy_leader(term: Term, name: Name, now: Moment) -> Text {
  "{log_prefix(term, now)} {name} is unhealthy, but no other copy is fit to lead\n"
}

pub fn recovered_leader(term: Term, name: Name, now: Moment) -> Text {
  "{log_prefix(term, now)} {name} is healthy again\n"
}

// Returns a line for the winner, and one for each other copy.
pub fn succession(won: Succession, now: Moment) -> Text {
  prefix = log_prefix(won.term, now)
  vacancy: Text = match won.predecessor {
    some(last) => "after {last.name} {ending(last.ending)}"
    none => "as the first leader"
  }

  verb = match won.grounds {
    :elected => "chose"
    :named => "the operator named"
    :forced(_) => "the operator forced"
  }

  var lines = "{prefix} {verb} {won.winner.name} ({particulars(won.winner)}) {vacancy}"
  lines.add("; the mark is {won.election.mark}\n")
  for other in won.election.candidates {
    if other.name == won.winner.name { continue }
    why = reason(won.election.reason_against(other, won.winner))
    lines.add("{prefix} passed over {other.name} ({particulars(other)}): {why}\n")
  }

  lines
}

fn seat(state: State) -> Text {
  match state.seat {
    :led(name) => "{name} leads"
    :promoting(name) => "{name} is being promoted"
    :vacant(none) => "nobody has led yet"
    :vacant(some(last)) => "nobody leads since {last.name} {ending(last.ending)}"
  }
}

fn standing(state: State, candidate: Candidate) -> Text {
  if state.holder() == candidate.name {
    return match candidate.seen.health {
      :stopping => "leader, stopping"
      :unresponsive => "leader, not responding"
      :up | :down => if candidate.seen.verdict.is_failure() {
        "leader, failing its check"
      } else {
        "leader"
      }
    }
  }

  if state.election([]).objection(candidate) is some(why) { return objection(why) }
  if candidate.seen.is_suspect { return "ready, but its last promotion failed" }
  if candidate.seen.has_had_try { "ready, but has had its try as favorite" } else { "ready" }
}

pub fn status(state: State, candidates: [Candidate], is_leader_lock_held: Bool) -> Text {
  var summary =
    "term {state.term}: {seat(state)}\nmark {state.mark}, allowed gap {state.policy.max_gap}\n"
  if state.holder() is none and is_leader_lock_held {
    summary.add("leader.lock is still held, so there's no election until its holder ends\n")
  }

  if candidates.is_empty() { return summary }

  var rows: List<List<Text>> = [["COPY", "RANK", "POSITION", "CRASHES", "STANDING"]]
  for candidate in candidates {
    position: Text = if candidate.seen.position is some(number) { "{number}" } else { "-" }
    rows.push([
      candidate.name,
      "{candidate.rank}",
      position,
      "{candidate.crashes}",
      standing(state, candidate),
    ])
  }

  "{summary}\n{unicode.format_table(rows, [:left, :right, :right, :right])}"
}
