// The promotion of a copy that has won an election.
part of wrapper

// A winner only has to wait for other copies' tests of the leader's lock, which take a moment.
const leader_lock_wait = 2s

fn WorkerRun.take_office(edit self, won: Succession) {
  // The promotion command only starts once this copy alone holds the leader's lock, and the log has
  // been written.
  claim before processes.start(_, _, locks, _) {
    any io.File.lock(file, _, is_shared) returned _ {
      identical(file, locks.leader) and not is_shared
    }
  }

  claim before processes.start(_, _, _, _) {
    any wording.succession(logged, _) returned lines {
      logged == won and any io.append_lines(_, added, _, _) returned _ { added == lines.bytes }
    }
  }

  // The harm: a term is given out that the log has already reached.
  claim before processes.start(_, _, _, _) {
    last history.last_term returned logged and logged < won.term
  }

  @leader_lock.lock(leader_lock_wait)

  // An old state may have been put back since the election, and have given this term to another.
  if @group.last_logged_term() >= won.term { fail Problem.term_in_log(won.term) }
  @group.add_to_log(wording.succession(won, Clock.now()))
  say(@settings.name, "promoting for term {won.term}")
  variables: List<exec.EnvVar> = [
    exec.any_env("STANDBY_NAME", @settings.name),
    exec.any_env("STANDBY_TERM", "{won.term}"),
    exec.any_env("STANDBY_WORKER_PID", "{Exec.pid(@worker)}"),
  ]
  command =
    processes.start(["sh", "-c", @settings.promote, "sh", "{won.term}"], variables, @locks())
  @role = :promoting(command, presence.uptime() + @settings.promote_timeout)
}

fn WorkerRun.watch_promotion(edit self) -> Ending? {
  :promoting(command, deadline) = @role else panic("only called during a promotion")
  if not processes.is_over(command) {
    if presence.uptime() < deadline {
      save_mark(@group)  // The worker may be active already.
      return none
    }

    say(@settings.name, "the promotion command took too long")
    @is_suspect = true
    return :promotion_failed
  }

  @judge_promotion()
  if @is_suspect { return :promotion_failed }

  @role = :leading(Office { since: presence.uptime(), reprieve: Reprieve() })
  say(@settings.name, "leads")
  @lead()
}

// If a promotion command has ended, the copy is now suspect unless that succeeded.
fn WorkerRun.judge_promotion(edit self) {
  :promoting(command, _) = @role else return
  if not processes.is_over(command) { return }
  ending = ending_of(exec.wait_for_end(command)) else panic("the command has ended")
  @is_suspect = ending is not :finished
  if @is_suspect {
    say(@settings.name, "the promotion command {wording.ending(ending)}")
  }
}
