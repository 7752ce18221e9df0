// One run of a copy's worker: its start, the ticks of its life and its stop.
part of wrapper

// A role only moves forward. The way back to being a standby is a new run of the worker.
type Role =
  | standby(Candidacy)
  | promoting(command: exec.Child, deadline: Duration)
  | leading(Office)

fn Role.checked_as(self) -> checker.Role? {
  match self {
    :standby(_) => :standby
    :promoting(..) => none
    :leading(_) => :leader
  }
}

type WorkerRun {
  group: read Folder,
  settings: read Settings,
  presence_lock: read io.File,
  leader_lock: read io.File,  // only borrowed, so that a run can't close it early
  worker: exec.Child,
  started: Duration,
  silences: CardSilenceDetector,
  is_suspect: Bool,
  results: Results,  // as they stood at the start of this tick
  role: Role,
  position: Position? = none,
  // What went wrong in this tick and the one before, so that a lasting problem is reported once.
  troubles: Set<Text> = Set(),
  earlier_troubles: Set<Text> = Set(),
}

fn run_worker(
  group: Folder,
  settings: Settings,
  presence_lock: io.File,
  signals: sockets.SignalQueue,
  is_suspect: Bool,
) -> Outcome {
  // The worker and its promotion command get the same two open files, so the lock that's taken for
  // the promotion is one that the worker holds too.
  claim before processes.start(_, _, locks, _) {
    identical(locks.presence, presence_lock)
      and Folder.open_leader_lock returned _
      and every Folder.open_leader_lock(_) returned opened { identical(locks.leader, opened) }
  }

  // Both have ended before the wrapper lets go of that lock, which it does on the way out of here.
  claim have_all_ended()
  claim never uses io.File.unlock except [io.lock, io.append_lines]
  claim never uses exec.start except [processes.start, processes.start_check]
  claim never uses Exec.signal except [processes.stop, processes.kill_leftovers, checker.run_check]
  claim if succeeds and WorkerRun.take_office returned _ { result.was_promoted }

  leader_lock = group.open_leader_lock()
  position_file = group.copy_folder(settings.name).prepare_position_file()
  variables: List<exec.EnvVar> = [
    exec.any_env("STANDBY_NAME", settings.name),
    exec.any_env("STANDBY_POSITION_FILE", position_file),
  ]
  locks = Locks { presence: presence_lock, leader: leader_lock }
  worker = processes.start(settings.worker, variables, locks, settings.stop_timeout)
  started = presence.uptime()
  var current = WorkerRun {
    group,
    settings,
    presence_lock,
    leader_lock,
    worker,
    started,
    silences: CardSilenceDetector(started),
    is_suspect,
    results: Results(has_check: settings.check is not none),
    role: :standby(Candidacy { stalls: TickStallDetector(started) }),
  }

  ending = current.tick_with_lookout(signals) catch e {
    // If its presence lock is lost, a turn would free the seat while the worker still lives.
    current.stop(takes_turns: false)
    fail e
  }

  was_promoted = current.role is not :standby(_)
  current.stop(takes_turns: true)
  Outcome { ending, was_promoted, is_suspect: current.is_suspect }
}

// Whether this promotion command has ended, or else is the one that `stop` would kill.
spec fn WorkerRun.accounts_for(self, child: exec.Child) -> Bool {
  processes.has_ended(child) or (@role is :promoting(command, _) and identical(command, child))
}

// Ticks beside the task that sees whether a signal or the worker's end comes first. That task is
// over before the stop, in which the worker's other processes get their time.
fn WorkerRun.tick_with_lookout(edit self, signals: sockets.SignalQueue) -> Ending {
  claim identical(@worker, old @worker)
  claim after processes.start(_, _, _, _) returned child { @accounts_for(child) }
  claim if WorkerRun.take_office returned _ { @role is not :standby(_) }
  claim before State.end_run(_, _, how) { how is :vanished }

  worker_id = @worker.id()
  with Lookout = Watch() {
    ending =
      tasks.cancel_when(() => @tick_with_checks(), () => lookout.keep_watch(worker_id, signals))

    // Whoever signaled the wrapper may have ended the worker, a check or the promotion command too.
    if lookout.is_stop(signals) { :stopped } else { ending }
  }
}

// Ticks beside the task that runs checks, if the copy has one. Any check has been killed by the
// time that this returns, so none runs while the worker is stopped.
fn WorkerRun.tick_with_checks(edit self) -> Ending {
  claim identical(@worker, old @worker)
  claim after processes.start(_, _, _, _) returned child { @accounts_for(child) }
  claim if WorkerRun.take_office returned _ { @role is not :standby(_) }
  claim before State.end_run(_, _, how) { how is :vanished }

  with Checks = Board(@results) {
    plan = copy @settings.check else return @tick_until_ending()
    name = copy @settings.name
    started = @started
    variables: List<exec.EnvVar> = [
      exec.any_env("STANDBY_NAME", name),
      exec.any_env("STANDBY_WORKER_PID", "{Exec.pid(@worker)}"),
    ]
    tasks.cancel_when(
      () => @tick_until_ending(),
      () => checker.keep_checking(plan, variables, started, message => say(name, message)),
    )
  }
}

// Each tick publishes the copy's card and plays its role, until the worker ends or has to be
// stopped.
fn WorkerRun.tick_until_ending(edit self) -> Ending {
  claim identical(@worker, old @worker)
  claim after processes.start(_, _, _, _) returned child { @accounts_for(child) }
  claim if WorkerRun.take_office returned _ { @role is not :standby(_) }

  // The harm: a seat is freed while its worker may be active.
  claim before State.give_back_seat(_, name) {
    name == old @settings.name
      and WorkerRun.take_office never returned _
      and last Folder.is_leader_lock_held returned false
  }

  @publish()
  @group.change((edit state, _) => state.begin_run(@settings.name, @settings.rank))
  say(@settings.name, "started as a standby")
  loop {
    invariant identical(@worker, old @worker)
    invariant after processes.start(_, _, _, _) returned child { @accounts_for(child) }
    invariant if WorkerRun.take_office returned _ { @role is not :standby(_) }

    Checks.set_role(@role.checked_as())
    (exit, is_stop, _) = tasks.race(
      () => exec.wait_for_end(@worker),
      () => lookout.wait_for_stop(tick),
      () => checker.wait_for_change(@results),
    )

    if is_stop { return :stopped }
    if ending_of(exit) is some(ending) {
      @judge_promotion()  // Its command may have ended since the last tick.
      return ending
    }

    // A full or failing disk is no reason to stop a healthy worker, so the next tick tries again.
    @earlier_troubles = replace(edit @troubles, Set())
    if @has_lost_locks() { fail Problem.lost_lock }
    @results = Checks.results()
    @relay_report() catch e { @warn("{e}") }
    outcome = @play_role() catch e {
      @warn("{e}")
      continue
    }

    if outcome is some(ending) { return ending }
  }
}

// Returns none if the process is still running.
fn ending_of(exit: exec.StopResult) -> Ending? {
  match exit {
    :exited(0) => :finished
    :exited(code) => :exited(code)
    :killed(signal) => :killed(signal)
    :timed_out => none
    :gone => panic("a process is only waited for until it ends")
  }
}

fn WorkerRun.warn(edit self, trouble: Str) {
  if @troubles.add(trouble) and not @earlier_troubles.has(trouble) { say(@settings.name, trouble) }
}

fn WorkerRun.locks(self) -> Locks { Locks { presence: @presence_lock, leader: @leader_lock } }

fn WorkerRun.has_lost_locks(edit self) -> Bool {
  is_intact = @group.still_has(@settings.name, @locks()) catch e {
    @warn("{e}")
    return false
  }

  not is_intact
}

fn WorkerRun.relay_report(edit self) {
  match @group.copy_folder(@settings.name).report() {
    :at(position) => @position = position
    :blank => {}
    :garbled => @warn("the position file doesn't hold a position")
  }

  @publish()
}

fn WorkerRun.publish(edit self, is_stopping: Bool = false) {
  written = presence.uptime()
  @silences.note_time(written)
  card = Card {
    started: @started,
    written,
    position: @position,
    is_stopping,
    is_suspect: @is_suspect,
    verdict: @results.verdict,
    silent_until: @silences.last_ended - @started,
    rank: @settings.rank,
    name: @settings.name,
  }

  @group.copy_folder(@settings.name).publish(card)
  @silences.note_card(written, presence.uptime())
}

// This and each role's own function return an ending if the worker has to be stopped.
fn WorkerRun.play_role(edit self) -> Ending? {
  match @role {
    :standby(_) => {
      @stay_in_group() catch e { @warn("{e}") }
      @stand_by()
    }
    :promoting(..) => @watch_promotion()
    :leading(_) => @lead()
  }
}

// What's left of a role while the worker is being stopped.
fn WorkerRun.play_role_in_stop(self) {
  if @role is :standby(_) { @stay_in_group() } else { save_mark(@group) }
}

fn WorkerRun.stop(edit self, takes_turns: Bool) {
  claim processes.has_ended(@worker)

  // The harm: a promotion command makes the worker active while that's being stopped.
  claim before processes.stop(child, _, _, _) {
    if old @role is :promoting(command, _) {
      identical(child, command) or processes.has_ended(command)
    }
  }

  // This keeps the others from waiting on a copy that's about to go.
  @publish(is_stopping: true) catch e { @warn("{e}") }
  if @role is :promoting(command, _) {
    processes.stop(command, :kill, 0s, () => {})
  }

  processes.stop(@worker, :term, @settings.stop_timeout, () => {
    // No trouble may keep the worker from stopping.
    if takes_turns {
      @play_role_in_stop() catch _ {}
    }
  })
}
