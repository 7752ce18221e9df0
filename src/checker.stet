// Runs a worker's checks. That's a task of its own, so that a check never holds up the wrapper, and
// is timed truly while the wrapper waits for a lock.
import exec
import tasks
import ./checks { Plan, Results }
import ./presence
import ./processes

// How long a killed check is waited for. One that's stuck on a disk, or under sudo, may not die.
const kill_wait = 250ms

const changed = tasks.Notify.new()

pub type Role = standby | leader

// What the wrapper and the checking task share, for one run of the worker.
pub shared port Checks = Board { results, role, is_under_way, set_role, begin, end }

pub type Board {
  latest: Results,
  checked_as: Role? = :standby,  // none while no check may run
  is_busy: Bool = false,
}

pub fn Board.new(latest: Results) -> Board { Board { latest } }

pub fn Board.results(self) -> Results { @latest }
fn Board.role(self) -> Role? { @checked_as }
fn Board.is_under_way(self) -> Bool { @is_busy }

pub fn Board.set_role(edit self, role: Role?) {
  @checked_as = role
  changed.wake_all()
}

fn Board.begin(edit self) -> Role? {
  // An unhealthy standby is stopped, even if it would pass before its wrapper has noticed.
  if @checked_as is none or (@checked_as == :standby and @latest.is_unhealthy()) { return none }
  @is_busy = true
  @checked_as
}

fn Board.end(edit self, results: Results) {
  @latest = results
  @is_busy = false
  changed.wake_all()
}

// Kills any check that's under way, and returns the results, which stand until a role is set again.
pub fn halt() -> Results {
  Checks.set_role(none)
  _ = changed.wait_until(() => not Checks.is_under_way())
  Checks.results()
}

pub fn wait_for_change(known: Results) { _ = changed.wait_until(() => Checks.results() != known) }

// Checks the worker that started at this uptime, until the task is canceled.
pub fn keep_checking(plan: Plan, variables: [exec.EnvVar], started: Duration, say: fn(Str)) {
  // Checks that have outlasted their kill. Dropping one would block the whole wrapper for a second.
  var dying = List<exec.Child>()
  while changed.wait_for_item(() => Checks.begin()) is :ok(role) {
    dying.retain(check => not Exec.has_ended(check))
    var results = Checks.results()
    earlier = results.verdict
    began = presence.uptime() - started
    match run_check(plan, variables + [exec.any_env("STANDBY_ROLE", role.name)], edit dying) {
      :passed => {
        results.note_pass(presence.uptime() - started)
        if earlier is :never_passed { say("passing its check") }
        if earlier is :failing { say("passing its check again") }
      }
      :failed(why) => {
        results.note_failure(began, presence.uptime() - started, plan)
        if not earlier.is_failure() { say("failing its check: {why}") }
      }
      :not_counted => {}
    }

    Checks.end(results)
    if tasks.sleep(plan.pause) is not :woke { return }
  }
}

type Outcome = passed | failed(Text) | not_counted

fn run_check(
  plan: Plan,
  take variables: List<exec.EnvVar>,
  edit dying: List<exec.Child>,
) -> Outcome {
  deadline = Clock.monotonic() + plan.timeout
  check = processes.start_check(plan.command, variables) catch e {
    return if tasks.is_canceled() { :not_counted } else { :failed("{e}") }
  }

  _ = tasks.race(
    () => Exec.wait_without_reaping(check),
    () => changed.wait_until(deadline - Clock.monotonic(), () => Checks.role() is none),
  )

  has_ended = Exec.has_ended(check)
  is_overdue = Clock.monotonic() >= deadline
  if not has_ended { _ = Exec.signal(check, :kill, true) }
  exit = tasks.uncanceled(kill_wait, () => exec.wait_for_end(check))
  if exit is :timed_out { dying.push(check) }
  match exit {
    // If this process was held up until after the deadline, it can't tell whether the check was
    // late.
    :exited(0) if has_ended => if is_overdue { :not_counted } else { :passed }
    :exited(code) if has_ended => :failed("it exited with code {code}")
    :killed(signal) if has_ended => :failed("it was killed by signal {signal}")
    else => if is_overdue { :failed("it took too long") } else { :not_counted }
  }
}
