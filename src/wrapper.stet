// One copy's wrapper. It keeps a worker running, tells the other copies how that's doing, and
// promotes it if it wins an election. This file has the loop that starts the worker again whenever
// it ends. wrapper/worker_run.stet has one run of it, and each other part has one role in a run.
part wrapper/leader, wrapper/promotion, wrapper/standby, wrapper/worker_run

import exec
import io
import sockets
import system
import tasks
import ./checker { Board, Checks }
import ./checks { Plan, Reprieve, Results }
import ./election { Candidate, Name, Rank, Reign }
import ./folder { Folder, Problem }
import ./lookout { Lookout, Watch }
import ./policy { Position }
import ./presence { Card, CopyFolder, TickStallDetector, CardSilenceDetector }
import ./processes { CannotStart, Locks }
import ./state { Ending, State, Succession, Term }
import ./wording
import ./history

// How often a wrapper publishes its card and looks at the group.
const tick = 250ms

// How long a tick waits for its turn at the state. No card is published meanwhile, so this has to
// be well short of the silence that marks a wrapper as frozen.
const turn_wait = 1s

// Keeps a worker that crashes at once from spinning.
const restart_pause = 1s

const still_running = "something that the worker started is still running"

pub data Settings {
  name: Name,
  rank: Rank,
  worker: List<Text>,
  promote: Text,
  promote_timeout: Duration,
  stop_timeout: Duration,
  check: Plan?,
}

// How a run ended, whether it got as far as starting the promotion command, and whether it leaves
// the copy suspect.
data Outcome { ending: Ending, was_promoted: Bool, is_suspect: Bool }

// Returns once the worker has finished, or a signal has asked the wrapper to stop.
pub fn run(group: Folder, settings: Settings, signals: sockets.SignalQueue) {
  var presence_lock = group.join(settings.name)
  group.copy_folder(settings.name).renew_try()
  var is_suspect = false  // This outlasts a worker but not its wrapper, so it isn't saved.
  loop {
    outcome = run_once(group, settings, presence_lock, signals, is_suspect)
    is_suspect = outcome.is_suspect
    ending = outcome.ending
    say(settings.name, wording.ending(ending))
    if ending is :finished | :stopped { return }
    if signals.next(if ending.is_crash() { restart_pause } else { 0s }) is not none { return }
    presence_lock = rejoin(group, settings.name, presence_lock, signals) else return
  }
}

// Each run gets a presence lock of its own, which can't be taken while anything from the last run
// lives. Such a process would report for the new worker, and hear its promotion without holding the
// leader's lock. Returns none if a signal comes first.
fn rejoin(
  group: Folder,
  name: Name,
  take last_lock: io.File,
  signals: sockets.SignalQueue,
) -> io.File? {
  if group.renew_presence(name, last_lock) is some(renewed) { return renewed }

  say(name, still_running)
  while group.is_present(name) {
    if signals.next(tick) is not none { return none }
  }

  group.join(name)
}

fn say(name: Name, message: Str) { Log.line("standby {name}: {system.unquoted_line(message)}") }

// Any turn saves the mark if it has risen. The wrapper that has the seat takes one at every tick,
// since the standbys take none.
fn save_mark(group: Folder) {
  group.change((edit _, _) => {}, turn_wait)
}

fn run_once(
  group: Folder,
  settings: Settings,
  presence_lock: io.File,
  signals: sockets.SignalQueue,
  is_suspect: Bool,
) -> Outcome {
  // The seat is only given up once the worker and its promotion command have ended, and if there
  // was a promotion, once nothing that they started has the leader's lock. A copy that has
  // `vanished` is another one.
  claim before State.end_run(_, _, how) {
    how is :vanished
      or (have_all_ended()
        and (WorkerRun.take_office never returned _
          or last Folder.is_leader_lock_held returned false))
  }

  // Every run's ending is recorded as it was, so that a crash is counted.
  claim if succeeds {
    any run_worker(_, _, _, _, _) returned ran { ran == result }
      and any State.end_run(_, name, how) returned _ {
        name == settings.name and how == result.ending
      }
  }

  outcome = run_worker(group, settings, presence_lock, signals, is_suspect)
  if outcome.was_promoted { wait_for_leftovers(group, settings.name, signals) }
  group.change((edit state, _) => state.end_run(settings.name, outcome.ending))
  outcome
}

// A process can outlive the worker if the keeper of its tree was killed. It may still be active, so
// the seat stays taken, and its reports count, until it lets go of the leader's lock.
fn wait_for_leftovers(group: Folder, name: Name, signals: sockets.SignalQueue) {
  claim before State.end_run(_, _, how) { how is :vanished }
  claim if succeeds { last Folder.is_leader_lock_held returned false }

  var ticks = 0
  while group.is_leader_lock_held() {
    // The lock can outlast an ordinary stop by a moment, which isn't worth a message.
    if ticks == 1 { say(name, still_running) }
    if signals.next(tick) is not none { fail Problem.leftovers }
    save_mark(group) catch _ {}  // If the trouble lasts, the turn that frees the seat reports it.
    ticks += 1
  }
}

spec fn have_all_ended() -> Bool {
  after processes.start(_, _, _, _) returned child { processes.has_ended(child) }
}
