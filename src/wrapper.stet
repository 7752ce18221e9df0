// One copy's wrapper. It keeps a worker running, and tells the other copies how that's doing.
import exec
import io
import sockets
import system
import tasks
import ./commands { Locks }
import ./election { Name, Rank }
import ./folder { Folder }
import ./policy { Position }
import ./presence { Card }
import ./state { Ending }
import ./wording

// How often a wrapper publishes its card and looks at the group.
const tick = 250ms

// Keeps a worker that crashes at once from spinning.
const restart_pause = 1s

pub data Settings { name: Name, rank: Rank, worker: List<Text>, stop_timeout: Duration }

// One run of the worker, from its start to its end.
type Run {
  group: read Folder,
  settings: read Settings,
  presence_lock: read io.File,
  leader_lock: io.File,
  worker: exec.Child,
  position: Position? = none,
  // What went wrong at the last tick, so that a lasting problem is only reported once.
  trouble: Text? = none,
}

// Returns once the worker has finished, or a signal has asked the wrapper to stop.
pub fn run(group: Folder, settings: Settings, signals: sockets.SignalQueue) {
  presence_lock = group.join(settings.name)
  loop {
    ending = run_once(group, settings, presence_lock, signals)
    say(settings.name, wording.ending(ending))
    if ending is :finished | :stopped or signals.next(restart_pause) is not none { return }
  }
}

fn say(name: Name, message: Str) { Log.line("standby {name}: {system.unquoted_line(message)}") }

fn run_once(
  group: Folder,
  settings: Settings,
  presence_lock: io.File,
  signals: sockets.SignalQueue,
) -> Ending {
  leader_lock = group.open_leader_lock()
  position_file = group.copy_folder(settings.name).prepare_position_file()
  variables: List<exec.EnvVar> = [
    exec.any_env("STANDBY_NAME", settings.name),
    exec.any_env("STANDBY_POSITION_FILE", position_file),
  ]
  locks = Locks { presence: presence_lock, leader: leader_lock }
  worker = commands.start(settings.worker, variables, locks)
  var current = Run { group, settings, presence_lock, leader_lock, worker }

  ending = current.supervise(signals) catch e {
    current.stop()
    fail e
  }

  current.stop()
  group.change((edit state, _) => state.end_run(settings.name, ending))
  ending
}

fn Run.supervise(edit self, signals: sockets.SignalQueue) -> Ending {
  @publish()
  @group.change((edit state, _) => state.begin_run(@settings.name, @settings.rank))
  say(@settings.name, "started as a standby")
  loop {
    (exit, signal) = tasks.race(() => exec.wait_for_end(@worker), () => signals.next(tick))
    if signal is not none { return :stopped }
    if ending_of(exit) is some(ending) { return ending }
    @keep_up()
  }
}

// Returns none if the process is still running.
fn ending_of(exit: exec.StopResult) -> Ending? {
  match exit {
    :exited(0) => :finished
    :exited(code) => :exited(code)
    :killed(signal) => :killed(signal)
    :timed_out => none
    :gone => panic("a process is only waited for until it ends")
  }
}

// A full or failing disk is no reason to stop a healthy worker, so the next tick tries again.
fn Run.keep_up(edit self) {
  report = @group.copy_folder(@settings.name).report() catch e { return @warn("{e}") }
  if report is :at(position) { @position = position }
  @publish() catch e { return @warn("{e}") }
  if report is :garbled { return @warn("the position file doesn't hold a position") }
  @trouble = none
}

fn Run.warn(edit self, trouble: Str) {
  if @trouble != trouble { say(@settings.name, trouble) }
  @trouble = trouble
}

fn Run.publish(self, is_stopping: Bool = false) {
  card = Card { written: presence.uptime(), position: @position, is_stopping }
  @group.copy_folder(@settings.name).publish(card)
}

fn Run.stop(edit self) {
  // This keeps the others from waiting on a copy that's about to go.
  @publish(is_stopping: true) catch e { @warn("{e}") }
  _ = exec.stop(@worker, :term, @settings.stop_timeout)
}
