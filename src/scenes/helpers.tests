// The helpers that scenes in more than one file use, and what goes with them. Any other is at the
// top of its own file.
import exec { Script }
import io
import json
import server/scenarios {
  CommandResult, HostProcess, main_host, read_file, run_command, start_command, wait, write_file,
}
import ../state { State }

with scenarios

// Settings for `with_group`

// Each of the others is named for how it differs from this one.
pub const probation_2s = "--max-gap 5 --settle 300ms --probation 2s --backoff 1s --max-backoff 1s"
pub const probation_2s_doubling_backoff = "--max-gap 5 --settle 300ms --probation 2s --backoff 1s"
pub const probation_1h_backoff_1m = "--max-gap 5 --settle 300ms --probation 1h --backoff 1m"

pub const probation_10s_settle_1s =
  "--max-gap 5 --settle 1s --probation 10s --backoff 1s --max-backoff 1s"

// Workers and wrappers

pub const idle_worker = Script { steps: [:sleep(1000h)] }

// This one carries on after SIGTERM, so its stop takes the whole timeout.
pub const stubborn_worker = Script { ..idle_worker, ignores_signals: true }

// The tests report on behalf of the workers, which only sleep.
pub fn report(name: Str, position: Int) { write_file("g/copies/{name}/position", "{position}\n") }

// Waits, while each of these copies reports its position again whenever its worker is restarted.
pub fn keep_reporting(names: [Str], position: Int, time: Duration) {
  for _ in 0..time.ms() / 100 {
    for name in names { report(name, position) }
    wait(100ms)
  }
}

pub fn start_copy(name: Str, rank: Int, position: Int, options: Str = "") -> HostProcess {
  process = start_command("run g {name} --rank {rank} --promote {name} {options} -- worker {name}")
  wait(100ms)
  report(name, position)
  process
}

// Starts a with these options and then b, both at position 10, and waits until a leads.
pub fn start_two(a_options: Str = "") -> [HostProcess; 2] {
  copies = [start_copy("a", 1, 10, a_options), start_copy("b", 2, 10)]
  wait(2s)
  expect headline() == "term 1: a leads" and standing("b") == "ready"
  copies
}

// Starts a, b and c, ranked in that order, and waits until a leads at position 100.
pub fn start_three(b_position: Int, c_position: Int) -> [HostProcess; 3] {
  copies = [start_copy("a", 1, 100), start_copy("b", 2, b_position), start_copy("c", 3, c_position)]
  wait(3s)
  expect headline() == "term 1: a leads"
  copies
}

pub fn stop_copy(wrapper: HostProcess) {
  wrapper.signal(:term)
  expect wrapper.wait_for_exit(1s) == 0
}

pub fn forget(name: Str) {
  expect run_command("forget g {name}") == CommandResult { stdout: "forgot {name}\n" }
}

// Checks

pub const passes = Script {}
pub const is_sick = Script { code: 1 }
pub const hangs = Script { steps: [:sleep(10m)], ignores_signals: true }

// Says what the copy's check does from now on.
pub fn set_check(name: Str, script: Script) { Exec.register("sh", script, ["check-{name}"]) }

// Says what its next few checks do, with a + for each pass and a - for each failure.
pub fn queue_checks(name: Str, marks: Str) {
  for mark in marks.bytes {
    Exec.register_once("sh", if mark == '+' { passes } else { is_sick }, ["check-{name}"])
  }
}

pub fn start_checked(name: Str, rank: Int, options: Str = "") -> HostProcess {
  start_copy(
    name,
    rank,
    10,
    "--check check-{name} --check-every 200ms --check-timeout 1s {options}",
  )
}

// Starts a with a check, and waits until it leads.
pub fn start_checked_leader(options: Str = "") -> HostProcess {
  a = start_checked("a", 1, options)
  wait(1500ms)
  expect headline() == "term 1: a leads"
  a
}

// What has happened

pub fn status() -> Text { run_command("status g").stdout }

pub fn headline() -> Text { status().lines()[0] }

// Returns the last column of the copy's row in the status report.
pub fn standing(name: Str) -> Text {
  row = status().lines().first_where(line => line.starts_with("{name} ")) else return "unknown"
  row.words().list()[4..].join(" ")
}

pub const ready_but_suspect = "ready, but its last promotion failed"

pub fn state_file() -> Text { read_file("g/state.json") else panic("there's a group") }

// Unlike `status`, this doesn't take in the latest reports.
pub fn saved_state() -> State {
  json.decode_saved<State>(state_file()) catch e { panic("{e}") }
}

// Returns the log's lines for one term, without their times and the term.
pub fn log_of(term: Int) -> List<Text> {
  log = read_file("g/log") else return []
  log.lines().filter_map(line => copy line.cut_text(" term {term}: ").1)
}

// Every promotion command that has been started, as in "a1 b2" for a's term 1 and b's term 2.
pub fn promotions() -> Text {
  Exec.calls
    .filter_map(words => if words is ["sh", _, name, _, term] { name + term } else { none })
    .join(" ")
}

pub fn workers_started(name: Str) -> Int { Exec.calls.count(words => words == ["worker", name]) }

pub fn checks_started(name: Str) -> Int { Exec.calls.count(words => words.has("check-{name}")) }

pub fn refusal(message: Str) -> CommandResult {
  CommandResult { exit_code: 1, stderr: "standby: {message}\n" }
}

// Interfering with a group

// Does something to the machine's files, as the operator or another program would.
pub fn by_hand<R>(action: fn() -> R fails io.Error) -> R {
  main_host().run_function(() => action() catch e { panic("{e}") })
}

// The lock is held until the result is dropped. The group's folder is "g/".
pub fn take_lock(path: Path, is_shared: Bool = false) -> io.Lock {
  by_hand(() => io.lock(path, shared: is_shared))
}

pub fn delete_by_hand(path: Path) { by_hand(() => io.remove_tree(path)) }

// Puts a state.json back as the operator would, while holding the folder's lock.
pub fn restore(backup: Str) {
  _lock = take_lock("g/")
  write_file("g/state.json", backup)
}

pub type HoldUp =
  | frozen_wrapper(HostProcess)
  | locked_folder  // This is what a frozen process or a slow save does to everyone else.
  | paused_machine
  | hung_disk
  | full_disk

// Returns once that time has passed, and the hold-up is over.
pub fn hold_up(how: HoldUp, time: Duration) {
  match how {
    :frozen_wrapper(wrapper) => {
      wrapper.signal(:stop)
      wait(time)
      wrapper.signal(:cont)
    }
    :locked_folder => {
      _lock = take_lock("g/")
      wait(time)
    }
    :paused_machine => {
      main_host().pause(time)
      wait(time)
    }
    :hung_disk | :full_disk => {
      main_host().set_disk_fault(if how is :full_disk { :full } else { :stalled("g") })
      wait(time)
      main_host().set_disk_fault(:ok)
    }
  }
}
