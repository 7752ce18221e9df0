// The folder that a group's copies share. It holds:
//
//   state.json   the State, which is only changed under a lock on the folder itself
//   leader.lock  locked by the leader
//   log          each succession, and why the other copies were passed over
//   copies/      a folder for each copy (see presence.stet)
part folder/forget, folder/restores, folder/second_names, folder/survey

import io
import json
import tasks
import ./election { Candidate, Name, Rank, Sighting }
import ./history
import ./policy { Policy }
import ./presence { Card, CopyFolder }
import ./processes { Locks }
import ./state { Refusal, State, Term }
import ./wording

// The folder is only ever locked for a moment, so a longer wait means that its holder is frozen.
const lock_wait = 10s

// How long a new wrapper waits for the processes of a killed one of the same name to die.
const presence_wait = 2s

// A lock can outlast an ordinary stop by a moment.
const renewal_wait = 250ms

pub type Problem =
  | no_group
  | busy(waited: Duration)
  | damaged_state(Text)
  | lost_state
  | old_state(saved: Term, logged: Term)
  | term_in_log(Term)
  | unlogged_election
  | lost_lock
  | no_leader_lock
  | leftovers
  | name_in_use(Name)

pub Problem is Shown {
  fn text(self) -> LogLine {
    match self {
      :no_group => "there's no group in that folder; make one with `standby init`"
      :busy(waited) => "the folder has been locked for {waited}, perhaps by a frozen process"
      :damaged_state(why) => "state.json can't be read: {why}"
      :lost_state => "that folder has a log or copies but no state.json, so terms would start again"
      :old_state(saved, logged) =>
        "state.json is out of date: it has term {saved}, but the log has reached term {logged}"
      :term_in_log(term) => "the log shows that term {term} has already been given out"
      :unlogged_election => "a promotion is under way that isn't in the log; try again once it ends"
      :lost_lock => "a lock file was removed or replaced, so it no longer keeps other copies out"
      :no_leader_lock => "leader.lock is missing; create it by hand once every worker has stopped"
      :leftovers => "the seat stays taken until what the worker left behind has ended"
      :name_in_use(name) => "a copy named {name} is already running"
    }
  }
}

pub type Folder { path: Path }

pub fn Folder.new(path: Path) -> Folder { Folder { path } }

fn Folder.state_file(self) -> Path { "{@path}/state.json" }
fn Folder.leader_lock(self) -> Path { "{@path}/leader.lock" }
fn Folder.log_file(self) -> Path { "{@path}/log" }

pub fn Folder.copy_folder(self, name: Name) -> CopyFolder { CopyFolder("{@path}/copies/{name}") }

// This file is only created with its group, since a second one could be locked by a second leader.
pub fn Folder.open_leader_lock(self) -> io.File { io.open_to_write(@leader_lock(), create: false) }

pub fn Folder.is_leader_lock_held(self) -> Bool { presence.is_locked(@leader_lock()) }

// Whether any process holds the copy's presence lock.
pub fn Folder.is_present(self, name: Name) -> Bool {
  claim if succeeds {
    last presence.is_locked returned is_held and result == is_held
  }

  presence.is_locked(@copy_folder(name).lock_file())
}

// Whether these open files still have their names. If not, another copy could lock their
// successors.
pub fn Folder.still_has(self, name: Name, locks: Locks) -> Bool {
  is_at(locks.leader, @leader_lock()) and is_at(locks.presence, @copy_folder(name).lock_file())
}

fn is_at(file: io.File, path: Path) -> Bool {
  io.stat(path) is some(found) and found.is_same_file(file.stat())
}

// Makes a new group, or replaces the policy of the one that's here.
pub fn Folder.init(self, policy: Policy) {
  io.make_folders(@path)
  _lock = @lock()
  var state = @load() catch Problem.no_group {
    // The log may have been rotated away, but no term is given out before a copy has joined.
    if io.exists(@log_file()) or io.exists("{@path}/copies") { fail Problem.lost_state }
    io.open_to_write(@leader_lock()).close()
    State.new(policy)
  }

  if not io.exists(@leader_lock()) { fail Problem.no_leader_lock }
  state.set_policy(policy)
  @save(state)
}

// Returns how things stand, and saves nothing.
pub fn Folder.look(self) -> Survey {
  _lock = @lock()
  saved = @load()
  @check_against_log(saved)
  @survey(saved)
}

// Takes a turn at the state: brings it up to date, lets `work` change it, and saves it durably.
pub fn Folder.change<R: Owned, E>(
  self,
  work: fn(edit State, [Candidate]) -> R fails E,
  wait: Duration = lock_wait,
) -> R {
  _lock = @lock(wait)
  saved = @load()
  var survey = @survey(saved)
  answer = work(edit survey.state, survey.candidates)
  if survey.state != saved { @save(survey.state) }
  answer
}

// Takes a turn that may change who leads. It fails if the state is behind the log.
pub fn Folder.decide<R: Owned, E>(
  self,
  work: fn(edit State, [Candidate]) -> R fails E,
  wait: Duration = lock_wait,
) -> R {
  @change((edit state, candidates) => {
    @check_against_log(state)
    work(edit state, candidates)
  }, wait)
}

pub fn Folder.last_logged_term(self) -> Term { history.last_term(@log_file()) }

pub fn Folder.add_to_log(self, lines: Str, wait: Duration = lock_wait) {
  io.append_lines(@log_file(), lines, wait: wait)
}

// Takes the copy's presence lock, which lasts until the result is closed.
pub fn Folder.join(self, name: Name) -> io.File {
  claim if succeeds {
    last Folder.survey returned found and not found.state.is_running(name)
  }

  _ = @load()  // Nothing is created in a folder that has no group.
  own = @copy_folder(name)
  if presence.is_locked(own.lock_file(), presence_wait) { fail Problem.name_in_use(name) }

  // The lock is taken after a survey has found it free. Otherwise this wrapper would hide that an
  // earlier one had vanished, and be taken for it.
  @change((edit state, _) => {
    if state.is_running(name) { fail Problem.name_in_use(name) }
    file = own.create()  // This is within the turn, so that `forget` can't remove it unlocked.
    file.lock(presence_wait) catch io.Error { reason: :busy, .. } { fail Problem.name_in_use(name) }
    file
  })
}

// Swaps the presence lock of a copy that's between runs for one that no process has inherited.
// Returns none if some process still has the old one.
pub fn Folder.renew_presence(self, name: Name, take last_lock: io.File) -> io.File? {
  _lock = @lock()  // No other wrapper can join under this name meanwhile.
  own = @copy_folder(name)
  if not is_at(last_lock, own.lock_file()) { fail Problem.lost_lock }
  file = own.create()
  last_lock.close()
  file.lock(renewal_wait) catch io.Error { reason: :busy, .. } { return none }
  file
}

fn Folder.lock(self, wait: Duration = lock_wait) -> io.Lock {
  io.lock("{@path}/", wait) catch e {
    if e.reason is :missing { fail Problem.no_group }
    if e.reason is :busy { fail Problem.busy(wait) }
    fail e
  }
}

fn Folder.load(self) -> State {
  saved = io.read(@state_file()) catch io.Error { reason: :missing, .. } { fail Problem.no_group }
  state = json.decode_saved<State>(saved) catch e { fail Problem.damaged_state("{e}") }
  if state.has_full_count() {
    fail Problem.damaged_state("a count in it is impossibly large")
  }

  state
}

fn Folder.save(self, state: State) {
  io.save(@state_file(), json.pretty(json.encode(state)) + "\n")
}
