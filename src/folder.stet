// The folder that a group's copies share. It holds:
//
//   state.json   the State, which is only changed under a lock on the folder itself
//   leader.lock  locked by the leader
import io
import json
import ./policy { Policy }
import ./state { State }

// The folder is only ever locked for a moment, so a longer wait means that its holder is frozen.
const lock_wait = 10s

pub type Problem = no_group | damaged_state(Text)

pub Problem is Shown {
  fn text(self) -> LogLine {
    match self {
      :no_group => "there's no group in that folder; make one with `standby init`"
      :damaged_state(why) => "state.json can't be read: {why}"
    }
  }
}

pub type Folder { path: Path }

pub fn Folder.new(path: Path) -> Folder { Folder { path } }

fn Folder.state_file(self) -> Path { "{@path}/state.json" }
fn Folder.leader_lock(self) -> Path { "{@path}/leader.lock" }

// Makes a new group, or replaces the policy of the one that's here.
pub fn Folder.init(self, policy: Policy) {
  io.make_folders(@path)
  _lock = @lock()
  var state = @load() catch Problem.no_group { State.new(policy) }
  state.set_policy(policy)
  io.open_to_write(@leader_lock()).close()
  @save(state)
}

pub fn Folder.look(self) -> State {
  _lock = @lock()
  @load()
}

fn Folder.lock(self) -> io.Lock {
  io.lock("{@path}/", lock_wait) catch io.Error { reason: :missing, .. } { fail Problem.no_group }
}

fn Folder.load(self) -> State {
  saved = io.read(@state_file()) catch io.Error { reason: :missing, .. } { fail Problem.no_group }
  json.decode_saved<State>(saved) catch e { fail Problem.damaged_state("{e}") }
}

fn Folder.save(self, state: State) {
  io.save(@state_file(), json.pretty(json.encode(state)) + "\n")
}
