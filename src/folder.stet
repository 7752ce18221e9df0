// The folder that a group's copies share. It holds:
//
//   state.json   the State, which is only changed under a lock on the folder itself
//   leader.lock  locked by the leader
//   log          each succession, and why the other copies were passed over
//   copies/      a folder for each copy (see presence.stet)
import io
import json
import tasks
import ./processes { Locks }
import ./election { Candidate, Name, Rank }
import ./history
import ./policy { Policy }
import ./presence { CopyFolder, Sighting }
import ./state { Refusal, State, Term }
import ./wording

// The folder is only ever locked for a moment, so a longer wait means that its holder is frozen.
const lock_wait = 10s

// How long a new wrapper waits for the processes of a killed one of the same name to die.
const presence_wait = 2s

// A lock can outlast an ordinary stop by a moment.
const renewal_wait = 250ms

// How long `forget` waits for the log. It has the folder locked, so this is well short of
// lock_wait.
const log_wait = 2s

pub type Problem =
  | no_group
  | busy(waited: Duration)
  | damaged_state(Text)
  | lost_state
  | old_state(saved: Term, logged: Term)
  | term_in_log(Term)
  | unlogged_election
  | lost_lock
  | no_leader_lock
  | leftovers
  | name_in_use(Name)

pub Problem is Shown {
  fn text(self) -> LogLine {
    match self {
      :no_group => "there's no group in that folder; make one with `standby init`"
      :busy(waited) => "the folder has been locked for {waited}, perhaps by a frozen process"
      :damaged_state(why) => "state.json can't be read: {why}"
      :lost_state => "that folder has a log or copies but no state.json, so terms would start again"
      :old_state(saved, logged) =>
        "state.json is out of date: it has term {saved}, but the log has reached term {logged}"
      :term_in_log(term) => "the log shows that term {term} has already been given out"
      :unlogged_election => "a promotion is under way that isn't in the log; try again once it ends"
      :lost_lock => "a lock file was removed or replaced, so it no longer keeps other copies out"
      :no_leader_lock => "leader.lock is missing; create it by hand once every worker has stopped"
      :leftovers => "the seat stays taken until what the worker left behind has ended"
      :name_in_use(name) => "a copy named {name} is already running"
    }
  }
}

pub data Survey { state: State, candidates: List<Candidate> }

pub type Folder { path: Path }

pub fn Folder.new(path: Path) -> Folder { Folder { path } }

fn Folder.state_file(self) -> Path { "{@path}/state.json" }
fn Folder.leader_lock(self) -> Path { "{@path}/leader.lock" }
fn Folder.log_file(self) -> Path { "{@path}/log" }

pub fn Folder.copy_folder(self, name: Name) -> CopyFolder { CopyFolder("{@path}/copies/{name}") }

// This file is only created with its group, since a second one could be locked by a second leader.
pub fn Folder.open_leader_lock(self) -> io.File { io.open_to_write(@leader_lock(), create: false) }

pub fn Folder.is_leader_lock_held(self) -> Bool { presence.is_locked(@leader_lock()) }

// Whether any process holds the copy's presence lock.
pub fn Folder.is_present(self, name: Name) -> Bool {
  claim if succeeds {
    last presence.is_locked returned is_held and result == is_held
  }

  presence.is_locked(@copy_folder(name).lock_file())
}

// Whether these open files still have their names. If not, another copy could lock their
// successors.
pub fn Folder.still_has(self, name: Name, locks: Locks) -> Bool {
  is_at(locks.leader, @leader_lock()) and is_at(locks.presence, @copy_folder(name).lock_file())
}

fn is_at(file: io.File, path: Path) -> Bool {
  io.stat(path) is some(found) and found.is_same_file(file.stat())
}

// Makes a new group, or replaces the policy of the one that's here.
pub fn Folder.init(self, policy: Policy) {
  io.make_folders(@path)
  _lock = @lock()
  var state = @load() catch Problem.no_group {
    // The log may have been rotated away, but no term is given out before a copy has joined.
    if io.exists(@log_file()) or io.exists("{@path}/copies") { fail Problem.lost_state }
    io.open_to_write(@leader_lock()).close()
    State.new(policy)
  }

  if not io.exists(@leader_lock()) { fail Problem.no_leader_lock }
  state.set_policy(policy)
  @save(state)
}

// Returns how things stand, and saves nothing.
pub fn Folder.look(self) -> Survey {
  _lock = @lock()
  saved = @load()
  @check_against_log(saved)
  @survey(saved)
}

// Takes a turn at the state: brings it up to date, lets `work` change it, and saves it durably.
pub fn Folder.change<R: Owned, E>(
  self,
  work: fn(edit State, [Candidate]) -> R fails E,
  wait: Duration = lock_wait,
) -> R {
  _lock = @lock(wait)
  saved = @load()
  var survey = @survey(saved)
  answer = work(edit survey.state, survey.candidates)
  if survey.state != saved { @save(survey.state) }
  answer
}

// Takes a turn that may change who leads. It fails if the state is behind the log.
pub fn Folder.decide<R: Owned, E>(
  self,
  work: fn(edit State, [Candidate]) -> R fails E,
  wait: Duration = lock_wait,
) -> R {
  @change((edit state, candidates) => {
    @check_against_log(state)
    work(edit state, candidates)
  }, wait)
}

// A term is saved before it's logged, so the log is only ahead if an old state has been put back.
fn Folder.check_against_log(self, state: State) {
  // A log that's out of reach shows nothing. Each promotion fails on it instead.
  logged = @last_logged_term() catch io.Error { reason: :denied, .. } { return }
  if state.term < logged { fail Problem.old_state(state.term, logged) }
}

pub fn Folder.last_logged_term(self) -> Term { history.last_term(@log_file()) }

pub fn Folder.add_to_log(self, lines: Str, wait: Duration = lock_wait) {
  io.append_lines(@log_file(), lines, wait: wait)
}

// Takes the copy's presence lock, which lasts until the result is closed.
pub fn Folder.join(self, name: Name) -> io.File {
  claim if succeeds {
    last Folder.survey returned found and not found.state.is_running(name)
  }

  _ = @load()  // Nothing is created in a folder that has no group.
  own = @copy_folder(name)
  if presence.is_locked(own.lock_file(), presence_wait) { fail Problem.name_in_use(name) }

  // The lock is taken after a survey has found it free. Otherwise this wrapper would hide that an
  // earlier one had vanished, and be taken for it.
  @change((edit state, _) => {
    if state.is_running(name) { fail Problem.name_in_use(name) }
    file = own.create()  // This is within the turn, so that `forget` can't remove it unlocked.
    file.lock(presence_wait) catch io.Error { reason: :busy, .. } { fail Problem.name_in_use(name) }
    file
  })
}

// Whether a state from the present term has been put back that lacks this running copy. This takes
// no turn, so it may find the file half written. A state that stays unreadable fails every turn.
pub fn Folder.has_lost(self, name: Name, rank: Rank) -> Bool {
  state = @load() catch _ { return false }
  if state.is_running_with(name, rank) { return false }
  @check_against_log(state) catch Problem.old_state(..) { return false }
  true
}

// Whether a copy is up that this state lacks, and so is about to put itself in it.
pub fn Folder.is_anyone_missing(self, state: State) -> Bool {
  io.list_names("{@path}/copies").any(entry => {
    name = Name.of(entry) else return false
    @is_missing(name, state) catch _ { false }  // A bad file mustn't stop an election.
  })
}

// A link to a copy's folder, or a snapshot of it, looks up too, but will never be in the state.
fn Folder.is_missing(self, name: Name, state: State) -> Bool {
  card = @copy_folder(name).card_if_up() else return false
  rank = card.rank else return false
  if state.is_running_with(name, rank) { return false }
  if card.name is some(owner) { return owner == name }

  // An older build's card has no name, so it's taken for a known copy's if it's beside that one's
  // lock. Of two known copies, it's taken for the one that's running.
  is_known = state.members.has(name)
  not state.members.any((other, member) => {
    other != name and (member.is_running or not is_known) and @have_one_lock(name, other)
  })
}

fn Folder.have_one_lock(self, name: Name, other: Name) -> Bool {
  io.is_same_file(@copy_folder(name).lock_file(), @copy_folder(other).lock_file()) catch _ { false }
}

// Swaps the presence lock of a copy that's between runs for one that no process has inherited.
// Returns none if some process still has the old one.
pub fn Folder.renew_presence(self, name: Name, take last_lock: io.File) -> io.File? {
  _lock = @lock()  // No other wrapper can join under this name meanwhile.
  own = @copy_folder(name)
  if not is_at(last_lock, own.lock_file()) { fail Problem.lost_lock }
  file = own.create()
  last_lock.close()
  file.lock(renewal_wait) catch io.Error { reason: :busy, .. } { return none }
  file
}

// Takes a retired copy out of the group, and removes its folder.
pub fn Folder.forget(self, name: Name) {
  // The harm: a command that's refused has logged or removed something.
  claim if fails Refusal(_) or fails Problem(_) {
    not has_logged_or_moved() and io.remove_tree never called
  }

  claim never uses programs
  claim never uses files except [
    files.read,
    io.lock,
    presence.is_locked,
    Folder.save,
    io.append_lines,
    io.rename,
    io.remove_tree,
  ]

  _ = presence.is_locked(@copy_folder(name).lock_file(), renewal_wait)  // It may have just stopped.
  aside: Path = "{@path}/copies/.forgotten-{Random.below(Int.max_value())}"
  deadline = Clock.monotonic() + lock_wait
  while not @take_out(name, aside) {
    if Clock.monotonic() >= deadline or tasks.sleep(100ms) is not :woke {
      fail Problem.unlogged_election
    }
  }

  // This is outside the turn since it can take any time, and a wrapper that's kept waiting exits.
  io.remove_tree(aside)
}

spec fn has_logged_or_moved() -> Bool { io.append_lines called or io.rename called }

// Forgets the copy, and moves its folder aside. Returns false if that has to wait.
fn Folder.take_out(self, name: Name, aside: Path) -> Bool {
  claim if fails Refusal(_) or fails Problem(_) or (succeeds and not result) {
    not has_logged_or_moved()
  }

  // Until its line is in the log, it only saves what any turn would.
  claim before Folder.save(_, now) {
    io.append_lines returned _ or (last Folder.survey returned found and now == found.state)
  }

  // The harm: a running copy loses its folder, and with it its lock.
  claim before CopyFolder.move_to(moved, _) {
    moved == @copy_folder(name) and any Folder.is_present(_, asked) returned false { asked == name }
  }

  // The harm: a position is lost before the mark has it.
  claim before CopyFolder.move_to(_, _) {
    last Folder.save(_, saved) returned _ and covers_what_was_read(saved.mark)
  }

  // The harm: a winner takes this line to mean that its term has been given out already.
  claim before io.append_lines(_, _, _, _) {
    last Folder.survey returned found
      and (found.state.seat is not :promoting(_)
        or (last history.last_term returned logged and logged >= found.state.term))
  }

  // The harm: the leader loses its seat, or is given a reason to leave it.
  claim before Folder.save(_, now) {
    last Folder.survey returned found
      and now.seat == found.state.seat
      and keeps_decisions(found.state, now)
  }

  @decide((edit state, _) => {
    if @holds_a_lock(name, state) { fail Refusal.still_running(name) }
    var without = copy state
    without.forget(name)

    // A winner that finds its term in the log before its own lines gives up, and stops its worker.
    if state.seat is :promoting(_) and @last_logged_term() < state.term { return false }

    // A vanished copy's last report has to be in the saved mark before its folder goes. The copy
    // itself is only saved as forgotten after that, so a command that's cut short can be run again.
    @save(state)
    @add_to_log(wording.forgotten_copy(state.term, name, Clock.now()), log_wait)
    @copy_folder(name).move_to(aside)
    state = without
    true
  })
}

// If the last leader's folder has been deleted, only the leader's lock shows that it still lives.
fn Folder.holds_a_lock(self, name: Name, state: State) -> Bool {
  was_last_leader = state.seat is :vacant(some(last)) and last.name == name
  @is_present(name) or (was_last_leader and @is_leader_lock_held())
}

// A copy whose name now leads to another copy's files is down, as if its folder had been deleted.
fn Folder.look_at(self, name: Name) -> Sighting {
  claim if succeeds {
    last CopyFolder.look returned seen
      and (result == seen
        or (result == Sighting { ..seen, health: :down }
          and seen.owner is some(owner)
          and owner != name
          and last Folder.have_one_lock(_, one, other) returned true
          and one == name
          and other == owner))
  }

  seen = @copy_folder(name).look()
  if seen.owner is some(owner) and owner != name and @have_one_lock(name, owner) {
    return Sighting { ..seen, health: :down }
  }

  seen
}

pub spec fn was_looked_at(name: Name) -> Bool {
  any Folder.look_at(_, looked) returned _ { looked == name }
}

// Whether the copy has been seen to be up, and to have stayed up for this long.
pub spec fn was_seen_up(name: Name, time: Duration) -> Bool {
  any Folder.look_at(_, looked) returned seen {
    looked == name and seen.health is :up and seen.up_for >= time
  }
}

// Whether the copy has been seen to have gone this long without a silence.
pub spec fn was_seen_responding(name: Name, time: Duration) -> Bool {
  any Folder.look_at(_, looked) returned seen {
    looked == name and seen.up_for - seen.silent_until >= time
  }
}

// Whether the copy has been seen to have no check, or to have passed every one for this long.
pub spec fn was_seen_passing(name: Name, time: Duration) -> Bool {
  any Folder.look_at(_, looked) returned seen {
    looked == name
      and (seen.verdict is :unchecked
        or (seen.verdict is :passing(since) and seen.up_for - since >= time))
  }
}

pub spec fn was_seen_unsuspected(name: Name) -> Bool {
  any Folder.look_at(_, looked) returned seen { looked == name and not seen.is_suspect }
}

pub spec fn was_seen_untried(name: Name) -> Bool {
  any Folder.look_at(_, looked) returned seen { looked == name and not seen.has_had_try }
}

// Whether no position that has been read is beyond this one.
pub spec fn covers_what_was_read(mark: Int) -> Bool {
  every Folder.look_at(_, _) returned seen { (seen.position else 0) <= mark }
}

// Whether each position that has been read is some candidate's.
spec fn has_what_was_read(candidates: [Candidate]) -> Bool {
  every Folder.look_at(_, _) returned seen {
    any candidate in candidates { candidate.position == seen.position }
  }
}

// Whether a candidate that's up is described as it was seen in its own folder.
spec fn is_as_seen(candidate: Candidate) -> Bool {
  candidate.health is not :up
    or any Folder.look_at(_, name) returned seen {
      name == candidate.name
        and seen.health is :up
        and seen.position == candidate.position
        and seen.up_for == candidate.up_for
        and seen.silent_until == candidate.silent_until
        and seen.is_suspect == candidate.is_suspect
        and seen.has_had_try == candidate.has_had_try
        and seen.verdict == candidate.verdict
    }
}

spec fn is_as_recorded(candidate: Candidate, state: State) -> Bool {
  state.members.get(candidate.name) is some(member)
    and candidate.rank == member.rank
    and candidate.crashes == member.crashes
    and (candidate.health is not :up or member.is_running)
}

// A survey decides nothing. It can only empty the seat, or have a request lapse.
spec fn keeps_decisions(was: State, now: State) -> Bool {
  now.policy == was.policy
    and now.term == was.term
    and (now.is_seat_watched() or not was.is_seat_watched())
    and now.grounds == was.grounds
    and (now.seat == was.seat or now.seat is :vacant(_))
    and (now.request == was.request or now.request is none)
}

// Looks at every copy, raises the mark, and notices the copies that have vanished.
fn Folder.survey(self, take state: State) -> Survey {
  claim if succeeds {
    covers_what_was_read(result.state.mark) and result.state.mark >= old state.mark
  }

  claim if succeeds { keeps_decisions(old state, result.state) }

  // A copy only loses its seat here once its presence lock has been found free, or to be another's.
  claim before State.end_run(_, gone, _) {
    any Folder.look_at(_, looked) returned seen { looked == gone and seen.health is :down }
      or any Folder.is_present(_, asked) returned false { asked == gone }
  }

  claim before State.note_uptime(_, name, up_for) { was_seen_up(name, up_for) }

  // The leader is always looked at, even if it has died, or else there's no survey.
  claim if succeeds and (old state).holder() is some(leader) and (old state).is_running(leader) {
    was_looked_at(leader)
  }

  claim if succeeds { has_what_was_read(result.candidates) }

  // Every copy in the group is a candidate, and is described truly.
  claim if succeeds {
    every name, _ in result.state.members {
      any candidate in result.candidates { candidate.name == name }
    }
  }

  claim if succeeds {
    every candidate in result.candidates {
      is_as_seen(candidate) and is_as_recorded(candidate, result.state)
    }
  }

  var candidates = List<Candidate>()
  members = copy state.members
  for name, member in members {
    invariant covers_what_was_read(state.mark) and state.mark >= old state.mark
    invariant has_what_was_read(candidates)
    invariant keeps_decisions(old state, state)
    invariant every candidate in candidates { is_as_seen(candidate) }
    invariant every known: Name { state.members.has(known) == members.has(known) }
    invariant every known, was in members {
      not _rest.has(known) or state.members.get(known) == was
    }

    invariant every known, _ in members {
      _rest.has(known) or any candidate in candidates { candidate.name == known }
    }

    invariant every candidate in candidates {
      not _rest.has(candidate.name) and is_as_recorded(candidate, state)
    }

    invariant if (old state).holder() is some(leader) and (old state).is_running(leader) {
      if _rest.has(leader) { state.holder() == leader } else { was_looked_at(leader) }
    }

    var seen = Sighting { health: :down }
    if member.is_running {
      seen = @look_at(name) catch e {
        // One standby's bad file mustn't stop an election, but the mark depends on the leader's.
        if state.holder() == name { fail e }
        is_present = @is_present(name) catch _ { true }
        Sighting { health: if is_present { :unresponsive } else { :down } }
      }

      if seen.position is some(position) { state.note_position(position) }
      if seen.health is :up { state.note_uptime(name, seen.up_for) }
      if seen.health is :down { state.end_run(name, :vanished) }
    }

    candidates.push(Candidate {
      name,
      rank: member.rank,
      health: seen.health,
      position: seen.position,
      up_for: seen.up_for,
      silent_until: seen.silent_until,
      crashes: state.crashes_of(name),
      is_suspect: seen.is_suspect,
      has_had_try: seen.has_had_try,
      verdict: seen.verdict,
    })
  }

  Survey { state, candidates: candidates.sorted_by(candidate => candidate.name[..]) }
}

fn Folder.lock(self, wait: Duration = lock_wait) -> io.Lock {
  io.lock("{@path}/", wait) catch e {
    if e.reason is :missing { fail Problem.no_group }
    if e.reason is :busy { fail Problem.busy(wait) }
    fail e
  }
}

fn Folder.load(self) -> State {
  saved = io.read(@state_file()) catch io.Error { reason: :missing, .. } { fail Problem.no_group }
  state = json.decode_saved<State>(saved) catch e { fail Problem.damaged_state("{e}") }
  if state.has_full_count() {
    fail Problem.damaged_state("a count in it is impossibly large")
  }

  state
}

fn Folder.save(self, state: State) {
  io.save(@state_file(), json.pretty(json.encode(state)) + "\n")
}
