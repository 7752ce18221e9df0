// How a group copes when the operator puts an old state.json back.
//
// A state from an earlier term is behind the log, which `check_against_log` finds. That fails
// `status` and every turn that could change who leads, so workers carry on as they are until the
// operator mends it.
//
// A state from the present term can't be told from the real one. It has that term's leader, but may
// be wrong about the standbys, so each standby's wrapper mends what it says about its own copy:
//
// 1. It may lack the copy, or have it as stopped or with another rank. So a standby calls
//    `put_back_standby` at every tick, and while its worker is being stopped.
// 2. It may show the copy in a seat that it has since left. Once a standby finds the leader's lock
//    free, its turn frees such a seat, by `State.give_back_seat`.
// 3. An election could come before a better copy has put itself back. So the winner doesn't take
//    the seat while `is_anyone_missing`.
//
// The old mark, crashes, settings and request come back unnoticed, as README.md warns.
part of folder

// A term is saved before it's logged, so the log is only ahead if an old state has been put back.
fn Folder.check_against_log(self, state: State) {
  // A log that's out of reach shows nothing. Each promotion fails on it instead.
  logged = @last_logged_term() catch io.Error { reason: :denied, .. } { return }
  if state.term < logged { fail Problem.old_state(state.term, logged) }
}

// Puts a standby back in a state that lacks it, unless its lock files have been removed.
pub fn Folder.put_back_standby(self, name: Name, rank: Rank, locks: Locks, wait: Duration) {
  if @has_lost(name, rank) and @still_has(name, locks) {
    @decide((edit state, _) => state.begin_run(name, rank), wait)
  }
}

// Whether a state from the present term has been put back that lacks this running copy. This takes
// no turn, so it may find the file half written. A state that stays unreadable fails every turn.
fn Folder.has_lost(self, name: Name, rank: Rank) -> Bool {
  state = @load() catch _ { return false }
  if state.is_running_with(name, rank) { return false }
  @check_against_log(state) catch Problem.old_state(..) { return false }
  true
}

// Whether a copy is up that this state lacks, and so is about to put itself in it.
pub fn Folder.is_anyone_missing(self, state: State) -> Bool {
  io.list_names("{@path}/copies").any(entry => {
    name = Name.of(entry) else return false
    @is_missing(name, state) catch _ { false }  // A bad file mustn't stop an election.
  })
}

fn Folder.is_missing(self, name: Name, state: State) -> Bool {
  card = @copy_folder(name).card_if_up() else return false
  rank = card.rank else return false
  not state.is_running_with(name, rank) and @is_own_card(name, card, state)
}
